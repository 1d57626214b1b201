// Works out what each gift pays. The steps of that are in gifts/, and so are the spec functions.

part gifts/valuing, gifts/reducing, gifts/clearing, gifts/specs, proofs/gifts

import ./assets { Asset }
import ./debts { Debt, DebtLine, add_up_to_loans, covered_by, loans_by_asset, loans_on }
import ./law { Law }
import ./money { Amount, Money }
import ./names
import ./payout { Payout }
import ./priority { Demand }
import ./problem { Problem }
import ./rules { GoneItems, Loans, Rules }
import ./succession { Destination, Route, Succession }

// What a gift is of. An item is the name of an asset.
pub type Subject = item(Text) | cash(Amount)

// A gift in the will. Its class is one of the rules' `gift_order`, and its label is only passed on.
pub data Gift {
  label: Text,
  subject: Subject,
  class: Text,
  destination: Destination,
  // What the will says of this item's loans, which overrides the rules.
  loans: Loans? = none,
}

// What became of a gift. One that fails leaves its value, if any, in the estate.
pub type Outcome =
  | stands(Route)
  // The item is gone, and the rules give its value instead.
  | cash_for_item(Route)
  // It fails, since the item is gone.
  | item_gone
  // It fails, since nobody can take it.
  | lapsed

// The working for one gift. An item counts at its net value, which is its value less its loans.
pub data GiftLine {
  gift: Gift,
  outcome: Outcome,
  // The class that it ranked in, which is the gift's own unless it became cash.
  ranked_in: Text,
  // The gift's net value, or 0 if it failed.
  due: Amount,
  // How much of `due` isn't paid out.
  reduction: Amount,
  // The item itself is handed over. One that's reduced has to be sold, unless its takers pay in
  // the difference.
  is_in_kind: Bool,
  // How much of its loans the estate pays off. The payout includes this.
  cleared: Amount,
  // The rest of its loans, if the item is handed over.
  taken_on: Amount,
  payout: Payout,
}

// Returns a line for each gift, paying them out of `fund`.
pub fn pay(
  fund: Amount,
  gifts: [Gift],
  assets: [Asset],
  debt_lines: [DebtLine],
  rules: Rules,
  succession: Succession,
) -> List<GiftLine> fails Problem {
  spec facts = Facts.of(assets, debt_lines.map(line => line.debt), rules, succession.law)

  proved require assets.all_distinct(asset => asset.name)
  proved require add_up_to_loans(debt_lines, facts.debts, assets)
  proved require not money.is_too_large(debt_lines.sum(line => line.covered))
  claim never panics
  claim if succeeds { are_settled(result, gifts, rules) }
  claim if succeeds {
    ranked = demands_of(result, rules.gift_order)
    not money.is_too_large(ranked.sum(demand => demand.amount))
      and are_reduced_to(result, priority.pay(fund, ranked))
  }

  claim if succeeds { are_cleared(result, facts) }

  claim if succeeds {
    loans = facts.loan_demands(gifts)
    not money.is_too_large(loans.sum(demand => demand.amount))
      and result.map(line => line.cleared) == priority.pay(left_for_clearing(fund, result), loans)
  }

  claim if succeeds {
    loans = facts.total_to_clear(gifts)
    total_paid(result) == min(fund, result.sum(line => line.due) + loans)
  }

  claim if succeeds and total_paid(result) < fund { are_cleared_in_full(result, rules.loans) }
  claim if succeeds and total_paid(result) < fund { result.all(line => line.reduction == 0) }
  claim if succeeds {
    every line in result {
      line.payout.adds_up() and line.payout.is_only_for(succession.family.survivors)
    }
  }

  claim if succeeds {
    every line in result {
      if line.gift.destination.to is :person(name) and succession.family.survivors.has(name) {
        line.is_kept_for(name)
      }
    }
  }

  claim if succeeds {
    every line in result { line.is_decided_by(facts) }
  }

  claim if succeeds {
    every line in result {
      succession.law.is_paid_along(line.outcome.route(), line.payout)
    }
  }

  claim if succeeds { result.sum(line => line.due) == facts.total_due(gifts) }

  claim if fails problem { have_mistake(gifts, rules.gift_order, facts, problem) }

  claim if succeeds {
    every problem: Problem { not have_mistake(gifts, rules.gift_order, facts, problem) }
  }

  priority.check_order(rules.gift_order)
  check_items_given_once(gifts)
  entitlements = assess_all(gifts, assets, debt_lines, rules, succession)
  prove entitlements.map(entitlement => entitlement.due).sum() == facts.total_due(gifts)

  // This refuses amounts whose sum would overflow in `priority.pay`.
  _ = money.total(entitlements.map(entitlement => entitlement.due))

  // Every class is checked, even one that nothing ends up ranking in.
  own_ranks = gifts.map(gift => priority.rank_of(gift.class, rules.gift_order))
  cash_rank = replacement_rank(rules)
  ranks = List.filled_by(gifts.size, at => match (entitlements[at].outcome, cash_rank) {
    (:cash_for_item(_), some(rank)) => rank
    else => own_ranks[at]
  })

  demands =
    List.filled_by(gifts.size, at => Demand { rank: ranks[at], amount: entitlements[at].due })
  payments = priority.pay(fund, demands)

  to_clear = loans_to_clear(gifts, entitlements, rules.loans)
  proof loans_count_once(gifts, debt_lines)
  prove every at, gift in gifts { to_clear[at].amount <= covered_by_item(gift, debt_lines) }
  prove to_clear.sum(demand => demand.amount)
    <= gifts.sum(gift => covered_by_item(gift, debt_lines))
  prove every at, gift in gifts { to_clear[at].amount == facts.to_clear_for(gift) }

  prove to_clear.sum(demand => demand.amount) == facts.total_to_clear(gifts)

  // Clearing gets only what every gift's due leaves, so it never reduces one.
  cleared = priority.pay(fund - payments.sum(), to_clear)
  prove if payments.sum() < fund {
    every at, paid in payments { paid == demands[at].amount }
  }

  prove if payments.sum() == fund {
    every part in cleared { part == 0 }
  }

  prove if payments.sum() + cleared.sum() < fund {
    every at, part in cleared { part == to_clear[at].amount }
  }

  lines = List.filled_by(gifts.size, at => {
    line_for(
      gifts[at],
      entitlements[at],
      rules.gift_order[ranks[at]],
      payments[at],
      cleared[at],
      succession,
    )
  })

  prove every at, line in lines { line.payout.amount == payments[at] + cleared[at] }
  prove total_paid(lines) == payments.sum() + cleared.sum()
  prove lines.sum(line => line.due) == demands.sum(demand => demand.amount)
  prove demands_of(lines, rules.gift_order) == demands
  prove left_for_clearing(fund, lines) == fund - payments.sum()
  prove facts.loan_demands(gifts) == to_clear
  prove lines.map(line => line.cleared) == cleared
  lines
}

fn line_for(
  gift: Gift,
  entitlement: Entitlement,
  ranked_in: Text,
  paid: Amount,
  cleared: Amount,
  succession: Succession,
) -> GiftLine {
  proved require if entitlement.outcome.route() is some(route) {
    succession.can_hand_to(route.taker)
  }

  proved require paid <= entitlement.due and cleared <= entitlement.loans
  proved require not money.is_too_large(paid + cleared)
  claim never panics
  claim result.gift == gift
    and result.outcome == entitlement.outcome
    and result.ranked_in == ranked_in
  claim result.due == entitlement.due
    and result.reduction == entitlement.due - paid
    and result.cleared == cleared
  claim result.is_in_kind
    == (gift.subject is :item(_) and result.outcome is :stands(_) and result.reduction == 0)
  claim result.taken_on == if result.is_in_kind { entitlement.loans - cleared } else { 0 }
  claim result.payout.amount == if result.outcome.route() is none { 0 } else { paid + cleared }
  claim result.payout.adds_up() and result.payout.is_only_for(succession.family.survivors)
  claim succession.law.is_paid_along(result.outcome.route(), result.payout)

  Entitlement { outcome, due, loans } = entitlement
  is_in_kind = gift.subject is :item(_) and outcome is :stands(_) and paid == due
  GiftLine {
    gift,
    outcome,
    ranked_in,
    due,
    reduction: due - paid,
    is_in_kind,
    cleared,
    taken_on: if is_in_kind { loans - cleared } else { 0 },
    payout: match outcome {
      :stands(route) | :cash_for_item(route) => succession.hand_over(paid + cleared, route.taker)
      :item_gone | :lapsed => payout.nothing()
    },
  }
}
