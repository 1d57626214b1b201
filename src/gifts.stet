// Works out what each gift pays. The steps of that are in gifts/, and so are the spec functions.

part gifts/valuing, gifts/ranking, gifts/clearing, gifts/specs, proofs/gifts

import ./assets { Asset }
import ./debts { Debt, DebtLine, add_up_to_loans, covered_by, loans_by_asset, loans_on }
import ./law { Law }
import ./money { Amount, Money }
import ./names
import ./payout { Payout }
import ./priority { Demand }
import ./problem { Problem }
import ./rules { GoneItems, Loans, Rules }
import ./succession { Destination, Route, Succession }

// What a gift is of. An item is the name of an asset.
pub type Subject = item(Text) | cash(Amount)

// A gift in the will. Its class is one of the rules' `gift_order`, and its label is only passed on.
pub data Gift {
  label: Text,
  subject: Subject,
  class: Text,
  destination: Destination,
  // What the will says of this item's loans, which overrides the rules.
  loans: Loans? = none,
}

// What became of a gift. One that fails leaves its value, if any, in the estate.
pub type Outcome =
  | stands(Route)
  // The item is gone, and the rules give its value instead.
  | cash_for_item(Route)
  // It fails, since the item is gone.
  | item_gone
  // It fails, since nobody can take it.
  | lapsed

// The working for one gift. An item counts at its net value, which is its value less its loans.
pub data GiftLine {
  gift: Gift,
  outcome: Outcome,
  // The class that it ranked in, which is the gift's own unless it became cash.
  ranked_in: Text,
  // The gift's net value, or 0 if it failed.
  due: Amount,
  // How much of `due` isn't paid out.
  reduction: Amount,
  // The item itself is handed over. One that's reduced has to be sold, unless its takers pay in
  // the difference.
  is_in_kind: Bool,
  // How much of its loans the estate pays off. The payout includes this.
  cleared: Amount,
  // The rest of its loans, if the item is handed over.
  taken_on: Amount,
  payout: Payout,
}

// Returns a line for each gift, paying them out of `fund`.
pub fn pay(
  fund: Amount,
  gifts: [Gift],
  assets: [Asset],
  debt_lines: [DebtLine],
  rules: Rules,
  succession: Succession,
) -> List<GiftLine> fails Problem {
  spec facts = Facts.of(assets, debt_lines.map(line => line.debt), rules, succession.law)

  proved require assets.all_distinct(asset => asset.name)
  proved require add_up_to_loans(debt_lines, facts.debts, assets)
  proved require not money.is_too_large(debt_lines.sum(line => line.covered))
  claim never panics

  // Each gift is valued, reduced, cleared and handed over as the will and the rules say.
  claim if succeeds {
    every line in result { line.is_decided_by(facts) }
  }

  claim if succeeds { are_settled(result, gifts, rules) }
  claim if succeeds { are_cleared(result, facts) }

  claim if succeeds {
    every line in result {
      line.payout.adds_up()
        and line.payout.is_only_for(succession.family.survivors)
        and succession.law.is_paid_along(line.outcome.route(), line.payout)
    }
  }

  // Some of the fund is left only once every gift is paid and cleared in full.
  claim if succeeds {
    total_paid(result) == min(fund, facts.total_due(gifts) + facts.total_to_clear(gifts))
  }

  claim if succeeds and total_paid(result) < fund {
    result.all(line => line.reduction == 0) and are_cleared_in_full(result, rules.loans)
  }

  // It fails just when the gifts have a mistake.
  claim if fails problem { have_mistake(gifts, rules.gift_order, facts, problem) }
  claim if succeeds {
    every problem: Problem { not have_mistake(gifts, rules.gift_order, facts, problem) }
  }

  // Only proved.stet needs these two, which say what the odd cents depend on.
  claim if succeeds {
    dues = demands_of(result, rules.gift_order)
    not money.is_too_large(dues.sum(demand => demand.amount))
      and are_reduced_to(result, priority.pay(fund, dues))
  }

  claim if succeeds {
    loans = facts.loan_demands(gifts)
    not money.is_too_large(loans.sum(demand => demand.amount))
      and result.map(line => line.cleared) == priority.pay(left_for_clearing(fund, result), loans)
  }

  priority.check_order(rules.gift_order)
  entitlements = assess_all(gifts, assets, debt_lines, rules, succession)
  dues = rank_all(gifts, entitlements, rules)
  prove dues.sum(demand => demand.amount) == facts.total_due(gifts)
  payments = priority.pay(fund, dues)

  // Clearing gets only what every gift's due leaves, so it never reduces one.
  loans = loans_to_clear(gifts, entitlements, rules.loans, proof_only(facts))
  cleared = priority.pay(fund - payments.sum(), loans)

  lines = List.filled_by(gifts.size, at => {
    ranked_in = rules.gift_order[dues[at].rank]
    line_for(gifts[at], entitlements[at], ranked_in, payments[at], cleared[at], succession)
  })

  proof {
    clearing_comes_last(fund, dues, payments, loans, cleared)
    lines_add_up(lines, dues, payments, cleared, rules.gift_order)
  }

  lines
}

fn line_for(
  gift: Gift,
  entitlement: Entitlement,
  ranked_in: Text,
  paid: Amount,
  cleared: Amount,
  succession: Succession,
) -> GiftLine {
  proved require if entitlement.outcome.route() is some(route) {
    succession.can_hand_to(route.taker)
  }

  proved require paid <= entitlement.due and cleared <= entitlement.loans
  proved require not money.is_too_large(paid + cleared)
  claim never panics
  claim result.gift == gift
    and result.outcome == entitlement.outcome
    and result.ranked_in == ranked_in
  claim result.due == entitlement.due
    and result.reduction == entitlement.due - paid
    and result.cleared == cleared
  claim result.is_in_kind
    == (gift.subject is :item(_) and result.outcome is :stands(_) and result.reduction == 0)
  claim result.taken_on == if result.is_in_kind { entitlement.loans - cleared } else { 0 }
  claim result.payout.amount == if result.outcome.route() is none { 0 } else { paid + cleared }
  claim result.payout.adds_up() and result.payout.is_only_for(succession.family.survivors)
  claim succession.law.is_paid_along(result.outcome.route(), result.payout)

  Entitlement { outcome, due, loans } = entitlement
  is_in_kind = gift.subject is :item(_) and outcome is :stands(_) and paid == due
  GiftLine {
    gift,
    outcome,
    ranked_in,
    due,
    reduction: due - paid,
    is_in_kind,
    cleared,
    taken_on: if is_in_kind { loans - cleared } else { 0 },
    payout: match outcome {
      :stands(route) | :cash_for_item(route) => succession.hand_over(paid + cleared, route.taker)
      :item_gone | :lapsed => payout.nothing()
    },
  }
}
