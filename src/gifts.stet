// Works out which gifts stand, and reduces them if the estate can't cover them all.

part proofs/gifts

import ./assets { Asset }
import ./debts { Debt, DebtLine, add_up_to_loans, covered_by, loans_by_asset, loans_on }
import ./law { Law }
import ./money { Amount, Money }
import ./names
import ./payout { Payout }
import ./priority { Demand }
import ./problem { Problem }
import ./rules { GoneItems, Loans, Rules }
import ./succession { Destination, Route, Succession }

// What a gift is of. An item is the name of an asset.
pub type Subject = item(Text) | cash(Amount)

// A gift in the will. Its class is one of the rules' `gift_order`, and its label is only passed on.
pub data Gift {
  label: Text,
  subject: Subject,
  class: Text,
  destination: Destination,
  // What the will says of this item's loans, which overrides the rules.
  loans: Loans? = none,
}

// What became of a gift. One that fails leaves its value, if any, in the estate.
pub type Outcome =
  | stands(Route)
  // The item is gone, and the rules give its value instead.
  | cash_for_item(Route)
  // It fails, since the item is gone.
  | item_gone
  // It fails, since nobody can take it.
  | lapsed

pub spec fn Outcome.route(self) -> Route? {
  match self {
    :stands(route) | :cash_for_item(route) => route
    :item_gone | :lapsed => none
  }
}

// The working for one gift. An item counts at its net value, which is its value less its loans.
pub data GiftLine {
  gift: Gift,
  outcome: Outcome,
  // The class that it ranked in, which is the gift's own unless it became cash.
  ranked_in: Text,
  // The gift's net value, or 0 if it failed.
  due: Amount,
  // How much of `due` isn't paid out.
  reduction: Amount,
  // The item itself is handed over. One that's reduced has to be sold, unless its takers pay in
  // the difference.
  is_in_kind: Bool,
  // How much of its loans the estate pays off. The payout includes this.
  cleared: Amount,
  // The rest of its loans, if the item is handed over.
  taken_on: Amount,
  payout: Payout,
}

// A gift, before it's reduced. Only an item that stands has loans.
data Entitlement { outcome: Outcome, due: Amount, loans: Amount = 0 }

// What the claims need to know in order to say what any gift comes to.
pub spec data Facts {
  assets: List<Asset>,
  debts: List<Debt>,
  gone_items: GoneItems,
  loans: Loans,
  law: Law,
}

pub spec fn Facts.of(assets: [Asset], debts: [Debt], rules: Rules, law: Law) -> Facts {
  Facts { assets, debts, gone_items: rules.gone_items, loans: rules.loans, law }
}

// Returns a line for each gift, paying them out of `fund`.
pub fn pay(
  fund: Amount,
  gifts: [Gift],
  assets: [Asset],
  debt_lines: [DebtLine],
  rules: Rules,
  succession: Succession,
) -> List<GiftLine> fails Problem {
  spec facts = Facts.of(assets, debt_lines.map(line => line.debt), rules, succession.law)

  proved require assets.all_distinct(asset => asset.name)
  proved require add_up_to_loans(debt_lines, facts.debts, assets)
  proved require not money.is_too_large(debt_lines.sum(line => line.covered))
  claim never panics
  claim if succeeds { are_settled(result, gifts, rules) }
  claim if succeeds {
    ranked = demands_of(result, rules.gift_order)
    not money.is_too_large(ranked.sum(demand => demand.amount))
      and are_reduced_to(result, priority.pay(fund, ranked))
  }

  claim if succeeds { are_cleared(result, facts) }

  claim if succeeds {
    loans = facts.loan_demands(gifts)
    not money.is_too_large(loans.sum(demand => demand.amount))
      and result.map(line => line.cleared) == priority.pay(left_for_clearing(fund, result), loans)
  }

  claim if succeeds {
    loans = facts.total_to_clear(gifts)
    total_paid(result) == min(fund, result.sum(line => line.due) + loans)
  }

  claim if succeeds and total_paid(result) < fund { are_cleared_in_full(result, rules.loans) }
  claim if succeeds and total_paid(result) < fund { result.all(line => line.reduction == 0) }
  claim if succeeds {
    every line in result {
      line.payout.adds_up() and line.payout.is_only_for(succession.family.survivors)
    }
  }

  claim if succeeds {
    every line in result {
      if line.gift.destination.to is :person(name) and succession.family.survivors.has(name) {
        line.is_kept_for(name)
      }
    }
  }

  claim if succeeds {
    every line in result { line.is_decided_by(facts) }
  }

  claim if succeeds {
    every line in result {
      succession.law.is_paid_along(line.outcome.route(), line.payout)
    }
  }

  claim if succeeds { result.sum(line => line.due) == facts.total_due(gifts) }

  claim if fails problem { have_mistake(gifts, rules.gift_order, facts, problem) }

  claim if succeeds {
    every problem: Problem { not have_mistake(gifts, rules.gift_order, facts, problem) }
  }

  priority.check_order(rules.gift_order)
  check_items_given_once(gifts)
  entitlements = assess_all(gifts, assets, debt_lines, rules, succession)
  prove entitlements.map(entitlement => entitlement.due).sum() == facts.total_due(gifts)

  // This refuses amounts whose sum would overflow in `priority.pay`.
  _ = money.total(entitlements.map(entitlement => entitlement.due))

  // Every class is checked, even one that nothing ends up ranking in.
  own_ranks = gifts.map(gift => priority.rank_of(gift.class, rules.gift_order))
  cash_rank = replacement_rank(rules)
  ranks = List.filled_by(gifts.size, at => match (entitlements[at].outcome, cash_rank) {
    (:cash_for_item(_), some(rank)) => rank
    else => own_ranks[at]
  })

  demands =
    List.filled_by(gifts.size, at => Demand { rank: ranks[at], amount: entitlements[at].due })
  payments = priority.pay(fund, demands)

  to_clear = loans_to_clear(gifts, entitlements, rules.loans)
  proof loans_count_once(gifts, debt_lines)
  prove every at, gift in gifts { to_clear[at].amount <= covered_by_item(gift, debt_lines) }
  prove to_clear.sum(demand => demand.amount)
    <= gifts.sum(gift => covered_by_item(gift, debt_lines))
  prove every at, gift in gifts { to_clear[at].amount == facts.to_clear_for(gift) }

  prove to_clear.sum(demand => demand.amount) == facts.total_to_clear(gifts)

  // Clearing gets only what every gift's due leaves, so it never reduces one.
  cleared = priority.pay(fund - payments.sum(), to_clear)
  prove if payments.sum() < fund {
    every at, paid in payments { paid == demands[at].amount }
  }

  prove if payments.sum() == fund {
    every part in cleared { part == 0 }
  }

  prove if payments.sum() + cleared.sum() < fund {
    every at, part in cleared { part == to_clear[at].amount }
  }

  lines = List.filled_by(gifts.size, at => {
    line_for(
      gifts[at],
      entitlements[at],
      rules.gift_order[ranks[at]],
      payments[at],
      cleared[at],
      succession,
    )
  })

  prove every at, line in lines { line.payout.amount == payments[at] + cleared[at] }
  prove total_paid(lines) == payments.sum() + cleared.sum()
  prove lines.sum(line => line.due) == demands.sum(demand => demand.amount)
  prove demands_of(lines, rules.gift_order) == demands
  prove left_for_clearing(fund, lines) == fund - payments.sum()
  prove facts.loan_demands(gifts) == to_clear
  prove lines.map(line => line.cleared) == cleared
  lines
}

// Returns the loans that the estate is to clear for each gift. They all rank equally.
fn loans_to_clear(gifts: [Gift], entitlements: [Entitlement], rule: Loans) -> List<Demand> {
  proved require entitlements.size == gifts.size
  claim never panics
  claim result.size == gifts.size and every at, demand in result {
    demand.rank == 0
      and demand.amount == if gifts[at].is_to_be_cleared(rule) { entitlements[at].loans } else { 0 }
  }

  List.filled_by(gifts.size, at => {
    is_cleared = (gifts[at].loans else rule) is :estate_clears
    Demand { rank: 0, amount: if is_cleared { entitlements[at].loans } else { 0 } }
  })
}

// Returns none unless the rules name a class for the cash that replaces a gone item.
fn replacement_rank(rules: Rules) -> Size? fails Problem {
  :cash_instead(:in_class(class)) = rules.gone_items else return none
  priority.rank_of(class, rules.gift_order)
}

pub spec fn total_paid(lines: [GiftLine]) -> Money { lines.sum(line => line.payout.amount) }

// Whether there's a line for each gift, in the class that the rules give it, a class is reduced
// only once those below it are exhausted, and the gifts of one class are reduced in proportion.
pub spec fn are_settled(lines: [GiftLine], gifts: [Gift], rules: Rules) -> Bool {
  lines.size == gifts.size
    and every at, line in lines {
      line.gift == gifts[at] and line.paid_of_due() + line.reduction == line.due
    }
    and every line in lines { line.is_ranked_by(rules.gone_items) }
    and every line in lines {
      every other in lines {
        if line.reduction > 0
            and priority.outranks(line.ranked_in, other.ranked_in, rules.gift_order) {
          other.payout.amount == 0
        }
      }
    }
    and every line in lines {
      every other in lines {
        if line.ranked_in == other.ranked_in {
          money.is_no_better_paid(line.paid_of_due(), line.due, other.paid_of_due(), other.due)
        }
      }
    }
}

pub spec fn demands_of(lines: [GiftLine], order: [Text]) -> [Demand] {
  lines.map(line => Demand {
    rank: Size.of(order.find(line.ranked_in) else 0) else 0,
    amount: line.due,
  })
}

pub spec fn are_reduced_to(lines: [GiftLine], payments: [Amount]) -> Bool {
  lines.size == payments.size
    and every at, line in lines { line.due - line.reduction == payments[at] }
}

pub spec fn Facts.loan_demands(self, gifts: [Gift]) -> [Demand] {
  gifts.map(gift => Demand { rank: 0, amount: Amount.of(@to_clear_for(gift)) else 0 })
}

pub spec fn left_for_clearing(fund: Amount, lines: [GiftLine]) -> Amount {
  max(fund - lines.sum(line => line.due), 0)
}

spec fn GiftLine.paid_of_due(self) -> Money { @payout.amount - @cleared }

spec fn GiftLine.is_ranked_by(self, gone_items: GoneItems) -> Bool {
  match (@outcome, gone_items) {
    (:cash_for_item(_), :cash_instead(:in_class(class))) => @ranked_in == class
    else => @ranked_in == @gift.class
  }
}

// Whether the loans of an item in kind are all cleared or taken on, and no others are. Those that
// are to be cleared share in proportion, and get nothing while any gift is reduced.
pub spec fn are_cleared(lines: [GiftLine], facts: Facts) -> Bool {
  every line in lines {
    line.cleared + line.taken_on == if line.is_in_kind { facts.loans_for(line.gift) } else { 0 }
  }
    and every line in lines { line.cleared <= facts.to_clear_for(line.gift) }
    and (lines.all(line => line.reduction == 0) or lines.all(line => line.cleared == 0))
    and every line in lines {
      every other in lines {
        money.is_no_better_paid(
          line.cleared,
          facts.to_clear_for(line.gift),
          other.cleared,
          facts.to_clear_for(other.gift),
        )
      }
    }
}

pub spec fn are_cleared_in_full(lines: [GiftLine], rule: Loans) -> Bool {
  every line in lines {
    if line.gift.is_to_be_cleared(rule) { line.taken_on == 0 }
  }
}

spec fn Gift.is_to_be_cleared(self, rule: Loans) -> Bool {
  @loans == :estate_clears or (@loans is none and rule is :estate_clears)
}

// Whether the gift has the outcome and the due that the will and the rules give it, and is handed
// over in kind just when it's an item that stands and isn't reduced.
pub spec fn GiftLine.is_decided_by(self, facts: Facts) -> Bool {
  @outcome == facts.outcome_for(@gift)
    and @due == facts.due_for(@gift)
    and @is_in_kind == (@gift.subject is :item(_) and @outcome is :stands(_) and @reduction == 0)
}

// The asset that the gift is of. It's none for cash, and for an item that isn't listed.
spec fn Facts.item_for(self, gift: Gift) -> Asset? {
  :item(name) = gift.subject else return none
  at = try @assets.find_where(asset => asset.name == name)
  @assets[at]
}

spec fn Facts.outcome_for(self, gift: Gift) -> Outcome {
  is_gone = @item_for(gift) is some(item) and item.is_gone
  match (is_gone, @gone_items, @law.route(gift.destination)) {
    (true, :gift_fails, _) => :item_gone
    (_, _, none) => :lapsed
    (true, :cash_instead(_), some(route)) => :cash_for_item(route)
    (false, _, some(route)) => :stands(route)
  }
}

// Whether the gift didn't lapse, and nobody but `name` gets any of it.
pub spec fn GiftLine.is_kept_for(self, name: Text) -> Bool {
  @outcome is not :lapsed and @payout.is_all_for(name)
}

// Whether `problem` is true of the gifts or of their order.
pub spec fn have_mistake(gifts: [Gift], order: [Text], facts: Facts, problem: Problem) -> Bool {
  match problem {
    :class_listed_twice(class) => names.is_repeated(class, order)
    :unknown_class(class) => not order.has(class)
      and (facts.gone_items == :cash_instead(:in_class(class))
        or any gift in gifts { gift.class == class })
    :item_given_twice(name) => is_given_twice(name, gifts)
    :unknown_asset(_) | :unknown_person(_) => any gift in gifts {
      gift.has_unknown_name(facts, problem)
    }
    :too_large => money.is_too_large(facts.total_due(gifts))
    else => false
  }
}

spec fn Gift.has_unknown_name(self, facts: Facts, problem: Problem) -> Bool {
  match problem {
    :unknown_asset(name) => @subject == :item(name)
      and every asset in facts.assets { asset.name != name }
    else => @destination.has_mistake(facts.law.people, problem)
  }
}

spec fn is_given_twice(name: Text, gifts: [Gift]) -> Bool {
  gifts.count(gift => gift.subject == :item(name)) > 1
}

// The gift's net value, or nothing if it fails.
spec fn Facts.due_for(self, gift: Gift) -> Money {
  if @outcome_for(gift) is :item_gone | :lapsed { return 0 }
  if gift.subject is :cash(amount) { return amount }
  item = @item_for(gift) else return 0
  item.value - loans_on(item, @debts)
}

pub spec fn Facts.total_due(self, gifts: [Gift]) -> Money { gifts.sum(gift => @due_for(gift)) }

// The loans on the gift's item, or nothing if nobody takes it.
spec fn Facts.loans_for(self, gift: Gift) -> Money {
  if @law.route(gift.destination) is none { return 0 }
  item = @item_for(gift) else return 0
  loans_on(item, @debts)
}

// The loans that the estate clears if it has enough.
spec fn Facts.to_clear_for(self, gift: Gift) -> Money {
  if gift.is_to_be_cleared(@loans) { @loans_for(gift) } else { 0 }
}

pub spec fn Facts.total_to_clear(self, gifts: [Gift]) -> Money {
  gifts.sum(gift => @to_clear_for(gift))
}

fn check_items_given_once(gifts: [Gift]) fails Problem {
  claim if fails problem {
    problem is :item_given_twice(name) and is_given_twice(name, gifts)
  }

  claim if succeeds {
    every name: Text { not is_given_twice(name, gifts) }
  }

  items: List<Text> =
    gifts.filter_map(gift => if gift.subject is :item(name) { name } else { none })
  prove every name: Text {
    items.count(other => other == name) == gifts.count(gift => gift.subject == :item(name))
  }

  if names.first_repeat(items) is some(name) { fail :item_given_twice(name) }
}

fn assess_all(
  gifts: [Gift],
  assets: [Asset],
  debt_lines: [DebtLine],
  rules: Rules,
  succession: Succession,
) -> List<Entitlement> fails Problem {
  spec facts = Facts.of(assets, debt_lines.map(line => line.debt), rules, succession.law)

  proved require assets.all_distinct(asset => asset.name)
  proved require add_up_to_loans(debt_lines, facts.debts, assets)
  proved require not money.is_too_large(debt_lines.sum(line => line.covered))
  claim if succeeds {
    every entitlement in result {
      if entitlement.outcome.route() is some(route) { succession.can_hand_to(route.taker) }
    }
  }

  claim never panics
  claim if succeeds {
    result.size == gifts.size
      and every at, entitlement in result { entitlement.is_for(gifts[at], facts) }
  }

  claim if fails problem {
    any gift in gifts { gift.has_unknown_name(facts, problem) }
  }

  claim if succeeds {
    every gift in gifts {
      every problem: Problem { not gift.has_unknown_name(facts, problem) }
    }
  }

  assets_by_name = Map.of(assets, asset => (asset.name, asset))
  prove every name, asset in assets_by_name { asset.name == name and assets.has(asset) }

  loans_by_name = loans_by_asset(debt_lines)
  var entitlements = List<Entitlement>()
  for at, gift in gifts {
    invariant entitlements.size == at
      and every done, entitlement in entitlements { entitlement.is_for(gifts[done], facts) }

    invariant every done in entitlements {
      if done.outcome.route() is some(route) { succession.can_hand_to(route.taker) }
    }

    invariant every done in gifts[..at] {
      every problem: Problem { not done.has_unknown_name(facts, problem) }
    }

    entitlement =
      assess(gift, assets_by_name, loans_by_name, rules.gone_items, succession, proof_only(facts))
    prove entitlement.is_for(gift, facts)
    entitlements.push(entitlement)
  }

  entitlements
}

spec fn Entitlement.is_for(self, gift: Gift, facts: Facts) -> Bool {
  @outcome == facts.outcome_for(gift)
    and @due == facts.due_for(gift)
    and @loans == facts.loans_for(gift)
}

// Whether the maps give each asset, and its loans, by its name.
spec fn Facts.are_indexed_by(self, assets: Map<Text, Asset>, loans: Map<Text, Amount>) -> Bool {
  @assets.all_distinct(asset => asset.name)
    and every name, asset in assets { asset.name == name and @assets.has(asset) }
    and every asset in @assets {
      assets.has(asset.name) and (loans.get(asset.name) else 0) == loans_on(asset, @debts)
    }
}

fn assess(
  gift: Gift,
  assets: Map<Text, Asset>,
  loans_by_name: Map<Text, Amount>,
  gone_items: GoneItems,
  succession: Succession,
  facts: ProofOnly<Facts>,
) -> Entitlement fails Problem {
  proved require facts.are_indexed_by(assets, loans_by_name)
  proved require facts.gone_items == gone_items and identical(facts.law, succession.law)
  claim never panics
  claim if succeeds { result.is_for(gift, facts) }
  claim if succeeds and result.outcome.route() is some(route) {
    succession.can_hand_to(route.taker)
  }

  claim if fails problem { gift.has_unknown_name(facts, problem) }
  claim if succeeds {
    every problem: Problem { not gift.has_unknown_name(facts, problem) }
  }

  (value, loans, is_gone) = match gift.subject {
    :cash(amount) => (amount, Amount(0), false)
    :item(name) => {
      asset = assets.get(name) else fail :unknown_asset(name)
      (asset.value, loans_by_name.get(name) else 0, asset.is_gone)
    }
  }

  found_route = succession.route(gift.destination)
  if is_gone and gone_items is :gift_fails { return Entitlement { outcome: :item_gone, due: 0 } }
  route = found_route else return Entitlement { outcome: :lapsed, due: 0 }
  Entitlement {
    outcome: if is_gone { :cash_for_item(route) } else { :stands(route) },
    due: value - loans,
    loans,
  }
}

fn line_for(
  gift: Gift,
  entitlement: Entitlement,
  ranked_in: Text,
  paid: Amount,
  cleared: Amount,
  succession: Succession,
) -> GiftLine {
  proved require if entitlement.outcome.route() is some(route) {
    succession.can_hand_to(route.taker)
  }

  proved require paid <= entitlement.due and cleared <= entitlement.loans
  proved require not money.is_too_large(paid + cleared)
  claim never panics
  claim result.gift == gift
    and result.outcome == entitlement.outcome
    and result.ranked_in == ranked_in
  claim result.due == entitlement.due
    and result.reduction == entitlement.due - paid
    and result.cleared == cleared
  claim result.is_in_kind
    == (gift.subject is :item(_) and result.outcome is :stands(_) and result.reduction == 0)
  claim result.taken_on == if result.is_in_kind { entitlement.loans - cleared } else { 0 }
  claim result.payout.amount == if result.outcome.route() is none { 0 } else { paid + cleared }
  claim result.payout.adds_up() and result.payout.is_only_for(succession.family.survivors)
  claim succession.law.is_paid_along(result.outcome.route(), result.payout)

  Entitlement { outcome, due, loans } = entitlement
  is_in_kind = gift.subject is :item(_) and outcome is :stands(_) and paid == due
  GiftLine {
    gift,
    outcome,
    ranked_in,
    due,
    reduction: due - paid,
    is_in_kind,
    cleared,
    taken_on: if is_in_kind { loans - cleared } else { 0 },
    payout: match outcome {
      :stands(route) | :cash_for_item(route) => succession.hand_over(paid + cleared, route.taker)
      :item_gone | :lapsed => payout.nothing()
    },
  }
}
