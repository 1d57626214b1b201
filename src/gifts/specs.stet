// What the claims about gifts mean. None of this runs, and it calls none of the steps that do.

part of gifts

// **What a gift comes to,** before anything is reduced.

// All that a gift's outcome, due and loans depend on, apart from the gift itself.
pub spec data Facts {
  assets: List<Asset>,
  debts: List<Debt>,
  gone_items: GoneItems,
  loans: Loans,
  law: Law,
}

pub spec fn Facts.of(assets: [Asset], debts: [Debt], rules: Rules, law: Law) -> Facts {
  Facts { assets, debts, gone_items: rules.gone_items, loans: rules.loans, law }
}

// The asset that the gift is of. It's none for cash, and for an item that isn't listed.
spec fn Facts.item_for(self, gift: Gift) -> Asset? {
  :item(name) = gift.subject else return none
  at = try @assets.find_where(asset => asset.name == name)
  @assets[at]
}

spec fn Facts.outcome_for(self, gift: Gift) -> Outcome {
  is_gone = @item_for(gift) is some(item) and item.is_gone
  match (is_gone, @gone_items, @law.route(gift.destination)) {
    (true, :gift_fails, _) => :item_gone
    (_, _, none) => :lapsed
    (true, :cash_instead(_), some(route)) => :cash_for_item(route)
    (false, _, some(route)) => :stands(route)
  }
}

pub spec fn Outcome.route(self) -> Route? {
  match self {
    :stands(route) | :cash_for_item(route) => route
    :item_gone | :lapsed => none
  }
}

// The gift's net value, or nothing if it fails.
spec fn Facts.due_for(self, gift: Gift) -> Money {
  if @outcome_for(gift) is :item_gone | :lapsed { return 0 }
  if gift.subject is :cash(amount) { return amount }
  item = @item_for(gift) else return 0
  item.value - loans_on(item, @debts)
}

pub spec fn Facts.total_due(self, gifts: [Gift]) -> Money { gifts.sum(gift => @due_for(gift)) }

// The loans on the gift's item, or nothing if nobody takes it.
spec fn Facts.loans_for(self, gift: Gift) -> Money {
  if @law.route(gift.destination) is none { return 0 }
  item = @item_for(gift) else return 0
  loans_on(item, @debts)
}

// The loans that the estate clears if it has enough.
spec fn Facts.to_clear_for(self, gift: Gift) -> Money {
  if gift.is_to_be_cleared(@loans) { @loans_for(gift) } else { 0 }
}

pub spec fn Facts.total_to_clear(self, gifts: [Gift]) -> Money {
  gifts.sum(gift => @to_clear_for(gift))
}

spec fn Gift.is_to_be_cleared(self, rule: Loans) -> Bool {
  @loans == :estate_clears or (@loans is none and rule is :estate_clears)
}

// **What the lines have to show.**

pub spec fn total_paid(lines: [GiftLine]) -> Money { lines.sum(line => line.payout.amount) }

// Whether the gift has the outcome and the due that the will and the rules give it, and is handed
// over in kind just when it's an item that stands and isn't reduced.
pub spec fn GiftLine.is_decided_by(self, facts: Facts) -> Bool {
  @outcome == facts.outcome_for(@gift)
    and @due == facts.due_for(@gift)
    and @is_in_kind == (@gift.subject is :item(_) and @outcome is :stands(_) and @reduction == 0)
}

// Whether the gift didn't lapse, and nobody but `name` gets any of it.
pub spec fn GiftLine.is_kept_for(self, name: Text) -> Bool {
  @outcome is not :lapsed and @payout.is_all_for(name)
}

// Whether there's a line for each gift, in the class that the rules give it, a class is reduced
// only once those below it are exhausted, and the gifts of one class are reduced in proportion.
pub spec fn are_settled(lines: [GiftLine], gifts: [Gift], rules: Rules) -> Bool {
  lines.size == gifts.size
    and every at, line in lines {
      line.gift == gifts[at] and line.paid_of_due() + line.reduction == line.due
    }
    and every line in lines {
      line.ranked_in == class_for(line.gift, line.outcome, rules.gone_items)
    }
    and every line in lines {
      every other in lines {
        if line.reduction > 0
            and priority.outranks(line.ranked_in, other.ranked_in, rules.gift_order) {
          other.payout.amount == 0
        }
      }
    }
    and every line in lines {
      every other in lines {
        if line.ranked_in == other.ranked_in {
          money.is_no_better_paid(line.paid_of_due(), line.due, other.paid_of_due(), other.due)
        }
      }
    }
}

spec fn GiftLine.paid_of_due(self) -> Money { @payout.amount - @cleared }

spec fn class_for(gift: Gift, outcome: Outcome, gone_items: GoneItems) -> Text {
  match (outcome, gone_items) {
    (:cash_for_item(_), :cash_instead(:in_class(class))) => class
    else => gift.class
  }
}

// Whether the loans of an item in kind are all cleared or taken on, and no others are. Those that
// are to be cleared share in proportion, and get nothing while any gift is reduced.
pub spec fn are_cleared(lines: [GiftLine], facts: Facts) -> Bool {
  every line in lines {
    line.cleared + line.taken_on == if line.is_in_kind { facts.loans_for(line.gift) } else { 0 }
  }
    and every line in lines { line.cleared <= facts.to_clear_for(line.gift) }
    and (lines.all(line => line.reduction == 0) or lines.all(line => line.cleared == 0))
    and every line in lines {
      every other in lines {
        money.is_no_better_paid(
          line.cleared,
          facts.to_clear_for(line.gift),
          other.cleared,
          facts.to_clear_for(other.gift),
        )
      }
    }
}

pub spec fn are_cleared_in_full(lines: [GiftLine], rule: Loans) -> Bool {
  every line in lines {
    if line.gift.is_to_be_cleared(rule) { line.taken_on == 0 }
  }
}

// **The exact amounts,** which proved.stet compares between two calls.

pub spec fn demands_of(lines: [GiftLine], order: [Text]) -> [Demand] {
  lines.map(line => Demand {
    rank: Size.of(order.find(line.ranked_in) else 0) else 0,
    amount: line.due,
  })
}

pub spec fn are_reduced_to(lines: [GiftLine], payments: [Amount]) -> Bool {
  lines.size == payments.size
    and every at, line in lines { line.due - line.reduction == payments[at] }
}

pub spec fn Facts.loan_demands(self, gifts: [Gift]) -> [Demand] {
  gifts.map(gift => Demand { rank: 0, amount: Amount.of(@to_clear_for(gift)) else 0 })
}

pub spec fn left_for_clearing(fund: Amount, lines: [GiftLine]) -> Amount {
  max(fund - lines.sum(line => line.due), 0)
}

// **Mistakes.**

// Whether `problem` is true of the gifts or of their order.
pub spec fn have_mistake(gifts: [Gift], order: [Text], facts: Facts, problem: Problem) -> Bool {
  match problem {
    :class_listed_twice(class) => names.is_repeated(class, order)
    :unknown_class(class) => is_unknown_class(class, gifts, order, facts.gone_items)
    :item_given_twice(name) => is_given_twice(name, gifts)
    :unknown_asset(_) | :unknown_person(_) => any gift in gifts {
      gift.has_unknown_name(facts, problem)
    }
    :too_large => money.is_too_large(facts.total_due(gifts))
    else => false
  }
}

spec fn is_unknown_class(class: Text, gifts: [Gift], order: [Text], gone_items: GoneItems) -> Bool {
  not order.has(class)
    and (gone_items == :cash_instead(:in_class(class)) or any gift in gifts { gift.class == class })
}

spec fn Gift.has_unknown_name(self, facts: Facts, problem: Problem) -> Bool {
  match problem {
    :unknown_asset(name) => @subject == :item(name)
      and every asset in facts.assets { asset.name != name }
    else => @destination.has_mistake(facts.law.people, problem)
  }
}

spec fn is_given_twice(name: Text, gifts: [Gift]) -> Bool {
  gifts.count(gift => gift.subject == :item(name)) > 1
}
