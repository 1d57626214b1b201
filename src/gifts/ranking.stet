// Ranks the gifts, which decides what's reduced if the estate can't cover them all.

part of gifts

// Returns what each gift is due, at the rank of the class that it's reduced with.
fn rank_all(gifts: [Gift], entitlements: [Entitlement], rules: Rules) -> List<Demand>
    fails Problem {
  proved require entitlements.size == gifts.size
  claim never panics
  claim if succeeds {
    result.size == gifts.size and every at, demand in result {
      class = class_for(gifts[at], entitlements[at].outcome, rules.gone_items)
      demand.amount == entitlements[at].due and rules.gift_order.find(class) == demand.rank
    }
  }

  claim if fails problem {
    problem is :unknown_class(class)
      and is_unknown_class(class, gifts, rules.gift_order, rules.gone_items)
  }

  claim if succeeds {
    every class: Text {
      not is_unknown_class(class, gifts, rules.gift_order, rules.gone_items)
    }
  }

  // Every class is checked, even one that nothing ends up ranking in.
  own_ranks = gifts.map(gift => priority.rank_of(gift.class, rules.gift_order))
  cash_rank = replacement_rank(rules)
  List.filled_by(gifts.size, at => {
    rank = match (entitlements[at].outcome, cash_rank) {
      (:cash_for_item(_), some(named)) => named
      else => own_ranks[at]
    }

    Demand { rank, amount: entitlements[at].due }
  })
}

// Returns none unless the rules name a class for the cash that replaces a gone item.
fn replacement_rank(rules: Rules) -> Size? fails Problem {
  :cash_instead(:in_class(class)) = rules.gone_items else return none
  priority.rank_of(class, rules.gift_order)
}
