// Decides which gifts stand, and what each is due.

part of gifts

// A gift, before it's reduced. Only an item that stands has loans.
data Entitlement { outcome: Outcome, due: Amount, loans: Amount = 0 }

fn check_items_given_once(gifts: [Gift]) fails Problem {
  claim if fails problem {
    problem is :item_given_twice(name) and is_given_twice(name, gifts)
  }

  claim if succeeds {
    every name: Text { not is_given_twice(name, gifts) }
  }

  items: List<Text> =
    gifts.filter_map(gift => if gift.subject is :item(name) { name } else { none })
  prove every name: Text {
    items.count(other => other == name) == gifts.count(gift => gift.subject == :item(name))
  }

  if names.first_repeat(items) is some(name) { fail :item_given_twice(name) }
}

fn assess_all(
  gifts: [Gift],
  assets: [Asset],
  debt_lines: [DebtLine],
  rules: Rules,
  succession: Succession,
) -> List<Entitlement> fails Problem {
  spec facts = Facts.of(assets, debt_lines.map(line => line.debt), rules, succession.law)

  proved require assets.all_distinct(asset => asset.name)
  proved require add_up_to_loans(debt_lines, facts.debts, assets)
  proved require not money.is_too_large(debt_lines.sum(line => line.covered))
  claim if succeeds {
    every entitlement in result {
      if entitlement.outcome.route() is some(route) { succession.can_hand_to(route.taker) }
    }
  }

  claim never panics
  claim if succeeds {
    result.size == gifts.size
      and every at, entitlement in result { entitlement.is_for(gifts[at], facts) }
  }

  claim if fails problem {
    any gift in gifts { gift.has_unknown_name(facts, problem) }
  }

  claim if succeeds {
    every gift in gifts {
      every problem: Problem { not gift.has_unknown_name(facts, problem) }
    }
  }

  assets_by_name = Map.of(assets, asset => (asset.name, asset))
  prove every name, asset in assets_by_name { asset.name == name and assets.has(asset) }

  loans_by_name = loans_by_asset(debt_lines)
  var entitlements = List<Entitlement>()
  for at, gift in gifts {
    invariant entitlements.size == at
      and every done, entitlement in entitlements { entitlement.is_for(gifts[done], facts) }

    invariant every done in entitlements {
      if done.outcome.route() is some(route) { succession.can_hand_to(route.taker) }
    }

    invariant every done in gifts[..at] {
      every problem: Problem { not done.has_unknown_name(facts, problem) }
    }

    entitlement =
      assess(gift, assets_by_name, loans_by_name, rules.gone_items, succession, proof_only(facts))
    prove entitlement.is_for(gift, facts)
    entitlements.push(entitlement)
  }

  entitlements
}

fn assess(
  gift: Gift,
  assets: Map<Text, Asset>,
  loans_by_name: Map<Text, Amount>,
  gone_items: GoneItems,
  succession: Succession,
  facts: ProofOnly<Facts>,
) -> Entitlement fails Problem {
  proved require facts.are_indexed_by(assets, loans_by_name)
  proved require facts.gone_items == gone_items and identical(facts.law, succession.law)
  claim never panics
  claim if succeeds { result.is_for(gift, facts) }
  claim if succeeds and result.outcome.route() is some(route) {
    succession.can_hand_to(route.taker)
  }

  claim if fails problem { gift.has_unknown_name(facts, problem) }
  claim if succeeds {
    every problem: Problem { not gift.has_unknown_name(facts, problem) }
  }

  (value, loans, is_gone) = match gift.subject {
    :cash(amount) => (amount, Amount(0), false)
    :item(name) => {
      asset = assets.get(name) else fail :unknown_asset(name)
      (asset.value, loans_by_name.get(name) else 0, asset.is_gone)
    }
  }

  found_route = succession.route(gift.destination)
  if is_gone and gone_items is :gift_fails { return Entitlement { outcome: :item_gone, due: 0 } }
  route = found_route else return Entitlement { outcome: :lapsed, due: 0 }
  Entitlement {
    outcome: if is_gone { :cash_for_item(route) } else { :stands(route) },
    due: value - loans,
    loans,
  }
}
