// Decides which gifts stand, and what each is due.

part of gifts

// A gift, before it's reduced. Only an item that stands has loans.
data Entitlement { outcome: Outcome, due: Amount, loans: Amount = 0 }

// Returns an entitlement for each gift. Their dues have a sum that fits in a Money, and so do their
// loans.
fn assess_all(
  gifts: [Gift],
  assets: [Asset],
  debt_lines: [DebtLine],
  rules: Rules,
  succession: Succession,
) -> List<Entitlement> fails Problem {
  spec facts = Facts.of(assets, debt_lines.map(line => line.debt), rules, succession.law)

  proved require assets.all_distinct(asset => asset.name)
  proved require add_up_to_loans(debt_lines, facts.debts, assets)
  proved require not money.is_too_large(debt_lines.sum(line => line.covered))
  claim never panics
  claim if succeeds {
    are_for(result, gifts, facts) and can_be_handed_over(result, succession)
  }

  claim if succeeds {
    not money.is_too_large(facts.total_due(gifts))
      and not money.is_too_large(facts.total_to_clear(gifts))
  }

  claim if fails problem { have_mistake(gifts, rules.gift_order, facts, problem) }
  claim if succeeds {
    every name: Text { not is_given_twice(name, gifts) }
      and every gift in gifts { gift.has_known_names(facts) }
  }

  check_items_given_once(gifts)
  assets_by_name = Map.of(assets, asset => (asset.name, asset))
  loans_by_name = loans_by_asset(debt_lines)
  prove facts.are_indexed_by(assets_by_name, loans_by_name)

  var entitlements = List<Entitlement>()
  for at, gift in gifts {
    invariant are_for(entitlements, gifts[..at], facts)
    invariant can_be_handed_over(entitlements, succession)
    invariant every done in gifts[..at] { done.has_known_names(facts) }

    entitlement =
      assess(gift, assets_by_name, loans_by_name, rules.gone_items, succession, proof_only(facts))
    entitlements.push(entitlement)
  }

  // This refuses dues whose sum would overflow. The loans need no such test.
  prove entitlements.map(entitlement => entitlement.due).sum() == facts.total_due(gifts)
  _ = money.total(entitlements.map(entitlement => entitlement.due))
  proof loans_to_clear_fit(gifts, debt_lines, facts)
  entitlements
}

fn check_items_given_once(gifts: [Gift]) fails Problem {
  claim if fails problem {
    problem is :item_given_twice(name) and is_given_twice(name, gifts)
  }

  claim if succeeds {
    every name: Text { not is_given_twice(name, gifts) }
  }

  items: List<Text> =
    gifts.filter_map(gift => if gift.subject is :item(name) { name } else { none })
  prove every name: Text {
    items.count(other => other == name) == gifts.count(gift => gift.subject == :item(name))
  }

  if names.first_repeat(items) is some(name) { fail :item_given_twice(name) }
}

fn assess(
  gift: Gift,
  assets: Map<Text, Asset>,
  loans_by_name: Map<Text, Amount>,
  gone_items: GoneItems,
  succession: Succession,
  facts: ProofOnly<Facts>,
) -> Entitlement fails Problem {
  proved require facts.are_indexed_by(assets, loans_by_name)
  proved require facts.gone_items == gone_items and identical(facts.law, succession.law)
  claim never panics
  claim if succeeds { result.is_for(gift, facts) }

  // `line_for` needs this in order to hand the gift over.
  claim if succeeds and result.outcome.route() is some(route) {
    succession.can_hand_to(route.taker)
  }

  claim if fails problem { gift.has_unknown_name(facts, problem) }
  claim if succeeds { gift.has_known_names(facts) }

  (value, loans, is_gone) = match gift.subject {
    :cash(amount) => (amount, Amount(0), false)
    :item(name) => {
      asset = assets.get(name) else fail :unknown_asset(name)
      (asset.value, loans_by_name.get(name) else 0, asset.is_gone)
    }
  }

  found_route = succession.route(gift.destination)
  if is_gone and gone_items is :gift_fails { return Entitlement { outcome: :item_gone, due: 0 } }
  route = found_route else return Entitlement { outcome: :lapsed, due: 0 }
  Entitlement {
    outcome: if is_gone { :cash_for_item(route) } else { :stands(route) },
    due: value - loans,
    loans,
  }
}
