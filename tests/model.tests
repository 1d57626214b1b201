// A slow, plain version of the rules, which counts in cents and writes out the whole working. It
// uses the library's types and none of its code.

import /estate { Distribution, Estate }
import /src/debts { DebtLine }
import /src/family { Person }
import /src/gifts { Gift, GiftLine }
import /src/money { Amount, Money }
import /src/payout { Descent, Payout, Portion }
import /src/problem { Problem }
import /src/rules { Rules }
import /src/remainder { Remainder, Share, ShareLine }
import /src/succession { Destination, Route, Taker }

// The case has to be free of mistakes, so it's only refused if it has no heir.
pub fn distribute(estate: Estate, rules: Rules) -> Distribution fails Problem {
  value = estate.assets.sum(asset => if asset.is_gone { 0 } else { asset.value.units })
  var left = value
  debts = pay_debts(edit left, estate, rules)
  after_debts = left
  gifts = pay_gifts(edit left, estate, debts, rules)
  after_gifts = left
  keeps_failed = rules.failed_shares == :to_heirs_at_law
  shares = pay_shares(edit left, estate.remainder, keeps_failed, estate.people, rules)
  undisposed = left
  heirs_rules = Rules { ..rules, anti_lapse: rules.heirs_anti_lapse }
  heirs_at_law = pay_shares(edit left, rules.heirs_at_law, false, estate.people, heirs_rules)
  if left > 0 { fail :no_heir(amount_of(left)) }

  payouts = gifts.map(line => line.payout) + (shares + heirs_at_law).map(line => line.payout)
  Distribution {
    estate_value: amount_of(value),
    debts,
    debts_paid: amount_of(value - after_debts),
    gifts,
    gifts_paid: amount_of(after_debts - after_gifts),
    remainder: Remainder {
      amount: amount_of(after_gifts),
      shares,
      undisposed: amount_of(undisposed),
      heirs_at_law,
    },
    beneficiaries: by_person(payouts.flat_map(paid => paid.portions)),
  }
}

fn amount_of(cents: Int) -> Amount { Money.units(cents) }

fn pay_debts(edit left: Int, estate: Estate, rules: Rules) -> List<DebtLine> {
  var lines = estate.debts.map(debt => DebtLine { debt, covered: 0, paid: 0, unpaid: 0 })
  for asset in estate.assets.filter(asset => not asset.is_gone) {
    var value = asset.value.units
    for edit line in lines {
      if line.debt.security != asset.name { continue }
      line.covered = amount_of(min(line.debt.amount.units, value))
      value -= line.covered.units
      left -= line.covered.units
    }
  }

  owed = lines.map(line => (line.debt.class, line.debt.amount.units - line.covered.units))
  for at, cents in pay_in_order(edit left, owed, rules.debt_order) {
    edit line = lines[at]
    line.paid = amount_of(line.covered.units + cents)
    line.unpaid = amount_of(owed[at].1 - cents)
  }

  lines
}

fn pay_gifts(edit left: Int, estate: Estate, debts: [DebtLine], rules: Rules) -> List<GiftLine> {
  var lines = estate.gifts.map(gift => unpaid_line(gift, estate, debts, rules))
  due = lines.map(line => (line.ranked_in, line.due.units))
  for at, cents in pay_in_order(edit left, due, rules.gift_order) {
    edit line = lines[at]
    line.reduction = amount_of(line.due.units - cents)
    if line.reduction > 0 {
      line.is_in_kind = false
      line.taken_on = 0
    }
  }

  clear_loans(edit left, edit lines, rules)
  for edit line in lines {
    if line.outcome is :stands(route) | :cash_for_item(route) {
      cents = line.due.units - line.reduction.units + line.cleared.units
      line.payout = payout_for(route.taker, cents, estate.people, rules)
    }
  }

  lines
}

fn clear_loans(edit left: Int, edit lines: List<GiftLine>, rules: Rules) {
  loans = lines.map(line => match (line.gift.loans, rules.loans) {
    (some(:estate_clears), _) | (none, :estate_clears) => line.taken_on.units
    else => 0
  })

  if loans.sum() == 0 { return }
  for at, cents in split(min(left, loans.sum()), loans) {
    lines[at].cleared = amount_of(cents)
    lines[at].taken_on -= amount_of(cents)
    left -= cents
  }
}

fn unpaid_line(gift: Gift, estate: Estate, debts: [DebtLine], rules: Rules) -> GiftLine {
  lapsed = GiftLine {
    gift,
    outcome: :lapsed,
    ranked_in: gift.class,
    due: 0,
    reduction: 0,
    is_in_kind: false,
    cleared: 0,
    taken_on: 0,
    payout: nothing(),
  }

  found = route_for(gift.destination, estate.people, rules)
  match gift.subject {
    :cash(due) => {
      route = found else return lapsed
      GiftLine { ..lapsed, outcome: :stands(route), due }
    }
    :item(name) => {
      asset = estate.assets.first_where(asset => asset.name == name) else panic("it's listed")
      if asset.is_gone and rules.gone_items == :gift_fails {
        return GiftLine { ..lapsed, outcome: :item_gone }
      }

      route = found else return lapsed
      if not asset.is_gone {
        loans = debts.filter(line => line.debt.security == name).sum(line => line.covered.units)
        return GiftLine {
          ..lapsed,
          outcome: :stands(route),
          due: amount_of(asset.value.units - loans),
          is_in_kind: true,
          taken_on: amount_of(loans),
        }
      }

      var line = GiftLine { ..lapsed, outcome: :cash_for_item(route), due: asset.value }
      if rules.gone_items is :cash_instead(:in_class(class)) { line.ranked_in = class }
      line
    }
  }
}

fn pay_in_order(edit left: Int, due: [(Text, Int)], order: [Text]) -> List<Int> {
  var paid = List.filled(due.size, 0)
  for class in order {
    amounts = due.map(((its_class, cents)) => if its_class == class { cents } else { 0 })
    available = min(left, amounts.sum())
    if available == 0 { continue }
    for at, cents in split(available, amounts) { paid[at] += cents }
    left -= available
  }

  paid
}

fn split(cents: Int, weights: [Int]) -> List<Int> {
  var parts = weights.map(weight => cents * weight / weights.sum())
  var lost = weights.map(weight => cents * weight % weights.sum())
  while parts.sum() < cents {
    at = lost.find_where(amount => lost.all(other => other <= amount)) else panic("one is largest")
    parts[at] += 1
    lost[at] = -1
  }

  parts
}

fn pay_shares(
  edit left: Int,
  shares: [Share],
  keeps_failed: Bool,
  people: [Person],
  rules: Rules,
) -> List<ShareLine> {
  var lines = shares.map(share => {
    route = route_for(share.destination, people, rules)
    ShareLine {
      share,
      route,
      counted: if route is none { 0 } else { share.advance },
      dropped_out: false,
      payout: nothing(),
    }
  })

  var sharing = List<Int>()
  for at, line in lines {
    if keeps_failed or line.route is not none { sharing.push(at) }
  }

  if sharing.is_empty() { return lines }
  if parts_less_advances(left, sharing.map(at => lines[at])).any(part => part < 0) {
    while first_overdrawn(left, sharing.map(at => lines[at])) is some(nth) {
      at = sharing.remove(nth)
      lines[at].dropped_out = true
    }
  }

  parts = parts_less_advances(left, sharing.map(at => lines[at]))
  for at, edit line in lines {
    route = line.route else continue
    part = if sharing.find(at) is some(nth) { parts[nth] } else { 0 }
    line.payout = payout_for(route.taker, part, people, rules)
    left -= part
  }

  lines
}

fn parts_less_advances(cents: Int, lines: [ShareLine]) -> List<Int> {
  sum = cents + lines.sum(line => line.counted.units)
  var parts = split(sum, lines.map(line => Int(line.share.weight)))
  for at, line in lines { parts[at] -= line.counted.units }
  parts
}

fn first_overdrawn(cents: Int, lines: [ShareLine]) -> Int? {
  sum = cents + lines.sum(line => line.counted.units)
  weights = lines.sum(line => Int(line.share.weight))
  lines.find_where(line => line.counted.units * weights > sum * line.share.weight)
}

fn route_for(destination: Destination, people: [Person], rules: Rules) -> Route? {
  var routes: List<Route> = [Route { taker: destination.to, basis: :first_choice }]
  for taker in destination.substitutes { routes.push(Route { taker, basis: :substitute }) }
  for named in copy routes {
    :person(name) = named.taker else continue
    is_covered = match rules.anti_lapse {
      :nobody => false
      :everyone => true
      :descendants_of(ancestors) => ancestors.any(ancestor => descends(name, ancestor, people))
    }

    if is_covered and not destination.must_survive {
      routes.push(Route { taker: :descendants_of(name), basis: :anti_lapse })
    }
  }

  routes.first_where(route => match route.taker {
    :person(name) => survived(name, people)
    :descendants_of(name) => has_heirs(name, people)
  })
}

fn nothing() -> Payout { Payout { amount: 0, descents: [], portions: [] } }

fn payout_for(taker: Taker, cents: Int, people: [Person], rules: Rules) -> Payout {
  amount = amount_of(cents)
  match taker {
    :person(name) => Payout { amount, descents: [], portions: [Portion { name, amount }] }
    :descendants_of(name) => {
      descents = descents_from(Portion { name, amount }, people, rules)
      branches = descents.flat_map(descent => descent.branches)
      portions = by_person(branches.filter(branch => survived(branch.name, people)))
      Payout { amount, descents, portions }
    }
  }
}

// Divides `whole`, and then, a generation at a time, all that has reached each person who died
// first.
fn descents_from(whole: Portion, people: [Person], rules: Rules) -> List<Descent> {
  var descents = List<Descent>()
  for generation in 0..people.size {
    parts = descents.flat_map(descent => descent.branches)
    for share in by_person([whole] + parts.filter(part => not survived(part.name, people))) {
      if generation_of(share.name, people) != generation { continue }
      branches = branches_of(share, people, rules)
      descents.push(Descent { ancestor: share.name, amount: share.amount, branches })
    }
  }

  descents
}

fn generation_of(name: Text, people: [Person]) -> Int {
  person = people.first_where(person => person.name == name) else panic("they're listed")
  person.parents.map(parent => 1 + generation_of(parent, people)).max() else 0
}

// A second way to work out a family's portions. It follows each line of descent on its own, so it
// may round differently where two lines meet.
pub fn line_by_line(share: Portion, people: [Person], rules: Rules) -> List<Portion> {
  var portions = List<Portion>()
  for branch in branches_of(share, people, rules) {
    if survived(branch.name, people) {
      portions.push(branch)
    } else {
      portions.append(line_by_line(branch, people, rules))
    }
  }

  by_person(portions)
}

fn branches_of(share: Portion, people: [Person], rules: Rules) -> List<Portion> {
  var heads = next_generation([share.name], people)
  while rules.branching == :at_nearest_survivors and not heads.any(head => survived(head, people)) {
    heads = next_generation(heads, people)
  }

  parts = split(share.amount.units, heads.map(_ => 1))
  List.filled_by(heads.size, at => Portion { name: heads[at], amount: amount_of(parts[at]) })
}

fn by_person(portions: [Portion]) -> List<Portion> {
  var names = List<Text>()
  for portion in portions { names.push_unique(portion.name) }
  names.map(name => {
    cents = portions.sum(portion => if portion.name == name { portion.amount.units } else { 0 })
    Portion { name, amount: amount_of(cents) }
  })
}

fn next_generation(parents: [Text], people: [Person]) -> List<Text> {
  var children = List<Text>()
  for parent in parents {
    for person in people {
      if person.parents.has(parent) and (person.survived or has_heirs(person.name, people)) {
        children.push_unique(person.name)
      }
    }
  }

  children
}

fn survived(name: Text, people: [Person]) -> Bool {
  people.any(person => person.name == name and person.survived)
}

fn has_heirs(name: Text, people: [Person]) -> Bool {
  people.any(person => person.survived and descends(person.name, name, people))
}

fn descends(name: Text, ancestor: Text, people: [Person]) -> Bool {
  person = people.first_where(person => person.name == name) else panic("they're listed")
  person.parents.any(parent => parent == ancestor or descends(parent, ancestor, people))
}
