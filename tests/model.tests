// A slow, plain version of the rules, which counts in cents. It uses the library's types and none
// of its code. It follows each line of descent on its own, where the library pools them.

import /estate { Estate }
import /src/family { Person }
import /src/rules { Rules }
import /src/remainder { Share }
import /src/succession { Destination, Taker }

pub data Answer { debts_paid: List<Int>, received: Map<Text, Int> = Map(), unclaimed: Int = 0 }

pub fn distribute(estate: Estate, rules: Rules) -> Answer {
  var left = estate.assets.sum(asset => if asset.is_gone { 0 } else { asset.value.units })
  owed = estate.debts.map(debt => (debt.class, debt.amount.units))
  var answer = Answer { debts_paid: pay_in_order(edit left, owed, rules.debt_order) }

  takers = estate.gifts.map(gift => taker_for(gift.destination, estate.people, rules))
  var due = List<(Text, Int)>(), standing = List<Taker>()
  for at, gift in estate.gifts {
    taker = takers[at] else continue
    match gift.subject {
      :cash(amount) => due.push((gift.class, amount.units))
      :item(name) => {
        asset = estate.assets.first_where(asset => asset.name == name) else panic("it's listed")
        if asset.is_gone and rules.gone_items == :gift_fails { continue }
        due.push((gift.class, asset.value.units))
      }
    }

    standing.push(taker)
  }

  for at, cents in pay_in_order(edit left, due, rules.gift_order) {
    give(edit answer.received, standing[at], cents, estate.people, rules)
  }

  keeps_failed = rules.failed_shares == :to_heirs_at_law
  left =
    give_shares(edit answer.received, left, estate.remainder, keeps_failed, estate.people, rules)
  answer.unclaimed =
    give_shares(edit answer.received, left, rules.heirs_at_law, false, estate.people, rules)
  answer
}

fn pay_in_order(edit left: Int, due: [(Text, Int)], order: [Text]) -> List<Int> {
  var paid = List.filled(due.size, 0)
  for class in order {
    amounts = due.map(((its_class, cents)) => if its_class == class { cents } else { 0 })
    available = min(left, amounts.sum())
    if available == 0 { continue }
    for at, cents in split(available, amounts) { paid[at] += cents }
    left -= available
  }

  paid
}

fn split(cents: Int, weights: [Int]) -> List<Int> {
  var parts = weights.map(weight => cents * weight / weights.sum())
  var lost = weights.map(weight => cents * weight % weights.sum())
  while parts.sum() < cents {
    at = lost.find_where(amount => lost.all(other => other <= amount)) else panic("one is largest")
    parts[at] += 1
    lost[at] = -1
  }

  parts
}

// Returns what the shares leave.
fn give_shares(
  edit received: Map<Text, Int>,
  cents: Int,
  shares: [Share],
  keeps_failed: Bool,
  people: [Person],
  rules: Rules,
) -> Int {
  counted =
    shares.filter(share => keeps_failed or taker_for(share.destination, people, rules) is not none)
  if counted.is_empty() { return cents }

  var left = 0
  for at, part in split(cents, counted.map(share => Int(share.weight))) {
    match taker_for(counted[at].destination, people, rules) {
      some(taker) => give(edit received, taker, part, people, rules)
      none => left += part
    }
  }

  left
}

fn taker_for(destination: Destination, people: [Person], rules: Rules) -> Taker? {
  var choices = [destination.to] + destination.substitutes
  for choice in copy choices {
    :person(name) = choice else continue
    is_covered = match rules.anti_lapse {
      :nobody => false
      :everyone => true
      :descendants_of(ancestors) => ancestors.any(ancestor => descends(name, ancestor, people))
    }

    if is_covered and not destination.must_survive { choices.push(:descendants_of(name)) }
  }

  choices.first_where(choice => match choice {
    :person(name) => survived(name, people)
    :descendants_of(name) => has_heirs(name, people)
  })
}

fn give(edit received: Map<Text, Int>, taker: Taker, cents: Int, people: [Person], rules: Rules) {
  match taker {
    :person(name) => received.get_or_insert(name, 0) += cents
    :descendants_of(name) => {
      var heads = next_generation([name], people)
      while rules.branching == :at_nearest_survivors
          and not heads.any(head => survived(head, people)) {
        heads = next_generation(heads, people)
      }

      for at, part in split(cents, heads.map(_ => 1)) {
        head = heads[at]
        next: Taker = if survived(head, people) { :person(head) } else { :descendants_of(head) }
        give(edit received, next, part, people, rules)
      }
    }
  }
}

fn next_generation(parents: [Text], people: [Person]) -> List<Text> {
  var children = List<Text>()
  for parent in parents {
    for person in people {
      if person.parents.has(parent) and (person.survived or has_heirs(person.name, people)) {
        children.push_unique(person.name)
      }
    }
  }

  children
}

fn survived(name: Text, people: [Person]) -> Bool {
  people.any(person => person.name == name and person.survived)
}

fn has_heirs(name: Text, people: [Person]) -> Bool {
  people.any(person => person.survived and descends(person.name, name, people))
}

fn descends(name: Text, ancestor: Text, people: [Person]) -> Bool {
  person = people.first_where(person => person.name == name) else panic("they're listed")
  person.parents.any(parent => parent == ancestor or descends(parent, ancestor, people))
}
