// Compares the library with the model on estates that a seed makes up. They have few names and
// classes, so that gifts often meet in one class or one family.

import random { Rng }
import ./model
import /estate { Estate }
import /src/assets { Asset }
import /src/debts { Debt }
import /src/family { Branching, Person }
import /src/gifts { Gift }
import /src/money { Amount, Money }
import /src/remainder { FailedShares, Share }
import /src/rules { GoneItems, Rules }
import /src/succession { Destination, Taker }

const people_count = 8
const classes: List<Text> = ["first", "second", "third"]

test "the library agrees with the model, to the cent" (seed: u64) {
  var rng = random.new(seed)
  for _ in 0..10 {
    rules = some_rules(edit rng)
    expect_agreement(some_estate(edit rng), rules)
  }
}

// The two round differently where lines of descent meet, so this uses an amount that every
// generation of eight people divides exactly.
test "they agree when people inherit through several parents" (seed: u64, branching: Branching) {
  var rng = random.new(seed)
  heirs = Share { label: "", weight: 1, destination: Destination { to: :descendants_of("0") } }
  rules = Rules { ..some_rules(edit rng), branching, heirs_at_law: [] }
  estate = Estate {
    assets: [Asset { name: "savings", value: Money.units(420.pow(people_count - 1)) }],
    debts: [],
    people: some_people(edit rng, 3),
    gifts: [],
    remainder: [heirs],
  }

  expect_agreement(estate, rules)
}

fn expect_agreement(case: Estate, rules: Rules) {
  expected = model.distribute(case, rules)
  result = estate.distribute(case, rules) catch problem {
    expect expected.unclaimed > 0 and problem == :no_heir(Money.units(expected.unclaimed))
    return
  }

  expect expected.unclaimed == 0
  expect result.debts.map(line => line.paid.units) == expected.debts_paid
  expect Map.of(result.beneficiaries, each_one => (each_one.name, each_one.amount.units))
    == expected.received
}

fn some_estate(edit rng: Rng) -> Estate {
  assets = List.filled_by(1 + rng.below(6), at => {
    Asset { name: "{at}", value: some_amount(edit rng), is_gone: rng.below(4) == 0 }
  })

  debts = List.filled_by(rng.below(4), _ => {
    Debt { creditor: "", class: classes[rng.below(3)], amount: some_amount(edit rng) }
  })

  gifts = List.filled_by(rng.below(6), at => Gift {
    label: "",
    subject: if at < assets.size and rng.below(2) == 0 {
      :item("{at}")
    } else {
      :cash(some_amount(edit rng))
    },
    class: classes[rng.below(3)],
    destination: some_destination(edit rng),
  })

  Estate {
    assets,
    debts,
    people: some_people(edit rng, 1),
    gifts,
    remainder: some_shares(edit rng),
  }
}

fn some_rules(edit rng: Rng) -> Rules {
  var debt_order = copy classes, gift_order = copy classes
  rng.shuffle(edit debt_order)
  rng.shuffle(edit gift_order)
  Rules {
    debt_order,
    gift_order,
    gone_items: GoneItems.all[rng.below(2)],
    anti_lapse: match rng.below(3) {
      0 => :nobody
      1 => :everyone
      else => :descendants_of([some_name(edit rng), some_name(edit rng)])
    },
    branching: Branching.all[rng.below(2)],
    failed_shares: FailedShares.all[rng.below(2)],
    heirs_at_law: some_shares(edit rng),
  }
}

// A parent has a lower number than their child, so there are no loops. The list is in any order.
fn some_people(edit rng: Rng, most_parents: Size) -> List<Person> {
  var people = List.filled_by(people_count, at => Person {
    name: "{at}",
    survived: rng.below(people_count + 1) <= at,
    parents: List.filled_by(
      if at == 0 { 0 } else { 1 + rng.below(most_parents) },
      _ => "{rng.below(at)}",
    ),
  })

  rng.shuffle(edit people)
  people
}

fn some_shares(edit rng: Rng) -> List<Share> {
  List.filled_by(rng.below(4), _ => {
    Share { label: "", weight: 1 + rng.below(3), destination: some_destination(edit rng) }
  })
}

fn some_destination(edit rng: Rng) -> Destination {
  Destination {
    to: some_taker(edit rng),
    substitutes: List.filled_by(rng.below(3), _ => some_taker(edit rng)),
    must_survive: rng.below(4) == 0,
  }
}

fn some_taker(edit rng: Rng) -> Taker {
  name = some_name(edit rng)
  if rng.below(4) == 0 { :descendants_of(name) } else { :person(name) }
}

fn some_name(edit rng: Rng) -> Text { "{rng.below(people_count)}" }

// Small amounts make ties, zeros and funds that are exactly enough.
fn some_amount(edit rng: Rng) -> Amount {
  limit = if rng.below(2) == 0 { 5 } else { 10_000 }
  Money.units(rng.below(limit))
}
