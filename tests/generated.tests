// Compares the library with the model on estates that a seed makes up. They have few names and
// classes, so that gifts often meet in one class or one family.

import random { Rng }
import ./helpers { family_share }
import ./model
import /estate { Distribution, Estate }
import /src/assets { Asset }
import /src/debts { Debt }
import /src/family { Branching, Person }
import /src/gifts { Gift }
import /src/money { Amount, Money }
import /src/payout { Portion }
import /src/remainder { FailedShares, Share, ShareLine }
import /src/rules { Loans, Rules }
import /src/succession { AntiLapse, Destination, Taker }

const people_count = 8
const classes: List<Text> = ["first", "second", "third"]

test "the library agrees with the model, to the cent" (seed: u64) {
  var rng = random.new(seed)
  for _ in 0..10 {
    rules = some_rules(edit rng)
    case = some_estate(edit rng, 1)
    result = agreed_distribution(case, rules) else continue
    expect_line_by_line(result, case.people, rules)
  }
}

test "they agree on the odd cents when lines of descent meet" (seed: u64) {
  var rng = random.new(seed)
  for _ in 0..10 {
    rules = some_rules(edit rng)
    _ = agreed_distribution(some_estate(edit rng, 3), rules)
  }
}

// Few of the estates above have several gifts with loans, and too little left to clear them all.
test "they agree when many items are given with loans on them" (seed: u64) {
  var rng = random.new(seed)
  for _ in 0..10 {
    rules = some_rules(edit rng)
    var case = some_estate(edit rng, 1)
    for name in ["flat", "rack", "van"] { add_financed_item(edit rng, edit case, name) }
    _ = agreed_distribution(case, rules)
  }
}

// With no debts or gifts there's usually a remainder, which the advances may or may not exceed.
test "they agree when shares have advances" (seed: u64) {
  var rng = random.new(seed)
  for _ in 0..10 {
    var rules = some_rules(edit rng), case = some_estate(edit rng, 1)
    case.remainder = some_advanced_shares(edit rng)
    rules.heirs_at_law = some_advanced_shares(edit rng)
    _ = agreed_distribution(case, rules)
    _ = agreed_distribution(Estate { ..case, debts: [], gifts: [] }, rules)
  }
}

test "leaving out the shares that dropped out changes no other share's line" (seed: u64) {
  var rng = random.new(seed)
  for _ in 0..10 {
    var rules = some_rules(edit rng)
    var case = Estate { ..some_estate(edit rng, 1), debts: [], gifts: [] }
    case.remainder = some_advanced_shares(edit rng)
    rules.heirs_at_law = some_advanced_shares(edit rng)
    result = agreed_distribution(case, rules) else continue

    shares = still_in(result.remainder.shares)
    heirs = still_in(result.remainder.heirs_at_law)
    case.remainder = shares.map(line => line.share)
    rules.heirs_at_law = heirs.map(line => line.share)
    again = estate.distribute(case, rules).remainder
    expect again.shares == shares and again.heirs_at_law == heirs
  }
}

fn still_in(lines: [ShareLine]) -> List<ShareLine> { lines.filter(line => not line.dropped_out) }

// Following each line on its own rounds differently where lines meet, so this uses an amount that
// every generation of eight people divides exactly.
test "they agree when people inherit through several parents" (seed: u64, branching: Branching) {
  var rng = random.new(seed)
  rules = Rules { ..some_rules(edit rng), branching, heirs_at_law: [] }
  estate = Estate {
    assets: [Asset { name: "savings", value: Money.units(420.pow(people_count - 1)) }],
    debts: [],
    people: some_people(edit rng, 3),
    gifts: [],
    remainder: [family_share("0")],
  }

  result = agreed_distribution(estate, rules) else return
  expect_line_by_line(result, estate.people, rules)
}

// Expects every line of the working to be the model's. Returns none if both refuse the case.
fn agreed_distribution(case: Estate, rules: Rules) -> Distribution? {
  expected = model.distribute(case, rules) catch expected_problem {
    _ = estate.distribute(case, rules) catch problem {
      expect problem == expected_problem
      return none
    }

    panic("only the model refused the case: {expected_problem}")
  }

  result = estate.distribute(case, rules)
  expect result == expected
  result
}

fn expect_line_by_line(result: Distribution, people: [Person], rules: Rules) {
  shares = result.remainder.shares + result.remainder.heirs_at_law
  for paid in result.gifts.map(line => line.payout) + shares.map(line => line.payout) {
    first = paid.descents.first() else continue
    expected =
      model.line_by_line(Portion { name: first.ancestor, amount: paid.amount }, people, rules)
    expect paid.portions.sorted_by(portion => portion.name[..])
      == expected.sorted_by(portion => portion.name[..])
  }
}

fn some_estate(edit rng: Rng, most_parents: Size) -> Estate {
  assets = List.filled_by(1 + rng.below(6), at => {
    Asset { name: "{at}", value: some_amount(edit rng), is_gone: rng.below(4) == 0 }
  })

  debts = List.filled_by(rng.below(4), _ => Debt {
    creditor: "",
    class: classes[rng.below(3)],
    amount: some_amount(edit rng),
    security: if rng.below(2) == 0 { "{rng.below(assets.size)}" } else { none },
  })

  gifts = List.filled_by(rng.below(6), at => Gift {
    label: "",
    subject: if at < assets.size and rng.below(2) == 0 {
      :item("{at}")
    } else {
      :cash(some_amount(edit rng))
    },
    class: classes[rng.below(3)],
    destination: some_destination(edit rng),
    loans: some_loan_clause(edit rng),
  })

  Estate {
    assets,
    debts,
    people: some_people(edit rng, most_parents),
    gifts,
    remainder: some_shares(edit rng),
  }
}

fn add_financed_item(edit rng: Rng, edit case: Estate, name: Text) {
  case.assets.push(Asset { name, value: some_amount(edit rng) })
  case.debts.push(Debt {
    creditor: "",
    class: classes[rng.below(3)],
    amount: some_amount(edit rng),
    security: name,
  })

  case.gifts.push(Gift {
    label: "",
    subject: :item(name),
    class: classes[rng.below(3)],
    destination: some_destination(edit rng),
    loans: some_loan_clause(edit rng),
  })
}

fn some_rules(edit rng: Rng) -> Rules {
  var debt_order = copy classes, gift_order = copy classes
  rng.shuffle(edit debt_order)
  rng.shuffle(edit gift_order)
  Rules {
    debt_order,
    gift_order,
    gone_items: match rng.below(3) {
      0 => :gift_fails
      1 => :cash_instead(:own_class)
      else => :cash_instead(:in_class(classes[rng.below(3)]))
    },
    loans: Loans.all[rng.below(2)],
    anti_lapse: some_anti_lapse(edit rng),
    branching: Branching.all[rng.below(2)],
    failed_shares: FailedShares.all[rng.below(2)],
    heirs_at_law: some_shares(edit rng),
    heirs_anti_lapse: some_anti_lapse(edit rng),
  }
}

fn some_loan_clause(edit rng: Rng) -> Loans? { Loans.all.get(rng.below(3)) }

fn some_anti_lapse(edit rng: Rng) -> AntiLapse {
  match rng.below(3) {
    0 => :nobody
    1 => :everyone
    else => :descendants_of([some_name(edit rng), some_name(edit rng)])
  }
}

// A parent has a lower number than their child, so there are no loops. The list is in any order.
fn some_people(edit rng: Rng, most_parents: Size) -> List<Person> {
  var people = List.filled_by(people_count, at => Person {
    name: "{at}",
    survived: rng.below(people_count + 1) <= at,
    parents: List.filled_by(
      if at == 0 { 0 } else { 1 + rng.below(most_parents) },
      _ => "{rng.below(at)}",
    ),
  })

  rng.shuffle(edit people)
  people
}

fn some_shares(edit rng: Rng) -> List<Share> {
  List.filled_by(rng.below(4), _ => {
    Share { label: "", weight: 1 + rng.below(3), destination: some_destination(edit rng) }
  })
}

fn some_advanced_shares(edit rng: Rng) -> List<Share> {
  var shares = some_shares(edit rng)
  shares.append(some_shares(edit rng))
  for edit share in shares { share.advance = some_amount(edit rng) }
  shares
}

fn some_destination(edit rng: Rng) -> Destination {
  Destination {
    to: some_taker(edit rng),
    substitutes: List.filled_by(rng.below(3), _ => some_taker(edit rng)),
    must_survive: rng.below(4) == 0,
  }
}

fn some_taker(edit rng: Rng) -> Taker {
  name = some_name(edit rng)
  if rng.below(4) == 0 { :descendants_of(name) } else { :person(name) }
}

fn some_name(edit rng: Rng) -> Text { "{rng.below(people_count)}" }

// Small amounts make ties, zeros and funds that are exactly enough.
fn some_amount(edit rng: Rng) -> Amount {
  limit = if rng.below(2) == 0 { 5 } else { 10_000 }
  Money.units(rng.below(limit))
}
