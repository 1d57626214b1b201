// Whole cases with secured loans.

import ./helpers { cash, debt, estate_of, item, loan, receipts, share, usual_rules }
import /estate { Distribution, Estate, distribute }
import /src/assets { Asset }
import /src/debts { Debt }
import /src/gifts { Gift }
import /src/money { Amount, Money }
import /src/rules { Rules }

// The items are listed before the savings, and the remainder goes to Ann.
fn estate_with(
  savings: Amount,
  items: List<Asset>,
  debts: List<Debt>,
  gifts: List<Gift>,
) -> Estate {
  case = estate_of(savings, [share("Ann")])
  Estate { ..case, assets: items + case.assets, debts, gifts }
}

fn passing() -> Rules {
  Rules {
    ..usual_rules(),
    debt_order: ["expenses", "ordinary"],
    gift_order: ["item", "cash"],
    anti_lapse: :everyone,
  }
}

fn clearing() -> Rules { Rules { ..passing(), loans: :estate_clears } }

fn covered(result: Distribution) -> List<Amount> { result.debts.map(line => line.covered) }

fn repaid(result: Distribution) -> List<Amount> { result.debts.map(line => line.paid) }

fn mortgaged_flat_and(savings: Amount) -> Estate {
  flat = Asset { name: "flat", value: 300_000 }
  estate_with(savings, [flat], [loan(200_000, "flat")], [item("flat", "Sam"), cash(20_000, "Fund")])
}

fn financed_rack_and(savings: Amount) -> Estate {
  rack = Asset { name: "rack", value: 3000 }
  estate_with(savings, [rack], [loan(2000, "rack")], [item("rack", "Sam")])
}

test "a flat passes with its mortgage, which spares the cash gift and the remainder" {
  result = distribute(mortgaged_flat_and(150_000), passing())
  expect result.estate_value == 450_000
  expect covered(result) == [200_000] and repaid(result) == [200_000]
  expect result.gifts[0].is_in_kind and result.gifts[0].taken_on == 200_000
  expect receipts(result.beneficiaries) == "Sam 100000.00, Fund 20000.00, Ann 130000.00"
}

test "a secured lender is paid ahead of the funeral, unless its security is gone" {
  var case = financed_rack_and(500)
  case.debts.push(Debt { creditor: "Funeral", class: "expenses", amount: 2500 })
  result = distribute(case, passing())
  expect repaid(result) == [2000, 1500]
  rack = result.gifts[0]
  expect rack.due == 1000 and rack.payout.amount == 0 and not rack.is_in_kind and rack.taken_on == 0

  case.assets[0].is_gone = true
  gone = distribute(case, passing())
  expect covered(gone) == [0, 0] and repaid(gone) == [0, 500]
}

test "a second lender's uncovered part ranks in its class, and the item still passes" {
  var case = financed_rack_and(1000)
  case.debts += [Debt { ..loan(2500, "rack"), creditor: "Dealer" }, debt(500)]
  result = distribute(case, passing())
  expect covered(result) == [2000, 1000, 0] and repaid(result) == [2000, 1750, 250]
  expect result.gifts[0].is_in_kind and result.gifts[0].taken_on == 3000
  expect receipts(result.beneficiaries) == "Sam 0.00, Ann 0.00"

  case.debts[1].class = "expenses"
  preferred = distribute(case, passing())
  expect covered(preferred) == [2000, 1000, 0] and repaid(preferred) == [2000, 2000, 0]
}

test "items are reduced in proportion to their net values, and then carry no loan" {
  var case = financed_rack_and(0)
  case.assets.push(Asset { name: "oscilloscope", value: 3000 })
  case.gifts.push(item("oscilloscope", "Tom"))
  case.debts.push(debt(1000))
  result = distribute(case, each(passing(), clearing()))
  expect repaid(result) == [2000, 1000]
  expect receipts(result.beneficiaries) == "Sam 750.00, Tom 2250.00, Ann 0.00"
  expect result.gifts.all(line => not line.is_in_kind and line.cleared == 0 and line.taken_on == 0)
}

test "the net value of an item that nobody takes stays in the estate" {
  case = Estate { ..financed_rack_and(6000), gifts: [item("rack", "Pat")] }
  result = distribute(case, each(passing(), clearing()))
  rack = result.gifts[0]
  expect rack.outcome == :lapsed and rack.cleared == 0 and rack.taken_on == 0
  expect receipts(result.beneficiaries) == "Ann 7000.00"
}

test "a gone item has no loans, so the cash that replaces it is its whole value" {
  var case = financed_rack_and(6000)
  case.assets[0].is_gone = true
  rules = Rules { ..each(passing(), clearing()), gone_items: :cash_instead(:own_class) }
  result = distribute(case, rules)
  expect covered(result) == [0] and repaid(result) == [2000]
  expect receipts(result.beneficiaries) == "Sam 3000.00, Ann 1000.00"
}

test "the estate clears what it can of a mortgage, and the rest isn't a reduction" {
  result = distribute(mortgaged_flat_and(150_000), clearing())
  flat = result.gifts[0]
  expect flat.is_in_kind and flat.reduction == 0
  expect flat.cleared == 130_000 and flat.taken_on == 70_000
  expect receipts(result.beneficiaries) == "Sam 230000.00, Fund 20000.00, Ann 0.00"
}

test "a gift that says its loans are cleared overrides the rule" {
  var case = mortgaged_flat_and(250_000)
  case.gifts[0].loans = :estate_clears
  result = distribute(case, passing())
  expect result.gifts[0].cleared == 200_000 and result.gifts[0].taken_on == 0
  expect receipts(result.beneficiaries) == "Sam 300000.00, Fund 20000.00, Ann 30000.00"
}

test "the gifts to be cleared share what's left by their loans, and a family divides once" {
  var case = estate_with(
    1000.01,
    [
      Asset { name: "rack", value: 3000.01 },
      Asset { name: "oscilloscope", value: 5000 },
      Asset { name: "van", value: 4000 },
    ],
    [loan(2000, "rack"), loan(1000, "oscilloscope"), loan(3000, "van")],
    [
      item("rack", "Bob"),
      item("oscilloscope", "Tom"),
      Gift { ..item("van", "Sam"), loans: :pass_with_item },
    ],
  )

  case.gifts[1].class = each("item", "cash")
  result = distribute(case, clearing())
  expect result.gifts.all(line => line.is_in_kind)
  expect result.gifts.map(line => line.cleared) == [666.67, 333.34, 0]
  expect result.gifts.map(line => line.taken_on) == [1333.33, 666.66, 3000]
  expect receipts(result.beneficiaries)
    == "Dee 833.34, Eli 833.34, Tom 4333.34, Sam 1000.00, Ann 0.00"
}

test "money has no heir only if it's left after clearing" {
  var case = Estate { ..mortgaged_flat_and(150_000), remainder: [] }
  expect distribute(case, passing()) fails :no_heir(130_000)
  expect receipts(distribute(case, clearing()).beneficiaries) == "Sam 230000.00, Fund 20000.00"

  case.debts[0].security = "flta"
  expect distribute(case, clearing()) fails :unknown_asset("flta")
}

fn house_in_halves(debts: List<Debt>) -> Estate {
  halves: List<Asset> = [
    Asset { name: "Sam's half", value: 150_000 },
    Asset { name: "Tom's half", value: 150_000 },
  ]

  estate_with(100_000, halves, debts, [item("Sam's half", "Sam"), item("Tom's half", "Tom")])
}

test "two friends share a mortgaged house equally only if the mortgage is halved too" {
  halved = house_in_halves([loan(100_000, "Sam's half"), loan(100_000, "Tom's half")])
  result = distribute(halved, passing())
  expect result.gifts.all(line => line.is_in_kind and line.taken_on == 100_000)
  expect receipts(result.beneficiaries) == "Sam 50000.00, Tom 50000.00, Ann 100000.00"

  whole = distribute(house_in_halves([loan(200_000, "Sam's half")]), passing())
  expect receipts(whole.beneficiaries) == "Sam 0.00, Tom 150000.00, Ann 50000.00"
}

// Enters a house as NOTES.md advises, with a part for each friend and each loan split likewise. The
// house's value and its loans are given for a part of size 1.
fn house_in_parts(sizes: [(Text, Int)], value: u8, loans: [u8], savings: u8) -> Estate {
  var case = estate_with(Money.units(savings), [], [], [])
  for (friend, size) in sizes {
    case.assets.push(Asset { name: friend, value: Money.units(size * value) })
    case.gifts.push(item(friend, friend))
    for owed in loans { case.debts.push(loan(Money.units(size * owed), friend)) }
  }

  case
}

test "an item that's listed in parts gives each friend their fraction, to within a cent" (
  value: u8,
  loans: List<u8>,
  savings: u8,
) {
  (sams, toms) = each((1, 1), (1, 2), (5, 3))
  rules = each(passing(), clearing())
  whole = distribute(house_in_parts([("Sam", sams + toms)], value, loans, savings), rules).gifts[0]
  parts = distribute(house_in_parts([("Sam", sams), ("Tom", toms)], value, loans, savings), rules)
  for at, size in [sams, toms] {
    part = parts.gifts[at]
    expect (part.payout.amount.units * (sams + toms) - whole.payout.amount.units * size).abs()
      < sams + toms
    expect (part.taken_on.units * (sams + toms) - whole.taken_on.units * size).abs() < sams + toms
  }
}

test "the largest loans don't overflow" {
  most = Int.max_value()
  value = Amount(Money.units(each(0, 1, most / 2, most - 1, most)))
  owed = Amount(Money.units(each(0, 1, most / 2, most - 1, most)))
  savings = Amount(Money.units(most) - value)
  flat = Asset { name: "flat", value }
  case = estate_with(savings, [flat], [loan(owed, "flat")], [item("flat", "Bob")])
  result = distribute(case, each(passing(), clearing()))
  expect covered(result) == [min(value, owed)] and repaid(result) == [owed]
  expect result.gifts[0].payout.amount + result.gifts[0].taken_on == value
}

test "an item counts toward the limit on gifts at its net value" {
  var case = estate_of(0, [share("Ann")])
  case.assets = [Asset { name: "rack", value: 3 }]
  case.debts = [loan(2, "rack")]
  case.gifts = [item("rack", "Sam"), cash(92_233_720_368_547_757.07, "Tom")]
  result = distribute(case, passing())
  expect result.gifts[0].is_in_kind
  expect receipts(result.beneficiaries) == "Sam 1.00, Tom 0.00, Ann 0.00"

  case.gifts[1] = cash(92_233_720_368_547_757.08, "Tom")
  expect distribute(case, passing()) fails :too_large
}
