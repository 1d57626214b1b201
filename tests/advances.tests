// Whole cases with advances.

import ./helpers {
  cash, debt, estate_of, family_share, owners_rules, paid, receipts, received, share,
}
import /estate { Estate, distribute }
import /src/money { Amount }
import /src/remainder { Share, ShareLine }
import /src/rules { Rules }

fn to_heirs(heirs_at_law: List<Share>) -> Rules {
  Rules { ..owners_rules(), failed_shares: :to_heirs_at_law, heirs_at_law }
}

fn counted(lines: [ShareLine]) -> List<Amount> { lines.map(line => line.counted) }

fn dropped_out(lines: [ShareLine]) -> List<Bool> { lines.map(line => line.dropped_out) }

test "an advance counts against its share, and is no part of the estate" {
  case = estate_of(90_000, [share("Ann", advance: 30_000), share("Sam"), share("Tom")])
  result = distribute(case, owners_rules())
  expect result.estate_value == 90_000 and result.remainder.amount == 90_000
  expect receipts(result.beneficiaries) == "Ann 10000.00, Sam 40000.00, Tom 40000.00"
  expect counted(result.remainder.shares) == [30_000, 0, 0]
}

test "advances leave debts and gifts alone, and a family divides what its share then pays" {
  var case =
    estate_of(100_000, [share("Ann", weight: 2, advance: 5000), share("Bob", advance: 15_000)])
  case.debts.push(debt(10_000))
  case.gifts.push(cash(20_000, "Fund"))
  result = distribute(case, owners_rules())
  expect result.debts_paid == 10_000 and result.remainder.amount == 70_000
  expect receipts(result.beneficiaries) == "Fund 20000.00, Ann 55000.00, Dee 7500.00, Eli 7500.00"
}

test "odd cents are given out before an advance comes off" {
  case = estate_of(100, [share("Ann"), share("Sam"), share("Tom", advance: 0.01)])
  expect received(case, owners_rules()) == "Ann 33.34, Sam 33.34, Tom 33.32"
}

fn pat_died_first() -> Estate {
  estate_of(90_000, [share("Ann", advance: 12_000), share("Sam"), share("Pat", advance: 6000)])
}

test "an advance is ignored if its share fails, and counts against a substitute" {
  var case = pat_died_first()
  failed = distribute(case, owners_rules()).remainder.shares
  expect paid(failed) == "Ann 39000.00, Sam 51000.00"
  expect failed[2].route is none and counted(failed) == [12_000, 0, 0]

  case.remainder[2].destination.substitutes = [:person("Tom")]
  saved = distribute(case, owners_rules()).remainder.shares
  expect paid(saved) == "Ann 24000.00, Sam 36000.00, Tom 30000.00"
  expect counted(saved) == [12_000, 0, 6000]
}

test "the heirs at law get a failed share's part of the sum, and count only their own advances" {
  expect received(pat_died_first(), to_heirs([])) fails :no_heir(34_000)

  result = distribute(pat_died_first(), to_heirs([share("Ann"), share("Bob", advance: 4000)]))
  expect paid(result.remainder.shares) == "Ann 22000.00, Sam 34000.00"
  expect paid(result.remainder.heirs_at_law) == "Ann 19000.00, Dee 7500.00, Eli 7500.00"
  expect receipts(result.beneficiaries) == "Ann 41000.00, Sam 34000.00, Dee 7500.00, Eli 7500.00"
}

const nearly_most: Amount = 92_233_720_368_547_757.07

test "the estate's value and every advance, counted or not, share one limit" {
  var case = estate_of(nearly_most, [share("Ann", advance: 1), share("Pat")])
  expect received(case, owners_rules()) == "Ann 92233720368547757.07"

  case.remainder[1].advance = 0.01
  expect received(case, owners_rules()) fails :too_large
}

test "the limit counts an heir at law who isn't needed, and the value that debts take" {
  var case = estate_of(nearly_most, [share("Ann", advance: 1)])
  case.debts.push(debt(nearly_most))
  heir = share(each("Sam", "Pat"), advance: each(0.01, nearly_most))
  expect received(case, to_heirs([heir])) fails :too_large
}

test "a share whose advance is more than its part keeps its taker, and pays nothing" {
  case = estate_of(30_000, [share("Bob", advance: 60_000), share("Sam"), share("Tom")])
  result = distribute(case, owners_rules())
  expect receipts(result.beneficiaries) == "Dee 0.00, Eli 0.00, Sam 15000.00, Tom 15000.00"
  expect counted(result.remainder.shares) == [60_000, 0, 0]
}

test "a failed share's part shrinks with the others when a share drops out" {
  case = estate_of(30_000, [share("Ann", advance: 90_000), share("Sam"), share("Pat")])
  expect received(case, to_heirs([])) fails :no_heir(15_000)
  expect received(case, to_heirs([share("Ann"), share("Tom", advance: 20_000)]))
    == "Ann 15000.00, Sam 15000.00, Tom 0.00"
}

test "an empty remainder needs no heir, whatever was advanced" {
  case = estate_of(0, [share("Ann", advance: 30_000), share("Sam"), share("Pat")])
  expect received(case, to_heirs([])) == "Ann 0.00, Sam 0.00"
}

test "each share says whether it dropped out, and still gives its whole advance as counted" {
  case =
    estate_of(30_000, [share("Ann", advance: 90_000), share("Sam", advance: 40_000), share("Tom")])
  lines = distribute(case, owners_rules()).remainder.shares
  expect paid(lines) == "Ann 0.00, Sam 0.00, Tom 30000.00"
  expect dropped_out(lines) == [true, true, false] and counted(lines) == [90_000, 40_000, 0]
}

test "a share drops out only once its advance is more than its part with its odd cent" {
  advance: Amount = each(15_000, 15_000.01, 15_000.02)
  case = estate_of(30_000, [share("Ann", advance: advance), share("Sam"), share("Tom")])
  lines = distribute(case, owners_rules()).remainder.shares
  expect paid(lines) == "Ann 0.00, Sam 15000.00, Tom 15000.00"
  expect dropped_out(lines) == [advance == 15_000.02, false, false]
}

test "an heir at law can drop out, but a share that fails can't" {
  case =
    estate_of(30_000, [share("Ann", advance: 60_000), share("Sam"), share("Pat", advance: 90_000)])
  result = distribute(case, to_heirs([share("Tom", advance: 20_000), share("Bob")]))
  expect dropped_out(result.remainder.shares) == [true, false, false]
  expect dropped_out(result.remainder.heirs_at_law) == [true, false]
  expect receipts(result.beneficiaries)
    == "Ann 0.00, Sam 15000.00, Tom 0.00, Dee 7500.00, Eli 7500.00"
}

test "an advance belongs to its share, and not to the person who takes that" {
  twice = to_heirs([share("Ann", advance: 12_000), share("Sam")])
  expect received(pat_died_first(), twice) == "Ann 33000.00, Sam 57000.00"

  case = estate_of(30_000, [share("Ann", advance: 60_000), share("Ann"), share("Sam")])
  expect received(case, owners_rules()) == "Ann 15000.00, Sam 15000.00"
}

test "an advance comes off every branch of a family's share, unless each branch has a share" {
  together = estate_of(90_000, [Share { ..family_share("Morgan"), advance: 30_000 }])
  expect received(together, owners_rules()) == "Ann 45000.00, Dee 22500.00, Eli 22500.00"

  apart = estate_of(90_000, [share("Ann", advance: 30_000), share("Bob")])
  expect received(apart, owners_rules()) == "Ann 30000.00, Dee 30000.00, Eli 30000.00"
}

test "an heir at law's advance counts, and she drops out, even if nothing reaches the heirs" {
  rules = Rules { ..owners_rules(), heirs_at_law: [share("Ann", advance: 1000), share("Tom")] }
  result = distribute(estate_of(90_000, [share("Sam")]), rules)
  expect counted(result.remainder.heirs_at_law) == [1000, 0]
  expect dropped_out(result.remainder.heirs_at_law) == [true, false]
  expect receipts(result.beneficiaries) == "Sam 90000.00, Ann 0.00, Tom 0.00"
}
