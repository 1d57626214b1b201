import /tests/helpers { morgans_succession, paid, share }

fn divided(
  amount: Amount,
  shares: [Share],
  failed_shares: FailedShares,
  heirs: [Share] = [],
) -> Remainder {
  succession = morgans_succession(:descendants_of(["Morgan"]))
  divide(amount, shares, failed_shares, heirs, succession, succession)
}

test "the remainder is divided by weight, and a dead heir's share by branch" {
  result = divided(100, [share("Ann"), share("Bob", weight: 2)], each(FailedShares.all))
  expect paid(result.shares) == "Ann 33.33, Dee 33.34, Fay 16.67, Gus 16.66"
  expect result.undisposed == 0
}

test "a failed share goes to the other shares or to the heirs at law, as the rules say" {
  shares = [share("Ann"), share("Cat", weight: 4), share("Friend", weight: 3)]
  heirs = [share("Late friend"), share("Dee")]

  others = divided(80, shares, :to_other_shares, heirs)
  expect paid(others.shares) == "Ann 20.00, Friend 60.00" and others.shares[1].route is none
  expect paid(others.heirs_at_law) == "Dee 0.00"

  by_law = divided(80, shares, :to_heirs_at_law, heirs)
  expect paid(by_law.shares) == "Ann 10.00, Friend 30.00" and by_law.undisposed == 40
  expect paid(by_law.heirs_at_law) == "Dee 40.00"
}

test "the heirs at law take it all if the will has no share that stands" {
  heirs = [share("Dee")]
  expect paid(divided(7, [share("Cat")], each(FailedShares.all), heirs).heirs_at_law) == "Dee 7.00"
  expect paid(divided(7, [], each(FailedShares.all), heirs).heirs_at_law) == "Dee 7.00"
}

test "money that nobody can take is refused, but an empty remainder needs no heir" {
  expect divided(8, [share("Ann", weight: 3), share("Cat")], :to_heirs_at_law) fails :no_heir(2)
  expect divided(8, [], :to_other_shares, [share("Cat")]) fails :no_heir(8)
  expect divided(0, [], :to_other_shares).amount == 0
}

test "an heir at law's name is checked even if nothing passes to them" {
  expect divided(8, [share("Ann")], :to_other_shares, [share("De")]) fails :unknown_person("De")
}
