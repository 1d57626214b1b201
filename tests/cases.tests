// Whole cases that the owner worked out by hand.

import ./helpers {
  alive, cash, debt, estate_of, family_share, item, receipts, received, share, usual_rules,
}
import /estate { Estate, distribute }
import /src/assets { Asset }
import /src/money { Amount }
import /src/remainder { Share }
import /src/rules { CashRank, Rules }

test "a stepchild takes a late spouse's share at law only if the heirs' rule says so" {
  // Pat was Morgan's spouse.
  var case = estate_of(90_000)
  case.people.push(alive("Stevie", ["Pat"]))
  rules = Rules {
    ..usual_rules(),
    anti_lapse: :everyone,
    heirs_at_law: [share("Pat"), family_share("Morgan")],
    heirs_anti_lapse: :nobody,
  }

  expect received(case, rules) == "Ann 45000.00, Dee 22500.00, Eli 22500.00"
  expect received(case, Rules { ..rules, heirs_anti_lapse: :everyone })
    == "Stevie 45000.00, Ann 22500.00, Dee 11250.00, Eli 11250.00"
}

test "the heirs' rule saves a late son's share at law, and nothing that the will gave him" {
  children: List<Share> = [share("Ann"), share("Bob")]
  case = Estate { ..estate_of(90_000, children), gifts: [cash(10_000, "Bob")] }
  var rules = Rules {
    ..usual_rules(),
    anti_lapse: :nobody,
    failed_shares: :to_heirs_at_law,
    heirs_at_law: children,
    heirs_anti_lapse: :descendants_of(["Morgan"]),
  }

  result = distribute(case, rules)
  expect result.gifts[0].outcome == :lapsed and result.remainder.undisposed == 45_000
  expect receipts(result.beneficiaries) == "Ann 67500.00, Dee 11250.00, Eli 11250.00"

  rules.heirs_at_law[1].destination.must_survive = true
  expect received(case, rules) == "Ann 90000.00"
}

test "the will's rule doesn't save the share of the only heir at law" {
  rules = Rules {
    ..usual_rules(),
    anti_lapse: :everyone,
    heirs_at_law: [share("Bob")],
    heirs_anti_lapse: :nobody,
  }

  expect received(estate_of(90_000), rules) fails :no_heir(90_000)
}

test "a name in the heirs' rule is checked even if no heir is needed" {
  case = estate_of(100, [share("Ann")])
  rules = Rules { ..usual_rules(), heirs_anti_lapse: :descendants_of(["Morgen"]) }
  expect received(case, rules) fails :unknown_person("Morgen")
}

// Sam's rack is still there, and Tom's oscilloscope is gone.
fn equipment_and(savings: Amount) -> Estate {
  var case = estate_of(savings)
  case.assets.push(Asset { name: "rack", value: 3000 })
  case.assets.push(Asset { name: "oscilloscope", value: 5000, is_gone: true })
  case.gifts = [item("rack", "Sam"), item("oscilloscope", "Tom"), cash(3000, "Fund")]
  case
}

fn replacing(rank: CashRank, gift_order: List<Text> = ["item", "cash"]) -> Rules {
  Rules { ..usual_rules(), gift_order, gone_items: :cash_instead(rank) }
}

test "replacement cash that ranks with the cash gifts spares the equipment" {
  case = equipment_and(1000)
  result = distribute(case, replacing(:in_class("cash")))
  expect receipts(result.beneficiaries) == "Sam 3000.00, Tom 625.00, Fund 375.00"
  expect result.gifts[0].is_in_kind
  expect result.gifts.map(line => line.ranked_in) == ["item", "cash", "cash"]
  expect result.gifts.map(line => line.gift) == case.gifts
}

test "replacement cash in the gift's own class is reduced with the equipment" {
  result = distribute(equipment_and(1000), replacing(:own_class))
  expect receipts(result.beneficiaries) == "Sam 1500.00, Tom 2500.00, Fund 0.00"
  expect not result.gifts[0].is_in_kind and result.gifts[1].ranked_in == "item"
}

test "replacement cash in the last class is the first gift to be reduced" {
  rules = replacing(:in_class("replacement"), ["item", "cash", "replacement"])
  var case = equipment_and(5000)
  debt_free = distribute(case, rules)
  expect receipts(debt_free.beneficiaries) == "Sam 3000.00, Tom 2000.00, Fund 3000.00"
  expect debt_free.gifts[0].is_in_kind

  case.debts.push(debt(6000))
  indebted = distribute(case, rules)
  expect receipts(indebted.beneficiaries) == "Sam 2000.00, Tom 0.00, Fund 0.00"
  expect not indebted.gifts[0].is_in_kind
}

test "the class of replacement cash is checked even if nothing is gone" {
  var case = equipment_and(1000)
  case.assets[2].is_gone = false
  rules = replacing(:in_class("legacies"))
  expect received(case, rules) fails :unknown_class("legacies")
  expect received(estate_of(0), rules) fails :unknown_class("legacies")
}
