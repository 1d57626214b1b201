// Whole cases that the owner worked out by hand.

import /estate { Estate, distribute }
import /src/assets { Asset }
import /src/debts { Debt }
import /tests/helpers { alive, dead, receipts, to, usual_rules }
import /src/gifts { Gift }
import /src/money { Amount }
import /src/remainder { Share }
import /src/rules { CashRank, Rules }
import /src/succession { Destination }

// Morgan leaves savings and no will. Stevie is the child of Morgan's late spouse, Pat.
fn savings_of(value: Amount) -> Estate {
  Estate {
    assets: [Asset { name: "savings", value }],
    debts: [],
    people: [
      dead("Morgan"),
      alive("Ann", ["Morgan"]),
      dead("Bob", ["Morgan"]),
      alive("Dee", ["Bob"]),
      alive("Eli", ["Bob"]),
      dead("Pat"),
      alive("Stevie", ["Pat"]),
      alive("Sam"),
      alive("Tom"),
      alive("Fund"),
    ],
    gifts: [],
    remainder: [],
  }
}

fn share(destination: Destination) -> Share { Share { label: "", weight: 1, destination } }

fn received(case: Estate, rules: Rules) -> Text { receipts(distribute(case, rules).beneficiaries) }

test "a stepchild takes a late spouse's share at law only if the heirs' rule says so" {
  rules = Rules {
    ..usual_rules(),
    anti_lapse: :everyone,
    heirs_at_law: [share(to("Pat")), share(Destination { to: :descendants_of("Morgan") })],
    heirs_anti_lapse: :nobody,
  }

  expect received(savings_of(90_000), rules) == "Ann 45000.00, Dee 22500.00, Eli 22500.00"
  expect received(savings_of(90_000), Rules { ..rules, heirs_anti_lapse: :everyone })
    == "Stevie 45000.00, Ann 22500.00, Dee 11250.00, Eli 11250.00"
}

test "the heirs' rule saves a late son's share at law, and nothing that the will gave him" {
  children: List<Share> = [share(to("Ann")), share(to("Bob"))]
  case = Estate {
    ..savings_of(90_000),
    gifts: [Gift { label: "", subject: :cash(10_000), class: "cash", destination: to("Bob") }],
    remainder: children,
  }

  var rules = Rules {
    ..usual_rules(),
    anti_lapse: :nobody,
    failed_shares: :to_heirs_at_law,
    heirs_at_law: children,
    heirs_anti_lapse: :descendants_of(["Morgan"]),
  }

  result = distribute(case, rules)
  expect result.gifts[0].outcome == :lapsed and result.remainder.undisposed == 45_000
  expect receipts(result.beneficiaries) == "Ann 67500.00, Dee 11250.00, Eli 11250.00"

  rules.heirs_at_law[1].destination.must_survive = true
  expect received(case, rules) == "Ann 90000.00"
}

test "the will's rule doesn't save the share of the only heir at law" {
  rules = Rules {
    ..usual_rules(),
    anti_lapse: :everyone,
    heirs_at_law: [share(to("Bob"))],
    heirs_anti_lapse: :nobody,
  }

  expect received(savings_of(90_000), rules) fails :no_heir(90_000)
}

test "a name in the heirs' rule is checked even if no heir is needed" {
  case = Estate { ..savings_of(100), remainder: [share(to("Ann"))] }
  rules = Rules { ..usual_rules(), heirs_anti_lapse: :descendants_of(["Morgen"]) }
  expect received(case, rules) fails :unknown_person("Morgen")
}

// Sam's rack is still there, and Tom's oscilloscope is gone.
fn equipment_and(savings: Amount) -> Estate {
  var case = savings_of(savings)
  case.assets.push(Asset { name: "rack", value: 3000 })
  case.assets.push(Asset { name: "oscilloscope", value: 5000, is_gone: true })
  case.gifts = [
    Gift { label: "", subject: :item("rack"), class: "equipment", destination: to("Sam") },
    Gift { label: "", subject: :item("oscilloscope"), class: "equipment", destination: to("Tom") },
    Gift { label: "", subject: :cash(3000), class: "cash", destination: to("Fund") },
  ]

  case
}

fn replacing(rank: CashRank, gift_order: List<Text> = ["equipment", "cash"]) -> Rules {
  Rules { ..usual_rules(), gift_order, gone_items: :cash_instead(rank) }
}

test "replacement cash that ranks with the cash gifts spares the equipment" {
  case = equipment_and(1000)
  result = distribute(case, replacing(:in_class("cash")))
  expect receipts(result.beneficiaries) == "Sam 3000.00, Tom 625.00, Fund 375.00"
  expect result.gifts[0].is_in_kind
  expect result.gifts.map(line => line.ranked_in) == ["equipment", "cash", "cash"]
  expect result.gifts.map(line => line.gift) == case.gifts
}

test "replacement cash in the gift's own class is reduced with the equipment" {
  result = distribute(equipment_and(1000), replacing(:own_class))
  expect receipts(result.beneficiaries) == "Sam 1500.00, Tom 2500.00, Fund 0.00"
  expect not result.gifts[0].is_in_kind and result.gifts[1].ranked_in == "equipment"
}

test "replacement cash in the last class is the first gift to be reduced" {
  rules = replacing(:in_class("replacement"), ["equipment", "cash", "replacement"])
  var case = equipment_and(5000)
  debt_free = distribute(case, rules)
  expect receipts(debt_free.beneficiaries) == "Sam 3000.00, Tom 2000.00, Fund 3000.00"
  expect debt_free.gifts[0].is_in_kind

  case.debts.push(Debt { creditor: "Bank", class: "ordinary", amount: 6000 })
  indebted = distribute(case, rules)
  expect receipts(indebted.beneficiaries) == "Sam 2000.00, Tom 0.00, Fund 0.00"
  expect not indebted.gifts[0].is_in_kind
}

test "the class of replacement cash is checked even if nothing is gone" {
  var case = equipment_and(1000)
  case.assets[2].is_gone = false
  rules = replacing(:in_class("legacies"))
  expect received(case, rules) fails :unknown_class("legacies")
  expect received(savings_of(0), rules) fails :unknown_class("legacies")
}
