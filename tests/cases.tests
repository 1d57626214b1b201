// Whole cases that the owner worked out by hand.

import /estate { Estate, distribute }
import /src/assets { Asset }
import /src/examples { alive, dead, receipts, to, usual_rules }
import /src/gifts { Gift }
import /src/money { Amount }
import /src/remainder { Share }
import /src/rules { Rules }
import /src/succession { Destination }

// Morgan leaves savings and no will. Stevie is the child of Morgan's late spouse, Pat.
fn savings_of(value: Amount) -> Estate {
  Estate {
    assets: [Asset { name: "savings", value }],
    debts: [],
    people: [
      dead("Morgan"),
      alive("Ann", ["Morgan"]),
      dead("Bob", ["Morgan"]),
      alive("Dee", ["Bob"]),
      alive("Eli", ["Bob"]),
      dead("Pat"),
      alive("Stevie", ["Pat"]),
      alive("Sam"),
      alive("Tom"),
      alive("Fund"),
    ],
    gifts: [],
    remainder: [],
  }
}

fn share(destination: Destination) -> Share { Share { label: "", weight: 1, destination } }

fn received(case: Estate, rules: Rules) -> Text { receipts(distribute(case, rules).beneficiaries) }

test "a stepchild takes a late spouse's share at law only if the heirs' rule says so" {
  rules = Rules {
    ..usual_rules(),
    anti_lapse: :everyone,
    heirs_at_law: [share(to("Pat")), share(Destination { to: :descendants_of("Morgan") })],
    heirs_anti_lapse: :nobody,
  }

  expect received(savings_of(90_000), rules) == "Ann 45000.00, Dee 22500.00, Eli 22500.00"
  expect received(savings_of(90_000), Rules { ..rules, heirs_anti_lapse: :everyone })
    == "Stevie 45000.00, Ann 22500.00, Dee 11250.00, Eli 11250.00"
}

test "the heirs' rule saves a late son's share at law, and nothing that the will gave him" {
  children: List<Share> = [share(to("Ann")), share(to("Bob"))]
  case = Estate {
    ..savings_of(90_000),
    gifts: [Gift { label: "", subject: :cash(10_000), class: "cash", destination: to("Bob") }],
    remainder: children,
  }

  var rules = Rules {
    ..usual_rules(),
    anti_lapse: :nobody,
    failed_shares: :to_heirs_at_law,
    heirs_at_law: children,
    heirs_anti_lapse: :descendants_of(["Morgan"]),
  }

  result = distribute(case, rules)
  expect result.gifts[0].outcome == :lapsed and result.remainder.undisposed == 45_000
  expect receipts(result.beneficiaries) == "Ann 67500.00, Dee 11250.00, Eli 11250.00"

  rules.heirs_at_law[1].destination.must_survive = true
  expect received(case, rules) == "Ann 90000.00"
}

test "the will's rule doesn't save the share of the only heir at law" {
  rules = Rules {
    ..usual_rules(),
    anti_lapse: :everyone,
    heirs_at_law: [share(to("Bob"))],
    heirs_anti_lapse: :nobody,
  }

  expect received(savings_of(90_000), rules) fails :no_heir(90_000)
}

test "a name in the heirs' rule is checked even if no heir is needed" {
  case = Estate { ..savings_of(100), remainder: [share(to("Ann"))] }
  rules = Rules { ..usual_rules(), heirs_anti_lapse: :descendants_of(["Morgen"]) }
  expect received(case, rules) fails :unknown_person("Morgen")
}
