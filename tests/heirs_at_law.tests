// Whole cases in which the will and the heirs at law have different anti-lapse rules.

import ./helpers { alive, cash, estate_of, family_share, receipts, received, share, usual_rules }
import /estate { Estate, distribute }
import /src/remainder { Share }
import /src/rules { Rules }

test "a stepchild takes a late spouse's share at law only if the heirs' rule says so" {
  // Pat was Morgan's spouse.
  var case = estate_of(90_000)
  case.people.push(alive("Stevie", ["Pat"]))
  rules = Rules {
    ..usual_rules(),
    anti_lapse: :everyone,
    heirs_at_law: [share("Pat"), family_share("Morgan")],
    heirs_anti_lapse: :nobody,
  }

  expect received(case, rules) == "Ann 45000.00, Dee 22500.00, Eli 22500.00"
  expect received(case, Rules { ..rules, heirs_anti_lapse: :everyone })
    == "Stevie 45000.00, Ann 22500.00, Dee 11250.00, Eli 11250.00"
}

test "the heirs' rule saves a late son's share at law, and nothing that the will gave him" {
  children: List<Share> = [share("Ann"), share("Bob")]
  case = Estate { ..estate_of(90_000, children), gifts: [cash(10_000, "Bob")] }
  var rules = Rules {
    ..usual_rules(),
    anti_lapse: :nobody,
    failed_shares: :to_heirs_at_law,
    heirs_at_law: children,
    heirs_anti_lapse: :descendants_of(["Morgan"]),
  }

  result = distribute(case, rules)
  expect result.gifts[0].outcome == :lapsed and result.remainder.undisposed == 45_000
  expect receipts(result.beneficiaries) == "Ann 67500.00, Dee 11250.00, Eli 11250.00"

  rules.heirs_at_law[1].destination.must_survive = true
  expect received(case, rules) == "Ann 90000.00"
}

test "the will's rule doesn't save the share of the only heir at law" {
  rules = Rules {
    ..usual_rules(),
    anti_lapse: :everyone,
    heirs_at_law: [share("Bob")],
    heirs_anti_lapse: :nobody,
  }

  expect received(estate_of(90_000), rules) fails :no_heir(90_000)
}

test "a name in the heirs' rule is checked even if no heir is needed" {
  case = estate_of(100, [share("Ann")])
  rules = Rules { ..usual_rules(), heirs_anti_lapse: :descendants_of(["Morgen"]) }
  expect received(case, rules) fails :unknown_person("Morgen")
}
