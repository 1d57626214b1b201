// Claims that compare two calls. Nothing runs these functions.

import ./estate { Estate, distribute }
import ./src/remainder { ShareLine }
import ./src/rules { Rules }
import ./src/succession { AntiLapse }

// **Each anti-lapse rule keeps to its own side.** Changing the will's redirects no heir at law.
pub fn wills_rule_picks_no_heir(estate: Estate, rules: Rules, other: AntiLapse) -> ProofOnly<Bool> {
  claim if succeeds { result }

  before = distribute(estate, rules)
  after = distribute(estate, Rules { ..rules, anti_lapse: other })
  proof_only(have_same_routes(before.remainder.heirs_at_law, after.remainder.heirs_at_law))
}

// And changing the heirs' rule redirects nothing in the will.
pub fn heirs_rule_picks_nobody_in_will(
  estate: Estate,
  rules: Rules,
  other: AntiLapse,
) -> ProofOnly<Bool> {
  claim if succeeds { result }

  before = distribute(estate, rules)
  after = distribute(estate, Rules { ..rules, heirs_anti_lapse: other })
  proof_only(
    have_same_routes(before.remainder.shares, after.remainder.shares)
      and before.gifts.map(line => line.outcome) == after.gifts.map(line => line.outcome)
  )
}

spec fn have_same_routes(lines: [ShareLine], others: [ShareLine]) -> Bool {
  lines.map(line => line.route) == others.map(line => line.route)
}
