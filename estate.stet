// Works out what each beneficiary of an estate receives.

import ./src/assets { Asset }
import ./src/debts { Debt, DebtLine }
import ./src/money { Amount }
import ./src/problem { Problem }
import ./src/rules { Rules }

// The facts of an estate.
pub data Estate { assets: List<Asset>, debts: List<Debt> }

// A worked distribution. Its lines are in the order that they were given in.
pub data Distribution {
  // The value of the assets that aren't gone.
  estate_value: Amount,
  debts: List<DebtLine>,
  debts_paid: Amount,
}

// Pays the debts of an estate.
export fn distribute(estate: Estate, rules: Rules) -> Distribution fails Problem {
  estate_value = assets.estate_value(estate.assets)
  debt_lines = debts.pay(estate_value, estate.debts, rules.debt_order)
  debts_paid = debt_lines.sum(line => line.paid)
  Distribution { estate_value, debts: debt_lines, debts_paid }
}
