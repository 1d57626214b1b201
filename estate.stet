// Works out what each beneficiary of an estate receives.

import ./src/assets { Asset }
import ./src/debts { Debt, DebtLine }
import ./src/family { Family, Person }
import ./src/gifts { Gift, GiftLine }
import ./src/money { Amount }
import ./src/problem { Problem }
import ./src/remainder { Remainder, Share }
import ./src/rules { Rules }
import ./src/succession { Succession }

// The facts of an estate, and its will.
pub data Estate {
  assets: List<Asset>,
  debts: List<Debt>,
  // The family tree, and everyone else that the will or the rules name.
  people: List<Person>,
  gifts: List<Gift>,
  // How the will divides what's left after the debts and the gifts.
  remainder: List<Share>,
}

// A worked distribution. Its lines are in the order that they were given in.
pub data Distribution {
  // The value of the assets that aren't gone.
  estate_value: Amount,
  debts: List<DebtLine>,
  debts_paid: Amount,
  gifts: List<GiftLine>,
  gifts_paid: Amount,
  remainder: Remainder,
}

// Pays the debts of an estate, then its gifts, and divides what's left.
export fn distribute(estate: Estate, rules: Rules) -> Distribution fails Problem {
  estate_value = assets.estate_value(estate.assets)
  succession = Succession.new(Family.new(estate.people), rules.anti_lapse, rules.branching)

  debt_lines = debts.pay(estate_value, estate.debts, rules.debt_order)
  debts_paid = debt_lines.sum(line => line.paid)

  gift_lines = gifts.pay(estate_value - debts_paid, estate.gifts, estate.assets, rules, succession)
  gifts_paid = gift_lines.sum(line => line.payout.amount)

  left = estate_value - debts_paid - gifts_paid
  divided =
    remainder.divide(left, estate.remainder, rules.failed_shares, rules.heirs_at_law, succession)

  Distribution {
    estate_value,
    debts: debt_lines,
    debts_paid,
    gifts: gift_lines,
    gifts_paid,
    remainder: divided,
  }
}
