// Splits an amount by weight, counting what each share was already given in life.

import ./money { Amount, Money }

// What a share brings to a division.
pub data Stake { weight: Int, advance: Amount } where weight >= 0

const dropped_out = Stake { weight: 0, advance: 0 }

// Returns what each stake is paid, which is its part of `amount` and all the advances, less its own
// advance. Nobody pays anything back, so a stake whose part is too small for that drops out.
pub fn split(amount: Amount, stakes: [Stake]) -> List<Amount> {
  split_among_all(amount, stakes)
    else split_among_all(amount, drop_overdrawn(amount, stakes))
    else panic("no advance that's left is more than its part")
}

// Returns none if a stake would be paid less than nothing.
fn split_among_all(amount: Amount, stakes: [Stake]) -> List<Amount>? {
  parts = money.split(pool_of(amount, stakes), stakes.map(stake => stake.weight))
  for at, stake in stakes {
    if stake.advance > parts[at] { return none }
  }

  List.filled_by(stakes.size, at => Amount(parts[at] - stakes[at].advance))
}

// Drops each stake whose advance is more than its part, until the parts stop shrinking. This goes
// by exact parts, which settle in a few dozen passes at most. Rounded ones could take a pass a
// stake.
fn drop_overdrawn(amount: Amount, stakes: [Stake]) -> List<Stake> {
  var sharing = copy stakes
  loop {
    pool = pool_of(amount, sharing)
    all_weights = sharing.sum(stake => i128(stake.weight))
    next = stakes.map(stake => {
      part = i128(pool.units) * stake.weight / all_weights
      if stake.advance.units > part { dropped_out } else { stake }
    })

    if next == sharing { return sharing }
    sharing = next
  }
}

fn pool_of(amount: Amount, stakes: [Stake]) -> Amount {
  amount + stakes.sum(stake => stake.advance)
}
