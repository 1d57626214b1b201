// Hands an amount to one person, or divides it among someone's descendants by branch.

import ./family { Branching, Family }
import ./money { Amount, Money }

// An amount, and whose it is.
pub data Portion { name: Text, amount: Amount }

// One step down the family tree. The amount is divided equally among the heads of the branches
// below `ancestor`, and the part of a head who died first is divided in a later step.
pub data Descent { ancestor: Text, amount: Amount, branches: List<Portion> }

// An amount, and the survivors who end up with it.
pub data Payout {
  amount: Amount,
  // The working, if the amount passed to descendants.
  descents: List<Descent>,
  portions: List<Portion>,
}

// Whether the portions add up to exactly the amount, and so do the equal branches of each descent.
pub spec fn Payout.adds_up(self) -> Bool {
  total(@portions) == @amount and every descent in @descents { descent.is_even() }
}

pub spec fn Descent.is_even(self) -> Bool {
  total(@branches) == @amount and every branch in @branches {
    money.is_in_proportion(branch.amount, @amount, 1, @branches.size)
  }
}

pub spec fn Payout.is_only_for(self, survivors: Set<Text>) -> Bool {
  every portion in @portions { survivors.has(portion.name) }
}

pub spec fn Payout.is_all_for(self, name: Text) -> Bool {
  every portion in @portions { portion.name == name }
}

pub fn nothing() -> Payout { Payout { amount: 0, descents: [], portions: [] } }

pub fn to_person(name: Text, amount: Amount) -> Payout {
  Payout { amount, descents: [], portions: [Portion { name, amount }] }
}

pub fn to_descendants(
  ancestor: Text,
  amount: Amount,
  family: Family,
  branching: Branching,
) -> Payout {
  require family.has_living_descendant(ancestor)
  claim result.amount == amount and result.adds_up() and result.is_only_for(family.survivors)

  var undivided: List<Portion> = [Portion { name: ancestor, amount }]
  var received = List<Portion>(), descents = List<Descent>()
  while not undivided.is_empty() {
    invariant total(received) + total(undivided) == amount
    invariant every portion in received { family.survivors.has(portion.name) }
    invariant every descent in descents { descent.is_even() }

    var branches = List<Portion>()
    for at, share in undivided {
      invariant total(branches) == total(undivided[..at])

      descent = divide_equally(share, family.branch_heads(share.name, branching))
      branches.extend(descent.branches)
      descents.push(descent)
    }

    received.append(branches.filter(branch => family.survivors.has(branch.name)))

    // Someone may inherit through both parents. If each line were followed on its own, the work
    // could double with every generation.
    undivided = pooled(branches.filter(branch => not family.survivors.has(branch.name)))
  }

  Payout { amount, descents, portions: pooled(received) }
}

fn divide_equally(share: Portion, heads: [Text]) -> Descent {
  require not heads.is_empty()
  claim result.amount == share.amount and result.is_even()

  parts = money.split(share.amount, List.filled(heads.size, 1))
  branches = List.filled_by(heads.size, at => Portion { name: heads[at], amount: parts[at] })
  Descent { ancestor: share.name, amount: share.amount, branches }
}

// Returns what each person receives from all of `payouts`.
pub fn totals(payouts: [Payout]) -> List<Portion> {
  proved require every payout in payouts { payout.adds_up() }
  claim total(result) == payouts.sum(payout => payout.amount)
  claim is_pool_of(result, payouts.flat_map(payout => payout.portions))
  claim every entry in result {
    any payout in payouts {
      any portion in payout.portions { portion.name == entry.name }
    }
  }

  var portions = List<Portion>()
  for at, payout in payouts {
    invariant portions == payouts[..at].flat_map(done => done.portions)

    // This holds because each payout adds up.
    invariant total(portions) == payouts[..at].sum(done => done.amount)

    portions.extend(payout.portions)
  }

  pooled(portions)
}

// Adds up the portions of each person, in the order that the names first appear.
fn pooled(portions: [Portion]) -> List<Portion> {
  claim total(result) == total(portions)
  claim is_pool_of(result, portions)

  var totals = Map<Text, Amount>()
  for at, portion in portions {
    invariant totals.values().sum() == total(portions[..at])
    invariant every name, _ in totals {
      any done in portions[..at] { done.name == name }
    }

    invariant every done in portions[..at] { totals.has(done.name) }
    invariant every name: Text { (totals.get(name) else 0) == total_for(name, portions[..at]) }

    totals.get_or_insert(portion.name, 0) += portion.amount
  }

  totals.map((name, amount) => Portion { name, amount })
}

// Whether `pool` has one entry for each person in `portions`, which is all that those give them.
pub spec fn is_pool_of(pool: [Portion], portions: [Portion]) -> Bool {
  every entry in pool { entry.amount == total_for(entry.name, portions) }
    and every entry in pool {
      any portion in portions { portion.name == entry.name }
    }
    and every portion in portions {
      any entry in pool { entry.name == portion.name }
    }
    and every at, entry in pool {
      every earlier in pool[..at] { earlier.name != entry.name }
    }
}

pub spec fn total(portions: [Portion]) -> Money { portions.sum(portion => portion.amount) }

spec fn total_for(name: Text, portions: [Portion]) -> Money {
  portions.sum(portion => if portion.name == name { portion.amount } else { 0 })
}
