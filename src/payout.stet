// Hands an amount to one person, or divides it among someone's descendants by branch.

part proofs/payout

import ./family { Branching, Family, Person, is_earlier }
import ./kinship { descends, heads_a_branch, is_survivor }
import ./money { Amount, Money }

// An amount, and whose it is.
pub data Portion { name: Text, amount: Amount }

// One step down the family tree. The amount is divided equally among the heads of the branches
// below `ancestor`, and the part of a head who died first is divided in a later step.
pub data Descent { ancestor: Text, amount: Amount, branches: List<Portion> }

// An amount, and the survivors who end up with it.
pub data Payout {
  amount: Amount,
  // The working, if the amount passed to descendants.
  descents: List<Descent>,
  portions: List<Portion>,
}

// Whether the portions add up to exactly the amount, and so do the equal branches of each descent.
pub spec fn Payout.adds_up(self) -> Bool {
  total(@portions) == @amount and every descent in @descents { descent.is_even() }
}

pub spec fn Descent.is_even(self) -> Bool {
  total(@branches) == @amount and every branch in @branches {
    money.is_in_proportion(branch.amount, @amount, 1, @branches.size)
  }
}

pub spec fn Payout.is_only_for(self, survivors: Set<Text>) -> Bool {
  every portion in @portions { survivors.has(portion.name) }
}

pub spec fn Payout.is_all_for(self, name: Text) -> Bool {
  every portion in @portions { portion.name == name }
}

// Whether the descents work the amount down `ancestor`'s family, and the portions are where they
// end. All that reaches someone who died first is divided in one descent, so it's rounded once.
pub spec fn Payout.is_worked_down_from(
  self,
  ancestor: Text,
  people: [Person],
  branching: Branching,
) -> Bool {
  whole = Portion { name: ancestor, amount: @amount }
  @descents.first() is some(first)
    and first.share() == whole
    and every descent in @descents {
      descent.is_even() and descent.has_right_heads(people, branching)
    }
    and is_pool_of(shares_of(@descents), [whole] + branches_of_the_dead(@descents, people))
    and is_pool_of(@portions, branches_of_survivors(@descents, people))
}

// Whether every portion is for a descendant of `ancestor` who survived.
pub spec fn Payout.stays_in_family(self, ancestor: Text, people: [Person]) -> Bool {
  every portion in @portions {
    is_survivor(people, portion.name) and descends(people, portion.name, ancestor)
  }
}

// Whether there's one branch for each head below the ancestor, and no other.
spec fn Descent.has_right_heads(self, people: [Person], branching: Branching) -> Bool {
  heads = @branches.map(branch => branch.name)
  heads.all_distinct(name => name) and every name: Text {
    heads.has(name) == heads_a_branch(people, name, @ancestor, branching)
  }
}

spec fn Descent.share(self) -> Portion { Portion { name: @ancestor, amount: @amount } }

spec fn shares_of(descents: [Descent]) -> [Portion] { descents.map(descent => descent.share()) }

spec fn branches_of_survivors(descents: [Descent], people: [Person]) -> [Portion] {
  descents.flat_map(descent => descent.branches).filter(branch => is_survivor(people, branch.name))
}

spec fn branches_of_the_dead(descents: [Descent], people: [Person]) -> [Portion] {
  descents
    .flat_map(descent => descent.branches)
    .filter(branch => not is_survivor(people, branch.name))
}

pub fn nothing() -> Payout { Payout { amount: 0, descents: [], portions: [] } }

pub fn to_person(name: Text, amount: Amount) -> Payout {
  Payout { amount, descents: [], portions: [Portion { name, amount }] }
}

pub fn to_descendants(
  ancestor: Text,
  amount: Amount,
  family: Family,
  branching: Branching,
) -> Payout {
  require family.has_living_descendant(ancestor)
  proved require family.can_divide(ancestor)
  claim never panics
  claim result.amount == amount and result.adds_up() and result.is_only_for(family.survivors)
  claim result.is_worked_down_from(ancestor, family.people, branching)
  claim result.stays_in_family(ancestor, family.people)

  spec whole = Portion { name: ancestor, amount }
  var undivided: List<Portion> = [Portion { name: ancestor, amount }], descents = List<Descent>()
  while not undivided.is_empty() {
    invariant total(branches_of_survivors(descents, family.people)) + total(undivided) == amount
    invariant (shares_of(descents) + undivided).first() == whole
    invariant is_pool_of(
      shares_of(descents) + undivided,
      [whole] + branches_of_the_dead(descents, family.people),
    )
    invariant are_earlier(shares_of(descents), undivided, family)
    invariant every descent in descents {
      descent.is_even() and descent.has_right_heads(family.people, branching)
    }

    invariant every share in undivided { family.can_divide(share.name) }
    invariant are_within(undivided, ancestor, family.people)
    invariant are_below(descents, ancestor, family.people)

    // Lines of different lengths may reach the same person. Their part waits for its generation, so
    // that it's whole when it's divided.
    (ready, waiting) = split_off_earliest(undivided, family)
    round = divide_each(ready, family, branching)
    proof branches_add_up(round)

    spec waited = waiting
    next = pooled(waiting + branches_where(false, round, family))
    proof {
      round_stays_below(round, ready, waited, next, ancestor, family.people, branching)
      dead_heads_have_heirs(round, waited, next, family.people, branching)
      next_is_later(descents, undivided, round, waited, next, family, branching)
      round_keeps_totals(descents, undivided, round, waited, next, whole, family)
    }

    undivided = next
    descents.append(round)
  }

  Payout { amount, descents, portions: pooled(branches_where(true, descents, family)) }
}

// Returns the shares of the earliest generation among `shares`, and the others.
fn split_off_earliest(shares: [Portion], family: Family) -> (List<Portion>, List<Portion>) {
  proved require not shares.is_empty()
  proved require every share in shares { family.can_divide(share.name) }
  claim never panics
  claim not result.0.is_empty() and is_split_into(shares, result.0, result.1)
  claim are_one_generation(result.0, family) and are_earlier(result.0, result.1, family)

  earliest = shares.map(share => family.generations[share.name]).min() else panic("there's a share")
  (
    shares.filter(share => family.generations[share.name] == earliest),
    shares.filter(share => family.generations[share.name] != earliest),
  )
}

// Returns the branches whose heads survived, or those whose heads didn't.
fn branches_where(survived: Bool, descents: [Descent], family: Family) -> List<Portion> {
  claim result
    == if survived {
      branches_of_survivors(descents, family.people)
    } else {
      branches_of_the_dead(descents, family.people)
    }

  descents
    .flat_map(descent => descent.branches)
    .filter(branch => family.survivors.has(branch.name) == survived)
}

fn divide_each(shares: [Portion], family: Family, branching: Branching) -> List<Descent> {
  proved require every share in shares { family.can_divide(share.name) }
  claim never panics
  claim shares_of(result) == shares
  claim every descent in result {
    descent.is_even() and descent.has_right_heads(family.people, branching)
  }

  prove every share in shares {
    any name: Text { heads_a_branch(family.people, name, share.name, branching) }
  } by {
    kinship.line_has_a_head(family.people, share.name, branching)
  }

  shares.map(share => divide_equally(share, family.branch_heads(share.name, branching)))
}

fn divide_equally(share: Portion, heads: [Text]) -> Descent {
  require not heads.is_empty()
  claim never panics
  claim result.share() == share and result.is_even()
  claim result.branches.map(branch => branch.name) == heads

  parts = money.split(share.amount, List.filled(heads.size, 1))
  branches = List.filled_by(heads.size, at => Portion { name: heads[at], amount: parts[at] })
  Descent { ancestor: share.name, amount: share.amount, branches }
}

// Returns what each person receives from all of `payouts`.
pub fn totals(payouts: [Payout]) -> List<Portion> {
  proved require every payout in payouts { payout.adds_up() }
  proved require not money.is_too_large(payouts.sum(payout => payout.amount))
  claim never panics
  claim total(result) == payouts.sum(payout => payout.amount)
  claim is_pool_of(result, payouts.flat_map(payout => payout.portions))
  claim every entry in result {
    any payout in payouts {
      any portion in payout.portions { portion.name == entry.name }
    }
  }

  var portions = List<Portion>()
  for at, payout in payouts {
    invariant portions == payouts[..at].flat_map(done => done.portions)

    // This holds because each payout adds up.
    invariant total(portions) == payouts[..at].sum(done => done.amount)

    portions.extend(payout.portions)
  }

  pooled(portions)
}

// Adds up the portions of each person, in the order that the names first appear.
fn pooled(portions: [Portion]) -> List<Portion> {
  proved require not money.is_too_large(total(portions))
  claim never panics
  claim total(result) == total(portions)
  claim is_pool_of(result, portions)

  var totals = Map<Text, Amount>()
  for at, portion in portions {
    invariant totals.values().sum() == total(portions[..at])
    invariant every name, _ in totals {
      any done in portions[..at] { done.name == name }
    }

    invariant every done in portions[..at] { totals.has(done.name) }
    invariant every name: Text { (totals.get(name) else 0) == total_for(name, portions[..at]) }

    totals.get_or_insert(portion.name, 0) += portion.amount
  }

  totals.map((name, amount) => Portion { name, amount })
}

// Whether `pool` has one entry for each person in `portions`, which is all that those give them.
pub spec fn is_pool_of(pool: [Portion], portions: [Portion]) -> Bool {
  every entry in pool { entry.amount == total_for(entry.name, portions) }
    and every entry in pool {
      any portion in portions { portion.name == entry.name }
    }
    and every portion in portions {
      any entry in pool { entry.name == portion.name }
    }
    and every at, entry in pool {
      every earlier in pool[..at] { earlier.name != entry.name }
    }
}

pub spec fn total(portions: [Portion]) -> Money { portions.sum(portion => portion.amount) }

spec fn total_for(name: Text, portions: [Portion]) -> Money {
  portions.sum(portion => if portion.name == name { portion.amount } else { 0 })
}
