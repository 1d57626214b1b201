// Why each round of division keeps a share whole, and inside its family.

part of payout

// Whether each share is the ancestor's own, or a descendant's.
spec fn are_within(shares: [Portion], ancestor: Text, people: [Person]) -> Bool {
  every share in shares {
    share.name == ancestor or descends(people, share.name, ancestor)
  }
}

spec fn are_below(descents: [Descent], ancestor: Text, people: [Person]) -> Bool {
  every descent in descents {
    every branch in descent.branches { descends(people, branch.name, ancestor) }
  }
}

proof fn round_stays_below(
  round: [Descent],
  shares: [Portion],
  next: [Portion],
  ancestor: Text,
  people: [Person],
  branching: Branching,
) {
  require shares_of(round) == shares, are_within(shares, ancestor, people)
  require every descent in round { descent.has_right_heads(people, branching) }
  require is_pool_of(next, branches_of_the_dead(round, people))
  claim are_below(round, ancestor, people)
  claim are_within(next, ancestor, people)

  prove every at, descent in round {
    every nth, branch in descent.branches { descends(people, branch.name, ancestor) }
  } by {
    prove shares[at].name == descent.ancestor
    prove descent.branches.map(head => head.name)[nth] == branch.name
    kinship.head_descends(people, branch.name, descent.ancestor, ancestor, branching)
  }
}

proof fn round_keeps_totals(
  done: [Descent],
  round: [Descent],
  next: [Portion],
  whole: Portion,
  people: [Person],
) {
  require is_regrouping(
    shares_of(done) + shares_of(round),
    [whole] + branches_of_the_dead(done, people),
  )
  require every descent in round { descent.is_even() }
  require is_pool_of(next, branches_of_the_dead(round, people))
  require total(next) == total(branches_of_the_dead(round, people))
  claim is_regrouping(
    shares_of(done + round) + next,
    [whole] + branches_of_the_dead(done + round, people),
  )
  claim total(branches_of_survivors(done + round, people)) + total(next)
    == total(branches_of_survivors(done, people)) + total(shares_of(round))

  pool_is_regrouping(next, branches_of_the_dead(round, people))
  branches_add_up(round)
  prove shares_of(done + round) == shares_of(done) + shares_of(round)
  prove branches_of_the_dead(done + round, people)
    == branches_of_the_dead(done, people) + branches_of_the_dead(round, people)
  prove branches_of_survivors(done + round, people)
    == branches_of_survivors(done, people) + branches_of_survivors(round, people)
}

proof fn branches_add_up(descents: [Descent]) {
  require every descent in descents { total(descent.branches) == descent.amount }
  claim total(descents.flat_map(descent => descent.branches)) == total(shares_of(descents))
}

proof fn pool_is_regrouping(pool: [Portion], portions: [Portion]) {
  require is_pool_of(pool, portions)
  claim is_regrouping(pool, portions)

  prove every name: Text {
    total_for(name, pool) == total_for(name, portions)
      and min(1, count_for(name, portions)) <= count_for(name, pool) <= count_for(name, portions)
  } by {
    one_entry_each(name, pool)
  }
}

proof fn one_entry_each(name: Text, pool: [Portion]) {
  require every at, entry in pool {
    every earlier in pool[..at] { earlier.name != entry.name }
  }

  claim count_for(name, pool) <= 1
  claim every entry in pool {
    if entry.name == name { total_for(name, pool) == entry.amount }
  }

  if pool.size > 0 { one_entry_each(name, pool[..pool.size - 1]) }
}

proof fn dead_heads_have_heirs(
  round: [Descent],
  next: [Portion],
  people: [Person],
  branching: Branching,
) {
  require every descent in round { descent.has_right_heads(people, branching) }
  require is_pool_of(next, branches_of_the_dead(round, people))
  claim every share in next {
    kinship.is_listed(people, share.name) and kinship.has_living_descendant(people, share.name)
  }

  prove every descent in round {
    every nth, branch in descent.branches {
      kinship.is_listed(people, branch.name) and kinship.line_goes_on(people, branch.name)
    }
  } by {
    prove descent.branches.map(head => head.name)[nth] == branch.name
  }
}
