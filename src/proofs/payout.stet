// Why each round of division keeps a share whole, and inside its family.

part of payout

// Whether each share is the ancestor's own, or a descendant's.
spec fn are_within(shares: [Portion], ancestor: Text, people: [Person]) -> Bool {
  every share in shares {
    share.name == ancestor or descends(people, share.name, ancestor)
  }
}

spec fn are_below(descents: [Descent], ancestor: Text, people: [Person]) -> Bool {
  every descent in descents {
    every branch in descent.branches { descends(people, branch.name, ancestor) }
  }
}

spec fn count_for(name: Text, portions: [Portion]) -> Int {
  portions.count(portion => portion.name == name)
}

// Whether each of `shares` belongs to an earlier generation than each of `others`.
spec fn are_earlier(shares: [Portion], others: [Portion], family: Family) -> Bool {
  every share in shares {
    every other in others { is_earlier(share.name, other.name, family.generations) }
  }
}

spec fn are_one_generation(shares: [Portion], family: Family) -> Bool {
  every share in shares {
    every other in shares {
      family.generations.get(share.name) == family.generations.get(other.name)
    }
  }
}

// Whether each of `shares` is in one of the two parts, which hold nothing else.
spec fn is_split_into(shares: [Portion], part: [Portion], rest: [Portion]) -> Bool {
  every share in part { shares.has(share) }
    and every share in rest { shares.has(share) }
    and total(part) + total(rest) == total(shares)
    and every name: Text {
      total_for(name, part) + total_for(name, rest) == total_for(name, shares)
        and count_for(name, part) + count_for(name, rest) == count_for(name, shares)
    }
}

// `is_pool_of`, in terms that add up over the parts of a list.
spec fn is_regrouping(groups: [Portion], parts: [Portion]) -> Bool {
  every name: Text {
    total_for(name, groups) == total_for(name, parts)
      and count_for(name, groups) == min(1, count_for(name, parts))
  }
}

proof fn round_stays_below(
  round: [Descent],
  shares: [Portion],
  waiting: [Portion],
  next: [Portion],
  ancestor: Text,
  people: [Person],
  branching: Branching,
) {
  require shares_of(round) == shares, are_within(shares, ancestor, people)
  require are_within(waiting, ancestor, people)
  require every descent in round { descent.has_right_heads(people, branching) }
  require is_pool_of(next, waiting + branches_of_the_dead(round, people))
  claim are_below(round, ancestor, people)
  claim are_within(next, ancestor, people)

  prove every at, descent in round {
    every nth, branch in descent.branches { descends(people, branch.name, ancestor) }
  } by {
    prove shares[at].name == descent.ancestor
    prove descent.branches.map(head => head.name)[nth] == branch.name
    kinship.head_descends(people, branch.name, descent.ancestor, ancestor, branching)
  }
}

// Nothing more can reach anyone whose part has been divided.
proof fn next_is_later(
  done: [Descent],
  undivided: [Portion],
  round: [Descent],
  waiting: [Portion],
  next: [Portion],
  family: Family,
  branching: Branching,
) {
  require are_earlier(shares_of(done), undivided, family)
  require not round.is_empty(), every share in shares_of(round) { undivided.has(share) }
  require are_earlier(shares_of(round), waiting, family),
    are_one_generation(shares_of(round), family)
  require every descent in round { descent.has_right_heads(family.people, branching) }
  require is_pool_of(next, waiting + branches_of_the_dead(round, family.people))
  claim are_earlier(shares_of(done + round), next, family)

  prove every descent in round {
    every nth, branch in descent.branches { descends(family.people, branch.name, descent.ancestor) }
  } by {
    prove descent.branches.map(head => head.name)[nth] == branch.name
    kinship.head_descends(family.people, branch.name, descent.ancestor, descent.ancestor, branching)
  }

  prove are_earlier(shares_of(round), branches_of_the_dead(round, family.people), family)
  prove are_earlier(shares_of(round), next, family)
  prove undivided.has(shares_of(round)[0])
  prove are_earlier(shares_of(done), next, family)
  prove shares_of(done + round) == shares_of(done) + shares_of(round)
}

proof fn round_keeps_totals(
  done: [Descent],
  undivided: [Portion],
  round: [Descent],
  waiting: [Portion],
  next: [Portion],
  whole: Portion,
  family: Family,
) {
  spec people = family.people

  require is_pool_of(shares_of(done) + undivided, [whole] + branches_of_the_dead(done, people))
  require is_split_into(undivided, shares_of(round), waiting)
  require every descent in round { descent.is_even() }
  require is_pool_of(next, waiting + branches_of_the_dead(round, people))
  require total(next) == total(waiting + branches_of_the_dead(round, people))
  require are_earlier(shares_of(done + round), next, family)

  claim is_pool_of(
    shares_of(done + round) + next,
    [whole] + branches_of_the_dead(done + round, people),
  )
  claim total(branches_of_survivors(done + round, people)) + total(next)
    == total(branches_of_survivors(done, people)) + total(undivided)

  pool_is_regrouping(shares_of(done) + undivided, [whole] + branches_of_the_dead(done, people))
  pool_is_regrouping(next, waiting + branches_of_the_dead(round, people))
  branches_add_up(round)
  prove shares_of(done + round) == shares_of(done) + shares_of(round)
  prove branches_of_the_dead(done + round, people)
    == branches_of_the_dead(done, people) + branches_of_the_dead(round, people)
  prove branches_of_survivors(done + round, people)
    == branches_of_survivors(done, people) + branches_of_survivors(round, people)
  prove every name: Text {
    count_for(name, shares_of(done + round)) == 0 or count_for(name, next) == 0
  }

  regrouping_is_pool(
    shares_of(done + round) + next,
    [whole] + branches_of_the_dead(done + round, people),
  )
}

proof fn regrouping_is_pool(pool: [Portion], portions: [Portion]) {
  require is_regrouping(pool, portions)
  claim is_pool_of(pool, portions)

  prove every at, entry in pool {
    every earlier in pool[..at] { earlier.name != entry.name }
  } by {
    prove count_for(entry.name, pool[..at]) == 0
  }

  prove every portion in portions { count_for(portion.name, pool) > 0 }
}

proof fn branches_add_up(descents: [Descent]) {
  require every descent in descents { total(descent.branches) == descent.amount }
  claim total(descents.flat_map(descent => descent.branches)) == total(shares_of(descents))
}

proof fn pool_is_regrouping(pool: [Portion], portions: [Portion]) {
  require is_pool_of(pool, portions)
  claim is_regrouping(pool, portions)

  prove every name: Text {
    total_for(name, pool) == total_for(name, portions)
      and count_for(name, pool) == min(1, count_for(name, portions))
  }
}

proof fn dead_heads_have_heirs(
  round: [Descent],
  waiting: [Portion],
  next: [Portion],
  people: [Person],
  branching: Branching,
) {
  require every descent in round { descent.has_right_heads(people, branching) }
  require is_pool_of(next, waiting + branches_of_the_dead(round, people))
  require every share in waiting {
    kinship.is_listed(people, share.name) and kinship.has_living_descendant(people, share.name)
  }

  claim every share in next {
    kinship.is_listed(people, share.name) and kinship.has_living_descendant(people, share.name)
  }

  prove every descent in round {
    every nth, branch in descent.branches {
      kinship.is_listed(people, branch.name) and kinship.line_goes_on(people, branch.name)
    }
  } by {
    prove descent.branches.map(head => head.name)[nth] == branch.name
  }
}
