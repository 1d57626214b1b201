// What the claims mean by a survivor, a descendant and the head of a branch. These read the
// caller's list of people directly, and share no code with `Family`.

part proofs/kinship

import ./family { Branching, Person }

// A number of generations, with no upper limit.
pub spec data Depth { generations: Int }

pub spec fn is_listed(people: [Person], name: Text) -> Bool {
  any person in people { person.name == name }
}

// Whether `people` has someone of this name, and says that they survived.
pub spec fn is_survivor(people: [Person], name: Text) -> Bool {
  any person in people { person.name == name and person.survived }
}

pub spec fn is_child(people: [Person], name: Text, parent: Text) -> Bool {
  any person in people { person.name == name and person.parents.has(parent) }
}

// Whether a line of exactly this many generations leads down from `ancestor` to `name`.
pub spec fn is_below(people: [Person], name: Text, ancestor: Text, generations: Int) -> Bool {
  decreases generations

  if generations <= 0 { return name == ancestor }
  any parent: Text {
    is_child(people, name, parent) and is_below(people, parent, ancestor, generations - 1)
  }
}

pub spec fn descends(people: [Person], name: Text, ancestor: Text) -> Bool {
  any depth: Depth {
    depth.generations >= 1 and is_below(people, name, ancestor, depth.generations)
  }
}

pub spec fn descends_from_any(people: [Person], name: Text, ancestors: [Text]) -> Bool {
  any ancestor in ancestors { descends(people, name, ancestor) }
}

pub spec fn has_living_descendant(people: [Person], ancestor: Text) -> Bool {
  any name: Text {
    is_survivor(people, name) and descends(people, name, ancestor)
  }
}

// Whether they survived, or a descendant of theirs did.
pub spec fn line_goes_on(people: [Person], name: Text) -> Bool {
  is_survivor(people, name) or has_living_descendant(people, name)
}

// Whether `name` heads one of the branches that a share of `ancestor`'s descendants is split into.
pub spec fn heads_a_branch(
  people: [Person],
  name: Text,
  ancestor: Text,
  branching: Branching,
) -> Bool {
  line_goes_on(people, name) and match branching {
    :at_children => is_child(people, name, ancestor)
    :at_nearest_survivors => any depth: Depth {
      is_nearest_with_survivor(people, ancestor, depth.generations)
        and is_below(people, name, ancestor, depth.generations)
    }
  }
}

pub spec fn is_nearest_with_survivor(people: [Person], ancestor: Text, generations: Int) -> Bool {
  generations >= 1
    and has_survivor_at(people, ancestor, generations)
    and every nearer in 1..generations { not has_survivor_at(people, ancestor, nearer) }
}

pub spec fn has_survivor_at(people: [Person], ancestor: Text, generations: Int) -> Bool {
  any name: Text {
    is_survivor(people, name) and is_below(people, name, ancestor, generations)
  }
}
