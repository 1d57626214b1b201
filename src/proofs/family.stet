// Why the searches of the family tree find exactly the people that they should.

part of family

// Whether `parents` gives each listed person their parents, who are all listed too.
spec fn are_parents_in(people: [Person], parents: Map<Text, List<Text>>) -> Bool {
  every name: Text { parents.has(name) == is_listed(people, name) }
    and every name, listed in parents {
      every parent: Text { listed.has(parent) == is_child(people, name, parent) }
        and every parent in listed { parents.has(parent) }
    }
}

// If each child comes after their parents, they come after all their ancestors.
proof fn ancestors_come_first(people: [Person], generations: Map<Text, Int>) {
  require every person in people { follows_parents(person, generations) }
  claim puts_ancestors_first(generations, people)

  prove every name: Text {
    every ancestor: Text {
      every depth: Depth {
        if depth.generations >= 1 and is_below(people, name, ancestor, depth.generations) {
          is_earlier(ancestor, name, generations)
        }
      }
    }
  } by {
    ancestor_comes_first(people, generations, name, ancestor, depth.generations)
  }
}

proof fn ancestor_comes_first(
  people: [Person],
  generations: Map<Text, Int>,
  name: Text,
  ancestor: Text,
  steps: Int,
) {
  require every person in people { follows_parents(person, generations) }
  require steps >= 1, is_below(people, name, ancestor, steps)
  decreases steps
  claim is_earlier(ancestor, name, generations)

  prove every parent: Text {
    if is_child(people, name, parent) and is_below(people, parent, ancestor, steps - 1) {
      is_earlier(ancestor, name, generations)
    }
  } by {
    if steps > 1 {
      ancestor_comes_first(people, generations, parent, ancestor, steps - 1)
    }
  }
}

// A search up from the survivors finds only people whose line goes on.
proof fn found_lines_go_on(people: [Person], found: [Text], count: Int) {
  require 0 <= count <= found.size
  require every at, name in found {
    is_survivor(people, name) or any earlier in 0..at { is_child(people, found[earlier], name) }
  }

  decreases count
  claim every at in 0..count { line_goes_on(people, found[at]) }

  if count > 0 {
    found_lines_go_on(people, found, count - 1)
    prove every earlier in 0..count - 1 {
      if is_child(people, found[earlier], found[count - 1]) {
        line_goes_on(people, found[count - 1])
      }
    } by {
      kinship.child_carries_line(people, found[earlier], found[count - 1])
    }
  }
}

spec fn has_parents_of_all(people: [Person], found: Set<Text>) -> Bool {
  every name in found {
    every parent: Text {
      if is_child(people, name, parent) { found.has(parent) }
    }
  }
}

// A search up from the survivors finds everyone whose line goes on.
proof fn living_line_is_found(people: [Person], found: Set<Text>, ancestor: Text) {
  require every name: Text {
    if is_survivor(people, name) { found.has(name) }
  }

  require has_parents_of_all(people, found), line_goes_on(people, ancestor)
  claim found.has(ancestor)

  prove every name: Text {
    every depth: Depth {
      if found.has(name) and is_below(people, name, ancestor, depth.generations) {
        found.has(ancestor)
      }
    }
  } by {
    ancestor_is_found(people, found, name, ancestor, depth.generations)
  }
}

proof fn ancestor_is_found(
  people: [Person],
  found: Set<Text>,
  name: Text,
  ancestor: Text,
  generations: Int,
) {
  require has_parents_of_all(people, found),
    found.has(name),
    is_below(people, name, ancestor, generations)
  decreases generations
  claim found.has(ancestor)

  if generations > 0 {
    prove every parent: Text {
      if is_child(people, name, parent) and is_below(people, parent, ancestor, generations - 1) {
        found.has(ancestor)
      }
    } by {
      ancestor_is_found(people, found, parent, ancestor, generations - 1)
    }
  }
}

// Whether `children` are the children of `parents` whose lines go on.
spec fn are_children_of(people: [Person], children: [Text], parents: [Text]) -> Bool {
  every name: Text {
    children.has(name)
      == (line_goes_on(people, name) and any parent in parents { is_child(people, name, parent) })
  }
}

// Whether `members` are the people this far below `ancestor` whose lines go on.
spec fn is_generation(people: [Person], members: [Text], ancestor: Text, generations: Int) -> Bool {
  every name: Text {
    members.has(name)
      == (is_below(people, name, ancestor, generations) and line_goes_on(people, name))
  }
}

proof fn next_generation(
  people: [Person],
  parents: [Text],
  children: [Text],
  ancestor: Text,
  generations: Int,
) {
  require generations >= 0, is_generation(people, parents, ancestor, generations)
  require are_children_of(people, children, parents)
  claim is_generation(people, children, ancestor, generations + 1)

  prove every name: Text {
    every parent: Text {
      if is_child(people, name, parent) and line_goes_on(people, name) {
        line_goes_on(people, parent)
      }
    }
  } by {
    kinship.child_carries_line(people, name, parent)
  }
}

// The first generation that has a survivor heads the branches. If there is none, nobody does.
proof fn nearest_generation_heads(people: [Person], heads: [Text], ancestor: Text, depth: Depth) {
  require depth.generations >= 1, is_generation(people, heads, ancestor, depth.generations)
  require every nearer in 1..depth.generations {
    not kinship.has_survivor_at(people, ancestor, nearer)
  }

  require heads.is_empty() or any head in heads { is_survivor(people, head) }
  claim every name: Text {
    heads.has(name) == heads_a_branch(people, name, ancestor, :at_nearest_survivors)
  }

  if heads.is_empty() {
    prove every name: Text {
      every lower: Depth {
        if lower.generations >= depth.generations and line_goes_on(people, name) {
          not is_below(people, name, ancestor, lower.generations)
        }
      }
    } by {
      none_below(people, name, ancestor, depth.generations, lower.generations)
    }
  }
}

// Once a generation has nobody whose line goes on, no later one has.
proof fn none_below(people: [Person], name: Text, ancestor: Text, empty: Int, generations: Int) {
  require 1 <= empty <= generations,
    is_generation(people, [], ancestor, empty),
    line_goes_on(people, name)
  decreases generations
  claim not is_below(people, name, ancestor, generations)

  if generations > empty {
    prove every parent: Text {
      if is_child(people, name, parent) { not is_below(people, parent, ancestor, generations - 1) }
    } by {
      kinship.child_carries_line(people, name, parent)
      none_below(people, parent, ancestor, empty, generations - 1)
    }
  }
}

// A search down from `ancestors` finds only their descendants.
proof fn found_people_descend(people: [Person], found: [Text], ancestors: [Text], count: Int) {
  require 0 <= count <= found.size
  require every at, name in found {
    any ancestor in ancestors { is_child(people, name, ancestor) }
      or any earlier in 0..at { is_child(people, name, found[earlier]) }
  }

  decreases count
  claim every at in 0..count { descends_from_any(people, found[at], ancestors) }

  if count > 0 {
    found_people_descend(people, found, ancestors, count - 1)
    name = found[count - 1]
    prove every ancestor in ancestors {
      every parent: Text {
        if is_child(people, name, parent)
            and (parent == ancestor or kinship.descends(people, parent, ancestor)) {
          kinship.descends(people, name, ancestor)
        }
      }
    } by {
      kinship.child_of_descendant(people, name, parent, ancestor)
    }
  }
}

// Whether `found` has each child of its members, and of `ancestors`, whose line goes on.
spec fn has_children_of_all(people: [Person], found: Set<Text>, ancestors: [Text]) -> Bool {
  every name: Text {
    every parent: Text {
      if is_child(people, name, parent)
          and line_goes_on(people, name)
          and (found.has(parent) or ancestors.has(parent)) {
        found.has(name)
      }
    }
  }
}

// A search down from `ancestors` finds every descendant whose line goes on.
proof fn descendant_is_found(people: [Person], found: Set<Text>, ancestors: [Text], name: Text) {
  require has_children_of_all(people, found, ancestors)
  require line_goes_on(people, name), descends_from_any(people, name, ancestors)
  claim found.has(name)

  prove every ancestor in ancestors {
    every depth: Depth {
      if depth.generations >= 1 and is_below(people, name, ancestor, depth.generations) {
        found.has(name)
      }
    }
  } by {
    line_is_found(people, found, ancestors, name, ancestor, depth.generations)
  }
}

proof fn line_is_found(
  people: [Person],
  found: Set<Text>,
  ancestors: [Text],
  name: Text,
  ancestor: Text,
  generations: Int,
) {
  require has_children_of_all(people, found, ancestors), ancestors.has(ancestor)
  require line_goes_on(people, name),
    generations >= 1,
    is_below(people, name, ancestor, generations)
  decreases generations
  claim found.has(name)

  if generations > 1 {
    prove every parent: Text {
      if is_child(people, name, parent) and is_below(people, parent, ancestor, generations - 1) {
        found.has(parent)
      }
    } by {
      kinship.child_carries_line(people, name, parent)
      line_is_found(people, found, ancestors, parent, ancestor, generations - 1)
    }
  }
}
