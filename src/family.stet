// The family tree: who survived, and whose line goes on.

part proofs/family

import graph
import ./kinship {
  Depth, descends, descends_from_any, heads_a_branch, is_below, is_child, is_listed, is_survivor,
  line_goes_on,
}
import ./names
import ./problem { Problem }

// A relative, a friend or an organization. The deceased is listed too, if anyone names them as a
// parent.
pub data Person {
  name: Text,
  // Whether they can inherit. It's false for someone who died first or is treated as if they had,
  // and for an organization that has closed.
  survived: Bool,
  parents: List<Text> = [],
}

// Where a family's branches start.
pub type Branching =
  // At the children, even if none of them survived. This is strict per stirpes.
  | at_children
  // At the nearest generation that has a survivor, and again within each branch. This is often
  // called modern per stirpes.
  | at_nearest_survivors

// A family tree that has no loops and no unknown names.
pub type Family {
  // The list that it was read from.
  pub readonly people: ProofOnly<List<Person>>,
  pub readonly survivors: Set<Text>,
  // How many generations are listed above each person, along their longest line.
  pub readonly generations: Map<Text, Int>,
  // Each person's children, leaving out those whose line has died out.
  children: Map<Text, List<Text>>,
}
  // It holds just what that list says.
  claim every name: Text { @survivors.has(name) == is_survivor(@people, name) }
  claim puts_ancestors_first(@generations, @people)
  claim every name: Text { @children.has(name) == is_listed(@people, name) }
  claim every parent, listed in @children {
    listed.all_distinct(name => name) and every name: Text {
      listed.has(name) == (is_child(@people, name, parent) and line_goes_on(@people, name))
    }
  }

pub fn Family.new(people: [Person]) -> Family fails Problem {
  claim if succeeds { identical(result.people, people) }
  claim if fails problem { have_mistake(people, problem) }
  claim if succeeds {
    every problem: Problem { not have_mistake(people, problem) }
  }

  parents = parents_by_name(people)
  prove every person in people {
    every parent in person.parents { is_listed(people, parent) }
  }

  generations = count_generations(people, parents)

  var survivors = Set<Text>()
  for person in people {
    if person.survived { survivors.add(person.name) }
  }

  children = children_among(living_lines(survivors, parents, proof_only(people)), people)
  Family { people: proof_only(people), survivors, generations, children }
}

// Whether `problem` is true of the family tree.
pub spec fn have_mistake(people: [Person], problem: Problem) -> Bool {
  match problem {
    :person_listed_twice(name) => names.is_repeated(name, people.map(person => person.name))
    :unknown_person(name) => not is_listed(people, name)
      and any person in people { person.parents.has(name) }
    :own_ancestor(name) => descends(people, name, name)
    else => false
  }
}

// Returns the survivors and all their ancestors.
fn living_lines(
  survivors: Set<Text>,
  parents: Map<Text, List<Text>>,
  people: ProofOnly<List<Person>>,
) -> Set<Text> {
  proved require every name: Text { survivors.has(name) == is_survivor(people, name) }
  proved require are_parents_in(people, parents)
  claim every name: Text { result.has(name) == line_goes_on(people, name) }

  found = graph.reachable(survivors.keys(), name => parents[name])
  spec keys = found.keys()
  prove every name in keys { parents.has(name) }

  prove every name in found { line_goes_on(people, name) } by {
    found_lines_go_on(people, keys, found.size)
  }

  prove has_parents_of_all(people, found)
  prove every name: Text {
    if line_goes_on(people, name) { found.has(name) }
  } by {
    living_line_is_found(people, found, name)
  }

  found
}

// Returns each person's children, leaving out any who aren't in `kept`.
fn children_among(kept: Set<Text>, people: [Person]) -> Map<Text, List<Text>> {
  proved require people.all_distinct(person => person.name)
  proved require every person in people {
    every parent in person.parents { is_listed(people, parent) }
  }

  claim never panics
  claim every name: Text { result.has(name) == is_listed(people, name) }
  claim every parent, listed in result {
    listed.all_distinct(name => name) and every name: Text {
      listed.has(name) == (is_child(people, name, parent) and kept.has(name))
    }
  }

  var children = Map.of(people, person => (person.name, List<Text>()))
  for at, person in people {
    invariant every name: Text { children.has(name) == is_listed(people, name) }
    invariant every parent, listed in children {
      listed.all_distinct(name => name) and every name: Text {
        listed.has(name) == (is_child(people[..at], name, parent) and kept.has(name))
      }
    }

    if kept.has(person.name) { add_child(edit children, person) }
  }

  children
}

// Lists `child` under each of their parents, once.
fn add_child(edit children: Map<Text, List<Text>>, child: Person) {
  proved require every parent in child.parents { children.has(parent) }
  claim never panics
  claim every name: Text { children.has(name) == (old children).has(name) }
  claim every parent, listed in children {
    listed
      == if child.parents.has(parent) {
        (old children)[parent] + [child.name]
      } else {
        (old children)[parent]
      }
  }

  parents = Set.of(child.parents).keys()
  for at, parent in parents {
    invariant every name: Text { children.has(name) == (old children).has(name) }
    invariant every name, listed in children {
      listed
        == if parents[..at].has(name) {
          (old children)[name] + [child.name]
        } else {
          (old children)[name]
        }
    }

    children[parent].push(child.name)
  }
}

fn parents_by_name(people: [Person]) -> Map<Text, List<Text>> fails Problem {
  claim never panics
  claim if succeeds { people.all_distinct(person => person.name) }
  claim if succeeds { are_parents_in(people, result) }
  claim if fails problem { have_mistake(people, problem) }
  claim if succeeds {
    every problem: Problem {
      problem is :own_ancestor(_) or not have_mistake(people, problem)
    }
  }

  if names.first_repeat(people.map(person => person.name)) is some(name) {
    fail :person_listed_twice(name)
  }

  parents = Map.of(people, person => (person.name, person.parents))
  for person in people {
    for parent in person.parents {
      if not parents.has(parent) { fail :unknown_person(parent) }
    }
  }

  parents
}

// Returns each person's generation, or refuses a tree that has a loop. `graph` claims nothing of
// the order or the loop that it finds, so both are confirmed here.
fn count_generations(people: [Person], parents: Map<Text, List<Text>>) -> Map<Text, Int>
    fails Problem {
  proved require are_parents_in(people, parents)
  claim if succeeds { puts_ancestors_first(result, people) }
  claim if fails problem { have_mistake(people, problem) }

  links = people.flat_map(person => person.parents.map(parent => (person.name, parent)))
  order = match graph.dependency_order(people.map(person => person.name), links) {
    :sorted(order) => order
    :cycle(members) => {
      if not is_a_loop(members, parents, proof_only(people)) {
        panic("each has the next as a parent")
      }

      fail :own_ancestor(members[0])
    }
  }

  var generations = Map<Text, Int>()
  for name in order {
    generations[name] = parents[name].map(parent => generations[parent] + 1).max() else 0
  }

  if not people.all(person => follows_parents(person, generations)) {
    panic("parents come before their children")
  }

  proof ancestors_come_first(people, generations)
  generations
}

fn follows_parents(person: Person, generations: Map<Text, Int>) -> Bool {
  generations.get(person.name) is some(own)
    and person.parents.all(parent => generations.get(parent) is some(above) and above < own)
}

// Whether everyone has a generation, which is later than that of each of their ancestors. So nobody
// is their own ancestor.
spec fn puts_ancestors_first(generations: Map<Text, Int>, people: [Person]) -> Bool {
  every name: Text {
    if is_listed(people, name) { generations.has(name) }
  }
    and every name: Text {
      every ancestor: Text {
        if descends(people, name, ancestor) { is_earlier(ancestor, name, generations) }
      }
    }
}

pub spec fn is_earlier(name: Text, other: Text, generations: Map<Text, Int>) -> Bool {
  generations.has(name) and generations.has(other) and generations[name] < generations[other]
}

// Whether each of `members` is a child of the next, and the last is a child of the first.
fn is_a_loop(
  members: [Text],
  parents: Map<Text, List<Text>>,
  people: ProofOnly<List<Person>>,
) -> Bool {
  proved require are_parents_in(people, parents)
  claim if result {
    not members.is_empty() and descends(people, members[0], members[0])
  }

  for at, child in members {
    invariant at == 0 or descends(people, members[0], members.get(at) else members[0])

    parent = members.get(at + 1) else members[0]
    if not parents[child].has(parent) { return false }
    proof {
      kinship.child_descends(people, child, parent)
      if at > 0 {
        kinship.descent_is_transitive(people, members[0], child, parent)
      }
    }
  }

  not members.is_empty()
}

pub fn Family.check_listed(self, name: Text) fails Problem {
  claim fails == not is_listed(@people, name)
  claim if fails problem { problem == :unknown_person(name) }

  if not @children.has(name) { fail :unknown_person(name) }
}

pub fn Family.has_living_descendant(self, name: Text) -> Bool {
  claim result == kinship.has_living_descendant(@people, name)

  children = @children_of(name)
  proof {
    if kinship.has_living_descendant(@people, name) { kinship.line_has_a_child(@people, name) }
    if not children.is_empty() { kinship.child_carries_line(@people, children[0], name) }
  }

  not children.is_empty()
}

// Whether `name` is listed, and has descendants to divide a share among.
pub spec fn Family.can_divide(self, name: Text) -> Bool {
  is_listed(@people, name) and kinship.has_living_descendant(@people, name)
}

// Returns the descendants of `ancestor` who each head a branch. A head either survived, or has a
// descendant who did.
pub fn Family.branch_heads(self, ancestor: Text, branching: Branching) -> List<Text> {
  proved require is_listed(@people, ancestor)
  claim never panics
  claim result.all_distinct(name => name)
  claim every name: Text {
    result.has(name) == heads_a_branch(@people, name, ancestor, branching)
  }

  var heads = @children_of(ancestor)
  if branching is :at_children { return heads }

  spec var generations = 1
  while not heads.is_empty() and not heads.any(head => @survivors.has(head)) {
    invariant generations >= 1 and heads.all_distinct(name => name)
    invariant is_generation(@people, heads, ancestor, generations)
    invariant every nearer in 1..generations {
      not kinship.has_survivor_at(@people, ancestor, nearer)
    }

    spec parents = heads
    heads = @children_of_any(heads)
    proof next_generation(@people, parents, heads, ancestor, generations)
    spec generations += 1
  }

  proof nearest_generation_heads(@people, heads, ancestor, Depth { generations })
  heads
}

// A child of two of `parents` is listed once.
fn Family.children_of_any(self, parents: [Text]) -> List<Text> {
  proved require every parent in parents { is_listed(@people, parent) }
  claim never panics
  claim result.all_distinct(name => name)
  claim are_children_of(@people, result, parents)

  Set.of(parents.flat_map(parent => @children_of(parent))).keys()
}

// Returns the descendants of any of `ancestors`, leaving out those whose line has died out.
pub fn Family.descendants(self, ancestors: [Text]) -> Set<Text> {
  proved require every ancestor in ancestors { is_listed(@people, ancestor) }
  claim every name: Text {
    result.has(name)
      == (line_goes_on(@people, name) and descends_from_any(@people, name, ancestors))
  }

  children = @children_of_any(ancestors)
  found = graph.reachable(children, name => @children_of(name))
  spec keys = found.keys()

  prove every name in found {
    line_goes_on(@people, name) and descends_from_any(@people, name, ancestors)
  } by {
    found_people_descend(@people, keys, ancestors, found.size)
  }

  prove has_children_of_all(@people, found, ancestors)
  prove every name: Text {
    if line_goes_on(@people, name) and descends_from_any(@people, name, ancestors) {
      found.has(name)
    }
  } by {
    descendant_is_found(@people, found, ancestors, name)
  }

  found
}

pub fn Family.everyone(self) -> Set<Text> {
  claim every name: Text { result.has(name) == is_listed(@people, name) }

  Set.of(@children.keys())
}

fn Family.children_of(self, name: Text) -> List<Text> {
  @children.get(name) else panic("names are checked as they come in")
}
