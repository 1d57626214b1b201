// The family tree: who survived, and whose line goes on.

import graph
import ./names
import ./problem { Problem }

// A relative, a friend or an organization. The deceased is listed too, if anyone names them as a
// parent.
pub data Person {
  name: Text,
  // Whether they can inherit. It's false for someone who died first or is treated as if they had,
  // and for an organization that has closed.
  survived: Bool,
  parents: List<Text> = [],
}

// Where a family's branches start.
pub type Branching =
  // At the children, even if none of them survived. This is strict per stirpes.
  | at_children
  // At the nearest generation that has a survivor, and again within each branch. This is often
  // called modern per stirpes.
  | at_nearest_survivors

// A family tree that has no loops and no unknown names.
pub type Family {
  pub readonly survivors: Set<Text>,
  // Each person's children, leaving out those whose line has died out.
  children: Map<Text, List<Text>>,
}

pub fn Family.new(people: [Person]) -> Family fails Problem {
  claim if succeeds {
    every name in result.survivors { is_survivor(people, name) }
  }

  claim if succeeds {
    every person in people {
      if person.survived { result.survivors.has(person.name) }
    }
  }

  parents = parents_by_name(people)
  check_for_loops(people)

  var survivors = Set<Text>()
  for person in people {
    if person.survived { survivors.add(person.name) }
  }

  living_lines = graph.reachable(survivors.keys(), name => parents[name])
  var children = Map.of(people, person => (person.name, List<Text>()))
  for person in people {
    if not living_lines.has(person.name) { continue }
    for parent in Set.of(person.parents) { children[parent].push(person.name) }
  }

  Family { survivors, children }
}

// Whether `people` has someone of this name, and says that they survived.
pub spec fn is_survivor(people: [Person], name: Text) -> Bool {
  any person in people { person.name == name and person.survived }
}

fn parents_by_name(people: [Person]) -> Map<Text, List<Text>> fails Problem {
  if names.first_repeat(people.map(person => person.name)) is some(name) {
    fail :person_listed_twice(name)
  }

  parents = Map.of(people, person => (person.name, person.parents))
  for person in people {
    for parent in person.parents {
      if not parents.has(parent) { fail :unknown_person(parent) }
    }
  }

  parents
}

fn check_for_loops(people: [Person]) fails Problem {
  links = people.flat_map(person => person.parents.map(parent => (person.name, parent)))
  if graph.dependency_order(people.map(person => person.name), links) is :cycle(members) {
    fail :own_ancestor(members.first() else panic("a loop has someone on it"))
  }
}

pub fn Family.check_listed(self, name: Text) fails Problem {
  if not @children.has(name) { fail :unknown_person(name) }
}

pub fn Family.has_living_descendant(self, name: Text) -> Bool { not @children_of(name).is_empty() }

// Returns the descendants of `ancestor` who each head a branch. A head either survived, or has a
// descendant who did.
pub fn Family.branch_heads(self, ancestor: Text, branching: Branching) -> List<Text> {
  var heads = @children_of(ancestor)
  if branching is :at_children { return heads }

  while not heads.is_empty() and not heads.any(head => @survivors.has(head)) {
    // A child of two people in this generation still heads just one branch.
    heads = Set.of(heads.flat_map(head => @children_of(head))).keys()
  }

  heads
}

// Returns the descendants of any of `ancestors`, leaving out those whose line has died out.
pub fn Family.descendants(self, ancestors: [Text]) -> Set<Text> {
  children = ancestors.flat_map(name => @children_of(name))
  graph.reachable(children, name => @children_of(name))
}

pub fn Family.everyone(self) -> Set<Text> { Set.of(@children.keys()) }

fn Family.children_of(self, name: Text) -> List<Text> {
  @children.get(name) else panic("names are checked as they come in")
}
