import /tests/helpers { alive, dead, morgans_people }

test "a line that has died out isn't a branch" {
  family = Family.new(morgans_people())
  expect family.branch_heads("Morgan", each(Branching.all)) == ["Ann", "Bob"]
  expect family.has_living_descendant("Eli") and not family.has_living_descendant("Cat")
  expect not family.has_living_descendant("Friend")
}

test "when no child survived, the rule says where the branches start" {
  family = Family.new([
    dead("Top"),
    dead("A", ["Top"]),
    dead("B", ["Top"]),
    alive("A1", ["A"]),
    dead("A2", ["A"]),
    alive("A2's son", ["A2"]),
    alive("AB", ["A", "B"]),
  ])

  expect family.branch_heads("Top", :at_children) == ["A", "B"]
  expect family.branch_heads("Top", :at_nearest_survivors) == ["A1", "A2", "AB"]
}

test "a child may be listed before a parent, or name that parent twice" {
  family = Family.new([alive("A", ["Top", "Top"]), alive("B", ["Top"]), dead("Top")])
  expect family.branch_heads("Top", :at_children) == ["A", "B"]
}

test "a person's generation is counted along their longest line" {
  family = Family.new([alive("B", ["Top", "A"]), dead("A", ["Top"]), dead("Top"), alive("Friend")])
  expect family.generations == Map.of_pairs([("Top", 0), ("A", 1), ("B", 2), ("Friend", 0)])
}

test "a tree with a repeated name, an unknown parent or a loop is refused" {
  expect Family.new([alive("A"), dead("A")]) fails :person_listed_twice("A")
  expect Family.new([alive("A", ["a"])]) fails :unknown_person("a")
  expect Family.new([alive("B", ["A"]), dead("A", ["A"])]) fails :own_ancestor("A")
  expect Family.new([dead("A", ["B"]), dead("B", ["A"])]) fails :own_ancestor("A" | "B")
}

// The proofs allow a panic if `graph` is wrong, so this tries every way to link three people.
test "a tree of three is refused just when it has a loop" {
  links = each(0..512)
  survived = each(true, false)
  expect_refusal_of_loops(List.filled_by(3, child => {
    parents = [0, 1, 2].filter(parent => ((links >> (3 * child + parent)) & 1) == 1)
    Person { name: "{child}", survived, parents: parents.map(parent => "{parent}") }
  }))
}

type Member = Int where 0 <= it < 8

test "a larger tree is refused just when it has a loop" (links: List<(Member, Member)>) {
  var people = List.filled_by(8, at => dead("{at}"))
  for (child, parent) in links { people[child].parents.push("{parent}") }
  expect_refusal_of_loops(people)
}

test "a long loop is found, though nobody on it has a living descendant" {
  people = List.filled_by(1000, at => dead("{at}", ["{(at + 1) % 1000}"]))
  expect Family.new([alive("Ann")] + people) fails :own_ancestor(_)
}

fn expect_refusal_of_loops(people: [Person]) {
  // Whoever has no parent left is taken away, again and again. Only a loop leaves anyone behind.
  var left = copy people
  for _ in people {
    left = left.filter(child => left.any(parent => child.parents.has(parent.name)))
  }

  if left.is_empty() {
    expect Family.new(people) succeeds
  } else {
    expect Family.new(people) fails :own_ancestor(_)
  }
}
