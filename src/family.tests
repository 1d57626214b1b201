import ./examples { alive, dead, morgans_people }

test "a line that has died out isn't a branch" {
  family = Family.new(morgans_people())
  expect family.branch_heads("Morgan", each(Branching.all)) == ["Ann", "Bob"]
  expect family.has_living_descendant("Eli") and not family.has_living_descendant("Cat")
  expect not family.has_living_descendant("Friend")
}

test "when no child survived, the rule says where the branches start" {
  family = Family.new([
    dead("Top"),
    dead("A", ["Top"]),
    dead("B", ["Top"]),
    alive("A1", ["A"]),
    dead("A2", ["A"]),
    alive("A2's son", ["A2"]),
    alive("AB", ["A", "B"]),
  ])

  expect family.branch_heads("Top", :at_children) == ["A", "B"]
  expect family.branch_heads("Top", :at_nearest_survivors) == ["A1", "A2", "AB"]
}

test "a child may be listed before a parent, or name that parent twice" {
  family = Family.new([alive("A", ["Top", "Top"]), alive("B", ["Top"]), dead("Top")])
  expect family.branch_heads("Top", :at_children) == ["A", "B"]
}

test "a tree with a repeated name, an unknown parent or a loop is refused" {
  expect Family.new([alive("A"), dead("A")]) fails :person_listed_twice("A")
  expect Family.new([alive("A", ["a"])]) fails :unknown_person("a")
  expect Family.new([alive("B", ["A"]), dead("A", ["A"])]) fails :own_ancestor("A")
  expect Family.new([dead("A", ["B"]), dead("B", ["A"])]) fails :own_ancestor("A" | "B")
}
