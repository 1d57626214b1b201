import /tests/helpers { alive, dead, morgans_people, receipts }

test "each branch gets an equal part, and a dead head's part is divided in turn" {
  payout = to_descendants("Morgan", 100.03, Family.new(morgans_people()), :at_children)
  expect receipts(payout.portions) == "Ann 50.02, Dee 25.01, Fay 12.50, Gus 12.50"
  expect payout.descents.map(step => "{step.ancestor} {step.amount}: {receipts(step.branches)}")
    == [
      "Morgan 100.03: Ann 50.02, Bob 50.01",
      "Bob 50.01: Dee 25.01, Eli 25.00",
      "Eli 25.00: Fay 12.50, Gus 12.50",
    ]
}

test "cousins share equally only if the branches start at the nearest survivors" {
  family = Family.new([
    dead("Top"),
    dead("A", ["Top"]),
    dead("B", ["Top"]),
    alive("A1", ["A"]),
    alive("B1", ["B"]),
    alive("B2", ["B"]),
  ])

  strict = to_descendants("Top", 12, family, :at_children)
  expect receipts(strict.portions) == "A1 6.00, B1 3.00, B2 3.00"
  modern = to_descendants("Top", 12, family, :at_nearest_survivors)
  expect receipts(modern.portions) == "A1 4.00, B1 4.00, B2 4.00"
}

test "entering someone as dead can cut another branch, if they start at the nearest survivors" {
  ann_survived = each(true, false)
  var people: List<family.Person> = [
    dead("Morgan"),
    family.Person { name: "Ann", survived: ann_survived, parents: ["Morgan"] },
    dead("Bob", ["Morgan"]),
    alive("Dee", ["Bob"]),
    alive("Eli", ["Bob"]),
  ]

  for number in 1..=4 { people.push(alive("Ann's child {number}", ["Ann"])) }
  payout = to_descendants("Morgan", 120_000, Family.new(people), :at_nearest_survivors)
  expect receipts(payout.portions.filter(portion => portion.name == "Dee"))
    == if ann_survived { "Dee 30000.00" } else { "Dee 20000.00" }
}

test "a living ancestor gets nothing from a gift to their descendants" {
  payout = to_descendants("Ann", 5, Family.new(morgans_people()), :at_children)
  expect receipts(payout.portions) == "Ann's son 5.00"
}

test "a single cent isn't lost among many branches" {
  payout = to_descendants("Bob", 0.01, Family.new(morgans_people()), :at_children)
  expect receipts(payout.portions) == "Dee 0.01, Fay 0.00, Gus 0.00"
}

test "someone who inherits through both parents has one portion, however many lines lead there" {
  var people: List<family.Person> = [dead("Top"), dead("0a", ["Top"]), dead("0b", ["Top"])]
  for generation in 1..=100 {
    parents: List<Text> = ["{generation - 1}a", "{generation - 1}b"]
    people.append([dead("{generation}a", parents), dead("{generation}b", parents)])
  }

  people.push(alive("Heir", ["100a", "100b"]))
  payout = to_descendants("Top", 9.99, Family.new(people), each(Branching.all))
  expect receipts(payout.portions) == "Heir 9.99"
}

test "a grandchild who was adopted and died first leaves equal parts to their children" {
  family = Family.new([
    dead("Morgan"),
    dead("Bob", ["Morgan"]),
    dead("Eli", ["Bob", "Morgan"]),
    alive("Fay", ["Eli"]),
    alive("Gus", ["Eli"]),
  ])

  payout = to_descendants("Morgan", 1000.02, family, :at_children)
  expect receipts(payout.portions) == "Fay 500.01, Gus 500.01"
}

test "the working doesn't outgrow a family whose lines have many different lengths" {
  var people: List<family.Person> = [dead("0"), dead("1", ["0"])]
  for at in 2..200 { people.push(dead("{at}", ["{at - 1}", "{at - 2}"])) }
  people.push(alive("Heir", ["199"]))

  payout = to_descendants("0", 9.99, Family.new(people), :at_children)
  expect payout.descents.size == 200 and receipts(payout.portions) == "Heir 9.99"
}
