import /tests/helpers { morgans_succession, receipts, to }

test "a beneficiary who survived takes, whatever else the will says" {
  destination = Destination { to: :person("Ann"), substitutes: [:person("Friend")] }
  expect morgans_succession(:everyone).route(destination)
    == Route { taker: :person("Ann"), basis: :first_choice }
}

test "the first substitute who can take does, ahead of anti-lapse" {
  destination = Destination {
    to: :person("Bob"),
    substitutes: [
      :person("Late friend"),
      :descendants_of("Cat"),
      :person("Friend"),
      :person("Ann"),
    ],
  }

  expect morgans_succession(:everyone).route(destination)
    == Route { taker: :person("Friend"), basis: :substitute }
}

test "anti-lapse saves only the gifts that the rule covers" {
  relatives = morgans_succession(:descendants_of(["Morgan"]))
  expect relatives.route(to("Bob")) == Route { taker: :descendants_of("Bob"), basis: :anti_lapse }
  expect relatives.route(to("Eli")) == Route { taker: :descendants_of("Eli"), basis: :anti_lapse }
  expect relatives.route(to(each("Late friend", "Morgan"))) is none
  expect morgans_succession(:everyone).route(to("Late friend")) is not none
  expect morgans_succession(:nobody).route(to("Bob")) is none
}

test "anti-lapse needs a living descendant, and a will that doesn't rule it out" {
  succession = morgans_succession(:everyone)
  expect succession.route(to("Cat")) is none
  expect succession.route(Destination { to: :person("Bob"), must_survive: true }) is none
}

test "anti-lapse tries the first choice, and then each substitute" {
  succession = morgans_succession(:everyone)
  substitutes: List<Taker> = [:person("Late friend")]
  expect succession.route(Destination { to: :person("Bob"), substitutes })?.taker
    == Taker.descendants_of("Bob")
  expect succession.route(Destination { to: :person("Cat"), substitutes })?.taker
    == Taker.descendants_of("Late friend")
}

test "a misspelled name is refused, and isn't taken for someone who died" {
  spare = Destination { to: :person("Ann"), substitutes: [:descendants_of("Bobb")] }
  expect morgans_succession().route(to("Anne")) fails :unknown_person("Anne")
  expect morgans_succession().route(spare) fails :unknown_person("Bobb")
  expect morgans_succession(:descendants_of(["Morgen"])) fails :unknown_person("Morgen")
}

test "an amount is handed to a person, or to their descendants" {
  succession = morgans_succession()
  expect receipts(succession.hand_over(8, :person("Ann")).portions) == "Ann 8.00"
  expect receipts(succession.hand_over(8, :descendants_of("Eli")).portions) == "Fay 4.00, Gus 4.00"
}
