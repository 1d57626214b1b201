// Helpers for the tests of several modules.

import ../src/family { Family, Person }
import ../src/payout { Portion }
import ../src/rules { Rules }
import ../src/succession { AntiLapse, Destination, Succession }

pub fn alive(name: Text, parents: [Text] = []) -> Person {
  Person { name, survived: true, parents }
}

pub fn dead(name: Text, parents: [Text] = []) -> Person {
  Person { name, survived: false, parents }
}

// Morgan's family. Of three children Ann survived, Bob left descendants, and Cat's line died out.
pub fn morgans_people() -> List<Person> {
  [
    dead("Morgan"),
    alive("Ann", ["Morgan"]),
    alive("Ann's son", ["Ann"]),
    dead("Bob", ["Morgan"]),
    alive("Dee", ["Bob"]),
    dead("Eli", ["Bob"]),
    alive("Fay", ["Eli"]),
    alive("Gus", ["Eli"]),
    dead("Cat", ["Morgan"]),
    dead("Cat's son", ["Cat"]),
    alive("Friend"),
    dead("Late friend"),
    alive("Late friend's son", ["Late friend"]),
  ]
}

pub fn usual_rules() -> Rules {
  Rules {
    debt_order: ["ordinary"],
    gift_order: ["protected", "item", "cash"],
    gone_items: :gift_fails,
    loans: :pass_with_item,
    anti_lapse: :descendants_of(["Morgan"]),
    branching: :at_children,
    failed_shares: :to_other_shares,
    heirs_at_law: [],
    heirs_anti_lapse: :nobody,
  }
}

pub fn morgans_succession(anti_lapse: AntiLapse = :nobody) -> Succession {
  Succession.new(Frozen.of(Family.new(morgans_people())), anti_lapse, :at_children)
}

pub fn to(name: Text) -> Destination { Destination { to: :person(name) } }

// Writes portions as "Ann 1.00, Bob 2.50".
pub fn receipts(portions: [Portion]) -> Text {
  portions.map(portion => "{portion.name} {portion.amount}").join(", ")
}
