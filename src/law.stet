// What the claims mean by who takes. These read the caller's people and rules directly, and share
// no code with `Succession`.

import ./family { Branching, Person }
import ./kinship
import ./succession { AntiLapse, Destination, Route, Taker }

// The people of an estate, and the rules for passing things down to them.
pub spec data Law { people: List<Person>, anti_lapse: AntiLapse, branching: Branching }

// The first choice takes if they can, or else the first substitute who can. After those, anti-lapse
// is tried for each of them in the same order.
pub spec fn Law.route(self, destination: Destination) -> Route? {
  if @can_take(destination.to) { return Route { taker: destination.to, basis: :first_choice } }
  if destination.substitutes.find_where(taker => @can_take(taker)) is some(at) {
    return Route { taker: destination.substitutes[at], basis: :substitute }
  }

  if destination.must_survive { return none }
  choices = destination.choices()
  at = try choices.find_where(taker => @is_saved_by_anti_lapse(taker))
  Route { taker: :descendants_of(choices[at].name()), basis: :anti_lapse }
}

pub spec fn Law.can_take(self, taker: Taker) -> Bool {
  match taker {
    :person(name) => kinship.is_survivor(@people, name)
    :descendants_of(name) => kinship.has_living_descendant(@people, name)
  }
}

pub spec fn Law.is_saved_by_anti_lapse(self, taker: Taker) -> Bool {
  taker is :person(name) and @covers(name) and kinship.has_living_descendant(@people, name)
}

pub spec fn Law.covers(self, name: Text) -> Bool {
  match @anti_lapse {
    :nobody => false
    :everyone => true
    :descendants_of(ancestors) => kinship.descends_from_any(@people, name, ancestors)
  }
}
