// What the claims mean by who takes. These read the caller's people and rules directly, and share
// no code with `Succession`.

import ./family { Branching, Person }
import ./kinship
import ./payout { Payout, Portion }
import ./succession { AntiLapse, Destination, Route, Taker }

// The people of an estate, and the rules for passing things down to them.
pub spec data Law { people: List<Person>, anti_lapse: AntiLapse, branching: Branching }

// The first choice takes if they can, or else the first substitute who can. After those, anti-lapse
// is tried for each of them in the same order.
pub spec fn Law.route(self, destination: Destination) -> Route? {
  if @can_take(destination.to) { return Route { taker: destination.to, basis: :first_choice } }
  if destination.substitutes.find_where(taker => @can_take(taker)) is some(at) {
    return Route { taker: destination.substitutes[at], basis: :substitute }
  }

  if destination.must_survive { return none }
  choices = destination.choices()
  at = try choices.find_where(taker => @is_saved_by_anti_lapse(taker))
  Route { taker: :descendants_of(choices[at].name()), basis: :anti_lapse }
}

pub spec fn Law.can_take(self, taker: Taker) -> Bool {
  match taker {
    :person(name) => kinship.is_survivor(@people, name)
    :descendants_of(name) => kinship.has_living_descendant(@people, name)
  }
}

pub spec fn Law.is_saved_by_anti_lapse(self, taker: Taker) -> Bool {
  taker is :person(name) and @covers(name) and kinship.has_living_descendant(@people, name)
}

pub spec fn Law.covers(self, name: Text) -> Bool {
  match @anti_lapse {
    :nobody => false
    :everyone => true
    :descendants_of(ancestors) => kinship.descends_from_any(@people, name, ancestors)
  }
}

// Whether `paid` goes to the route's taker, with its working, or is empty if there's no route.
pub spec fn Law.is_paid_along(self, route: Route?, paid: Payout) -> Bool {
  match route {
    some(found) => @is_paid_to(found.taker, paid)
    none => paid.amount == 0 and paid.descents.is_empty() and paid.portions.is_empty()
  }
}

pub spec fn Law.is_paid_to(self, taker: Taker, paid: Payout) -> Bool {
  match taker {
    :person(name) =>
      paid.descents.is_empty() and paid.portions == [Portion { name, amount: paid.amount }]
    :descendants_of(name) =>
      paid.is_worked_down_from(name, @people, @branching) and paid.stays_in_family(name, @people)
  }
}

// Whether everyone who's paid is named by the clause, or descends from someone who is.
pub spec fn Law.has_no_stranger(self, destination: Destination, paid: Payout) -> Bool {
  every portion in paid.portions {
    any taker in destination.choices() {
      portion.name == taker.name() or kinship.descends(@people, portion.name, taker.name())
    }
  }
}

pub proof fn Law.routes_lead_to_no_stranger(
  self,
  destination: Destination,
  route: Route?,
  paid: Payout,
) {
  require route is none or route == @route(destination), @is_paid_along(route, paid)
  claim @has_no_stranger(destination, paid)

  if route is some(found) {
    prove any taker in destination.choices() { taker.name() == found.taker.name() }
  }
}
