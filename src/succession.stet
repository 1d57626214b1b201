// Decides who takes a gift or a share, and redirects it if the first choice can't.

import ./family { Branching, Family, Person }
import ./kinship
import ./law { Law }
import ./money { Amount }
import ./payout { Payout }
import ./problem { Problem }

// Someone that a will can name.
pub type Taker =
  | person(Text)
  // Their living descendants, by branch. It makes no difference whether the ancestor survived.
  | descendants_of(Text)

pub spec fn Taker.name(self) -> Text {
  match self {
    :person(name) | :descendants_of(name) => name
  }
}

// Who a clause of the will is for.
pub data Destination {
  to: Taker,
  // Who the will names instead, in order, if `to` can't take.
  substitutes: List<Taker> = [],
  // The will says "only if they survive me", which rules out anti-lapse.
  must_survive: Bool = false,
}

pub spec fn Destination.choices(self) -> [Taker] { [@to] + @substitutes }

// Whether `problem` is true of one of the choices.
pub spec fn Destination.has_mistake(self, people: [Person], problem: Problem) -> Bool {
  problem is :unknown_person(name)
    and not kinship.is_listed(people, name)
    and any taker in @choices() { taker.name() == name }
}

// Whose gifts the law passes to their descendants if they die first.
pub type AntiLapse =
  | nobody
  | everyone
  // The descendants of these people, but not these people themselves.
  | descendants_of(List<Text>)

// Whether `problem` is true of the rule.
pub spec fn AntiLapse.has_mistake(self, people: [Person], problem: Problem) -> Bool {
  problem is :unknown_person(name)
    and self is :descendants_of(ancestors)
    and ancestors.has(name)
    and not kinship.is_listed(people, name)
}

// Why a taker takes.
pub type Basis = first_choice | substitute | anti_lapse

// Who takes in the end, and why.
pub data Route { taker: Taker, basis: Basis }

// A family, and the rules for passing things down it. The will and the heirs at law have one each,
// and share the family.
pub type Succession {
  // What it was made from.
  pub readonly law: ProofOnly<Law>,
  pub readonly family: Frozen<Family>,
  covered_by_anti_lapse: Set<Text>,
  branching: Branching,
}
  claim identical(@law.people, @family.people) and @law.branching == @branching
  claim every name: Text {
    if kinship.is_listed(@law.people, name) and kinship.has_living_descendant(@law.people, name) {
      @covered_by_anti_lapse.has(name) == @law.covers(name)
    }
  }

pub fn Succession.new(
  take family: Frozen<Family>,
  anti_lapse: AntiLapse,
  branching: Branching,
) -> Succession fails Problem {
  claim if succeeds { identical(result.family, old family) }
  claim if succeeds {
    identical(result.law, Law { people: (old family).people, anti_lapse, branching })
  }

  claim if fails problem { anti_lapse.has_mistake((old family).people, problem) }
  claim if succeeds {
    every problem: Problem { not anti_lapse.has_mistake((old family).people, problem) }
  }

  covered_by_anti_lapse = match anti_lapse {
    :nobody => Set<Text>()
    :everyone => family.everyone()
    :descendants_of(ancestors) => {
      for name in ancestors { family.check_listed(name) }
      family.descendants(ancestors)
    }
  }

  spec law = Law { people: family.people, anti_lapse, branching }
  Succession { law: proof_only(law), family, covered_by_anti_lapse, branching }
}

// Returns none if nobody can take. The will's own choices all come before anti-lapse.
pub fn Succession.route(self, destination: Destination) -> Route? fails Problem {
  claim never panics
  claim if succeeds { result == @law.route(destination) }

  // Callers need this in order to call `hand_over`.
  claim if succeeds and result is some(route) { @can_hand_to(route.taker) }
  claim if fails problem { destination.has_mistake(@law.people, problem) }
  claim if succeeds {
    every problem: Problem { not destination.has_mistake(@law.people, problem) }
  }

  // Every name is checked, including those of substitutes who aren't needed.
  choices = [destination.to] + destination.substitutes
  for :person(name) | :descendants_of(name) in choices { @family.check_listed(name) }

  if @can_take(destination.to) { return Route { taker: destination.to, basis: :first_choice } }
  if destination.substitutes.first_where(taker => @can_take(taker)) is some(taker) {
    return Route { taker, basis: :substitute }
  }

  if destination.must_survive { return none }
  for choice in choices {
    :person(name) = choice else continue
    if @covered_by_anti_lapse.has(name) and @family.has_living_descendant(name) {
      return Route { taker: :descendants_of(name), basis: :anti_lapse }
    }
  }

  none
}

pub fn Succession.can_take(self, taker: Taker) -> Bool {
  claim result == @law.can_take(taker)

  match taker {
    :person(name) => @family.survivors.has(name)
    :descendants_of(name) => @family.has_living_descendant(name)
  }
}

pub spec fn Succession.can_hand_to(self, taker: Taker) -> Bool {
  kinship.is_listed(@law.people, taker.name()) and @law.can_take(taker)
}

pub fn Succession.hand_over(self, amount: Amount, taker: Taker) -> Payout {
  require @can_take(taker)
  proved require @can_hand_to(taker)
  claim never panics
  claim result.amount == amount and result.adds_up() and result.is_only_for(@family.survivors)
  claim if taker is :person(name) { result.is_all_for(name) }
  claim @law.is_paid_to(taker, result)

  match taker {
    :person(name) => payout.to_person(name, amount)
    :descendants_of(name) => payout.to_descendants(name, amount, @family, @branching)
  }
}
