// Builds the people, wills and rules that several files of tests use, and writes out what's paid.

import /estate { Estate, distribute }
import /src/assets { Asset }
import /src/debts { Debt }
import /src/family { Family, Person }
import /src/gifts { Gift }
import /src/money { Amount }
import /src/payout { Portion }
import /src/remainder { Share, ShareLine, Weight }
import /src/rules { Rules }
import /src/succession { AntiLapse, Destination, Succession }

pub fn alive(name: Text, parents: [Text] = []) -> Person {
  Person { name, survived: true, parents }
}

pub fn dead(name: Text, parents: [Text] = []) -> Person {
  Person { name, survived: false, parents }
}

// Morgan's family. Of three children Ann survived, Bob left descendants, and Cat's line died out.
pub fn morgans_people() -> List<Person> {
  [
    dead("Morgan"),
    alive("Ann", ["Morgan"]),
    alive("Ann's son", ["Ann"]),
    dead("Bob", ["Morgan"]),
    alive("Dee", ["Bob"]),
    dead("Eli", ["Bob"]),
    alive("Fay", ["Eli"]),
    alive("Gus", ["Eli"]),
    dead("Cat", ["Morgan"]),
    dead("Cat's son", ["Cat"]),
    alive("Friend"),
    dead("Late friend"),
    alive("Late friend's son", ["Late friend"]),
  ]
}

// The estate that the owner's cases start from. Its family is simpler than the one above.
pub fn estate_of(savings: Amount, remainder: List<Share> = []) -> Estate {
  Estate {
    assets: [Asset { name: "savings", value: savings }],
    debts: [],
    people: [
      dead("Morgan"),
      alive("Ann", ["Morgan"]),
      dead("Bob", ["Morgan"]),
      alive("Dee", ["Bob"]),
      alive("Eli", ["Bob"]),
      dead("Pat"),
      alive("Sam"),
      alive("Tom"),
      alive("Fund"),
    ],
    gifts: [],
    remainder,
  }
}

pub fn usual_rules() -> Rules {
  Rules {
    debt_order: ["ordinary"],
    gift_order: ["protected", "item", "cash"],
    gone_items: :gift_fails,
    loans: :pass_with_item,
    anti_lapse: :descendants_of(["Morgan"]),
    branching: :at_children,
    failed_shares: :to_other_shares,
    heirs_at_law: [],
    heirs_anti_lapse: :nobody,
  }
}

// The rules that the owner's cases start from.
pub fn owners_rules() -> Rules {
  Rules { ..usual_rules(), anti_lapse: :everyone, heirs_anti_lapse: :everyone }
}

pub fn morgans_succession(anti_lapse: AntiLapse = :nobody) -> Succession {
  Succession.new(Frozen.of(Family.new(morgans_people())), anti_lapse, :at_children)
}

pub fn to(name: Text) -> Destination { Destination { to: :person(name) } }

pub fn debt(amount: Amount) -> Debt { Debt { creditor: "Card", class: "ordinary", amount } }

pub fn loan(amount: Amount, security: Text, class: Text = "ordinary") -> Debt {
  Debt { creditor: "Bank", class, amount, security }
}

pub fn item(name: Text, beneficiary: Text) -> Gift {
  Gift { label: name, subject: :item(name), class: "item", destination: to(beneficiary) }
}

pub fn cash(amount: Amount, beneficiary: Text, class: Text = "cash") -> Gift {
  Gift { label: "cash", subject: :cash(amount), class, destination: to(beneficiary) }
}

pub fn share(name: Text, weight: Weight = 1, advance: Amount = 0) -> Share {
  Share { label: name, weight, destination: to(name), advance }
}

pub fn family_share(ancestor: Text) -> Share {
  Share { label: ancestor, weight: 1, destination: Destination { to: :descendants_of(ancestor) } }
}

// Writes portions as "Ann 1.00, Bob 2.50".
pub fn receipts(portions: [Portion]) -> Text {
  portions.map(portion => "{portion.name} {portion.amount}").join(", ")
}

pub fn received(case: Estate, rules: Rules) -> Text {
  receipts(distribute(case, rules).beneficiaries)
}

pub fn paid(lines: [ShareLine]) -> Text { receipts(lines.flat_map(line => line.payout.portions)) }
