# Estate Distribution Worksheet

A library for Rust programs, written in Stet. It works out what each beneficiary receives when debts
shrink an estate, named items are gone or an heir has died first.

You pass in the assets, the debts, a family tree, the will's gifts and the rules that apply, and
`distribute` does five things:

1. It pays the debts. A debt may name an asset as its `security`, and the part that the asset covers
   is paid first. The rest are paid class by class.
2. It redirects a gift whose beneficiary died first: to a substitute that the will names, or else to
   their descendants if the rules say so (anti-lapse), or else back into the estate. A gift of an
   item that's gone fails or becomes cash, which ranks in the gift's own class or in one that you
   name, as in `GoneItems::CashInstead(CashRank::InClass("cash".into()))`.
3. It reduces the gifts that stand, if it must, starting with the least protected class. An item
   counts at its net value, which is its value less the loans that it covers.
4. It clears an item's loans from what's left, if the rules' `loans` is `Loans::EstateClears`. A
   gift's own `loans` overrides that either way. Whoever gets the item takes on what isn't cleared.
5. It divides the remainder by the will's shares, and a family's share by branch. What the will
   doesn't dispose of goes to the heirs at law that you name, who have an anti-lapse rule of their
   own. A share's `advance`, which was handed over in life, is added to what's divided and then
   taken off that share's part. If it's more than the part, the share pays 0.00, nothing is paid
   back, and the others divide without it.

It returns the working for every line, and each beneficiary's total, or else a `Problem` that says
what to correct. It knows no jurisdiction's law and writes no documents. [NOTES.md](NOTES.md) has the
finer rules.

**0.00 never means "not yet valued".** An item that's listed at 0.00 is taken to be worthless, and is
handed over even while debts are unpaid. Value every item before you rely on a distribution.

## Try it
Build the crate, and run the small caller in hosts/rust. It prints the worksheet for a
[sample estate](hosts/rust/src/sample.rs), and an argument adds a late debt.

```sh
stet release estate.stet --lib rust -o dist/rust
cargo run --manifest-path hosts/rust/Cargo.toml
cargo run --manifest-path hosts/rust/Cargo.toml -- 41000
cargo test --manifest-path hosts/rust/Cargo.toml
```

## Call it
Add `stet_estate = { path = "dist/rust" }` to your dependencies. `cargo doc` describes each type.

```rust
use stet_estate::*;

fn main() -> Result<(), Box<dyn std::error::Error>> {
    let person = |name: &str, survived, parents: &[&str]| Person {
        name: name.into(),
        survived,
        parents: parents.iter().map(|parent| parent.to_string()).collect(),
    };
    let estate = Estate {
        assets: vec![Asset::with_defaults("savings".into(), "1000.00".parse()?)],
        debts: vec![Debt::with_defaults("Bank".into(), "ordinary".into(), "300.00".parse()?)],
        people: vec![
            person("Morgan", false, &[]),
            person("Ann", true, &["Morgan"]),
            person("Bob", false, &["Morgan"]),
            person("Dee", true, &["Bob"]),
            person("Eli", true, &["Bob"]),
            person("Docs Project", true, &[]),
        ],
        gifts: vec![Gift {
            label: "Clause 1".into(),
            subject: Subject::Cash("100.00".parse()?),
            class: "cash".into(),
            destination: Destination::with_defaults(Taker::Person("Docs Project".into())),
            loans: None,
        }],
        remainder: vec![Share {
            label: "Clause 2".into(),
            weight: 1,
            destination: Destination::with_defaults(Taker::DescendantsOf("Morgan".into())),
            advance: "0.00".parse()?,
        }],
    };
    let rules = Rules {
        debt_order: vec!["ordinary".into()],
        gift_order: vec!["equipment".into(), "cash".into()], // The most protected comes first.
        gone_items: GoneItems::GiftFails,
        loans: Loans::PassWithItem,
        anti_lapse: AntiLapse::DescendantsOf(vec!["Morgan".into()]),
        branching: Branching::AtChildren,
        failed_shares: FailedShares::ToOtherShares,
        heirs_at_law: vec![],
        heirs_anti_lapse: AntiLapse::Nobody,
    };

    // Docs Project 100.00, Ann 300.00, Dee 150.00, Eli 150.00
    for total in distribute(&estate, &rules)?.beneficiaries {
        println!("{} {}", total.name, total.amount);
    }
    Ok(())
}
```

## What's proved
These hold for every distribution that `distribute` returns:

- Debts paid and the beneficiaries' totals add up to the estate's value, to the cent. Each total is
  the sum of that person's portions.
- A debt's covered part is its amount, or what the debts listed before it leave of its security's
  value if that's less. It's always paid. No asset covers more than it's worth, and one that's gone
  covers nothing.
- While any debt is unpaid, every beneficiary's total is zero. A class of debt gets only its covered
  parts while an earlier one is short.
- Each gift ranks in its own class, unless it became cash for a gone item and the rules name a class
  for that. Its working keeps the gift as given, and says where it ranked. The next two rules go by
  that class.
- A gift is reduced only when the remainder and every class below it get nothing.
- Debts or gifts of one class are paid in proportion, give or take a cent each, and none is overpaid.
  That goes by a debt's uncovered part, and by a gift's net value before any clearing.
- Loans are cleared only where the gift says so, or says nothing and the rules do. None is cleared
  while any gift is reduced, and the remainder gets nothing until they all are. They're cleared in
  proportion, give or take a cent each.
- The takers of an item in kind take on just its uncleared loans, and nobody takes on any other. No
  gift of an item pays more than the item's value, even counting what's taken on.
- Change only what the rules and the gifts say of loans, and if the case is still accepted, each
  creditor is paid the same and each gift is reduced by the same.
- Where a gift or a share passes to descendants, their portions add up to exactly what it pays. Each
  step down the tree splits its amount into branches that are equal to within a cent.
- Only survivors receive anything.
- Each gift and share has the taker that the will and the rules give it: the first choice, or else
  the first substitute who can take, or else descendants by anti-lapse. That goes by the heirs' rule
  for an heir at law, and by the will's rule otherwise. Nobody is paid from a clause unless it names
  them or an ancestor of theirs, and a gift never lapses while one of its choices can take.
- Change only the will's anti-lapse rule, and if the case is still accepted, each heir at law's
  share has the same taker. Change only the heirs' rule, and so does each gift and share in the will.
- A gift stands, lapses, fails as gone or becomes cash just as the rules say. One that doesn't fail
  is due at its net value. An item is handed over in kind just when it stands and isn't reduced.
- A family's portions are where its descents end. The first descent divides the whole payout, each
  has one branch for each head that the branching rule gives, and all that reaches a head who died
  first is divided in turn, in one descent. Only living descendants of that family receive any of
  it.
- A share's whole advance is counted if it has a taker, and none is if it fails.
- Each share of the remainder that has a taker gets its weight's part of the remainder and the
  counted advances, less its own advance, to within a cent. Failed shares keep their weights or are
  left out, as the rules say. The heirs at law divide what's left in the same way, with their own
  advances. Nothing is left for them if every share has a taker, or if one has and failed shares go
  to the others.
- The one exception is that, where an advance is more than its exact part, shares may drop out and
  pay 0.00. They're then just those that there's too little to bring the others level with, and the
  rest divide as above.
- Counting its own advance, a share in the will whose first choice can take gets at least its
  weight's fraction of the remainder, to within a cent. Counting advances, no share in the will is
  paid anything that leaves it ahead of another that has a taker, weight for weight, give or take a
  cent each. The same holds among the heirs at law.
- Change only the advances, and if the case is still accepted, each creditor is paid the same, each
  gift pays the same, the remainder is the same, and each share has the same taker.

These hold for every case that's passed in:

- A case that has no mistake is accepted, if nothing is left after the debts, gifts and clearing, or
  the will disposes of the whole remainder, or an heir at law can take. The mistakes are every
  `Problem` but `NoHeir`.
- A refusal for a mistake names one that the case really has, and a case that has one is never
  accepted.
- `NoHeir` is given only if money is left after the debts, gifts and clearing, the will has no share
  or one that fails, and no heir at law can take.
- Nothing panics, outside the `graph` package's searches of the family tree and the checks of what
  they find.

The proofs take the standard library's and `graph`'s own claims as given. They don't show that a
call ends, or that it has enough memory.

## What's checked on every call
- Negative amounts and weights below 1 are rejected before anything runs.
- `graph` either finds a loop in the family tree or puts parents before their children, and its
  answer is confirmed. The call would panic if it were wrong.

## What's only tested
- Who gets an odd cent, and the order of the descents, branches and portions. Where a failed share's
  own part goes to the heirs at law, that rounding also settles the last cents of that part, and so
  whether a tiny remainder is refused for having no heir.
- That no share drops out if odd cents make up every advance that's more than its exact part.
- The amount that `NoHeir` gives, if some share of the remainder has a taker.
- That `graph`'s answer about loops passes that check. It's tried on all trees of three people, and
  on generated ones of eight.
- That the searches of the tree don't panic, and that a call ends. Those are tried on the largest
  amounts, on families 100,000 wide or deep, and on 200,000 gifts, which take about two seconds.
  100,000 secured debts take about one, on one asset or on an asset each. 100,000 advances, nearly
  all of which drop out, take less.
- The wording of each refusal, and the Rust caller, including on a closed pipe or a full disk.

Every field of the distribution is also compared with a plain model, on generated estates.

## What's slow
These shapes, both far larger than any real case, take time that grows faster than their size:

- A class of its own for each debt or gift. 10,000 classes take 0.1 s, and 100,000 take 10 s.
- Thousands of generations who all died first, and whose lines keep meeting. 2,000 can take 8 s.
