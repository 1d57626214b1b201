# Estate Distribution Worksheet

A library for Rust programs, written in Stet. It works out what each beneficiary receives when debts
shrink an estate, named items are gone or an heir has died first.

You pass in the assets, the debts, a family tree, the will's gifts and the rules that apply, and
`distribute` does four things:

1. It pays the debts, class by class.
2. It redirects a gift whose beneficiary died first: to a substitute that the will names, or else to
   their descendants if the rules say so (anti-lapse), or else back into the estate. A gift of an
   item that's gone fails or becomes cash.
3. It reduces the gifts that stand, if it must, starting with the least protected class.
4. It divides the remainder by the will's shares, and a family's share by branch. What the will
   doesn't dispose of goes to the heirs at law that you name.

It returns the working for every line, and each beneficiary's total, or else a `Problem` that says
what to correct. It knows no jurisdiction's law and writes no documents. [NOTES.md](NOTES.md) has the
finer rules.

## Try it
Build the crate, and run the small caller in hosts/rust. It prints the worksheet for a
[sample estate](hosts/rust/src/sample.rs), and an argument adds a late debt.

```sh
stet release estate.stet --lib rust -o dist/rust
cargo run --manifest-path hosts/rust/Cargo.toml
cargo run --manifest-path hosts/rust/Cargo.toml -- 41000
cargo test --manifest-path hosts/rust/Cargo.toml
```

## Call it
Add `stet_estate = { path = "dist/rust" }` to your dependencies. `cargo doc` describes each type.

```rust
use stet_estate::*;

fn main() -> Result<(), Box<dyn std::error::Error>> {
    let person = |name: &str, survived, parents: &[&str]| Person {
        name: name.into(),
        survived,
        parents: parents.iter().map(|parent| parent.to_string()).collect(),
    };
    let estate = Estate {
        assets: vec![Asset::with_defaults("savings".into(), "1000.00".parse()?)],
        debts: vec![Debt { creditor: "Bank".into(), class: "ordinary".into(), amount: "300.00".parse()? }],
        people: vec![
            person("Morgan", false, &[]),
            person("Ann", true, &["Morgan"]),
            person("Bob", false, &["Morgan"]),
            person("Dee", true, &["Bob"]),
            person("Eli", true, &["Bob"]),
            person("Docs Project", true, &[]),
        ],
        gifts: vec![Gift {
            label: "Clause 1".into(),
            subject: Subject::Cash("100.00".parse()?),
            class: "cash".into(),
            destination: Destination::with_defaults(Taker::Person("Docs Project".into())),
        }],
        remainder: vec![Share {
            label: "Clause 2".into(),
            weight: 1,
            destination: Destination::with_defaults(Taker::DescendantsOf("Morgan".into())),
        }],
    };
    let rules = Rules {
        debt_order: vec!["ordinary".into()],
        gift_order: vec!["equipment".into(), "cash".into()], // The most protected comes first.
        gone_items: GoneItems::GiftFails,
        anti_lapse: AntiLapse::DescendantsOf(vec!["Morgan".into()]),
        branching: Branching::AtChildren,
        failed_shares: FailedShares::ToOtherShares,
        heirs_at_law: vec![],
    };

    // Docs Project 100.00, Ann 300.00, Dee 150.00, Eli 150.00
    for total in distribute(&estate, &rules)?.beneficiaries {
        println!("{} {}", total.name, total.amount);
    }
    Ok(())
}
```

## What's proved
These hold for every distribution that `distribute` returns:

- Debts paid and the beneficiaries' totals add up to the estate's value, to the cent. Each total is
  the sum of that person's portions.
- While any debt is unpaid, every beneficiary's total is zero. A class of debt gets nothing while an
  earlier one is short.
- A gift is reduced only when the remainder and every class below it get nothing.
- Debts or gifts of one class are paid in proportion, give or take a cent each, and none is overpaid.
- Where a gift or a share passes to descendants, their portions add up to exactly what it pays. Each
  step down the tree splits its amount into branches that are equal to within a cent.
- Only survivors receive anything.
- A gift that doesn't fail is due at its full value. If a gift's first choice is a person who
  survived, it doesn't lapse, and none of it goes to anyone else.

## What's only tested
These are tested by example, and against a plain model on generated estates:

- Which substitute or descendants take, and which people head the branches.
- Whether a gone item fails or becomes cash.
- How the remainder is divided among its shares and the heirs at law, and who gets an odd cent.

Examples alone test which cases are refused, whether an item is handed over in kind, and the Rust
caller. That a call finishes without a panic is tested too, on the largest amounts and on 200,000
gifts, which take about two seconds. Negative amounts and weights below 1 are checked on every call,
and rejected.
