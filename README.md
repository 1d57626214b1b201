# Estate Distribution Worksheet

This library works out what each beneficiary of an estate receives when debts shrink it, named items
are gone or an heir has died first. It's written in Stet, for an adviser's Rust program to call. That
program passes in the facts, the will and the rules that apply, and gets back a worked distribution.
The library knows no jurisdiction's law, and writes no documents.

## The main guarantees
These are proved for every distribution that the library returns.

- **Every cent is accounted for.** The debts paid and the beneficiaries' totals add up to exactly the
  estate's value.
- **Creditors come first.** While any debt is unpaid, every beneficiary's total is 0.00.
- **A protected gift is cut last.** A gift is reduced only when the remainder and every gift that
  ranks below it get 0.00.
- **A family's share stays whole.** Where a gift or a share passes to someone's descendants, their
  portions add up to exactly what it pays.
- **Only the right people inherit.** Only survivors receive anything, and only from a clause that
  names them or an ancestor of theirs.

[More is proved](#what-else-is-proved), with [some limits](#where-the-proofs-stop). Who gets an odd
cent, that a call ends, and the Rust caller with its printed worksheet are
[only tested](#whats-only-tested). Read the [warnings](#warnings) before you rely on a distribution.

## Print a worksheet
You need `stet` and `cargo`. From the top of the project, build the crate and run the small caller in
hosts/rust.

```sh
stet release estate.stet --lib rust -o dist/rust
cargo run --quiet --manifest-path hosts/rust/Cargo.toml
```

The second command prints the worksheet for a [sample estate](hosts/rust/src/sample.rs). In it, the
server rack is gone, the oscilloscope's first beneficiary died first, and so did Morgan's son Bob.

```text
Estate                                                 65100.00

Debts paid                                             10999.99
  Funeral home                                          4800.00
  Card issuer                                           6199.99

Gifts                                                  19100.00
  Clause 1: workstation to Priya                        3200.00
    handed over in kind
  Clause 2: server rack is gone                            0.00
  Clause 3: oscilloscope to Sam (substitute)             900.00
    handed over in kind
  Clause 4: 10000.00 to Compiler Fund                  10000.00
  Clause 5: 5000.00 to Docs Project                     5000.00

Remainder                                              35000.01
  Clause 6(a): to Ann                                  17500.01
  Clause 6(b): to Bob's descendants (anti-lapse)       17500.00
    Dee, through Bob                                    8750.00
    Eli, through Bob                                    8750.00

Each beneficiary receives
  Priya                                                 3200.00
  Sam                                                    900.00
  Compiler Fund                                        10000.00
  Docs Project                                          5000.00
  Ann                                                  17500.01
  Dee                                                   8750.00
  Eli                                                   8750.00
```

An argument adds a late debt. Put `-- 41000` at the end of that command, and the remainder is used up
and the two cash gifts are reduced, while the equipment is still handed over.

## Call it from Rust
Add `stet_estate = { path = "dist/rust" }` to your dependencies, with the path of the crate that you
built above. `cargo doc` describes each type. In this program, Morgan leaves 1,000.00 and owes
300.00. The will gives 100.00 to a project, and the rest to Morgan's descendants.

```rust
use stet_estate::*;

fn main() -> Result<(), Box<dyn std::error::Error>> {
    let person = |name: &str, survived, parents: &[&str]| Person {
        name: name.into(),
        survived,
        parents: parents.iter().map(|parent| parent.to_string()).collect(),
    };
    let estate = Estate {
        assets: vec![Asset::with_defaults("savings".into(), "1000.00".parse()?)],
        debts: vec![Debt::with_defaults("Bank".into(), "ordinary".into(), "300.00".parse()?)],
        people: vec![
            person("Morgan", false, &[]),
            person("Ann", true, &["Morgan"]),
            person("Bob", false, &["Morgan"]),
            person("Dee", true, &["Bob"]),
            person("Eli", true, &["Bob"]),
            person("Docs Project", true, &[]),
        ],
        gifts: vec![Gift {
            label: "Clause 1".into(),
            subject: Subject::Cash("100.00".parse()?),
            class: "cash".into(),
            destination: Destination::with_defaults(Taker::Person("Docs Project".into())),
            loans: None,
        }],
        remainder: vec![Share {
            label: "Clause 2".into(),
            weight: 1,
            destination: Destination::with_defaults(Taker::DescendantsOf("Morgan".into())),
            advance: "0.00".parse()?,
        }],
    };
    let rules = Rules {
        debt_order: vec!["ordinary".into()],
        gift_order: vec!["equipment".into(), "cash".into()], // The most protected comes first.
        gone_items: GoneItems::GiftFails,
        loans: Loans::PassWithItem,
        anti_lapse: AntiLapse::DescendantsOf(vec!["Morgan".into()]),
        branching: Branching::AtChildren,
        failed_shares: FailedShares::ToOtherShares,
        heirs_at_law: vec![],
        heirs_anti_lapse: AntiLapse::Nobody,
    };

    for total in distribute(&estate, &rules)?.beneficiaries {
        println!("{} {}", total.name, total.amount);
    }
    Ok(())
}
```

It prints each beneficiary's total.

```text
Docs Project 100.00
Ann 300.00
Dee 150.00
Eli 150.00
```

## How an estate is divided
You pass in the assets, the debts, a family tree, the will's gifts and the rules that apply, and
`distribute` does five things:

1. It pays the debts. A debt may name an asset as its `security`, and the part that the asset covers
   is paid first. The rest are paid class by class.
2. It redirects a gift whose beneficiary died first: to a substitute that the will names, or else to
   their descendants if the rules say so (anti-lapse), or else back into the estate. A gift of an
   item that's gone fails or becomes cash, which ranks in the gift's own class or in one that you
   name, as in `GoneItems::CashInstead(CashRank::InClass("cash".into()))`.
3. It reduces the gifts that stand, if it must, starting with the least protected class. An item
   counts at its net value, which is its value less the loans that it covers.
4. It clears an item's loans from what's left, if the rules' `loans` is `Loans::EstateClears`. A
   gift's own `loans` overrides that either way. Whoever gets the item takes on what isn't cleared.
5. It divides the remainder by the will's shares, and a family's share by branch. What the will
   doesn't dispose of goes to the heirs at law that you name, who have an anti-lapse rule of their
   own. A share's `advance`, which was handed over in life, is added to what's divided and then
   taken off that share's part. If it's more than the part, the share drops out: it pays 0.00,
   nothing is paid back, and the others divide without it. Its working's `dropped_out` says so.

It returns the working for every line, and each beneficiary's total, or else a `Problem` that says
what to correct. [NOTES.md](NOTES.md) has the finer rules.

## Warnings
**0.00 never means "not yet valued".** An item that's listed at 0.00 is taken to be worthless, and is
handed over even while debts are unpaid. Value every item before you rely on a distribution.

**An advance belongs to a share, and not to a person.** Enter it only once, since it's charged on
each share that gives it, under the will or at law. What one share can't absorb isn't carried to the
same person's other shares. On a family's share it comes off every branch, so to charge one branch,
give each branch a share of its own.

**There's no rule for disclaimers.** Someone who's entered as dead is treated as having died first.
Where branches start at the nearest survivors, that can change other branches' portions. Leave
120,000.00 to Morgan's descendants, where Ann survives with four children, and Bob died first and
left Dee and Eli. Those two get 30,000.00 each, but only 20,000.00 each if Ann is entered as dead.

**`Money`'s `parse` reads "41.000" as 41.00.** It allows extra zeros after the point, so someone who
writes thousands with a point gets a thousandth of the amount. If your program reads amounts that
people type, refuse more than two digits after the point, as the caller's
[`amount::parse`](hosts/rust/src/amount.rs) does.

**The caller can't tell that its output was closed before it started,** as with `>&-`. Rust puts
`/dev/null` in its place before `main` runs, so it looks like one that's discarded on purpose, and
the caller exits with 0. If it can't write the worksheet for any other reason, it says why and exits
with 1.

## What else is proved
Like the main guarantees, the rules on money and on who takes hold for every distribution that
`distribute` returns.

### Debts
- A secured debt is covered as far as its asset's value goes, after the debts listed before it on
  that asset, whatever their classes. No asset covers more than it's worth, and one that's gone
  covers nothing.
- A debt's covered part always counts as paid, even where a beneficiary takes the loan on.
- While one class of debt is short, later classes get only their covered parts. The uncovered parts
  of one class are paid in proportion, give or take a cent each, and no debt is overpaid.
- If a gift of an item stands and its net value is 0.00, as with a fully mortgaged house, the item is
  handed over even while debts are unpaid.

### Gifts
- A gift stands, lapses, fails as gone or becomes cash just as the rules say. One that doesn't fail
  is due at its net value. An item is handed over in kind just when it stands and isn't reduced.
- Each gift ranks in its own class, unless it became cash for a gone item and the rules name a class
  for that. Its working keeps the gift as given, and says where it ranked.
- Gifts that rank together are reduced in proportion to their net values, give or take a cent each.
  None pays more than its net value and its cleared loans.

### Loans on an item
- Loans are cleared only where the gift says so, or says nothing and the rules do. None is cleared
  while any gift is reduced.
- The loans to be cleared are paid off in proportion, give or take a cent for each gift. The
  remainder gets nothing until they're paid off in full.
- Whoever gets an item in kind takes on its uncleared loans, and nobody takes on any other loan. No
  gift of an item pays more than the item's value, even counting what's taken on.

### Who takes
- Each beneficiary's total is the sum of that person's portions.
- Each gift and share goes to its first choice, or else to the first substitute who can take, or else
  to descendants if anti-lapse applies. A gift never lapses while one of its choices can take.
- Anti-lapse goes by the heirs' rule for an heir at law, and by the will's rule otherwise.
- Where a gift or a share passes to someone's descendants, only their living descendants get any of
  it.
- Each step down the family tree has the branches that the branching rule gives, and they're equal to
  within a cent. All that reaches someone who died first is added up, and divided in one more step.
  A survivor's portion is all that reaches them.

### The remainder
- A share's whole advance is counted if it has a taker, and none is if it fails.
- The remainder and the counted advances are added up, and divided by weight. Each share that has a
  taker gets its part less its own advance, to within a cent, unless shares drop out.
- Shares drop out only if some advance is more than its part, before rounding. Those that do are the
  ones so far ahead that the whole remainder couldn't bring the others level with them, for their
  weights. They pay 0.00, and a share that fails is never one of them.
- Dividing without the shares whose workings say that they dropped out, their weights or their
  advances, gives what each other share is paid, to within a cent.
- A failed share goes to the other shares or to the heirs at law, as the rules say. If no share has a
  taker, the heirs at law get the whole remainder. Otherwise they get only what failed shares pass
  to them.
- The heirs at law divide what reaches them in the same way, with their own advances. An heir's share
  that fails always goes to the other heirs.
- A share in the will whose first choice can take gets at least its weight's fraction of the
  remainder, to within a cent, counting its own advance.
- No share is paid anything that leaves it ahead of another that has a taker, counting their advances
  and allowing for their weights, give or take a cent each. That compares the will's shares with each
  other, and the heirs' with each other. It doesn't compare people, who may hold several shares.

### What a change leaves alone
These hold if the case is accepted both before and after the change.

- Changing which loans are to be cleared changes no creditor's payment and no gift's reduction.
- Changing the will's anti-lapse rule changes the taker of no heir's share. Changing the heirs' rule
  changes the taker of no gift or share in the will.
- Changing the advances changes no creditor's payment, no gift's amount and no share's taker, and
  leaves the remainder's amount the same.

### Refusals
A *mistake* is any `Problem` but `NoHeir`.

- A case that has a mistake is never accepted, and a refusal for one names a mistake that the case
  really has.
- A case that has none is accepted if nothing is left after the debts, gifts and clearing, or the
  will disposes of the whole remainder, or an heir at law can take.
- `NoHeir` is given only if money is left, the will has no share or has one that fails, and no heir
  at law can take.

### Where the proofs stop
- The library is proved not to panic, apart from the code that searches the family tree, numbers its
  generations and checks it for loops. For that code, it's only tested.
- The proofs don't show that a call ends, or that it has enough memory. So "is accepted" is proved
  only of a call that passes the checks below, and ends without a panic.
- They take the claims of Stet's standard library and its `graph` package as given.
- They cover no Rust code, such as reading an amount from text, passing a case in and its answer out,
  or printing the worksheet.

## What's checked on every call
- Negative amounts and weights below 1 are rejected before anything runs.
- `graph` either finds a loop in the family tree or puts parents before their children, and its
  answer is confirmed. The call would panic if it were wrong.

## What's only tested
No proof covers these, so they rest on tests.

- Who gets an odd cent, and the order of the descents, branches and portions. Where a failed share's
  own part goes to the heirs at law, that rounding also settles the last cents of that part, and so
  whether a tiny remainder is refused for having no heir.
- That no share drops out if each part, once it has its odd cent, is enough for its advance.
- That dividing without the shares that dropped out gives the others' amounts exactly, odd cents
  included. That's tried on generated estates, and by reworking printed worksheets of three shares.
- The amount that `NoHeir` gives, if some share of the remainder has a taker.
- That `graph`'s answer about loops passes that check. It's tried on all trees of three people, and
  on generated ones of eight.
- That the searches of the tree don't panic, and that a call ends. Those are tried on the largest
  amounts, on families 100,000 wide or deep, and on 200,000 gifts, which take about two seconds.
  100,000 secured debts take about one, on one asset or on an asset each. 100,000 advances, nearly
  all of which drop out, take less.
- That the printed branches in the column of amounts are all survivors, and add up to what their gift
  or share pays. That's read back for every family of an ancestor and four descendants.
- The wording of each refusal, and the Rust caller, including how it reads an amount, and what it
  does on a closed pipe, a full disk or an output that's open only for reading.

Every field of the distribution is also compared with a plain model, on generated estates.

## What's slow
These shapes, all far larger than any real case, take time that grows faster than their size:

- Each debt or gift has a class of its own. 10,000 classes take 0.1 s, and 100,000 take 10 s.
- Thousands of generations all died first, and their lines keep meeting. 2,000 can take 8 s.
- The working has millions of branches. 2,000 gifts down one line of 2,000 generations take 4.5 s.

## Run the checks
`stet prove --thorough` proves the claims, and `stet test --thorough --scripts` runs the tests in
Stet and in Rust. Once the crate is built, `cargo test --manifest-path hosts/rust/Cargo.toml` runs
just the Rust ones. [AGENTS.md](AGENTS.md) says where everything is.
