//! The estate of Morgan, a software maintainer.

use crate::amount;
use stet_estate::{
    AntiLapse, Asset, Branching, Debt, Destination, Estate, FailedShares, Gift, GoneItems, Loans,
    Money, Person, Rules, Share, Subject, Taker,
};

/// Reads an amount that's written in this program, such as "19.90".
pub fn money(text: &str) -> Money {
    amount::parse(text).expect("an amount with at most two places")
}

pub fn estate() -> Estate {
    Estate {
        assets: vec![
            asset("savings", "61000.00"),
            asset("workstation", "3200.00"),
            asset("oscilloscope", "900.00"),
            Asset { is_gone: true, ..asset("server rack", "1500.00") },
        ],
        debts: vec![
            debt("Funeral home", "expenses", "4800.00"),
            debt("Card issuer", "ordinary", "6199.99"),
        ],
        people: vec![
            dead("Morgan", &[]),
            alive("Ann", &["Morgan"]),
            dead("Bob", &["Morgan"]),
            alive("Dee", &["Bob"]),
            alive("Eli", &["Bob"]),
            alive("Sam", &[]),
            alive("Priya", &[]),
            dead("Tom", &[]),
            alive("Compiler Fund", &[]),
            alive("Docs Project", &[]),
        ],
        gifts: vec![
            item("Clause 1", "workstation", to("Priya")),
            item("Clause 2", "server rack", to("Priya")),
            item(
                "Clause 3",
                "oscilloscope",
                Destination { substitutes: vec![Taker::Person("Sam".into())], ..to("Tom") },
            ),
            cash("Clause 4", "10000.00", to("Compiler Fund")),
            cash("Clause 5", "5000.00", to("Docs Project")),
        ],
        remainder: vec![share("Clause 6(a)", 1, to("Ann")), share("Clause 6(b)", 1, to("Bob"))],
    }
}

pub fn rules() -> Rules {
    Rules {
        debt_order: names(&["expenses", "ordinary"]),
        gift_order: names(&["equipment", "cash"]),
        gone_items: GoneItems::GiftFails,
        loans: Loans::PassWithItem,
        anti_lapse: AntiLapse::DescendantsOf(names(&["Morgan"])),
        branching: Branching::AtChildren,
        failed_shares: FailedShares::ToOtherShares,
        heirs_at_law: vec![share(
            "Morgan's descendants",
            1,
            Destination::with_defaults(Taker::DescendantsOf("Morgan".into())),
        )],
        heirs_anti_lapse: AntiLapse::DescendantsOf(names(&["Morgan"])),
    }
}

pub fn asset(name: &str, value: &str) -> Asset {
    Asset::with_defaults(name.into(), money(value))
}

pub fn debt(creditor: &str, class: &str, amount: &str) -> Debt {
    Debt::with_defaults(creditor.into(), class.into(), money(amount))
}

pub fn alive(name: &str, parents: &[&str]) -> Person {
    Person { name: name.into(), survived: true, parents: names(parents) }
}

pub fn dead(name: &str, parents: &[&str]) -> Person {
    Person { survived: false, ..alive(name, parents) }
}

pub fn to(name: &str) -> Destination {
    Destination::with_defaults(Taker::Person(name.into()))
}

pub fn item(label: &str, asset: &str, destination: Destination) -> Gift {
    Gift {
        label: label.into(),
        subject: Subject::Item(asset.into()),
        class: "equipment".into(),
        destination,
        loans: None,
    }
}

pub fn cash(label: &str, amount: &str, destination: Destination) -> Gift {
    Gift {
        label: label.into(),
        subject: Subject::Cash(money(amount)),
        class: "cash".into(),
        destination,
        loans: None,
    }
}

pub fn share(label: &str, weight: i64, destination: Destination) -> Share {
    Share::with_defaults(label.into(), weight, destination)
}

fn names(names: &[&str]) -> Vec<String> {
    names.iter().map(|name| name.to_string()).collect()
}
