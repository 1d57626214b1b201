//! The estate of Morgan, a software maintainer.

use stet_estate::{Asset, Debt, Estate, Money, Rules};

/// Reads an amount that's written in this program, such as "19.90".
pub fn money(text: &str) -> Money {
    text.parse().expect("an amount with at most two places")
}

pub fn estate() -> Estate {
    Estate {
        assets: vec![
            asset("savings", "61000.00"),
            asset("workstation", "3200.00"),
            asset("oscilloscope", "900.00"),
            Asset { is_gone: true, ..asset("server rack", "1500.00") },
        ],
        debts: vec![
            debt("Funeral home", "expenses", "4800.00"),
            debt("Card issuer", "ordinary", "6199.99"),
        ],
    }
}

pub fn rules() -> Rules {
    Rules { debt_order: names(&["expenses", "ordinary"]) }
}

pub fn asset(name: &str, value: &str) -> Asset {
    Asset::with_defaults(name.into(), money(value))
}

pub fn debt(creditor: &str, class: &str, amount: &str) -> Debt {
    Debt { creditor: creditor.into(), class: class.into(), amount: money(amount) }
}

fn names(names: &[&str]) -> Vec<String> {
    names.iter().map(|name| name.to_string()).collect()
}
