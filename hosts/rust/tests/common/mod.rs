//! What several files of tests use to build a case, read its worksheet or run the caller.

// Each file of tests is its own crate, and uses only some of these.
#![allow(dead_code)]

use adviser::sample::{self, alive, asset, dead, debt, money, share, to};
use adviser::worksheet::Worksheet;
use std::ffi::OsStr;
use std::process::{Command, Output};
use stet_estate::{distribute, AntiLapse, Debt, Destination, Estate, Rules, Share, Taker};

/// The estate that the owner's cases start from.
pub fn estate_of(savings: &str, remainder: Vec<Share>) -> Estate {
    Estate {
        assets: vec![asset("savings", savings)],
        debts: vec![],
        people: vec![
            dead("Morgan", &[]),
            alive("Ann", &["Morgan"]),
            dead("Bob", &["Morgan"]),
            alive("Dee", &["Bob"]),
            alive("Eli", &["Bob"]),
            dead("Pat", &[]),
            alive("Sam", &[]),
            alive("Tom", &[]),
        ],
        gifts: vec![],
        remainder,
    }
}

/// The sample's rules with no heirs at law, and anti-lapse for everyone.
pub fn rules() -> Rules {
    Rules {
        anti_lapse: AntiLapse::Everyone,
        heirs_at_law: vec![],
        heirs_anti_lapse: AntiLapse::Everyone,
        ..sample::rules()
    }
}

pub fn descendants_of(ancestor: &str) -> Destination {
    Destination::with_defaults(Taker::DescendantsOf(ancestor.into()))
}

pub fn advanced(label: &str, name: &str, advance: &str) -> Share {
    Share { advance: money(advance), ..share(label, 1, to(name)) }
}

pub fn loan(amount: &str, security: &str) -> Debt {
    Debt { security: Some(security.into()), ..debt("Bank", "ordinary", amount) }
}

pub fn worksheet(estate: &Estate, rules: &Rules) -> String {
    Worksheet(&distribute(estate, rules).unwrap()).to_string()
}

/// Returns the lines of a worksheet under `heading`, as far as the next blank one.
pub fn section<'a>(heading: &str, text: &'a str) -> Vec<&'a str> {
    let lines = text.lines().skip_while(|line| !line.starts_with(heading)).skip(1);
    lines.take_while(|line| !line.is_empty()).collect()
}

pub fn adviser(arguments: &[impl AsRef<OsStr>]) -> Output {
    Command::new(env!("CARGO_BIN_EXE_adviser")).args(arguments).output().unwrap()
}

pub fn printed(arguments: &[&str]) -> String {
    let output = adviser(arguments);
    assert!(output.status.success());
    String::from_utf8(output.stdout).unwrap()
}
