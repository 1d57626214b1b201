//! Which amounts the caller reads, and which it refuses.

mod common;

use adviser::sample::asset;
use common::{adviser, printed};
use std::ffi::OsStr;
use std::os::unix::ffi::OsStrExt;
use stet_estate::Money;

#[test]
fn a_bad_amount_prints_no_worksheet() {
    for amount in ["-1", "1.005", "lots"] {
        let output = adviser(&[amount]);
        assert_eq!(output.status.code(), Some(1));
        assert!(output.stdout.is_empty());
    }
}

fn assert_refused(amount: &str) {
    let output = adviser(&[amount]);
    assert_eq!(output.status.code(), Some(1), "{amount}");
    assert!(output.stdout.is_empty(), "{amount}");
    assert_eq!(String::from_utf8(output.stderr).unwrap().lines().count(), 1, "{amount}");
}

fn late_debt_for(amount: &str) -> String {
    let text = printed(&[amount]);
    text.lines().find_map(|line| line.strip_prefix("  Late creditor")).unwrap().trim().into()
}

#[test]
fn thousands_written_with_a_point_are_refused() {
    assert_refused("41.000");
    assert_refused("41.0000");
    for amount in ["41", "41.0", "41.00"] {
        assert_eq!(late_debt_for(amount), "41.00");
    }
}

#[test]
#[should_panic(expected = "at most two places")]
fn thousands_written_with_a_point_are_refused_in_the_sample_estate_too() {
    asset("savings", "61.000");
}

#[test]
fn an_amount_is_read_at_its_value_just_when_it_has_two_places_at_most() {
    for (whole, units) in [("0", 0), ("41", 41), ("+041", 41)] {
        for (exponent, scale) in [("", 1), ("e0", 1), ("E3", 1000)] {
            for places in 1..=6 {
                for digits in [0, 5, 5 * 10_i64.pow(places - 1)] {
                    let amount =
                        format!("{whole}.{digits:0width$}{exponent}", width = places as usize);
                    if places > 2 {
                        assert_refused(&amount);
                    } else {
                        let cents = (units * 100 + digits * 10_i64.pow(2 - places)) * scale;
                        assert_eq!(late_debt_for(&amount), Money::from_units(cents).to_string());
                    }
                }
            }
        }
    }
}

#[test]
fn an_amount_typed_with_a_space_prints_no_worksheet() {
    let output = adviser(&["41", "000"]);
    assert_eq!(output.status.code(), Some(1));
    assert!(output.stdout.is_empty());
}

#[test]
fn a_worksheet_is_printed_just_when_all_that_was_typed_is_one_amount() {
    let amounts = ["41", "000", "0.50"].map(OsStr::new);
    let others = ["", "-1", "dollars"].map(OsStr::new);
    let words = [&amounts[..], &others, &[OsStr::from_bytes(b"\xa341")]].concat();

    for &first in &words {
        let pairs = words.iter().map(|&second| vec![first, second]);
        for arguments in pairs.chain([vec![first], vec![first; 3]]) {
            let is_amount = arguments.len() == 1 && amounts.contains(&first);
            let output = adviser(&arguments);
            assert_eq!(output.status.code(), Some(if is_amount { 0 } else { 1 }), "{arguments:?}");
            assert_eq!(output.stdout.is_empty(), !is_amount, "{arguments:?}");
        }
    }
}
