mod common;

use adviser::sample::{self, asset, cash, item, share, to};
use common::{advanced, estate_of, loan, worksheet};
use std::ffi::OsStr;
use std::fs::File;
use std::io::{self, Write};
use std::os::fd::OwnedFd;
use std::os::unix::ffi::OsStrExt;
use std::os::unix::net::UnixDatagram;
use std::process::{Command, Output, Stdio};
use stet_estate::{CashRank, Estate, GoneItems, Loans, Money, Rules};

fn adviser(arguments: &[impl AsRef<OsStr>]) -> Output {
    Command::new(env!("CARGO_BIN_EXE_adviser")).args(arguments).output().unwrap()
}

fn printed(arguments: &[&str]) -> String {
    let output = adviser(arguments);
    assert!(output.status.success());
    String::from_utf8(output.stdout).unwrap()
}

#[test]
fn the_sample_worksheet_is_printed() {
    assert_eq!(printed(&[]), include_str!("sample.txt"));
}

#[test]
fn a_late_debt_cuts_the_cash_gifts_and_spares_the_equipment() {
    let text = printed(&["41000"]);
    assert!(text.contains("6000.01\n    reduced by 3999.99\n"));
    assert!(text.contains("3000.00\n    reduced by 2000.00\n"));
    assert_eq!(text.matches("handed over in kind").count(), 2);
}

#[test]
fn an_insolvent_estate_shows_what_is_unpaid() {
    let text = printed(&["70000"]);
    assert!(text.contains("4906.29\n    1293.70 is unpaid\n"));
    assert!(!text.contains("handed over in kind"));
}

#[test]
fn the_worksheet_names_the_class_of_replacement_cash() {
    for (rank, class) in
        [(CashRank::OwnClass, "equipment"), (CashRank::InClass("cash".into()), "cash")]
    {
        let rules = Rules { gone_items: GoneItems::CashInstead(rank), ..sample::rules() };
        let text = worksheet(&sample::estate(), &rules);
        let lines = format!("is gone, so cash to Priya       1500.00\n    ranked in {class}\n");
        assert!(text.contains(&lines), "{text}");
        assert_eq!(text.matches("ranked in").count(), 1);
    }
}

fn mortgaged_flat() -> Estate {
    Estate {
        assets: vec![asset("flat", "300000.00"), asset("savings", "150000.00")],
        debts: vec![loan("200000", "flat")],
        gifts: vec![item("1", "flat", to("Sam")), cash("2", "20000.00", to("Compiler Fund"))],
        remainder: vec![share("3", 1, to("Ann"))],
        ..sample::estate()
    }
}

fn worksheet_for(estate: &Estate, loans: Loans) -> String {
    let rules = Rules { loans, heirs_at_law: vec![], ..sample::rules() };
    worksheet(estate, &rules)
}

#[test]
fn the_worksheet_shows_what_is_covered_cleared_and_taken_on() {
    let text = worksheet_for(&mortgaged_flat(), Loans::EstateClears);
    assert_eq!(text, include_str!("mortgage.txt"));
}

#[test]
fn the_worksheet_leaves_out_whichever_of_cleared_and_taken_on_is_zero() {
    let mut estate = mortgaged_flat();
    estate.assets[1] = asset("savings", "250000.00");
    for (loans, fate) in [(Loans::PassWithItem, "taken on"), (Loans::EstateClears, "cleared")] {
        let text = worksheet_for(&estate, loans);
        assert!(text.contains(&format!("    200000.00 of its loans {fate}\n")), "{text}");
        assert_eq!(text.matches("of its loans").count(), 1);
    }
}

#[test]
fn the_worksheet_names_a_security_that_covers_nothing() {
    let mut estate = mortgaged_flat();
    estate.assets[0].is_gone = true;
    let text = worksheet_for(&estate, Loans::EstateClears);
    assert!(text.contains("secured on flat, with 0.00 covered\n    50000.00 is unpaid"), "{text}");
}

#[test]
fn the_worksheet_shows_an_advance_under_its_own_share() {
    let shares =
        vec![advanced("1", "Ann", "30000.00"), share("2", 1, to("Sam")), share("3", 1, to("Tom"))];
    let estate = estate_of("90000.00", shares);
    assert_eq!(worksheet_for(&estate, Loans::PassWithItem), include_str!("advance.txt"));
}

#[test]
fn the_worksheet_shows_the_advance_of_an_heir_at_law_but_not_of_a_failed_share() {
    let estate = estate_of("90000.00", vec![advanced("1", "Pat", "6000.00")]);
    let rules = Rules { heirs_at_law: vec![advanced("Son", "Bob", "4000.00")], ..sample::rules() };
    let text = worksheet(&estate, &rules);
    assert!(text.contains("\n    4000.00 counted as an advance\n    Dee, through Bob"), "{text}");
    assert_eq!(text.matches("advance").count(), 1);
}

#[test]
fn a_bad_amount_prints_no_worksheet() {
    for amount in ["-1", "1.005", "lots"] {
        let output = adviser(&[amount]);
        assert_eq!(output.status.code(), Some(1));
        assert!(output.stdout.is_empty());
    }
}

fn assert_refused(amount: &str) {
    let output = adviser(&[amount]);
    assert_eq!(output.status.code(), Some(1), "{amount}");
    assert!(output.stdout.is_empty(), "{amount}");
    assert_eq!(String::from_utf8(output.stderr).unwrap().lines().count(), 1, "{amount}");
}

fn late_debt_for(amount: &str) -> String {
    let text = printed(&[amount]);
    text.lines().find_map(|line| line.strip_prefix("  Late creditor")).unwrap().trim().into()
}

#[test]
fn thousands_written_with_a_point_are_refused() {
    assert_refused("41.000");
    assert_refused("41.0000");
    for amount in ["41", "41.0", "41.00"] {
        assert_eq!(late_debt_for(amount), "41.00");
    }
}

#[test]
#[should_panic(expected = "at most two places")]
fn thousands_written_with_a_point_are_refused_in_the_sample_estate_too() {
    asset("savings", "61.000");
}

#[test]
fn an_amount_is_read_at_its_value_just_when_it_has_two_places_at_most() {
    for (whole, units) in [("0", 0), ("41", 41), ("+041", 41)] {
        for (exponent, scale) in [("", 1), ("e0", 1), ("E3", 1000)] {
            for places in 1..=6 {
                for digits in [0, 5, 5 * 10_i64.pow(places - 1)] {
                    let amount =
                        format!("{whole}.{digits:0width$}{exponent}", width = places as usize);
                    if places > 2 {
                        assert_refused(&amount);
                    } else {
                        let cents = (units * 100 + digits * 10_i64.pow(2 - places)) * scale;
                        assert_eq!(late_debt_for(&amount), Money::from_units(cents).to_string());
                    }
                }
            }
        }
    }
}

#[test]
fn an_amount_typed_with_a_space_prints_no_worksheet() {
    let output = adviser(&["41", "000"]);
    assert_eq!(output.status.code(), Some(1));
    assert!(output.stdout.is_empty());
}

#[test]
fn a_worksheet_is_printed_just_when_all_that_was_typed_is_one_amount() {
    let amounts = ["41", "000", "0.50"].map(OsStr::new);
    let others = ["", "-1", "dollars"].map(OsStr::new);
    let words = [&amounts[..], &others, &[OsStr::from_bytes(b"\xa341")]].concat();

    for &first in &words {
        let pairs = words.iter().map(|&second| vec![first, second]);
        for arguments in pairs.chain([vec![first], vec![first; 3]]) {
            let is_amount = arguments.len() == 1 && amounts.contains(&first);
            let output = adviser(&arguments);
            assert_eq!(output.status.code(), Some(if is_amount { 0 } else { 1 }), "{arguments:?}");
            assert_eq!(output.stdout.is_empty(), !is_amount, "{arguments:?}");
        }
    }
}

fn closed_pipe() -> Stdio {
    let (reader, mut writer) = io::pipe().unwrap();
    drop(reader);
    // A program that another test is starting may hold a copy of the reader for a moment.
    while writer.write_all(b".").is_ok() {}
    writer.into()
}

fn adviser_writing_to(out: Stdio, errors: Stdio, arguments: &[&str]) -> Output {
    let mut command = Command::new(env!("CARGO_BIN_EXE_adviser"));
    command.args(arguments).stdout(out).stderr(errors).output().unwrap()
}

#[test]
fn a_closed_pipe_is_reported_in_one_line() {
    let output = adviser_writing_to(closed_pipe(), Stdio::piped(), &[]);
    assert_eq!(output.status.code(), Some(1));
    assert_eq!(
        String::from_utf8(output.stderr).unwrap(),
        "adviser: can't write the worksheet: Broken pipe (os error 32)\n"
    );
}

fn read_only_file() -> Stdio {
    File::open(concat!(env!("CARGO_MANIFEST_DIR"), "/tests/sample.txt")).unwrap().into()
}

#[test]
fn an_output_that_is_open_only_for_reading_is_reported_in_one_line() {
    let output = adviser_writing_to(read_only_file(), Stdio::piped(), &[]);
    assert_eq!(output.status.code(), Some(1));
    assert_eq!(
        String::from_utf8(output.stderr).unwrap(),
        "adviser: can't write the worksheet: Bad file descriptor (os error 9)\n"
    );
}

#[test]
fn the_caller_succeeds_just_when_its_output_takes_the_worksheet() {
    let outputs: &[(&str, fn() -> Stdio)] = &[
        ("works", Stdio::piped),
        ("discarded", Stdio::null),
        ("closed pipe", closed_pipe),
        ("read-only file", read_only_file),
        ("read-only device", || File::open("/dev/null").unwrap().into()),
        ("folder", || File::open(".").unwrap().into()),
        ("reading end of a pipe", || io::pipe().unwrap().0.into()),
        ("unconnected socket", || OwnedFd::from(UnixDatagram::unbound().unwrap()).into()),
        #[cfg(target_os = "linux")]
        ("full disk", || File::options().write(true).open("/dev/full").unwrap().into()),
    ];

    for &(out_name, out) in outputs {
        for &(errors_name, errors) in outputs {
            for (arguments, is_valid) in
                [(&[][..], true), (&["41000"], true), (&["lots"], false), (&["-1"], false)]
            {
                let case = format!("{arguments:?}, output: {out_name}, errors: {errors_name}");
                let succeeds = is_valid && matches!(out_name, "works" | "discarded");
                let output = adviser_writing_to(out(), errors(), arguments);
                assert_eq!(output.status.code(), Some(if succeeds { 0 } else { 1 }), "{case}");

                let has_reason = !succeeds && errors_name == "works";
                let lines = String::from_utf8(output.stderr).unwrap().lines().count();
                assert_eq!(lines, usize::from(has_reason), "{case}");
            }
        }
    }
}
