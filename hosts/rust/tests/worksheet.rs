use std::process::{Command, Output};

fn adviser(arguments: &[&str]) -> Output {
    Command::new(env!("CARGO_BIN_EXE_adviser")).args(arguments).output().unwrap()
}

fn printed(arguments: &[&str]) -> String {
    let output = adviser(arguments);
    assert!(output.status.success());
    String::from_utf8(output.stdout).unwrap()
}

#[test]
fn the_sample_worksheet_is_printed() {
    assert_eq!(printed(&[]), include_str!("sample.txt"));
}

#[test]
fn a_late_debt_cuts_the_cash_gifts_and_spares_the_equipment() {
    let text = printed(&["41000"]);
    assert!(text.contains("6000.01\n    reduced by 3999.99\n"));
    assert!(text.contains("3000.00\n    reduced by 2000.00\n"));
    assert_eq!(text.matches("handed over in kind").count(), 2);
}

#[test]
fn an_insolvent_estate_shows_what_is_unpaid() {
    let text = printed(&["70000"]);
    assert!(text.contains("4906.29\n    1293.70 is unpaid\n"));
    assert!(!text.contains("handed over in kind"));
}

#[test]
fn a_bad_amount_prints_no_worksheet() {
    for amount in ["-1", "1.005", "lots"] {
        let output = adviser(&[amount]);
        assert_eq!(output.status.code(), Some(1));
        assert!(output.stdout.is_empty());
    }
}

#[test]
fn an_amount_typed_with_a_space_prints_no_worksheet() {
    let output = adviser(&["41", "000"]);
    assert_eq!(output.status.code(), Some(1));
    assert!(output.stdout.is_empty());
}
