//! What the worksheet prints for the sample estate, and for each kind of debt and gift.

mod common;

use adviser::sample::{self, asset, cash, item, share, to};
use common::{estate_of, loan, printed, rules, section, worksheet};
use stet_estate::{CashRank, Estate, GoneItems, Loans, Rules};

#[test]
fn the_sample_worksheet_is_printed() {
    assert_eq!(printed(&[]), include_str!("sample.txt"));
}

#[test]
fn a_late_debt_cuts_the_cash_gifts_and_spares_the_equipment() {
    let text = printed(&["41000"]);
    assert!(text.contains("6000.01\n    reduced by 3999.99\n"));
    assert!(text.contains("3000.00\n    reduced by 2000.00\n"));
    assert_eq!(text.matches("handed over in kind").count(), 2);
}

#[test]
fn an_insolvent_estate_shows_what_is_unpaid() {
    let text = printed(&["70000"]);
    assert!(text.contains("4906.29\n    1293.70 is unpaid\n"));
    assert!(!text.contains("handed over in kind"));
}

#[test]
fn a_gift_that_lapses_has_one_row_and_no_beneficiary() {
    let mut estate = estate_of("1000.00", vec![share("Clause 2", 1, to("Ann"))]);
    estate.gifts.push(cash("Clause 1", "100.00", to("Pat")));
    let text = worksheet(&estate, &rules());
    assert_eq!(
        section("Gifts", &text),
        ["  Clause 1: 100.00 lapses                                  0.00"]
    );
    assert_eq!(
        section("Each beneficiary", &text),
        ["  Ann                                                   1000.00"]
    );
}

#[test]
fn the_worksheet_names_the_class_of_replacement_cash() {
    for (rank, class) in
        [(CashRank::OwnClass, "equipment"), (CashRank::InClass("cash".into()), "cash")]
    {
        let rules = Rules { gone_items: GoneItems::CashInstead(rank), ..sample::rules() };
        let text = worksheet(&sample::estate(), &rules);
        let lines = format!("is gone, so cash to Priya       1500.00\n    ranked in {class}\n");
        assert!(text.contains(&lines), "{text}");
        assert_eq!(text.matches("ranked in").count(), 1);
    }
}

fn mortgaged_flat() -> Estate {
    Estate {
        assets: vec![asset("flat", "300000.00"), asset("savings", "150000.00")],
        debts: vec![loan("200000", "flat")],
        gifts: vec![item("1", "flat", to("Sam")), cash("2", "20000.00", to("Compiler Fund"))],
        remainder: vec![share("3", 1, to("Ann"))],
        ..sample::estate()
    }
}

fn worksheet_for(estate: &Estate, loans: Loans) -> String {
    let rules = Rules { loans, heirs_at_law: vec![], ..sample::rules() };
    worksheet(estate, &rules)
}

#[test]
fn the_worksheet_shows_what_is_covered_cleared_and_taken_on() {
    let text = worksheet_for(&mortgaged_flat(), Loans::EstateClears);
    assert_eq!(text, include_str!("mortgage.txt"));
}

#[test]
fn the_worksheet_leaves_out_whichever_of_cleared_and_taken_on_is_zero() {
    let mut estate = mortgaged_flat();
    estate.assets[1] = asset("savings", "250000.00");
    for (loans, fate) in [(Loans::PassWithItem, "taken on"), (Loans::EstateClears, "cleared")] {
        let text = worksheet_for(&estate, loans);
        assert!(text.contains(&format!("    200000.00 of its loans {fate}\n")), "{text}");
        assert_eq!(text.matches("of its loans").count(), 1);
    }
}

#[test]
fn the_worksheet_names_a_security_that_covers_nothing() {
    let mut estate = mortgaged_flat();
    estate.assets[0].is_gone = true;
    let text = worksheet_for(&estate, Loans::EstateClears);
    assert!(text.contains("secured on flat, with 0.00 covered\n    50000.00 is unpaid"), "{text}");
}
