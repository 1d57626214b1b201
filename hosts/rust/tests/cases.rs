//! Worksheets that the owner worked out by hand.

mod common;

use adviser::sample::{alive, cash, share, to};
use common::{advanced, descendants_of, estate_of, rules, section, worksheet};
use stet_estate::{Estate, FailedShares, Rules};

#[test]
fn a_head_who_died_first_has_nothing_in_the_column_of_amounts() {
    let mut estate = estate_of("90000.00", vec![share("1", 1, descendants_of("Morgan"))]);
    estate.people.iter_mut().find(|person| person.name == "Eli").unwrap().survived = false;
    estate.people.extend([alive("Fay", &["Eli"]), alive("Gus", &["Eli"])]);
    assert_eq!(
        section("Remainder", &worksheet(&estate, &rules())),
        [
            "  1: to Morgan's descendants                           90000.00",
            "    Ann, through Morgan                                45000.00",
            "    Bob, through Morgan, died first, so 45000.00 passes on",
            "    Dee, through Bob                                   22500.00",
            "    Eli, through Bob, died first, so 22500.00 passes on",
            "    Fay, through Eli                                   11250.00",
            "    Gus, through Eli                                   11250.00",
        ]
    );
}

#[test]
fn a_head_who_died_first_is_marked_under_a_gift_and_even_for_nothing() {
    let gifts = vec![cash("1", "0.01", descendants_of("Morgan"))];
    assert_eq!(
        section("Gifts", &worksheet(&Estate { gifts, ..estate_of("0.01", vec![]) }, &rules())),
        [
            "  1: 0.01 to Morgan's descendants                          0.01",
            "    Ann, through Morgan                                    0.01",
            "    Bob, through Morgan, died first, so 0.00 passes on",
            "    Dee, through Bob                                       0.00",
            "    Eli, through Bob                                       0.00",
        ]
    );
}

#[test]
fn each_share_that_dropped_out_says_so_with_its_own_advance() {
    let shares = vec![
        advanced("1", "Ann", "90000.00"),
        advanced("2", "Sam", "40000.00"),
        share("3", 1, to("Tom")),
    ];
    assert_eq!(
        section("Remainder", &worksheet(&estate_of("30000.00", shares), &rules())),
        [
            "  1: to Ann                                                0.00",
            "    dropped out, as its advance of 90000.00 is more than its part",
            "  2: to Sam                                                0.00",
            "    dropped out, as its advance of 40000.00 is more than its part",
            "  3: to Tom                                            30000.00",
        ]
    );
}

#[test]
fn a_share_that_pays_nothing_has_not_always_dropped_out() {
    for (advance, line) in [
        ("15000.00", "    15000.00 counted as an advance"),
        ("15000.01", "    15000.01 counted as an advance"),
        ("15000.02", "    dropped out, as its advance of 15000.02 is more than its part"),
    ] {
        let shares =
            vec![advanced("1", "Ann", advance), share("2", 1, to("Sam")), share("3", 1, to("Tom"))];
        assert_eq!(
            section("Remainder", &worksheet(&estate_of("30000.00", shares), &rules())),
            [
                "  1: to Ann                                                0.00",
                line,
                "  2: to Sam                                            15000.00",
                "  3: to Tom                                            15000.00",
            ]
        );
    }
}

#[test]
fn an_heir_at_law_can_drop_out_but_a_share_that_fails_cannot() {
    let shares = vec![
        advanced("1", "Ann", "60000.00"),
        share("2", 1, to("Sam")),
        advanced("3", "Pat", "90000.00"),
    ];
    let estate = estate_of("30000.00", shares);
    let rules = Rules {
        failed_shares: FailedShares::ToHeirsAtLaw,
        heirs_at_law: vec![advanced("A", "Tom", "20000.00"), share("B", 1, to("Bob"))],
        ..rules()
    };
    let text = worksheet(&estate, &rules);
    assert_eq!(
        section("Remainder", &text),
        [
            "  1: to Ann                                                0.00",
            "    dropped out, as its advance of 60000.00 is more than its part",
            "  2: to Sam                                            15000.00",
            "  3: fails                                                 0.00",
        ]
    );
    assert_eq!(
        section("Of which to the heirs at law", &text),
        [
            "  A: to Tom                                                0.00",
            "    dropped out, as its advance of 20000.00 is more than its part",
            "  B: to Bob's descendants (anti-lapse)                 15000.00",
            "    Dee, through Bob                                    7500.00",
            "    Eli, through Bob                                    7500.00",
        ]
    );
}
