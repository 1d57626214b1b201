//! What the worksheet prints for an advance, and for a share that drops out.

mod common;

use adviser::sample::{self, share, to};
use common::{advanced, estate_of, rules, section, worksheet};
use stet_estate::{FailedShares, Rules};

#[test]
fn the_worksheet_shows_an_advance_under_its_own_share() {
    let shares =
        vec![advanced("1", "Ann", "30000.00"), share("2", 1, to("Sam")), share("3", 1, to("Tom"))];
    let estate = estate_of("90000.00", shares);
    assert_eq!(worksheet(&estate, &rules()), include_str!("advance.txt"));
}

#[test]
fn the_worksheet_shows_the_advance_of_an_heir_at_law_but_not_of_a_failed_share() {
    let estate = estate_of("90000.00", vec![advanced("1", "Pat", "6000.00")]);
    let rules = Rules { heirs_at_law: vec![advanced("Son", "Bob", "4000.00")], ..sample::rules() };
    let text = worksheet(&estate, &rules);
    assert!(text.contains("\n    4000.00 counted as an advance\n    Dee, through Bob"), "{text}");
    assert_eq!(text.matches("advance").count(), 1);
}

#[test]
fn each_share_that_dropped_out_says_so_with_its_own_advance() {
    let shares = vec![
        advanced("1", "Ann", "90000.00"),
        advanced("2", "Sam", "40000.00"),
        share("3", 1, to("Tom")),
    ];
    assert_eq!(
        section("Remainder", &worksheet(&estate_of("30000.00", shares), &rules())),
        [
            "  1: to Ann                                                0.00",
            "    dropped out, as its advance of 90000.00 is more than its part",
            "  2: to Sam                                                0.00",
            "    dropped out, as its advance of 40000.00 is more than its part",
            "  3: to Tom                                            30000.00",
        ]
    );
}

#[test]
fn a_share_that_pays_nothing_has_not_always_dropped_out() {
    for (advance, line) in [
        ("15000.00", "    15000.00 counted as an advance"),
        ("15000.01", "    15000.01 counted as an advance"),
        ("15000.02", "    dropped out, as its advance of 15000.02 is more than its part"),
    ] {
        let shares =
            vec![advanced("1", "Ann", advance), share("2", 1, to("Sam")), share("3", 1, to("Tom"))];
        assert_eq!(
            section("Remainder", &worksheet(&estate_of("30000.00", shares), &rules())),
            [
                "  1: to Ann                                                0.00",
                line,
                "  2: to Sam                                            15000.00",
                "  3: to Tom                                            15000.00",
            ]
        );
    }
}

#[test]
fn an_heir_at_law_can_drop_out_but_a_share_that_fails_cannot() {
    let shares = vec![
        advanced("1", "Ann", "60000.00"),
        share("2", 1, to("Sam")),
        advanced("3", "Pat", "90000.00"),
    ];
    let estate = estate_of("30000.00", shares);
    let rules = Rules {
        failed_shares: FailedShares::ToHeirsAtLaw,
        heirs_at_law: vec![advanced("A", "Tom", "20000.00"), share("B", 1, to("Bob"))],
        ..rules()
    };
    let text = worksheet(&estate, &rules);
    assert_eq!(
        section("Remainder", &text),
        [
            "  1: to Ann                                                0.00",
            "    dropped out, as its advance of 60000.00 is more than its part",
            "  2: to Sam                                            15000.00",
            "  3: fails                                                 0.00",
        ]
    );
    assert_eq!(
        section("Of which to the heirs at law", &text),
        [
            "  A: to Tom                                                0.00",
            "    dropped out, as its advance of 20000.00 is more than its part",
            "  B: to Bob's descendants (anti-lapse)                 15000.00",
            "    Dee, through Bob                                    7500.00",
            "    Eli, through Bob                                    7500.00",
        ]
    );
}

#[test]
fn the_heirs_at_law_and_their_advances_are_left_out_if_nothing_reaches_them() {
    let heirs_at_law = vec![advanced("A", "Ann", "1000.00"), share("B", 1, to("Tom"))];
    let estate = estate_of("90000.00", vec![share("1", 1, to("Sam"))]);
    let text = worksheet(&estate, &Rules { heirs_at_law, ..rules() });
    assert!(!text.contains("heirs at law") && !text.contains("advance"), "{text}");
    assert_eq!(
        section("Each beneficiary", &text),
        [
            "  Sam                                                  90000.00",
            "  Ann                                                      0.00",
            "  Tom                                                      0.00",
        ]
    );
}
