//! Worksheets that the owner worked out by hand.

use adviser::sample::{self, alive, asset, cash, dead, share};
use adviser::worksheet::Worksheet;
use stet_estate::{distribute, AntiLapse, Destination, Estate, Rules, Share, Taker};

fn estate_of(savings: &str, remainder: Vec<Share>) -> Estate {
    Estate {
        assets: vec![asset("savings", savings)],
        debts: vec![],
        people: vec![
            dead("Morgan", &[]),
            alive("Ann", &["Morgan"]),
            dead("Bob", &["Morgan"]),
            alive("Dee", &["Bob"]),
            alive("Eli", &["Bob"]),
            dead("Pat", &[]),
            alive("Sam", &[]),
            alive("Tom", &[]),
        ],
        gifts: vec![],
        remainder,
    }
}

fn rules() -> Rules {
    Rules {
        anti_lapse: AntiLapse::Everyone,
        heirs_at_law: vec![],
        heirs_anti_lapse: AntiLapse::Everyone,
        ..sample::rules()
    }
}

fn morgans_descendants() -> Destination {
    Destination::with_defaults(Taker::DescendantsOf("Morgan".into()))
}

/// Returns the lines of the worksheet under `heading`, as far as the next blank one.
fn section(heading: &str, estate: &Estate, rules: &Rules) -> Vec<String> {
    let text = Worksheet(&distribute(estate, rules).unwrap()).to_string();
    let lines = text.lines().skip_while(|line| !line.starts_with(heading)).skip(1);
    lines.take_while(|line| !line.is_empty()).map(String::from).collect()
}

#[test]
fn a_head_who_died_first_has_nothing_in_the_column_of_amounts() {
    let mut estate = estate_of("90000.00", vec![share("1", 1, morgans_descendants())]);
    estate.people.iter_mut().find(|person| person.name == "Eli").unwrap().survived = false;
    estate.people.extend([alive("Fay", &["Eli"]), alive("Gus", &["Eli"])]);
    assert_eq!(
        section("Remainder", &estate, &rules()),
        [
            "  1: to Morgan's descendants                           90000.00",
            "    Ann, through Morgan                                45000.00",
            "    Bob, through Morgan, died first, so 45000.00 passes on",
            "    Dee, through Bob                                   22500.00",
            "    Eli, through Bob, died first, so 22500.00 passes on",
            "    Fay, through Eli                                   11250.00",
            "    Gus, through Eli                                   11250.00",
        ]
    );
}

#[test]
fn a_head_who_died_first_is_marked_under_a_gift_and_even_for_nothing() {
    let gifts = vec![cash("1", "0.01", morgans_descendants())];
    assert_eq!(
        section("Gifts", &Estate { gifts, ..estate_of("0.01", vec![]) }, &rules()),
        [
            "  1: 0.01 to Morgan's descendants                          0.01",
            "    Ann, through Morgan                                    0.01",
            "    Bob, through Morgan, died first, so 0.00 passes on",
            "    Dee, through Bob                                       0.00",
            "    Eli, through Bob                                       0.00",
        ]
    );
}
