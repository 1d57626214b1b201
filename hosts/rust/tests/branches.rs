//! What the worksheet prints for the branches of a family.

mod common;

use adviser::sample::{alive, cash, share};
use common::{descendants_of, estate_of, rules, section, worksheet};
use stet_estate::Estate;

#[test]
fn a_head_who_died_first_has_nothing_in_the_column_of_amounts() {
    let mut estate = estate_of("90000.00", vec![share("1", 1, descendants_of("Morgan"))]);
    estate.people.iter_mut().find(|person| person.name == "Eli").unwrap().survived = false;
    estate.people.extend([alive("Fay", &["Eli"]), alive("Gus", &["Eli"])]);
    assert_eq!(
        section("Remainder", &worksheet(&estate, &rules())),
        [
            "  1: to Morgan's descendants                           90000.00",
            "    Ann, through Morgan                                45000.00",
            "    Bob, through Morgan, died first, so 45000.00 passes on",
            "    Dee, through Bob                                   22500.00",
            "    Eli, through Bob, died first, so 22500.00 passes on",
            "    Fay, through Eli                                   11250.00",
            "    Gus, through Eli                                   11250.00",
        ]
    );
}

#[test]
fn a_head_who_died_first_is_marked_under_a_gift_and_even_for_nothing() {
    let gifts = vec![cash("1", "0.01", descendants_of("Morgan"))];
    assert_eq!(
        section("Gifts", &worksheet(&Estate { gifts, ..estate_of("0.01", vec![]) }, &rules())),
        [
            "  1: 0.01 to Morgan's descendants                          0.01",
            "    Ann, through Morgan                                    0.01",
            "    Bob, through Morgan, died first, so 0.00 passes on",
            "    Dee, through Bob                                       0.00",
            "    Eli, through Bob                                       0.00",
        ]
    );
}
