//! Estates far larger than any real one, in the shapes that cost the library most.

mod common;

use adviser::sample::{self, alive, asset, cash, dead, debt, item, money, share, to};
use adviser::worksheet::Worksheet;
use common::{advanced, loan};
use stet_estate::{
    distribute, AntiLapse, Asset, Branching, CashRank, Distribution, Estate, GoneItems, Loans,
    Money, Person, Rules, Share,
};

const MANY: usize = 100_000;

fn distributed(estate: &Estate, rules: &Rules) -> Distribution {
    let result = distribute(estate, rules).unwrap();
    let received: i64 = result.beneficiaries.iter().map(|total| total.amount.units()).sum();
    assert_eq!(result.debts_paid.units() + received, result.estate_value.units());
    result
}

/// An estate of the largest value there is, which all goes to Morgan's child "0".
fn family_estate(people: Vec<Person>) -> Estate {
    let mut savings = asset("savings", "0");
    savings.value = Money::from_units(i64::MAX);
    Estate {
        assets: vec![savings],
        debts: vec![],
        people: [vec![dead("Morgan", &[]), dead("0", &["Morgan"])], people].concat(),
        gifts: vec![],
        remainder: vec![share("all", 1, to("0"))],
    }
}

#[test]
fn many_assets_debts_and_gifts() {
    let mut estate = sample::estate();
    for number in 0..MANY {
        let name = number.to_string();
        estate.assets.push(asset(&name, "10.00"));
        estate.debts.push(debt(&name, "ordinary", "0.49"));
        estate.people.push(alive(&name, &[]));
        estate.gifts.push(item(&name, &name, to(&name)));
        estate.gifts.push(cash(&name, "7.77", to("Bob")));
    }

    let result = distributed(&estate, &sample::rules());
    assert_eq!(result.remainder.amount, money("0"));
    assert_eq!(result.gifts.iter().filter(|line| line.is_in_kind).count(), MANY + 2);
}

#[test]
fn many_gone_items_and_heirs_at_law() {
    let mut estate = sample::estate();
    let mut rules = Rules {
        gone_items: GoneItems::CashInstead(CashRank::InClass("cash".into())),
        anti_lapse: AntiLapse::Nobody,
        heirs_anti_lapse: AntiLapse::Everyone,
        ..sample::rules()
    };
    for number in 0..MANY {
        let name = number.to_string();
        estate.assets.push(Asset { is_gone: true, ..asset(&name, "10.00") });
        estate.gifts.push(item(&name, &name, to("Sam")));
        rules.heirs_at_law.push(share(&name, 1, to("Bob")));
    }

    let result = distributed(&estate, &rules);
    assert_eq!(result.gifts.iter().filter(|line| line.is_in_kind).count(), 2);
    assert!(result.remainder.heirs_at_law.iter().all(|line| line.route.is_some()));
}

#[test]
fn many_loans_on_one_asset() {
    let mut estate = sample::estate();
    estate.debts.extend(vec![loan("0.04", "workstation"); MANY]);

    let result = distributed(&estate, &Rules { loans: Loans::EstateClears, ..sample::rules() });
    assert_eq!(result.debts.iter().filter(|line| line.covered == money("0.04")).count(), 80_000);
    assert_eq!(result.gifts[0].cleared, money("3200.00"));
}

#[test]
fn many_loans_on_an_asset_each() {
    let mut estate = sample::estate();
    for number in 0..MANY {
        let name = number.to_string();
        estate.assets.push(asset(&name, "10.00"));
        estate.debts.push(loan("7.77", &name));
        estate.gifts.push(item(&name, &name, to("Bob")));
    }

    let result = distributed(&estate, &Rules { loans: Loans::EstateClears, ..sample::rules() });
    let cleared: i64 = result.gifts.iter().map(|line| line.cleared.units()).sum();
    assert_eq!(Money::from_units(cleared), money("35000.01"));
    assert_eq!(result.gifts.iter().filter(|line| line.is_in_kind).count(), MANY + 2);
}

/// Leaves `cents` to Sam in equal shares, one for each advance, and returns what each share pays.
fn paid_after_advances(cents: i64, advances: impl Iterator<Item = i64>) -> Vec<i64> {
    let mut estate = family_estate(vec![alive("Sam", &[])]);
    estate.assets[0].value = Money::from_units(cents);
    estate.remainder = advances
        .map(|advance| Share { advance: Money::from_units(advance), ..share("", 1, to("Sam")) })
        .collect();

    let result = distributed(&estate, &sample::rules());
    result.remainder.shares.iter().map(|line| line.payout.amount.units()).collect()
}

#[test]
fn many_advances_that_drop_out_in_turn() {
    let paid = paid_after_advances(600, (0..).step_by(100).take(MANY));
    assert_eq!(paid[..3], [300, 200, 100]);
}

/// Odd cents make up all of these advances but the last, however many of them have dropped out.
#[test]
fn many_advances_that_are_less_than_a_cent_too_large() {
    let paid = paid_after_advances(1, (0..MANY).map(|number| if number == 0 { 0 } else { 2 }));
    assert_eq!(paid[0], 1);
}

#[test]
fn a_very_wide_family() {
    let children = (1..=MANY).map(|number| alive(&number.to_string(), &["0"])).collect();
    let result = distributed(&family_estate(children), &sample::rules());
    assert_eq!(result.remainder.shares[0].payout.portions.len(), MANY);
}

#[test]
fn a_worksheet_of_many_heads_who_died_first_and_many_shares_that_drop_out() {
    let mut people = vec![];
    for number in 1..=MANY {
        let name = number.to_string();
        people.extend([dead(&name, &["0"]), alive(&format!("{name}'s heir"), &[&name])]);
    }
    let mut estate = family_estate(people);
    estate.assets[0].value = money("5000.00");
    let ahead = advanced("", "1's heir", "9000.00");
    estate.remainder.extend(vec![ahead; MANY]);

    let text = Worksheet(&distributed(&estate, &sample::rules())).to_string();
    assert_eq!(text.matches("died first, so 0.05 passes on").count(), MANY);
    assert_eq!(text.matches("dropped out").count(), MANY);
}

#[test]
fn a_very_deep_family() {
    let mut line: Vec<_> =
        (1..=MANY).map(|number| dead(&number.to_string(), &[&(number - 1).to_string()])).collect();
    line.push(alive("Heir", &[&MANY.to_string()]));
    let estate = family_estate(line);

    for branching in [Branching::AtChildren, Branching::AtNearestSurvivors] {
        let result = distributed(&estate, &Rules { branching, ..sample::rules() });
        assert_eq!(result.beneficiaries[0].name, "Heir");
        assert_eq!(result.beneficiaries[0].amount.units(), i64::MAX);
    }
}

#[test]
fn a_very_deep_family_in_which_every_grandchild_is_adopted() {
    let mut people = vec![dead("1", &["0"])];
    people.extend((2..=MANY).map(|number| {
        dead(&number.to_string(), &[&(number - 1).to_string(), &(number - 2).to_string()])
    }));
    people.push(alive("Heir", &[&MANY.to_string()]));

    let result = distributed(&family_estate(people), &sample::rules());
    assert_eq!(result.remainder.shares[0].payout.descents.len(), MANY + 1);
}
