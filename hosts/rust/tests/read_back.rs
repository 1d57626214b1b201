//! Reads printed worksheets as an adviser would, for every small case of a kind.

mod common;

use adviser::sample::{alive, asset, cash, dead, money, share, to};
use common::{descendants_of, rules, section, worksheet};
use std::cmp::Reverse;
use stet_estate::{Asset, Branching, Estate, FailedShares, Money, Person, Rules, Share};

/// A debt, a gift, a share or a total, with the lines that are printed under it.
struct Entry<'a> {
    cents: i64,
    details: Vec<&'a str>,
}

fn entries_under<'a>(heading: &str, text: &'a str) -> Vec<Entry<'a>> {
    let mut entries: Vec<Entry> = vec![];
    for line in section(heading, text) {
        match line.strip_prefix("    ") {
            Some(detail) => entries.last_mut().unwrap().details.push(detail),
            None => entries.push(Entry { cents: in_column(line).unwrap(), details: vec![] }),
        }
    }
    entries
}

/// Returns the cents in the line's column of amounts, if it has any.
fn in_column(line: &str) -> Option<i64> {
    let (_, last) = line.rsplit_once(' ')?;
    last.ends_with(|c: char| c.is_ascii_digit()).then(|| money(last).units())
}

/// Every family of "0" and four descendants, in which any of the earlier ones may be a parent.
fn every_family() -> Vec<Vec<Person>> {
    let mut families = vec![vec![]];
    for number in 0..5 {
        let mut people = vec![];
        for parent_bits in number.min(1)..1 << number {
            let parents = (0..number).filter(|parent| parent_bits >> parent & 1 == 1);
            let parents: Vec<_> = parents.map(|parent| parent.to_string()).collect();
            people.extend([false, true].map(|survived| Person {
                name: number.to_string(),
                survived,
                parents: parents.clone(),
            }));
        }
        families = each_extended(&families, &people);
    }
    families
}

fn each_extended<T: Clone>(lists: &[Vec<T>], items: &[T]) -> Vec<Vec<T>> {
    let extended = |list: &Vec<T>, item: &T| [list.clone(), vec![item.clone()]].concat();
    lists.iter().flat_map(|list| items.iter().map(|item| extended(list, item))).collect()
}

#[test]
fn the_branches_in_the_column_are_survivors_and_add_up_to_what_is_paid() {
    let family = descendants_of("0");

    for mut people in every_family() {
        if !people[1..].iter().any(|person| person.survived) {
            continue;
        }
        people.push(dead("Pat", &[]));
        let estate = Estate {
            assets: vec![asset("savings", "1000.02")],
            debts: vec![],
            people,
            gifts: vec![cash("", "0.01", family.clone())],
            remainder: vec![share("", 2, family.clone()), share("", 1, to("Pat"))],
        };

        for branching in [Branching::AtChildren, Branching::AtNearestSurvivors] {
            let rules = Rules {
                branching,
                failed_shares: FailedShares::ToHeirsAtLaw,
                heirs_at_law: vec![share("", 1, family.clone())],
                ..rules()
            };
            let text = worksheet(&estate, &rules);
            for heading in ["Gifts", "Remainder", "Of which to the heirs at law"] {
                let entry = &entries_under(heading, &text)[0];
                for branch in &entry.details {
                    let (name, _) = branch.split_once(", through ").unwrap();
                    let head = estate.people.iter().find(|person| person.name == name).unwrap();
                    assert_eq!(in_column(branch).is_some(), head.survived, "{name} in\n{text}");
                }
                let sum: i64 = entry.details.iter().filter_map(|branch| in_column(branch)).sum();
                assert_eq!(sum, entry.cents, "{text}");
            }
        }
    }
}

/// Every three shares of a few weights, with advances of a few cents. Those for Pat fail.
fn every_three_shares() -> Vec<Vec<Share>> {
    let mut shares = vec![];
    for weight in [1, 2, 7] {
        for (name, cents) in [("Sam", 0), ("Sam", 1), ("Sam", 2), ("Sam", 9), ("Pat", 9)] {
            shares.push(Share { advance: Money::from_units(cents), ..share("", weight, to(name)) });
        }
    }
    (0..3).fold(vec![vec![]], |lists, _| each_extended(&lists, &shares))
}

/// Rounds each part down, and gives the odd cents to those that lost the most, or to the earliest.
fn split(cents: i64, weights: &[i64]) -> Vec<i64> {
    let all: i64 = weights.iter().sum();
    let mut parts: Vec<_> = weights.iter().map(|weight| cents * weight / all).collect();
    let mut by_loss: Vec<_> = (0..weights.len()).collect();
    by_loss.sort_by_key(|&at| Reverse(cents * weights[at] % all));
    let odd_cents = cents - parts.iter().sum::<i64>();
    by_loss.iter().take(odd_cents as usize).for_each(|&at| parts[at] += 1);
    parts
}

impl Entry<'_> {
    fn has_dropped_out(&self) -> bool {
        self.details.iter().any(|line| line.starts_with("dropped out"))
    }

    fn cents_counted(&self) -> i64 {
        let amounts = self.details.iter().map(|line| line.strip_suffix(" counted as an advance"));
        amounts.flatten().map(|amount| money(amount).units()).sum()
    }
}

/// Divides `cents` among the shares, going by what's printed under each, and compares the rows.
fn rework(cents: i64, shares: &[Share], failed_shares: FailedShares, heading: &str, text: &str) {
    let entries = entries_under(heading, text);
    assert_eq!(entries.len(), shares.len(), "{text}");

    let fails = |share: &Share| share.destination == to("Pat");
    let mut sharing = vec![];
    for (share, entry) in shares.iter().zip(&entries) {
        if entry.has_dropped_out() {
            assert!(entry.cents == 0 && !fails(share), "{text}");
        } else if !fails(share) || failed_shares == FailedShares::ToHeirsAtLaw {
            sharing.push((share, entry));
        }
    }

    let sum = cents + entries.iter().map(Entry::cents_counted).sum::<i64>();
    let weights: Vec<_> = sharing.iter().map(|(share, _)| share.weight).collect();
    for ((share, entry), part) in sharing.into_iter().zip(split(sum, &weights)) {
        let expected = if fails(share) { 0 } else { part - entry.cents_counted() };
        assert_eq!(entry.cents, expected, "weights {weights:?} in\n{text}");
    }
}

#[test]
fn reworking_the_printed_shares_gives_exactly_what_each_is_paid() {
    let worksheet_for = |cents, remainder, rules: Rules| {
        let estate = Estate {
            assets: vec![Asset::with_defaults("savings".into(), Money::from_units(cents))],
            debts: vec![],
            people: vec![alive("Sam", &[]), dead("Pat", &[])],
            gifts: vec![],
            remainder,
        };
        worksheet(&estate, &rules)
    };

    for shares in every_three_shares() {
        for cents in [0, 1, 4, 11] {
            for failed_shares in [FailedShares::ToOtherShares, FailedShares::ToHeirsAtLaw] {
                let rules =
                    Rules { failed_shares, heirs_at_law: vec![share("", 1, to("Sam"))], ..rules() };
                let text = worksheet_for(cents, shares.clone(), rules);
                rework(cents, &shares, failed_shares, "Remainder", &text);
            }

            if cents > 0 && shares.iter().any(|share| share.destination == to("Sam")) {
                let rules = Rules { heirs_at_law: shares.clone(), ..rules() };
                let text = worksheet_for(cents, vec![], rules);
                rework(cents, &shares, FailedShares::ToOtherShares, "Of which to the heirs", &text);
            }
        }
    }
}
