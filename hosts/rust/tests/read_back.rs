//! Reads printed worksheets as an adviser would, for every small case of a kind.

use adviser::sample::{self, asset, cash, money, share};
use adviser::worksheet::Worksheet;
use stet_estate::{
    distribute, AntiLapse, Branching, Destination, Estate, FailedShares, Person, Rules, Share,
    Taker,
};

/// A debt, a gift, a share or a total, with the lines that are printed under it.
struct Entry<'a> {
    cents: i64,
    details: Vec<&'a str>,
}

fn entries_under<'a>(heading: &str, text: &'a str) -> Vec<Entry<'a>> {
    let mut entries: Vec<Entry> = vec![];
    let lines = text.lines().skip_while(|line| !line.starts_with(heading)).skip(1);
    for line in lines.take_while(|line| !line.is_empty()) {
        match line.strip_prefix("    ") {
            Some(detail) => entries.last_mut().unwrap().details.push(detail),
            None => entries.push(Entry { cents: in_column(line).unwrap(), details: vec![] }),
        }
    }
    entries
}

/// Returns the cents in the line's column of amounts, if it has any.
fn in_column(line: &str) -> Option<i64> {
    let (_, last) = line.rsplit_once(' ')?;
    last.ends_with(|c: char| c.is_ascii_digit()).then(|| money(last).units())
}

/// Every family of "0" and four descendants, in which any of the earlier ones may be a parent.
fn every_family() -> Vec<Vec<Person>> {
    let mut families = vec![vec![]];
    for number in 0..5 {
        let mut people = vec![];
        for parent_bits in number.min(1)..1 << number {
            let parents = (0..number).filter(|parent| parent_bits >> parent & 1 == 1);
            let parents: Vec<_> = parents.map(|parent| parent.to_string()).collect();
            people.extend([false, true].map(|survived| Person {
                name: number.to_string(),
                survived,
                parents: parents.clone(),
            }));
        }
        families = each_extended(&families, &people);
    }
    families
}

fn each_extended<T: Clone>(lists: &[Vec<T>], items: &[T]) -> Vec<Vec<T>> {
    let extended = |list: &Vec<T>, item: &T| [list.clone(), vec![item.clone()]].concat();
    lists.iter().flat_map(|list| items.iter().map(|item| extended(list, item))).collect()
}

fn rules_with(heirs_at_law: Vec<Share>) -> Rules {
    Rules {
        anti_lapse: AntiLapse::Everyone,
        heirs_at_law,
        heirs_anti_lapse: AntiLapse::Everyone,
        ..sample::rules()
    }
}

#[test]
fn the_branches_in_the_column_are_survivors_and_add_up_to_what_is_paid() {
    let family = Destination::with_defaults(Taker::DescendantsOf("0".into()));
    let nobody = Destination { must_survive: true, ..sample::to("Pat") };

    for mut people in every_family() {
        if !people[1..].iter().any(|person| person.survived) {
            continue;
        }
        people.push(sample::dead("Pat", &[]));
        let estate = Estate {
            assets: vec![asset("savings", "1000.02")],
            debts: vec![],
            people,
            gifts: vec![cash("", "0.01", family.clone())],
            remainder: vec![share("", 2, family.clone()), share("", 1, nobody.clone())],
        };

        for branching in [Branching::AtChildren, Branching::AtNearestSurvivors] {
            let rules = Rules {
                branching,
                failed_shares: FailedShares::ToHeirsAtLaw,
                ..rules_with(vec![share("", 1, family.clone())])
            };
            let text = Worksheet(&distribute(&estate, &rules).unwrap()).to_string();
            for heading in ["Gifts", "Remainder", "Of which to the heirs at law"] {
                let entry = &entries_under(heading, &text)[0];
                for branch in &entry.details {
                    let (name, _) = branch.split_once(", through ").unwrap();
                    let head = estate.people.iter().find(|person| person.name == name).unwrap();
                    assert_eq!(in_column(branch).is_some(), head.survived, "{name} in\n{text}");
                }
                let sum: i64 = entry.details.iter().filter_map(|branch| in_column(branch)).sum();
                assert_eq!(sum, entry.cents, "{text}");
            }
        }
    }
}
