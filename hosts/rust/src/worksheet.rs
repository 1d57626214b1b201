//! Lays a distribution out as text. The library only returns data, so the wording is the caller's.

use std::collections::HashSet;
use std::fmt::{self, Display, Formatter};
use stet_estate::{
    Basis, Distribution, GiftLine, Money, Outcome, Payout, Route, ShareLine, Subject, Taker,
};

const ZERO: Money = Money::from_units(0);

pub struct Worksheet<'a>(pub &'a Distribution);

impl Display for Worksheet<'_> {
    fn fmt(&self, out: &mut Formatter) -> fmt::Result {
        let Worksheet(result) = self;
        row(out, 0, "Estate", result.estate_value)?;

        heading(out, "Debts paid", result.debts_paid)?;
        for line in &result.debts {
            row(out, 1, &line.debt.creditor, line.paid)?;
            if let Some(asset) = &line.debt.security {
                writeln!(out, "    secured on {asset}, with {} covered", line.covered)?;
            }
            if line.unpaid > ZERO {
                writeln!(out, "    {} is unpaid", line.unpaid)?;
            }
        }

        heading(out, "Gifts", result.gifts_paid)?;
        for line in &result.gifts {
            gift(out, line)?;
        }

        let remainder = &result.remainder;
        heading(out, "Remainder", remainder.amount)?;
        shares(out, &remainder.shares)?;
        if remainder.undisposed > ZERO {
            heading(out, "Of which to the heirs at law", remainder.undisposed)?;
            shares(out, &remainder.heirs_at_law)?;
        }

        writeln!(out, "\nEach beneficiary receives")?;
        result.beneficiaries.iter().try_for_each(|total| row(out, 1, &total.name, total.amount))
    }
}

fn gift(out: &mut Formatter, line: &GiftLine) -> fmt::Result {
    let subject = match &line.gift.subject {
        Subject::Item(name) => name.clone(),
        Subject::Cash(amount) => amount.to_string(),
    };
    let outcome = match &line.outcome {
        Outcome::Stands(route) => describe(route),
        Outcome::CashForItem(route) => format!("is gone, so cash {}", describe(route)),
        Outcome::ItemGone => "is gone".into(),
        Outcome::Lapsed => "lapses".into(),
    };
    row(out, 1, &format!("{}: {subject} {outcome}", line.gift.label), line.payout.amount)?;
    if let Outcome::CashForItem(_) = line.outcome {
        writeln!(out, "    ranked in {}", line.ranked_in)?;
    }
    if line.is_in_kind {
        writeln!(out, "    handed over in kind")?;
    }
    if line.reduction > ZERO {
        writeln!(out, "    reduced by {}", line.reduction)?;
    }
    if line.cleared > ZERO {
        writeln!(out, "    {} of its loans cleared", line.cleared)?;
    }
    if line.taken_on > ZERO {
        writeln!(out, "    {} of its loans taken on", line.taken_on)?;
    }
    descents(out, &line.payout)
}

fn shares(out: &mut Formatter, lines: &[ShareLine]) -> fmt::Result {
    for line in lines {
        let outcome = line.route.as_ref().map_or("fails".into(), describe);
        row(out, 1, &format!("{}: {outcome}", line.share.label), line.payout.amount)?;
        if line.dropped_out {
            let advance = line.share.advance;
            writeln!(out, "    dropped out, as its advance of {advance} is more than its part")?;
        } else if line.counted > ZERO {
            writeln!(out, "    {} counted as an advance", line.counted)?;
        }
        descents(out, &line.payout)?;
    }
    Ok(())
}

fn descents(out: &mut Formatter, payout: &Payout) -> fmt::Result {
    // The head of a branch has a portion, if only of 0.00, just when they survived.
    let survivors: HashSet<_> = payout.portions.iter().map(|portion| &portion.name).collect();
    for descent in &payout.descents {
        for branch in &descent.branches {
            let head = format!("{}, through {}", branch.name, descent.ancestor);
            if survivors.contains(&branch.name) {
                row(out, 2, &head, branch.amount)?;
            } else {
                writeln!(out, "    {head}, died first, so {} passes on", branch.amount)?;
            }
        }
    }
    Ok(())
}

fn describe(route: &Route) -> String {
    let basis = match route.basis {
        Basis::FirstChoice => "",
        Basis::Substitute => " (substitute)",
        Basis::AntiLapse => " (anti-lapse)",
    };
    match &route.taker {
        Taker::Person(name) => format!("to {name}{basis}"),
        Taker::DescendantsOf(name) => format!("to {name}'s descendants{basis}"),
    }
}

fn heading(out: &mut Formatter, title: &str, amount: Money) -> fmt::Result {
    writeln!(out)?;
    row(out, 0, title, amount)
}

fn row(out: &mut Formatter, depth: usize, text: &str, amount: Money) -> fmt::Result {
    let indented = format!("{}{text}", "  ".repeat(depth));
    writeln!(out, "{indented:<52} {:>10}", amount.to_string())
}
