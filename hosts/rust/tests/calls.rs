//! How a case, its answer and a refusal pass between Rust and the library.

use adviser::sample::{self, debt, money, share, to};
use stet_estate::{distribute, stet, Problem, Share};

#[test]
fn the_sample_estate_pays_its_debts() {
    let result = distribute(&sample::estate(), &sample::rules()).unwrap();
    assert_eq!(result.estate_value, money("65100.00"));
    assert_eq!(result.debts_paid, money("10999.99"));
}

#[test]
fn a_problem_arrives_as_its_own_type_with_a_message() {
    let mut estate = sample::estate();
    estate.debts.push(debt("Revenue", "tax", "10.00"));
    let Err(stet::Error::Failed(problem)) = distribute(&estate, &sample::rules()) else {
        panic!("the class should have been refused");
    };
    assert_eq!(problem, Problem::UnknownClass("tax".into()));
    assert_eq!(problem.to_string(), "the rules don't list the class \"tax\"");
}

#[test]
fn a_negative_amount_is_rejected_before_anything_runs() {
    let mut estate = sample::estate();
    estate.debts.push(debt("Bank", "ordinary", "-0.01"));
    let Err(stet::Error::Call(error)) = distribute(&estate, &sample::rules()) else {
        panic!("the amount should have been rejected");
    };
    assert_eq!(error.kind, stet::ErrorKind::InvalidArgument);
}

#[test]
fn a_negative_advance_is_rejected_even_on_a_share_that_fails() {
    for is_at_law in [false, true] {
        let (mut estate, mut rules) = (sample::estate(), sample::rules());
        let shares = if is_at_law { &mut rules.heirs_at_law } else { &mut estate.remainder };
        shares.push(Share { advance: money("-0.01"), ..share("", 1, to("Tom")) });
        let Err(stet::Error::Call(error)) = distribute(&estate, &rules) else {
            panic!("the advance should have been rejected");
        };
        assert_eq!(error.kind, stet::ErrorKind::InvalidArgument);
    }
}

#[test]
fn a_weight_below_one_is_rejected_before_anything_runs() {
    for weight in [0, -1] {
        let mut estate = sample::estate();
        estate.remainder[0].weight = weight;
        let Err(stet::Error::Call(error)) = distribute(&estate, &sample::rules()) else {
            panic!("the weight should have been rejected");
        };
        assert_eq!(error.kind, stet::ErrorKind::InvalidArgument);
    }
}
