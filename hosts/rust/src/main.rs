//! Prints the worksheet for the sample estate. An argument adds a late debt of that amount.

use adviser::{sample, worksheet::Worksheet};
use std::{env, error::Error, process::ExitCode};
use stet_estate::{distribute, Debt};

fn main() -> ExitCode {
    match run() {
        Ok(()) => ExitCode::SUCCESS,
        Err(error) => {
            eprintln!("adviser: {error}");
            ExitCode::FAILURE
        }
    }
}

fn run() -> Result<(), Box<dyn Error>> {
    let mut estate = sample::estate();
    if let Some(amount) = env::args().nth(1) {
        estate.debts.push(Debt {
            creditor: "Late creditor".into(),
            class: "ordinary".into(),
            amount: amount.parse()?,
        });
    }

    print!("{}", Worksheet(&distribute(&estate, &sample::rules())?));
    Ok(())
}
