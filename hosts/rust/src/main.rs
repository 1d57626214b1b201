//! Prints the worksheet for the sample estate. An argument adds a late debt of that amount.

use adviser::{sample, worksheet::Worksheet};
use std::{env, error::Error, process::ExitCode};
use stet_estate::{distribute, Debt};

fn main() -> ExitCode {
    match run() {
        Ok(()) => ExitCode::SUCCESS,
        Err(error) => {
            eprintln!("adviser: {error}");
            ExitCode::FAILURE
        }
    }
}

fn run() -> Result<(), Box<dyn Error>> {
    let mut estate = sample::estate();
    let arguments: Vec<_> = env::args_os().skip(1).collect();
    match arguments.as_slice() {
        [] => {}
        [amount] => estate.debts.push(Debt {
            creditor: "Late creditor".into(),
            class: "ordinary".into(),
            amount: amount.to_string_lossy().parse()?,
        }),
        _ => return Err("give one amount with no spaces, such as 41000.00".into()),
    }

    print!("{}", Worksheet(&distribute(&estate, &sample::rules())?));
    Ok(())
}
