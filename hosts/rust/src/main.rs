//! Prints the worksheet for the sample estate. An argument adds a late debt of that amount.

use adviser::{amount, sample, worksheet::Worksheet};
use std::io::{self, Write};
use std::{env, error::Error, process::ExitCode};
use stet_estate::{distribute, Debt};

fn main() -> ExitCode {
    match run() {
        Ok(()) => ExitCode::SUCCESS,
        Err(error) => {
            // If standard error is broken too, the exit code is all that's left to report with.
            let _ = writeln!(io::stderr(), "adviser: {error}");
            ExitCode::FAILURE
        }
    }
}

fn run() -> Result<(), Box<dyn Error>> {
    let mut estate = sample::estate();
    let arguments: Vec<_> = env::args_os().skip(1).collect();
    match arguments.as_slice() {
        [] => {}
        [text] => estate.debts.push(Debt {
            creditor: "Late creditor".into(),
            class: "ordinary".into(),
            amount: amount::parse(&text.to_string_lossy())?,
            security: None,
        }),
        _ => return Err("give one amount with no spaces, such as 41000.00".into()),
    }

    let result = distribute(&estate, &sample::rules())?;
    print(&Worksheet(&result).to_string())
        .map_err(|error| format!("can't write the worksheet: {error}").into())
}

/// Writes to standard output as a file, since `Stdout` reports success if it isn't open for writing.
#[cfg(unix)]
fn print(text: &str) -> io::Result<()> {
    use std::{fs::File, os::fd::AsFd};
    File::from(io::stdout().as_fd().try_clone_to_owned()?).write_all(text.as_bytes())
}

#[cfg(not(unix))]
fn print(text: &str) -> io::Result<()> {
    let mut out = io::stdout().lock();
    out.write_all(text.as_bytes()).and_then(|()| out.flush())
}
