//! What the caller does if its output can't take the worksheet.

use std::fs::File;
use std::io::{self, Write};
use std::os::fd::OwnedFd;
use std::os::unix::net::UnixDatagram;
use std::process::{Command, Output, Stdio};

fn closed_pipe() -> Stdio {
    let (reader, mut writer) = io::pipe().unwrap();
    drop(reader);
    // A program that another test is starting may hold a copy of the reader for a moment.
    while writer.write_all(b".").is_ok() {}
    writer.into()
}

fn adviser_writing_to(out: Stdio, errors: Stdio, arguments: &[&str]) -> Output {
    let mut command = Command::new(env!("CARGO_BIN_EXE_adviser"));
    command.args(arguments).stdout(out).stderr(errors).output().unwrap()
}

#[test]
fn a_closed_pipe_is_reported_in_one_line() {
    let output = adviser_writing_to(closed_pipe(), Stdio::piped(), &[]);
    assert_eq!(output.status.code(), Some(1));
    assert_eq!(
        String::from_utf8(output.stderr).unwrap(),
        "adviser: can't write the worksheet: Broken pipe (os error 32)\n"
    );
}

fn read_only_file() -> Stdio {
    File::open(concat!(env!("CARGO_MANIFEST_DIR"), "/tests/sample.txt")).unwrap().into()
}

#[test]
fn an_output_that_is_open_only_for_reading_is_reported_in_one_line() {
    let output = adviser_writing_to(read_only_file(), Stdio::piped(), &[]);
    assert_eq!(output.status.code(), Some(1));
    assert_eq!(
        String::from_utf8(output.stderr).unwrap(),
        "adviser: can't write the worksheet: Bad file descriptor (os error 9)\n"
    );
}

#[test]
fn the_caller_succeeds_just_when_its_output_takes_the_worksheet() {
    let outputs: &[(&str, fn() -> Stdio)] = &[
        ("works", Stdio::piped),
        ("discarded", Stdio::null),
        ("closed pipe", closed_pipe),
        ("read-only file", read_only_file),
        ("read-only device", || File::open("/dev/null").unwrap().into()),
        ("folder", || File::open(".").unwrap().into()),
        ("reading end of a pipe", || io::pipe().unwrap().0.into()),
        ("unconnected socket", || OwnedFd::from(UnixDatagram::unbound().unwrap()).into()),
        #[cfg(target_os = "linux")]
        ("full disk", || File::options().write(true).open("/dev/full").unwrap().into()),
    ];

    for &(out_name, out) in outputs {
        for &(errors_name, errors) in outputs {
            for (arguments, is_valid) in
                [(&[][..], true), (&["41000"], true), (&["lots"], false), (&["-1"], false)]
            {
                let case = format!("{arguments:?}, output: {out_name}, errors: {errors_name}");
                let succeeds = is_valid && matches!(out_name, "works" | "discarded");
                let output = adviser_writing_to(out(), errors(), arguments);
                assert_eq!(output.status.code(), Some(if succeeds { 0 } else { 1 }), "{case}");

                let has_reason = !succeeds && errors_name == "works";
                let lines = String::from_utf8(output.stderr).unwrap().lines().count();
                assert_eq!(lines, usize::from(has_reason), "{case}");
            }
        }
    }
}
