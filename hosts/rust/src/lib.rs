//! A small adviser's program, which shows how to call the library.

pub mod sample;
pub mod worksheet;
