//! A small adviser's program, which shows how to call the library.

pub mod amount;
pub mod sample;
pub mod worksheet;
