[package]
name = "adviser"
version = "0.1.0"
edition = "2021"

[dependencies]
stet_estate = { path = "../../dist/rust" }
