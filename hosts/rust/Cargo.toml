[package]
name = "transfer"
version = "0.1.0"
edition = "2021"

[dependencies]
stet_steadytape = { path = "../../dist/rust" }
