[package]
name = "read-aloud"
version = "0.1.0"
edition = "2021"

[dependencies]
stet_feeder = { path = "../../dist/rust" }
