[package]
name = "importer"
version = "0.1.0"
edition = "2021"

[dependencies]
stet_recordcheck = { path = "../../dist/rust" }
