#!/bin/sh
# Builds the library as a crate, and runs the Rust caller and its tests.
set -eu

stet build --lib rust recordcheck.stet -o dist/rust
cargo test --offline --quiet --manifest-path hosts/rust/Cargo.toml
cargo run --offline --quiet --manifest-path hosts/rust/Cargo.toml
