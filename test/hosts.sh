#!/bin/sh
set -e

# Builds the library for Rust, and runs the caller's tests.
stet build --lib rust carton.stet -o dist/rust
cargo test --release --offline --quiet --manifest-path hosts/rust/Cargo.toml
