#!/bin/sh
set -e

# Checks the moments of all the random cartons, of which test/hosts.sh takes one in twenty.
stet build --lib rust carton.stet -o dist/rust
MOMENT_STRIDE=1 cargo test --release --offline --quiet --manifest-path hosts/rust/Cargo.toml \
  --test rules moments:: -- --nocapture
