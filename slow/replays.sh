#!/bin/sh
set -e

# Replays the pushes of many more random cartons in slow motion than test/hosts.sh has time for.
stet build --lib rust carton.stet -o dist/rust
REPLAY_SEEDS=8000 cargo test --release --offline --quiet --manifest-path hosts/rust/Cargo.toml \
  --test rules replays:: -- --nocapture
