#!/bin/sh
# Runs the old Rust simulator's own tests.
set -e
cargo test --quiet --offline --locked --target-dir "$PWD/target" \
  --manifest-path "$(dirname "$0")/../legacy/Cargo.toml"
