#!/bin/sh
# Releases the library for Rust, as README.md says to, and runs the Rust caller's tests on that. A
# plain build would skip the release's own checks. It runs in the package's folder.
set -eu

stet release --no-tests --lib rust sagaphrases.stet -o dist/rust
cargo test --offline --quiet --release --manifest-path hosts/rust/Cargo.toml
