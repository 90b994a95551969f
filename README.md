# Repeated phrases in the sagas
A library for Rust programs, which finds the longest phrases that recur across different sagas.
