[package]
name = "stock_phrases"
version = "0.1.0"
edition = "2021"

[dependencies]
stet_sagaphrases = { path = "../../dist/rust" }
