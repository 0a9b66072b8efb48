[package]
name = "workbench"
version = "0.1.0"
edition = "2021"

[dependencies]
stet_rnafold = { path = "../../dist/rust" }
