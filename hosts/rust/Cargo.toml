[package]
name = "shipping_case"
version = "0.1.0"
edition = "2021"

[dependencies]
stet_carton = { path = "../../dist/rust" }
