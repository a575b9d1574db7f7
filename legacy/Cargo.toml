[package]
name = "legacy"
version = "1.0.0"
edition = "2021"
description = "The team's older elevator simulator"
