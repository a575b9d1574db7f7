[package]
name = "glue"
edition = "2024"

# This lets cargo and your editor find the glue. stet builds each module's file, whichever is named here.
[lib]
path = "src/motion_model.rs"

[workspace]
exclude = ["legacy"]

# files: legacy/Cargo.toml legacy/src
[dependencies]
legacy = { path = "legacy" }

[[example]]
name = "src_old_simulator"
path = "src/old_simulator.rs"
crate-type = ["lib"]
