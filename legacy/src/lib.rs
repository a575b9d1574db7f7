//! The team's older elevator simulator.
//!
//! Lengths are in millimeters and time is in ticks of a tenth of a second. All arithmetic is on
//! integers, so a run repeats exactly.

pub mod dispatch;
pub mod motion;
pub mod simulator;
