//! The Rust side of motion_model.stet.

mod stet;
use legacy::motion;
use stet::{Drive, Motion};

pub fn step(drive: &Drive, before: &Motion, target: i64) -> Motion {
    let drive = motion::Drive { max_speed: drive.max_speed, acceleration: drive.acceleration };
    let &Motion { height, speed, must_brake } = before;
    let after = drive.step(motion::Motion { height, speed, must_brake }, target);
    Motion { height: after.height, speed: after.speed, must_brake: after.must_brake }
}
