// Moves cars by the Rust motion model, and checks every step that it takes.
import ./building { Building, Floor }
import ./motion_model { Drive, Motion, MotionModel }

pub table Hazard | message: Str {
  left_shaft     | "left its shaft"
  too_fast       | "broke the speed limit"
  jumped         | "moved by a distance that doesn't match its speed"
  too_sudden     | "changed speed faster than its drive can"
}

// Returns where a car is after one more tick on its way to a floor.
pub fn advance(building: Building, before: Motion, floor: Floor) -> Motion {
  // An unsafe step is never returned.
  claim if succeeds { is_safe_step(building, before, result) }

  drive = Drive { max_speed: building.max_speed, acceleration: building.acceleration }
  after = MotionModel.step(drive, before, building.height_of(floor))
  check_step(building, before, after)
  after
}

// Both simulators' cars are judged by this.
pub fn check_step(building: Building, before: Motion, after: Motion) {
  claim succeeds == is_safe_step(building, before, after)

  if not (0 <= after.height <= building.height_of(building.top_floor)) { fail Hazard.left_shaft }
  if not (-building.max_speed <= after.speed <= building.max_speed) { fail Hazard.too_fast }
  if after.height - after.speed != before.height { fail Hazard.jumped }
  if (after.speed - before.speed).abs() > building.acceleration { fail Hazard.too_sudden }
}

// The limit holds for the distance that the car really moved, and not only for the speed that the
// model reports.
pub spec fn is_safe_step(building: Building, before: Motion, after: Motion) -> Bool {
  0 <= after.height <= building.top_floor * building.floor_height
    and -building.max_speed <= after.height - before.height <= building.max_speed
    and after.speed == after.height - before.height
    and -building.acceleration <= after.speed - before.speed <= building.acceleration
}

pub fn standing_at(building: Building, floor: Floor) -> Motion {
  Motion { height: building.height_of(floor) }
}

pub fn is_standing_at(building: Building, motion: Motion, floor: Floor) -> Bool {
  motion.speed == 0 and motion.height == building.height_of(floor)
}
