// The old simulator's motion model, in Rust. Call it through motion.stet, which checks its answers.
import ./building { Building }

pub data Motion {
  height: Int = 0,
  speed: Int = 0,            // how far the car rose in the last tick, so it's negative going down
  must_brake: Bool = false,  // it's time either to brake for the target or to choose a further one
}

pub port MotionModel {
  // Moves a car toward the target height for one tick.
  step(building: Building, motion: Motion, target: Int) readonly -> Motion
}
