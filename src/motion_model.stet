// The old simulator's motion model, in Rust. Call it through motion.stet, which checks its answers.

// All that the model needs of a building. It's copied to the Rust at every step, so keep it small.
pub data Drive { max_speed: Int, acceleration: Int }

pub data Motion {
  height: Int = 0,
  speed: Int = 0,            // how far the car rose in the last tick, so it's negative going down
  must_brake: Bool = false,  // it's time either to brake for the target or to choose a further one
}

pub port MotionModel {
  // Moves a car toward the target height for one tick.
  step(drive: Drive, motion: Motion, target: Int) readonly -> Motion
}
