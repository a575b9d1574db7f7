//! The motion model: a car speeds up at a constant rate, cruises, and brakes as late as it can.

#[derive(Clone, Copy, Debug)]
pub struct Drive {
    /// Millimeters per tick.
    pub max_speed: i64,
    /// The most that the speed changes in a tick.
    pub acceleration: i64,
}

#[derive(Clone, Copy, Debug, Default, PartialEq)]
pub struct Motion {
    /// Millimeters above the lowest floor.
    pub height: i64,
    /// How far the car rose in the last tick. It's negative on the way down.
    pub speed: i64,
    /// The car can't go on at full power and still stop at its target. This is the moment to move
    /// the target on, if the car isn't wanted there.
    pub must_brake: bool,
}

impl Drive {
    /// Moves a car for one tick. While the car is moving, its target may only move further ahead.
    pub fn step(&self, motion: Motion, target: i64) -> Motion {
        let gap = target - motion.height;
        let sign = if motion.speed != 0 { motion.speed.signum() } else { gap.signum() };
        let room = gap * sign;

        let slowest = (motion.speed.abs() - self.acceleration).max(0);
        let speed = (slowest..=self.full_power(motion.speed.abs()))
            .rev()
            .find(|&speed| self.stopping_distance(speed) <= room)
            .unwrap_or(slowest);

        Motion {
            height: motion.height + speed * sign,
            speed: speed * sign,
            must_brake: self.stopping_distance(self.full_power(speed)) > room - speed,
        }
    }

    fn full_power(&self, speed: i64) -> i64 {
        (speed + self.acceleration).min(self.max_speed)
    }

    /// The distance covered by one tick at `speed`, followed by the hardest braking.
    fn stopping_distance(&self, speed: i64) -> i64 {
        let braking_ticks = speed / self.acceleration;
        (braking_ticks + 1) * speed - self.acceleration * braking_ticks * (braking_ticks + 1) / 2
    }
}

#[cfg(test)]
mod tests {
    use super::*;

    const DRIVE: Drive = Drive { max_speed: 250, acceleration: 10 };

    fn flight(from: i64, to: i64) -> Vec<Motion> {
        let mut path = vec![Motion { height: from, ..Motion::default() }];
        loop {
            let next = DRIVE.step(path[path.len() - 1], to);
            path.push(next);
            if next.speed == 0 {
                return path;
            }
        }
    }

    #[test]
    fn a_flight_is_smooth_and_ends_level() {
        for to in (0..40_000).step_by(37) {
            let path = flight(20_000, to);
            assert_eq!(path[path.len() - 1].height, to);
            for pair in path.windows(2) {
                assert!(pair[1].speed.abs() <= DRIVE.max_speed);
                assert!((pair[1].speed - pair[0].speed).abs() <= DRIVE.acceleration);
                assert_eq!(pair[1].height - pair[0].height, pair[1].speed);
            }
        }
    }

    #[test]
    fn a_long_flight_takes_the_textbook_time() {
        // 35 m at 2.5 m/s is 14 s, and speeding up and braking at 1 m/s² add 2.5 s.
        assert_eq!(flight(0, 35_000).len() - 1, 165);
    }

    #[test]
    fn the_warning_comes_one_tick_before_the_car_slows() {
        let path = flight(0, 35_000);
        let warned = path.iter().position(|motion| motion.must_brake).unwrap();
        assert_eq!(path[warned].speed, DRIVE.max_speed);
        assert!(path[warned + 1].speed < DRIVE.max_speed);
    }
}
