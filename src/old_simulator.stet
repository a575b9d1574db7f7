// The team's older simulator, in Rust, with its own dispatcher.
import glue
import ./building { Building, longest_journey }
import ./event { Event }
import ./motion { Hazard }
import ./motion_model { Motion }
import ./passenger { Passenger, is_runnable }

// The bugs that can be switched on in the old dispatcher.
pub table Fault | summary: Str {
  last_tie      | "an exact tie goes to the last car"
  load_blind    | "a tie on cost ignores the cars' loads"
  overfill      | "a full car is thought to have one more seat"
  beeline       | "a busy car is priced as if it could turn round at once"
  short_mask    | "stops above floor 15 are forgotten"
  deaf_top      | "a call from the top floor is never answered"
  zone_blind    | "a car is thought to serve any destination"
}

// The name as it's written on the command line and in a case file.
pub fn Fault.spelling(self) -> Text { @name.replace("_", "-") }

// Where one of the old simulator's cars is after a tick, and whether anybody got off it.
pub data Step { tick: Size, car: Size, height: Int, speed: Int, delivered: Bool = false }

// Call it through `run`, which checks its cars.
pub port OldSimulator {
  // Returns the log of the whole run. It ends early if a fault leaves a call held for good.
  // `watch` is shown each car after each tick, in order. A call for each step would be too slow, so
  // they come in batches.
  run(
    building: Building,
    passengers: [Passenger],
    fault: Fault?,
    watch: fn([Step]) fails glue.Stopped,
  ) readonly -> List<Event>
    require is_runnable(building, passengers)
}

pub data UnsafeStep { tick: Size, car: Size, hazard: Hazard }

// Nobody has got off any car for longer than a journey can take.
pub data Stalled { tick: Size }

// Returns the old simulator's log, or stops it if its cars take an unsafe step or stall.
pub fn run(building: Building, passengers: [Passenger], fault: Fault?) -> List<Event> {
  require is_runnable(building, passengers)
  claim before OldSimulator.run(given_building, given_passengers, given_fault) {
    given_building == building and given_passengers == passengers and given_fault == fault
  }

  claim OldSimulator.run called
  claim if succeeds { check_steps never failed and check_progress never failed }
  claim if succeeds {
    result.all(event => event.fits(building.cars.size, passengers.size))
  }

  var cars = starting_motions(building), since_delivery = 0
  log = OldSimulator.run(building, passengers, fault, steps => {
    check_steps(building, edit cars, steps)
    check_progress(building, edit since_delivery, steps)
  })

  if not log.all(event => event.fits(building.cars.size, passengers.size)) {
    panic("the old simulator only logs passengers and cars that exist")
  }

  log
}

fn starting_motions(building: Building) -> List<Motion> {
  building.cars.map(car => motion.standing_at(building, car.start))
}

// `cars` has each car's last step, so that the next one can be judged against it.
fn check_steps(building: Building, edit cars: [Motion], steps: [Step]) {
  claim if succeeds {
    every step in steps {
      0 <= step.height <= building.top_floor * building.floor_height
        and -building.max_speed <= step.speed <= building.max_speed
    }
  }

  claim if succeeds {
    every at, step in steps {
      before = last_motion((old cars).get(step.car) else Motion {}, steps[..at], step.car)
      motion.is_safe_step(building, before, Motion { height: step.height, speed: step.speed })
    }
  }

  claim if succeeds {
    every car, start in old cars { cars[car] == last_motion(start, steps, car) }
  }

  for Step { tick, car, height, speed, .. } in steps {
    after = Motion { height, speed }
    motion.check_step(building, cars[car], after) catch hazard {
      fail UnsafeStep { tick, car, hazard }
    }

    cars[car] = after
  }
}

spec fn last_motion(start: Motion, steps: [Step], car: Int) -> Motion {
  last = steps.last() else return start
  if last.car == car { return Motion { height: last.height, speed: last.speed } }
  last_motion(start, steps[..steps.size - 1], car)
}

// The old simulator skips the time in which its cars are all empty, so at every step somebody is on
// their way. Steps are counted, and not ticks, so it doesn't matter what its clock does.
fn check_progress(building: Building, edit since_delivery: Int, steps: [Step]) {
  // Steps that deliver nobody add up from batch to batch, and only so many are allowed.
  claim if succeeds and not steps.is_empty() and steps.all(step => not step.delivered) {
    since_delivery == old since_delivery + steps.size
      and since_delivery <= building.cars.size * longest_journey(building)
  }

  limit = building.cars.size * longest_journey(building)
  for step in steps {
    since_delivery = if step.delivered { 0 } else { since_delivery + 1 }
    if since_delivery > limit { fail Stalled { tick: step.tick } }
  }
}
