// The team's older simulator, in Rust, with its own dispatcher.
import ./building { Building }
import ./event { Event }
import ./passenger { Passenger, is_runnable }

// The bugs that can be switched on in the old dispatcher.
pub table Fault | summary: Str {
  last_tie      | "an exact tie goes to the last car"
  load_blind    | "a tie on cost ignores the cars' loads"
  overfill      | "a full car is thought to have one more seat"
  beeline       | "a busy car is priced as if it could turn round at once"
  short_mask    | "stops above floor 15 are forgotten"
  deaf_top      | "a call from the top floor is never answered"
}

// The name as it's written on the command line and in a case file.
pub fn Fault.spelling(self) -> Text { @name.replace("_", "-") }

pub port OldSimulator {
  // Returns the log of the whole run. It ends early if a fault leaves a call held for good.
  run(building: Building, passengers: [Passenger], fault: Fault?) readonly -> List<Event>
    require is_runnable(building, passengers)
    guarded claim result.all(event => event.fits(building.cars, passengers.size))
}
