// The team's older simulator, in Rust, with its own dispatcher.
import ./building { Building }
import ./event { Event }
import ./passenger { Passenger, is_runnable }

pub port OldSimulator {
  // Returns the log of the whole run.
  run(building: Building, passengers: [Passenger]) readonly -> List<Event>
    require is_runnable(building, passengers)
    guarded claim result.all(event => event.fits(building.cars, passengers.size))
}
