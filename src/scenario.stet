import ./building { Building }
import ./old_simulator { Fault }
import ./passenger { Passenger, is_runnable }

// All that it takes to repeat a comparison.
pub data Scenario { building: Building, fault: Fault?, passengers: List<Passenger> }
  where is_runnable(building, passengers)
