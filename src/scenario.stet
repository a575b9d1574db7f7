import ./building { Site }
import ./old_simulator { Fault }
import ./passenger { Passenger, is_runnable }

// All that it takes to repeat a comparison.
pub data Scenario { site: Site, fault: Fault?, passengers: List<Passenger> }
  where is_runnable(site.building(), passengers)
