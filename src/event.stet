// The log of a run. Passengers and cars are given by their positions in their lists.
import ./dispatch { Answer, Status }
import ./passenger { Passenger }

pub data Event { tick: Size, passenger: Size, what: What }

pub type What =
  | decided(cars: List<Status>, answer: Answer)
  | boarded(car: Size)
  | arrived(car: Size)

// Whether the event names only passengers and cars that exist.
pub fn Event.fits(self, car_count: Int, passenger_count: Int) -> Bool {
  @passenger < passenger_count and match @what {
    :decided(cars, answer) => cars.size == car_count
      and answer.costs.size == car_count
      and (answer.car is none or answer.car is some(car) and car < car_count)
    :boarded(car) | :arrived(car) => car < car_count
  }
}

// How many ticks each passenger waited for a car, or none if they never boarded one.
pub fn waits(log: [Event], passengers: [Passenger]) -> List<Int?> {
  var ticks = List<Int?>.filled(passengers.size, none)
  for event in log {
    if event.what is :boarded(_) {
      ticks[event.passenger] = event.tick - passengers[event.passenger].call_tick()
    }
  }

  ticks
}
