import ./building { Building, Floor, ticks_per_second }

pub type Direction = up | down

pub fn Direction.opposite(self) -> Direction {
  if self is :up { :down } else { :up }
}

pub data Trip { from: Floor, to: Floor } where from != to

pub fn Trip.direction(self) -> Direction {
  claim (result is :down) == (@to < @from)

  if @from < @to { :up } else { :down }
}

pub fn Trip.fits(self, building: Building) -> Bool {
  claim result == (@from <= building.top_floor and @to <= building.top_floor)

  max(@from, @to) <= building.top_floor
}

pub data Passenger { second: Size, trip: Trip }

pub fn Passenger.call_tick(self) -> Int {
  claim result == 10 * @second  // The old simulator's tick is a tenth of a second.

  @second * ticks_per_second
}

// Whether a simulator can run these passengers: they're in order of time, and on real floors.
pub fn is_runnable(building: Building, passengers: [Passenger]) -> Bool {
  passengers.all(passenger => passenger.trip.fits(building))
    and passengers.map(passenger => passenger.second).is_sorted()
}
