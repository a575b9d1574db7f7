import ./building { Building, CarPlan, Floor, ticks_per_second }

pub type Direction = up | down

pub fn Direction.opposite(self) -> Direction {
  if self is :up { :down } else { :up }
}

pub data Trip { from: Floor, to: Floor } where from != to

pub fn Trip.direction(self) -> Direction {
  claim (result is :down) == (@to < @from)

  if @from < @to { :up } else { :down }
}

pub fn Trip.fits(self, building: Building) -> Bool {
  claim result == (@from <= building.top_floor and @to <= building.top_floor)

  max(@from, @to) <= building.top_floor
}

// Whether the car stops at both floors, in service or not. Nobody changes cars, so one car has to
// serve the whole trip.
pub fn Trip.is_served_by(self, car: CarPlan) -> Bool { car.serves(@from) and car.serves(@to) }

pub fn Trip.is_served_in(self, building: Building) -> Bool {
  building.cars.any(car => @is_served_by(car))
}

// A trip can only be made by a car that serves it and is in service.
pub fn Trip.can_be_made_by(self, car: CarPlan) -> Bool { car.is_in_service and @is_served_by(car) }

pub fn Trip.can_be_made_in(self, building: Building) -> Bool {
  claim result == any car in building.cars {
    car.is_in_service and car.floors.has(@from) and car.floors.has(@to)
  }

  building.cars.any(car => @can_be_made_by(car))
}

pub data Passenger { second: Size, trip: Trip }

pub fn Passenger.call_tick(self) -> Int {
  claim result == 10 * @second  // The old simulator's tick is a tenth of a second.

  @second * ticks_per_second
}

// Each passenger has a car in service that serves both of their floors.
pub spec fn can_all_travel(building: Building, passengers: [Passenger]) -> Bool {
  every passenger in passengers { passenger.trip.can_be_made_in(building) }
}

// Whether a simulator can run these passengers: they're in order of time, and all can travel.
pub fn is_runnable(building: Building, passengers: [Passenger]) -> Bool {
  passengers.all(passenger => passenger.trip.can_be_made_in(building))
    and passengers.map(passenger => passenger.second).is_sorted()
}
