// The list of cars that are out of service, as in `B,D`, and what the building loses by them.
import ./building { Building, Floor, floors_up_to }
import ./passenger { Trip }
import ./wording { car_letter, floor_ranges }

pub table BadList | message: Str {
  not_letters     | "expected capital letters joined by commas, as in `B,D`"
  repeated_car    | "a car is listed twice"
  no_such_car     | "the building has no such car"
}

// Returns the building with the listed cars out of service, or fails with a BadList.
pub fn take_out(building: Building, list: Str) -> Building {
  var cars = copy building.cars
  for word in list.split(',') {
    [letter] = word.bytes else fail BadList.not_letters
    if letter is not 'A'..='Z' { fail BadList.not_letters }
    edit car = cars.get(Int(letter) - Int('A')) else fail BadList.no_such_car
    if not car.is_in_service { fail BadList.repeated_car }
    car.is_in_service = false
  }

  Building { ..building, cars }
}

// The cars that are out, in order.
pub fn letters(building: Building) -> List<Text> {
  var out = List<Text>()
  for index, car in building.cars {
    if not car.is_in_service { out.push(car_letter(index)) }
  }

  out
}

// Says how many trips, and which floors, have lost all of their cars. Returns none if no trip has.
pub fn warning(building: Building) -> Text? {
  claim match result {
    some(text) => text.starts_with("Warning: ")
    none => every trip: Trip { not is_lost_trip(building, trip) }
  }

  trips = served_trips(building)
  lost = trips.count(trip => not trip.can_be_made_in(building))
  if lost == 0 { return none }

  var text = "Warning: {lost.with_commas()} of {trips.size.with_commas()} trips have no car in "
    + "service, so nobody makes them and the waits aren't comparable."
  floors = lost_floors(building)
  if not floors.is_empty() {
    text.add("\nFloors with no car in service: {floor_ranges(floors)}")
  }

  text
}

fn served_trips(building: Building) -> List<Trip> {
  claim every trip: Trip {
    if is_lost_trip(building, trip) { result.has(trip) }
  }

  var trips = List<Trip>()
  for from in 0..building.top_floor + 1 {
    for to in 0..building.top_floor + 1 {
      invariant every trip: Trip {
        if is_lost_trip(building, trip) and (trip.from, trip.to) < (from, to) { trips.has(trip) }
      }

      if from == to { continue }
      trip = Trip { from, to }
      if trip.is_served_in(building) { trips.push(trip) }
    }
  }

  trips
}

fn lost_floors(building: Building) -> List<Floor> {
  floors_up_to(building.top_floor).filter(floor => {
    building.cars.any(car => car.serves(floor))
      and not building.cars.any(car => car.is_in_service and car.serves(floor))
  })
}

// Some car stops at both of its floors, but every such car is out.
pub spec fn is_lost_trip(building: Building, trip: Trip) -> Bool {
  Trip { from, to } = trip
  any car in building.cars { car.floors.has(from) and car.floors.has(to) }
    and every car in building.cars {
      if car.floors.has(from) and car.floors.has(to) { not car.is_in_service }
    }
}
