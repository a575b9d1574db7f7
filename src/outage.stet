// The list of cars that are out of service, as in `B,D`.
import ./building { Building, Floor }
import ./wording { car_letter }

pub table BadList | message: Str {
  not_letters     | "expected capital letters joined by commas, as in `B,D`"
  repeated_car    | "a car is listed twice"
  no_such_car     | "the building has no such car"
}

// Returns the building with the listed cars out of service, or fails with a BadList.
pub fn take_out(building: Building, list: Str) -> Building {
  var cars = copy building.cars
  for word in list.split(',') {
    [letter] = word.bytes else fail BadList.not_letters
    if letter is not 'A'..='Z' { fail BadList.not_letters }
    edit car = cars.get(Int(letter) - Int('A')) else fail BadList.no_such_car
    if not car.is_in_service { fail BadList.repeated_car }
    car.is_in_service = false
  }

  Building { ..building, cars }
}

// The cars that are out, in order.
pub fn letters(building: Building) -> List<Text> {
  var out = List<Text>()
  for index, car in building.cars {
    if not car.is_in_service { out.push(car_letter(index)) }
  }

  out
}

// Some car could take a passenger between these floors, but every such car is out.
pub spec fn is_lost_trip(building: Building, from: Floor, to: Floor) -> Bool {
  from != to
    and any car in building.cars { car.floors.has(from) and car.floors.has(to) }
    and every car in building.cars {
      if car.floors.has(from) and car.floors.has(to) { not car.is_in_service }
    }
}
