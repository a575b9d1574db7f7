// The buildings. As in the old simulator, lengths are in millimeters and time is in ticks.

pub const ticks_per_second = 10

// The old dispatcher has a bit for each floor in a 64-bit word. The lobby is floor 0.
pub type Floor = Int where 0 <= it < 64

pub fn floors_up_to(top: Floor) -> List<Floor> { List<Floor>.filled_by(top + 1, floor => floor) }

type Positive = Int where 1 <= it <= 10_000

// What a building says about one of its cars.
pub data CarPlan {
  seats: Positive,
  start: Floor,
  floors: List<Floor>,  // those that it serves, from the lowest up
  is_in_service: Bool = true,
}
  where floors.size >= 2
    and floors.has(start)
    and every i in 1..floors.size { floors[i - 1] < floors[i] }

// Whether the car stops at this floor. Taking it out of service doesn't change what it serves.
pub fn CarPlan.serves(self, floor: Floor) -> Bool { @floors.has(floor) }

pub const max_cars = 26  // Cars are named by letter.

pub data Building {
  name: Text,
  top_floor: Floor,
  cars: List<CarPlan>,
  floor_height: Positive,
  max_speed: Positive,     // per tick, so 250 is 2.5 m/s
  acceleration: Positive,  // the most that the speed changes in a tick, so 10 is 1 m/s²
  door_ticks: Positive,    // how long the doors stay open after the last person steps through
  rush: Positive,          // how many people call each minute in a rush hour
}
  where top_floor >= 1
    and 1 <= cars.size <= max_cars
    and cars.any(car => car.floors.has(0))
    and cars.all(car => car.floors.all(floor => floor <= top_floor))

// A described building may not take a built-in one's name.
pub fn Building.is_built_in(self) -> Bool { Site.from_name(@name) is not none }

pub fn Building.has_car_in_service(self) -> Bool { @cars.any(car => car.is_in_service) }

pub fn Building.height_of(self, floor: Floor) -> Int { floor * @floor_height }

// The most ticks from sending a car until its passenger gets off. At worst the car goes up and down
// the whole shaft to fetch them, and along it once more to deliver them. It stops at every floor,
// and there its doors are held open once for people getting off, and again for each seat
// of the largest car.
pub fn longest_journey(building: Building) -> Int {
  claim result > 0

  flight = building.floor_height.ceil_div(building.max_speed)
    + 2 * building.max_speed.ceil_div(building.acceleration)
  var seats = 1
  for car in building.cars { seats = max(seats, car.seats) }
  stop = (seats + 1) * (building.door_ticks + 1)
  3 * (building.top_floor + 1) * (flight + stop)
}

// The built-in buildings. Each one's rush is a little less than its cars can carry, so they often
// fill, but the queue doesn't grow without end.
pub table Site | top_floor: Floor | cars: Positive | capacity: Positive | floor_height: Positive
    | max_speed: Positive | acceleration: Positive | door_ticks: Positive | rush: Positive {
  flats    | 5  | 2 | 4  | 2800 | 100 | 6  | 40 | 8
  hospital | 7  | 3 | 2  | 4000 | 160 | 5  | 80 | 5
  office   | 11 | 4 | 8  | 3500 | 250 | 10 | 30 | 24
  tower    | 29 | 6 | 12 | 3800 | 600 | 12 | 30 | 34
}

pub fn Site.building(self) -> Building {
  // The simulators get the building that the story and the case file speak of.
  claim result.name == @name and result.rush == @rush
  claim result.top_floor == @top_floor and result.cars.size == @cars
  claim every car in result.cars {
    car.seats == @capacity and car.start == 0 and car.is_in_service
  }

  claim every car in result.cars {
    every floor in 0..=@top_floor { car.floors.has(floor) }
  }

  claim result.floor_height == @floor_height and result.door_ticks == @door_ticks
  claim result.max_speed == @max_speed and result.acceleration == @acceleration

  floors = floors_up_to(@top_floor)
  Building {
    name: @name,
    top_floor: @top_floor,
    cars: List.filled(@cars, CarPlan { seats: @capacity, start: 0, floors }),
    floor_height: @floor_height,
    max_speed: @max_speed,
    acceleration: @acceleration,
    door_ticks: @door_ticks,
    rush: @rush,
  }
}
