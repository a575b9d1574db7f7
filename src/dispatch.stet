// The new dispatcher. README.md gives the policy.
import ./building { Floor }
import ./passenger { Direction, Trip }

// What a dispatcher is told about a car.
pub data Status {
  floor: Floor,  // the floor that it stands at, or the next one that it can stop at
  heading: Direction,
  load: Size,          // its riders, and the people that it has been sent for
  stops: List<Floor>,  // where they get on or off, from the lowest up, with no repeats
}

pub data Answer {
  costs: List<Int?>,  // for each car, or none if it can't take the call
  car: Size?,         // none holds the call
}

pub fn assign(cars: [Status], capacity: Int, trip: Trip) -> Answer {
  // A call is held only when every car is full, and a full car is never sent.
  claim (result.car is none) == cars.all(car => car.load >= capacity)
  claim if result.car is some(sent) { sent < cars.size and cars[sent].load < capacity }
  claim if result.car is some(sent) { is_best(cars, capacity, trip, sent) }

  var best: Size? = none
  for index, car in cars {
    invariant if best is some(sent) {
      sent < index and cars[sent].load < capacity and is_best(cars[..index], capacity, trip, sent)
    } else {
      cars[..index].all(other => other.load >= capacity)
    }

    if car.load >= capacity { continue }
    if best is some(rival) and rank(cars[rival], trip) <= rank(car, trip) { continue }
    best = index
  }

  costs: List<Int?> = cars.map(car => if car.load < capacity { cost(car, trip) } else { none })
  Answer { costs, car: best }
}

// The cheapest car with room wins. A tie goes to the lighter load, and then to the first car.
spec fn is_best(cars: [Status], capacity: Int, trip: Trip, sent: Int) -> Bool {
  0 <= sent < cars.size and every index, other in cars {
    if other.load < capacity {
      (cost(cars[sent], trip), cars[sent].load, sent) <= (cost(other, trip), other.load, index)
    }
  }
}

fn rank(car: Status, trip: Trip) -> (Int, Int) { (cost(car, trip), car.load) }

const floor_cost = 2
const booked_stop_cost = 5
const new_stop_cost = 10

fn cost(car: Status, trip: Trip) -> Int {
  new_stops = [trip.from, trip.to].count(floor => not car.stops.has(floor))
  floor_cost * floors_away(car, trip)
    + booked_stop_cost * car.stops.size
    + new_stop_cost * new_stops
}

// How many floors the car travels until it's at the caller's floor, going their way.
fn floors_away(car: Status, trip: Trip) -> Int {
  if car.load == 0 { return (car.floor - trip.from).abs() }

  highest = max(car.stops.max() else car.floor, max(car.floor, trip.from))
  lowest = min(car.stops.min() else car.floor, min(car.floor, trip.from))
  (first_turn, second_turn) = if car.heading is :up { (highest, lowest) } else { (lowest, highest) }
  has_passed = if car.heading is :up { car.floor > trip.from } else { car.floor < trip.from }

  if car.heading != trip.direction() {
    (car.floor - first_turn).abs() + (first_turn - trip.from).abs()
  } else if has_passed {
    (car.floor - first_turn).abs() + (highest - lowest) + (second_turn - trip.from).abs()
  } else {
    (car.floor - trip.from).abs()
  }
}
