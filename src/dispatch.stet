// The new dispatcher. README.md gives the policy.
part proofs/dispatch

import ./building { CarPlan, Floor }
import ./passenger { Direction, Trip }

// What a dispatcher is told about a car.
pub data Status {
  floor: Floor,  // the floor that it stands at, or the next one that it can stop at
  heading: Direction,
  load: Size,          // its riders, and the people that it has been sent for
  stops: List<Floor>,  // where they get on or off, from the lowest up, with no repeats
}

pub data Answer {
  costs: List<Int?>,  // for each car, or none if it can't take the call
  car: Size?,         // none holds the call
}

pub fn assign(cars: [Status], plans: [CarPlan], trip: Trip) -> Answer {
  require cars.size == plans.size

  // A call is held only when every car that can make its trip is full.
  claim (result.car is none)
    == every index, car in cars { not is_eligible(car, plans[index], trip) }
  claim if result.car is some(sent) { is_best(cars, plans, trip, sent) }

  // A car is never sent if it's out of service or full, or to a floor that it doesn't serve.
  claim if result.car is some(sent) {
    sent < cars.size
      and plans[sent].is_in_service
      and cars[sent].load < plans[sent].seats
      and plans[sent].floors.has(trip.from)
      and plans[sent].floors.has(trip.to)
  }

  // Each car that could be sent is given the policy's price, which is what a story shows.
  claim result.costs.size == cars.size and every index, car in cars {
    match result.costs[index] {
      some(points) => is_eligible(car, plans[index], trip) and points == price(car, trip)
      none => not is_eligible(car, plans[index], trip)
    }
  }

  var best: Size? = none
  for index, car in cars {
    if not can_take(car, plans[index], trip) { continue }
    if best is some(rival) and rank(cars[rival], trip) <= rank(car, trip) { continue }
    best = index
  }

  costs: List<Int?> = List.filled_by(cars.size, index => {
    if can_take(cars[index], plans[index], trip) { cost(cars[index], trip) } else { none }
  })

  Answer { costs, car: best }
}

fn can_take(car: Status, plan: CarPlan, trip: Trip) -> Bool {
  car.load < plan.seats and trip.can_be_made_by(plan)
}

// The car is in service, serves both floors and has a seat. This is kept apart from `can_take`, to
// judge it.
spec fn is_eligible(car: Status, plan: CarPlan, trip: Trip) -> Bool {
  plan.is_in_service
    and plan.floors.has(trip.from)
    and plan.floors.has(trip.to)
    and car.load < plan.seats
}

// The cheapest eligible car wins. A tie goes to the lighter load, and then to the first car.
spec fn is_best(cars: [Status], plans: [CarPlan], trip: Trip, sent: Int) -> Bool {
  0 <= sent < cars.size and cars.size == plans.size and every index, other in cars {
    if is_eligible(other, plans[index], trip) {
      (price(cars[sent], trip), cars[sent].load, sent) <= (price(other, trip), other.load, index)
    }
  }
}

// The policy in README.md's own numbers. It shares nothing with `cost`, so that it can judge it.
spec fn price(car: Status, trip: Trip) -> Int {
  floors = if car.load == 0 {
    (car.floor - trip.from).abs()
  } else {
    floors_swept(car.stops, trip, car.floor, car.heading)
  }

  boarding = if car.stops.has(trip.from) { 0 } else { 10 }
  leaving = if car.stops.has(trip.to) { 0 } else { 10 }
  2 * floors + 5 * car.stops.size + boarding + leaving
}

// Follows a busy car one floor at a time, until it's at the caller's floor and going their way. It
// turns only when neither a stop nor the caller is further on.
spec fn floors_swept(stops: [Floor], trip: Trip, floor: Int, heading: Direction) -> Int {
  decreases (
    turns_left(trip, floor, heading),
    max(if heading is :up { 64 - floor } else { floor }, 0),
  )

  if floor == trip.from and heading == trip.direction() { return 0 }
  if is_beyond(trip.from, floor, heading) or any stop in stops { is_beyond(stop, floor, heading) } {
    1 + floors_swept(stops, trip, if heading is :up { floor + 1 } else { floor - 1 }, heading)
  } else {
    floors_swept(stops, trip, floor, if heading is :up { :down } else { :up })
  }
}

spec fn is_beyond(other: Int, floor: Int, heading: Direction) -> Bool {
  if heading is :up { other > floor } else { other < floor }
}

spec fn turns_left(trip: Trip, floor: Int, heading: Direction) -> Int {
  if heading != trip.direction() { 1 } else if is_beyond(floor, trip.from, heading) { 2 } else { 0 }
}

fn rank(car: Status, trip: Trip) -> (Int, Int) { (cost(car, trip), car.load) }

const floor_cost = 2
const booked_stop_cost = 5
const new_stop_cost = 10

fn cost(car: Status, trip: Trip) -> Int {
  claim result == price(car, trip)

  new_stops = [trip.from, trip.to].count(floor => not car.stops.has(floor))
  floor_cost * floors_away(car, trip)
    + booked_stop_cost * car.stops.size
    + new_stop_cost * new_stops
}

// How many floors the car travels until it's at the caller's floor, going their way.
fn floors_away(car: Status, trip: Trip) -> Int {
  claim if car.load > 0 {
    result == floors_swept(car.stops, trip, car.floor, car.heading)
  }

  // No car is thought to be nearer than it is.
  claim result >= (car.floor - trip.from).abs()

  if car.load == 0 { return (car.floor - trip.from).abs() }

  highest = max(car.stops.max() else car.floor, max(car.floor, trip.from))
  lowest = min(car.stops.min() else car.floor, min(car.floor, trip.from))
  (first_turn, second_turn) = if car.heading is :up { (highest, lowest) } else { (lowest, highest) }
  has_passed = if car.heading is :up { car.floor > trip.from } else { car.floor < trip.from }
  proof sweep_in_legs(
    car.stops,
    trip,
    car.floor,
    car.heading,
    min(car.stops.min() else trip.from, trip.from),
    max(car.stops.max() else trip.from, trip.from),
  )

  if car.heading != trip.direction() {
    (car.floor - first_turn).abs() + (first_turn - trip.from).abs()
  } else if has_passed {
    (car.floor - first_turn).abs() + (highest - lowest) + (second_turn - trip.from).abs()
  } else {
    (car.floor - trip.from).abs()
  }
}
