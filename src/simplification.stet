// Small edits that make a list of passengers easier to follow. Each lowers some times or floors, or
// turns a trip upward, so they can't go on forever. Each keeps the passengers in order.
import ./building { Building, Floor }
import ./passenger { Passenger, Trip, can_all_travel }

pub type Simplification =
  | all_earlier(first: Size, seconds: Size)  // this passenger and all the later ones
  | one_earlier(index: Size, seconds: Size)
  | close_up(floor: Floor)                // this floor and those above it go down by one
  | renumber(floor: Floor, lower: Floor)  // in every trip, which keeps a group together
  | turn_upward(index: Size)
  | origin(index: Size, lower: Floor)
  | destination(index: Size, lower: Floor)

// Lists the edits that are worth trying, with the boldest of each kind first.
pub fn list_for(passengers: [Passenger]) -> List<Simplification> {
  var edits = List<Simplification>()
  for index in 0..passengers.size {
    var seconds = gap_before(passengers, index)
    while seconds > 0 {
      edits.extend([:all_earlier(index, seconds), :one_earlier(index, seconds)])
      seconds /= 2
    }
  }

  highest = passengers.map(passenger => max(passenger.trip.from, passenger.trip.to)).max() else 0
  for floor in reverse 1..=highest { edits.push(:close_up(floor)) }
  for floor in 1..=highest {
    for lower in 0..floor { edits.push(:renumber(floor, lower)) }
  }

  for index, passenger in passengers {
    edits.push(:turn_upward(index))
    for lower in 0..passenger.trip.from { edits.push(:origin(index, lower)) }
    for lower in 0..passenger.trip.to { edits.push(:destination(index, lower)) }
  }

  edits
}

// Returns none if the edit would simplify nothing, as when an earlier one has gone further, or if
// it would leave somebody going nowhere, or with no car to take them.
pub fn Simplification.apply(self, building: Building, passengers: [Passenger]) -> List<Passenger>? {
  claim if result is some(edited) { can_all_travel(building, edited) }

  var simpler = List<Passenger>()
  for at, passenger in passengers {
    var second = passenger.second, from = passenger.trip.from, to = passenger.trip.to
    match self {
      :all_earlier(index, seconds) | :one_earlier(index, seconds) => {
        if seconds > gap_before(passengers, index) { return none }
        if at == index or (at > index and self is :all_earlier(_, _)) { second -= seconds }
      }
      :close_up(floor) => {
        if from >= floor { from -= 1 }
        if to >= floor { to -= 1 }
      }
      :renumber(floor, lower) => {
        if from == floor { from = lower }
        if to == floor { to = lower }
      }
      :turn_upward(index) => if at == index and from > to { swap(edit from, edit to) }
      :origin(index, lower) => if at == index { from = min(from, lower) }
      :destination(index, lower) => if at == index { to = min(to, lower) }
    }

    if from == to { return none }
    trip = Trip { from, to }
    if not trip.can_be_made_in(building) { return none }
    simpler.push(Passenger { second, trip })
  }

  if simpler == passengers { none } else { simpler }
}

fn gap_before(passengers: [Passenger], index: Size) -> Int {
  passengers[index].second - if index == 0 { 0 } else { passengers[index - 1].second }
}
