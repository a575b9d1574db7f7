import ./building { Site }
import ./helpers { World, passengers_of }
import ./passenger { is_runnable }

fn applied(simplification: Simplification) -> Text? {
  passengers = passengers_of([(2, 0, 5), (6, 5, 3), (7, 4, 8)])
  simpler = try simplification.apply(Site.office.building(), passengers)
  simpler.map(one => "{one.second}:{one.trip.from}>{one.trip.to}").join(" ")
}

test applied {
  :all_earlier(1, 4) => "2:0>5 2:5>3 3:4>8"
  :all_earlier(1, 5) => none
  :one_earlier(1, 4) => "2:0>5 2:5>3 7:4>8"
  :close_up(5)       => "2:0>4 6:4>3 7:4>7"
  :renumber(5, 1)    => "2:0>1 6:1>3 7:4>8"
  :renumber(5, 3)    => none
  :renumber(6, 1)    => none
  :turn_upward(1)    => "2:0>5 6:3>5 7:4>8"
  :turn_upward(2)    => none
  :origin(2, 0)      => "2:0>5 6:5>3 7:0>8"
  :destination(2, 1) => "2:0>5 6:5>3 7:4>1"
  :destination(1, 4) => none
}

// A trip down weighs more than the same trip up.
fn weight(passengers: [Passenger]) -> Int {
  passengers.sum(passenger => passenger.second + 2 * passenger.trip.from + passenger.trip.to)
}

test "edits only ever simplify, and leave passengers that can be run" (world: World, mask: u64) {
  var passengers = world.passengers()
  for at, simplification in list_for(world.passengers()) {
    simpler = simplification.apply(world.building(), passengers) else continue
    expect simpler.size == passengers.size and weight(simpler) < weight(passengers)
    expect is_runnable(world.building(), simpler)
    if (mask >> (at % 64)) & 1 == 1 { passengers = simpler }
  }
}
