// Generates passengers. The same building, pattern and seed always give the same ones.
import random
import ./building { Building, Floor, floors_up_to }
import ./passenger { Passenger, Trip, can_all_travel }

// from_lobby and to_lobby are percentages of the trips, and the rest are any that can be made.
// People call in groups of up to `group`, all in one second and from one floor. `load` is the rate
// of calls, as a percentage of the building's rush hour.
pub table Pattern | from_lobby: Int | to_lobby: Int | group: Int | load: Int {
  morning         | 85              | 5             | 1          | 100
  lunch           | 45              | 45            | 3          | 100
  evening         | 5               | 85            | 1          | 100
  quiet           | 20              | 20            | 1          | 10
  crowds          | 40              | 20            | 20         | 100
}

pub fn generate(building: Building, pattern: Pattern, count: Size, seed: Int) -> List<Passenger> {
  require count == 0 or building.has_car_in_service()
  claim can_all_travel(building, result)

  floors = floors_up_to(building.top_floor)
  routes = floors.map(floor => floors_reached(building, floor))
  origins = floors.filter(floor => routes[floor].size > 0)
  var rng = random.new(seed), passengers = List<Passenger>(), second = 0
  while passengers.size < count {
    second += seconds_to_next_group(building, pattern, edit rng)

    // The lobby has no trips if all of its cars are out of service.
    kind: Kind = if routes[0].is_empty() { :anywhere } else { choose_kind(pattern, edit rng) }
    from = match kind {
      :from_lobby => 0
      :to_lobby => choose_floor(routes[0], edit rng)
      :anywhere => choose_floor(origins, edit rng)
    }

    for _ in 0..min(rng.between(1, pattern.group), count - passengers.size) {
      to = if kind is :to_lobby { 0 } else { choose_floor(routes[from], edit rng) }
      passengers.push(Passenger { second, trip: Trip { from, to } })
    }
  }

  passengers
}

type Kind = from_lobby | to_lobby | anywhere

fn choose_kind(pattern: Pattern, edit rng: random.Rng) -> Kind {
  percent = rng.below(100)
  if percent < pattern.from_lobby { return :from_lobby }
  if percent < pattern.from_lobby + pattern.to_lobby { :to_lobby } else { :anywhere }
}

// Where a car can take somebody from this floor. The list goes up from it, and then on from the
// lobby. Another order would give each seed different passengers.
fn floors_reached(building: Building, from: Floor) -> List<Floor> {
  claim every to in result { to != from and Trip { from, to }.can_be_made_in(building) }

  var floors = List<Floor>()
  for offset in 1..=building.top_floor {
    to = (from + offset) % (building.top_floor + 1)
    trip = Trip { from, to }
    if trip.can_be_made_in(building) { floors.push(to) }
  }

  floors
}

fn choose_floor(floors: [Floor], edit rng: random.Rng) -> Floor { floors[rng.below(floors.size)] }

// Groups come at random, so this draws between "a group comes" and "a second passes" at the odds
// that give the pattern's load. It's all in integers, so that a seed repeats on any machine.
fn seconds_to_next_group(building: Building, pattern: Pattern, edit rng: random.Rng) -> Int {
  group_comes = building.rush * pattern.load * 2
  second_passes = 100 * 60 * (1 + pattern.group)
  var seconds = 0
  while rng.below(group_comes + second_passes) >= group_comes { seconds += 1 }
  seconds
}
