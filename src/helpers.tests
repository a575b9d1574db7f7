import ./building { Building, CarPlan, Floor }
import ./event { Event }
import ./passenger { Passenger, Trip }

// Makes a passenger from each (second, from, to).
pub fn passengers_of(trips: [(Size, Floor, Floor)]) -> List<Passenger> {
  trips.map(((second, from, to)) => Passenger { second, trip: Trip { from, to } })
}

pub fn floors_from(low: Floor, high: Floor) -> List<Floor> {
  List<Floor>.filled_by(high - low + 1, at => low + at)
}

// It has a low-rise car and a high-rise one.
pub fn annex() -> Building {
  Building {
    name: "annex",
    top_floor: 9,
    cars: [
      CarPlan { seats: 8, start: 0, floors: floors_from(0, 5) },
      CarPlan { seats: 12, start: 9, floors: [0, 6, 7, 8, 9] },
    ],
    floor_height: 3500,
    max_speed: 250,
    acceleration: 10,
    door_ticks: 30,
    rush: 24,
  }
}

// The same building, as a saved case describes it.
pub const annex_lines = """
  building annex
  top 9
  height 3.50
  speed 2.50
  acceleration 1.0
  doors 3.0
  rush 24
  car 8 0 0-5
  car 12 9 0,6-9

  """

const stories = embed "stories/"

// The text of stories/NAME.txt.
pub fn whole_story(name: Str) -> Text {
  (_, bytes) = stories.first_where(((file, _)) => file == "{name}.txt") else panic("no such story")
  bytes.utf8_lossy()
}

// A generated building and its traffic. The buildings are small and the calls are close together,
// so that ties and full cars are common.
pub data World {
  top_floor: UpTo6,
  cars: Cars,
  max_speed: Speed,
  acceleration: Acceleration,
  door_ticks: UpTo6,
  calls: Calls,
}

// `skipped` has a bit for each floor that the car doesn't serve.
pub data DrawnCar { seats: UpTo3, start: u8, skipped: u8 }

type Cars = List<DrawnCar> where 1 <= it.size <= 3
type UpTo3 = Int where 1 <= it <= 3
type UpTo6 = Int where 1 <= it <= 6
type Speed = Int where 50 <= it <= 600
type Acceleration = Int where 5 <= it <= 100
type Gap = Int where 0 <= it <= 4
type Calls = List<(Gap, u8, u8, u8)> where it.size <= 24

pub fn World.building(self) -> Building {
  World { top_floor, max_speed, acceleration, door_ticks, .. } = self
  Building {
    name: "small",
    top_floor,
    cars: List.filled_by(@cars.size, index => @plan(index)),
    floor_height: 2500,
    max_speed,
    acceleration,
    door_ticks,
    rush: 30,
  }
}

// The first car always serves the lobby. A car that would have too few floors gets them all.
fn World.plan(self, index: Size) -> CarPlan {
  DrawnCar { seats, start, skipped } = @cars[index]
  shaft = floors_from(0, @top_floor)
  kept = shaft.filter(floor => (skipped >> floor) & 1 == 0 or (index, floor) == (0, 0))
  floors = if kept.size >= 2 { kept } else { shaft }
  CarPlan { seats, start: floors[Int(start) % floors.size], floors }
}

pub fn World.passengers(self) -> List<Passenger> {
  var passengers = List<Passenger>(), second = 0
  for (gap, car, origin, offset) in @calls {
    second += gap
    floors = @plan(Int(car) % @cars.size).floors
    from = floors[Int(origin) % floors.size]
    to = floors[(Int(origin) + 1 + Int(offset) % (floors.size - 1)) % floors.size]
    passengers.push(Passenger { second, trip: Trip { from, to } })
  }

  passengers
}

// Takes out each car whose bit is set in `out`, and leaves out the passengers who'd have no car.
pub fn World.with_outage(self, out: u8) -> (Building, List<Passenger>) {
  var building = @building()
  for index, edit car in building.cars { car.is_in_service = (out >> index) & 1 == 0 }
  passengers = @passengers().filter(passenger => passenger.trip.can_be_made_in(building))
  (building, passengers)
}

// A World's drive may be stronger than a description allows, so this brings it within the limit.
pub fn describable(building: Building) -> Building {
  Building { ..building, acceleration: 1 + building.acceleration % 20 }
}

type Stage = calling | waiting_for(car: Size) | riding(car: Size) | delivered

// Reads a log as a passenger would: everybody is sent one car in service that serves their floors,
// gets on it and gets off it, in that order and never before they call. No car has more riders than
// it holds.
pub fn expect_everybody_delivered(building: Building, passengers: [Passenger], log: [Event]) {
  var stages = List.filled(passengers.size, Stage.calling)
  var riders = List.filled(building.cars.size, 0)
  for event in log {
    expect event.tick >= passengers[event.passenger].second * 10
    edit stage = stages[event.passenger]
    match event.what {
      :decided(_, answer) => {
        expect stage == :calling
        car = answer.car else continue
        Trip { from, to } = passengers[event.passenger].trip
        CarPlan { floors, is_in_service, .. } = building.cars[car]
        expect is_in_service and floors.has(from) and floors.has(to)
        stage = :waiting_for(car)
      }
      :boarded(car) => {
        expect stage == :waiting_for(car)
        riders[car] += 1
        expect riders[car] <= building.cars[car].seats
        stage = :riding(car)
      }
      :arrived(car) => {
        expect stage == :riding(car)
        riders[car] -= 1
        stage = :delivered
      }
    }
  }

  expect stages.all(stage => stage == :delivered)
}
