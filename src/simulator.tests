import ./building { CarPlan, Floor, Site }
import ./helpers { World, annex, expect_everybody_delivered, passengers_of }
import ./motion_model { Drive }

const one_seat = Building {
  name: "one-seat",
  top_floor: 5,
  cars: [CarPlan { seats: 1, start: 0, floors: [0, 1, 2, 3, 4, 5] }],
  floor_height: 3000,
  max_speed: 100,
  acceleration: 10,
  door_ticks: 30,
  rush: 1,
}

// Returns the tick, a verb and the passenger for each event.
fn outline(building: Building, trips: [(Size, Floor, Floor)]) -> Text {
  lines = run(building, passengers_of(trips)).map(event => {
    verb = match event.what {
      :decided(_, answer) => if answer.car is none { "held" } else { "sent" }
      :boarded(_) => "on"
      :arrived(_) => "off"
    }

    "{event.tick} {verb} {event.passenger}"
  })

  lines.join(", ")
}

expect outline(one_seat, []) == ""

test "a ride takes 3 s of doors, 6 s for 6 m, and 1 s to speed up and brake" {
  expect outline(one_seat, [(0, 0, 2)]) == "0 sent 0, 0 on 0, 100 off 0"
}

test "a car sets off from its own starting floor" {
  upstairs = Building { ..one_seat, cars: [CarPlan { ..one_seat.cars[0], start: 2 }] }
  expect outline(upstairs, [(0, 2, 0)]) == "0 sent 0, 0 on 0, 100 off 0"
  expect outline(upstairs, [(0, 4, 5)]).starts_with("0 sent 0, 70 on 0")
}

test "a held call is answered when a seat is free, before any later one" {
  expect outline(one_seat, [(0, 0, 2), (0, 2, 0), (1, 0, 2)])
    == "0 sent 0, 0 held 1, 0 on 0, 100 off 0, 101 sent 1, 101 held 2, 101 on 1, 201 off 1, "
      + "202 sent 2, 202 on 2, 302 off 2"
}

test "a held call blocks a free car's callers, and is tried when anybody gets off any car" {
  var building = annex()
  building.cars[1].seats = 1
  expect outline(building, [(0, 0, 1), (0, 9, 0), (0, 0, 6), (0, 1, 0)]).starts_with(
    "0 sent 0, 0 sent 1, 0 held 2, 0 on 0, 0 on 1, 68 off 0, 69 held 2, 181 off 1, "
      + "182 sent 2, 182 sent 3"
  )
}

test "a moving car stops for a new caller only if it can still brake in time" {
  two_seats = Building { ..one_seat, cars: [CarPlan { ..one_seat.cars[0], seats: 2 }] }
  expect outline(two_seats, [(0, 0, 2), (5, 1, 2)]).contains("50 sent 1, 70 on 1")
  expect outline(two_seats, [(0, 0, 2), (7, 1, 2)]).contains("70 sent 1, 100 off 0")
}

test "a quiet century takes no time to simulate" {
  expect outline(one_seat, [(0, 0, 2), (3_155_760_000, 2, 0)]).ends_with("31557600100 off 1")
}

test "everybody arrives, and no car is overloaded" (world: World) {
  (building, passengers) = (world.building(), world.passengers())
  expect_everybody_delivered(building, passengers, run(building, passengers))
}

type StuckDrive {}

StuckDrive is MotionModel {
  fn step(self, _drive: Drive, motion: Motion, _target: Int) -> Motion { motion }
}

test "a car that never gets there stops the run" with MotionModel = StuckDrive {} {
  expect run(one_seat, passengers_of([(0, 0, 2)])) fails Incident.overdue(2017, 0, 0)
}

test "a held call doesn't outlast the car that it's waiting for" with MotionModel = StuckDrive {} {
  expect run(one_seat, passengers_of([(0, 0, 2), (0, 3, 0)])) fails Incident.overdue(2017, 0, 0)
}

test "a long queue isn't overdue while it keeps moving" {
  passengers = passengers_of(List.filled(30, (0, 0, 5)))
  log = run(one_seat, passengers)
  expect_everybody_delivered(one_seat, passengers, log)
  expect event.waits(log, passengers)[29] is some(ticks) and ticks > 5 * longest_journey(one_seat)
}

test "an unsafe step stops the run, and names the car" {
  MotionModel.step.answer_next(Motion { height: -5, speed: -5 })
  expect run(
    Site.office.building(),
    passengers_of([(0, 0, 2), (0, 5, 6)]),
  ) fails Incident.unsafe_step(0, 1, :left_shaft)
}
