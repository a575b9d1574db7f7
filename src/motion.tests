import ./building { Site }

// Returns how many ticks the real model takes to fly from one floor to another.
fn flight_ticks(building: Building, from: Floor, to: Floor) -> Int {
  var motion = Motion { height: building.height_of(from) }, ticks = 0
  while not is_standing_at(building, motion, to) {
    motion = advance(building, motion, to)
    ticks += 1
  }

  ticks
}

test "35 m at 2.5 m/s takes 14 s, and 2.5 s more to speed up and brake" {
  expect flight_ticks(Site.office.building(), 0, 10) == 165
}

test "the real model flies safely to both ends of every shaft" {
  building = each(Site.all).building()
  top = building.top_floor
  expect flight_ticks(building, 0, top) == flight_ticks(building, top, 0)
  expect flight_ticks(building, 1, 0) == flight_ticks(building, top - 1, top)
}

// Takes a step in the office, whose shaft is 38,500 mm tall, with a model that gives this answer.
fn step_with_answer(before: (Int, Int), after: (Int, Int)) -> Hazard? {
  MotionModel.step.answer_next(Motion { height: after.0, speed: after.1 })
  _ = advance(Site.office.building(), Motion { height: before.0, speed: before.1 }, 0) catch e {
    return e
  }

  none
}

// Each pair is a height and a speed.
test step_with_answer {
  (10, -10), (0, -10)                => none
  (9, -10), (-1, -10)                => :left_shaft
  (38_490, 10), (38_500, 10)         => none
  (38_491, 10), (38_501, 10)         => :left_shaft
  (1000, 240), (1250, 250)           => none
  (1000, 250), (1251, 251)           => :too_fast
  (1000, -250), (749, -251)          => :too_fast
  (1000, 0), (1000, Int.min_value()) => :too_fast
  (1000, 250), (2000, 250)           => :jumped
  (1000, 0), (1011, 11)              => :too_sudden
  (1000, 250), (1000, 0)             => :too_sudden
}
