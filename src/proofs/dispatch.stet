part of dispatch

// A sweep has at most three straight legs. `low` and `high` are the furthest floors that the car is
// needed at, and it may start outside them.
proof fn sweep_in_legs(
  stops: [Floor],
  trip: Trip,
  floor: Int,
  heading: Direction,
  low: Int,
  high: Int,
) {
  require low <= trip.from <= high, every stop in stops { low <= stop <= high }
  require low == trip.from or any stop in stops { stop == low }
  require high == trip.from or any stop in stops { stop == high }
  decreases (
    turns_left(trip, floor, heading),
    max(if heading is :up { 64 - floor } else { floor }, 0),
  )

  spec turn = if heading is :up { max(high, floor) } else { min(low, floor) }
  spec far_end = if heading is :up { low } else { high }
  claim floors_swept(stops, trip, floor, heading) == match turns_left(trip, floor, heading) {
    0 => (floor - trip.from).abs()
    1 => (floor - turn).abs() + (turn - trip.from).abs()
    else => (floor - turn).abs() + (turn - far_end).abs() + (far_end - trip.from).abs()
  }

  if floor != trip.from or heading != trip.direction() {
    if floor == turn {
      sweep_in_legs(stops, trip, floor, if heading is :up { :down } else { :up }, low, high)
    } else {
      sweep_in_legs(
        stops,
        trip,
        if heading is :up { floor + 1 } else { floor - 1 },
        heading,
        low,
        high,
      )
    }
  }
}
