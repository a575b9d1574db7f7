import ./building { Site }
import ./dispatch

fn car_booked_for(trips: [(Floor, Floor)]) -> Car {
  var car = Car.new(Site.office.building(), 0)
  for passenger, (from, to) in trips {
    car.book(Booking { passenger, trip: Trip { from, to }, booked_at: 0 })
  }

  car
}

// Runs a car until it rests, and says who got on (+) and off (-) at which floor.
fn stops_for(trips: [(Floor, Floor)]) -> Text {
  var car = car_booked_for(trips), stops = List<Text>()
  loop {
    match car.next_action() {
      :rest => return stops.join(" ")
      :move | :turn => car.proceed()
      :exchange => {
        for booking in car.let_off() { stops.push("-{booking.passenger}@{car.position.floor}") }
        for booking in car.let_on() { stops.push("+{booking.passenger}@{car.position.floor}") }
      }
    }
  }
}

expect stops_for([(0, 11)]) == "+0@0 -0@11"
expect stops_for([(11, 0)]) == "+0@11 -0@0"

test "on its way, a car stops only for people who are going its way" {
  expect stops_for([(0, 5), (2, 1), (3, 4)]) == "+0@0 +2@3 -2@4 -0@5 +1@2 -1@1"
}

test "a car goes to the highest call before it turns down" {
  expect stops_for([(3, 0), (7, 3)]) == "+1@7 -1@3 +0@3 -0@0"
}

test "a car is priced as if it went on to a stop whose passenger is still behind it" {
  var car = car_booked_for([(2, 0)])
  car.proceed()
  car.book(Booking { passenger: 1, trip: Trip { from: 0, to: 4 }, booked_at: 0 })

  // From floor 1 it's charged for five floors, up to 4 and back to 2, and for its three stops.
  expect dispatch.assign([car.status()], [car.plan], Trip { from: 2, to: 0 }).costs
    == [2 * 5 + 5 * 3]

  // It really turns at floor 2, one floor on.
  car.proceed()
  expect car.position.floor == 2 and car.next_action() is :turn
}

test "a car's status lists each stop once, and drops a caller's floor when they get on" {
  var car = car_booked_for([(0, 5), (7, 2), (0, 2)])
  expect car.status() == Status { floor: 0, heading: :up, load: 3, stops: [0, 2, 5, 7] }

  _ = car.let_on()
  car.proceed()
  expect car.status() == Status { floor: 1, heading: :up, load: 3, stops: [2, 5, 7] }
}

test "a stream of short trips near the lobby doesn't starve a caller at the top" {
  var car = car_booked_for([(0, 1), (11, 10)]), actions = 0
  while car.bookings.any(booking => booking.passenger == 1) {
    if car.bookings.size < 8 {
      car.book(Booking { passenger: 2, trip: Trip { from: 0, to: 1 }, booked_at: 0 })
    }

    if car.next_action() is :exchange {
      _ = car.let_off()
      _ = car.let_on()
    } else {
      car.proceed()
    }

    actions += 1
  }

  // The car fills its six free seats one at a time, and then takes 12 moves, a turn and 3 stops.
  expect actions == 6 + 12 + 1 + 3
}
