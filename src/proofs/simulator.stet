// What's true of a simulation between its steps.
part of simulator

// The log and the cars tell the same story about every passenger.
spec fn is_consistent(simulation: Simulation, passengers: [Passenger]) -> Bool {
  Simulation { building, elevators, next_caller, log, .. } = simulation
  elevators.size == building.cars
    and next_caller <= passengers.size
    and (every index, elevator in elevators {
      elevator.index == index
        and elevator.car.building == building
        and matches_log(elevator.car.bookings, index, log)
        and every booking in elevator.car.bookings {
          passengers.get(booking.passenger) is some(caller) and caller.trip == booking.trip
        }
    })
    and every passenger: Size {
      so_far = journey(log, passenger)
      if passenger < next_caller {
        so_far.stage is :sent_for | :aboard | :delivered and 0 <= so_far.car < building.cars
      } else {
        so_far.stage is :calling
      }
    }
}

// A car has one booking for each passenger whom the log leaves in its care, and no others.
spec fn matches_log(bookings: [Booking], car: Int, log: [Event]) -> Bool {
  is_in_order(bookings)
    and (every booking in bookings { journey(log, booking.passenger) == journey_of(booking, car) })
    and every passenger: Size {
      if is_in_care_of(journey(log, passenger), car) { is_among(passenger, bookings) }
    }
}

spec fn journey_of(booking: Booking, car: Int) -> Journey {
  Journey { stage: if booking.is_aboard { :aboard } else { :sent_for }, car }
}

spec fn is_in_care_of(so_far: Journey, car: Int) -> Bool {
  so_far.stage is :sent_for | :aboard and so_far.car == car
}

spec fn is_among(passenger: Int, bookings: [Booking]) -> Bool {
  any booking in bookings { booking.passenger == passenger }
}

// A car's step takes only its own passengers further, and never mishandles one.
spec fn advances_only(car: Int, before: [Event], after: [Event]) -> Bool {
  every passenger: Size {
    was = journey(before, passenger)
    now = journey(after, passenger)
    if is_in_care_of(was, car) {
      now.stage is :sent_for | :aboard | :delivered and now.car == car
    } else {
      now == was
    }
  }
}

spec fn is_step(was: Elevator, now: Elevator, before: [Event], after: [Event]) -> Bool {
  now.index == was.index
    and now.car.building == was.car.building
    and matches_log(now.car.bookings, now.index, after)
    and advances_only(now.index, before, after)
    and every booking in now.car.bookings {
      any earlier in was.car.bookings {
        earlier.passenger == booking.passenger and earlier.trip == booking.trip
      }
    }
}

// When the cars are empty, everybody who was sent one has arrived.
proof fn all_are_delivered(simulation: Simulation, passengers: [Passenger]) {
  require is_consistent(simulation, passengers)
  require every elevator in simulation.elevators { elevator.car.bookings.is_empty() }
  claim every passenger in 0..simulation.next_caller {
    journey(simulation.log, passenger).stage is :delivered
  } by {
    prove simulation.elevators[journey(simulation.log, passenger).car].car.bookings.is_empty()
  }
}
