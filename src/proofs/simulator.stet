// What's true of a simulation between its steps.
part of simulator

spec fn is_sound(simulation: Simulation, passengers: [Passenger]) -> Bool {
  is_consistent(simulation, passengers) and is_punctual(simulation, passengers)
}

// The log and the cars tell the same story about every passenger.
spec fn is_consistent(simulation: Simulation, passengers: [Passenger]) -> Bool {
  Simulation { building, elevators, next_caller, log, .. } = simulation
  elevators.size == building.cars.size
    and next_caller <= passengers.size
    and can_all_travel(building, passengers)
    and (not simulation.is_holding
      or any elevator in elevators { not elevator.car.bookings.is_empty() })
    and (every index, elevator in elevators {
      elevator.index == index
        and elevator.car.building == building
        and elevator.car.plan == building.cars[index]
        and is_parked_if_out(elevator)
        and matches_log(elevator.car.bookings, index, log)
        and every booking in elevator.car.bookings {
          passengers.get(booking.passenger) is some(caller) and caller.trip == booking.trip
        }
    })
    and every passenger: Size {
      so_far = journey(log, passenger)
      if passenger < next_caller {
        so_far.stage is :sent_for | :aboard | :delivered
          and 0 <= so_far.car < building.cars.size
          and building.cars[so_far.car].is_in_service
      } else {
        so_far.stage is :calling
      }
    }
}

// Everybody who has been sent a car is on time so far, and so is the next caller.
spec fn is_punctual(simulation: Simulation, passengers: [Passenger]) -> Bool {
  Simulation { building, tick, next_caller, log, .. } = simulation
  limit = longest_journey(building)
  (every passenger in 0..next_caller {
    so_far = journey(log, passenger)
    passenger < passengers.size
      and was_sent_in_time(building, passengers, log, passenger)
      and so_far.sent_at <= last_sent_at(log, next_caller)
      and if so_far.stage is :delivered {
        so_far.sent_at <= so_far.arrived_at <= so_far.sent_at + limit + 1
      } else {
        tick <= so_far.sent_at + limit + 1
      }
  })
    and last_sent_at(log, next_caller) <= tick
    and (next_caller == passengers.size
      or tick <= turn_at(passengers, log, next_caller) + limit + 2)
}

// A car has one booking for each passenger whom the log leaves in its care, and no others.
spec fn matches_log(bookings: [Booking], car: Int, log: [Event]) -> Bool {
  is_in_order(bookings)
    and (every booking in bookings { journey(log, booking.passenger) == journey_of(booking, car) })
    and every passenger: Size {
      if is_in_care_of(journey(log, passenger), car) { is_among(passenger, bookings) }
    }
}

spec fn journey_of(booking: Booking, car: Int) -> Journey {
  Journey {
    stage: if booking.is_aboard { :aboard } else { :sent_for },
    car,
    sent_at: booking.booked_at,
  }
}

spec fn is_in_care_of(so_far: Journey, car: Int) -> Bool {
  so_far.stage is :sent_for | :aboard and so_far.car == car
}

spec fn is_among(passenger: Int, bookings: [Booking]) -> Bool {
  any booking in bookings { booking.passenger == passenger }
}

// A car's step takes only its own passengers further, and never mishandles one.
spec fn advances_only(car: Int, tick: Int, before: [Event], after: [Event]) -> Bool {
  every passenger: Size {
    was = journey(before, passenger)
    now = journey(after, passenger)
    if is_in_care_of(was, car) {
      now.stage is :sent_for | :aboard | :delivered
        and now.car == car
        and now.sent_at == was.sent_at
        and (now.stage is not :delivered or now.arrived_at == tick)
    } else {
      now == was
    }
  }
}

spec fn is_step(was: Elevator, now: Elevator, tick: Int, before: [Event], after: [Event]) -> Bool {
  now.index == was.index
    and now.car.building == was.car.building
    and now.car.plan == was.car.plan
    and matches_log(now.car.bookings, now.index, after)
    and advances_only(now.index, tick, before, after)
    and every booking in now.car.bookings {
      any earlier in was.car.bookings {
        earlier.passenger == booking.passenger
          and earlier.trip == booking.trip
          and earlier.booked_at == booking.booked_at
      }
    }
}

// When the cars are empty, everybody who was sent one has arrived.
proof fn all_are_delivered(simulation: Simulation, passengers: [Passenger]) {
  require is_consistent(simulation, passengers)
  require every elevator in simulation.elevators { elevator.car.bookings.is_empty() }
  claim every passenger in 0..simulation.next_caller {
    journey(simulation.log, passenger).stage is :delivered
  } by {
    // Anybody who was still on their way would have a booking in their car.
    prove simulation.elevators[journey(simulation.log, passenger).car].car.bookings.is_empty()
  }
}

spec fn is_nobody_overdue(elevator: Elevator, tick: Int) -> Bool {
  every booking in elevator.car.bookings {
    tick <= booking.booked_at + longest_journey(elevator.car.building)
  }
}

// Either a car is sent, or the cars are as they were.
spec fn only_answers(was: Simulation, now: Simulation) -> Bool {
  now.building == was.building
    and now.tick == was.tick
    and (now.next_caller > was.next_caller
      or (sends_no_car(was, now) and now.elevators == was.elevators))
}

spec fn sends_no_car(was: Simulation, now: Simulation) -> Bool {
  now.building == was.building
    and now.tick == was.tick
    and now.next_caller == was.next_caller
    and last_sent_at(now.log, now.next_caller) == last_sent_at(was.log, was.next_caller)
}

// The cars check their own bookings, and that covers everybody who's on their way.
proof fn none_is_overdue(simulation: Simulation, passengers: [Passenger]) {
  require is_consistent(simulation, passengers)
  require every elevator in simulation.elevators { is_nobody_overdue(elevator, simulation.tick) }
  claim every passenger in 0..simulation.next_caller {
    so_far = journey(simulation.log, passenger)
    so_far.stage is :delivered
      or simulation.tick <= so_far.sent_at + longest_journey(simulation.building)
  }
}

// How long until everybody who has been sent a car so far has arrived or is overdue.
spec fn ticks_left(simulation: Simulation) -> Int {
  Simulation { building, tick, next_caller, log, .. } = simulation
  max(last_sent_at(log, next_caller) + longest_journey(building) + 2 - tick, 0)
}

// The most ticks that are still to be run. Each one either sends a car or uses up some of its time.
spec fn work_left(simulation: Simulation, passengers: [Passenger]) -> Int {
  callers = passengers.size - simulation.next_caller
  callers * (longest_journey(simulation.building) + 2) + ticks_left(simulation)
}

spec fn has_work(simulation: Simulation, passengers: [Passenger]) -> Bool {
  ticks_left(simulation) > 0
    or ((every elevator in simulation.elevators { elevator.car.bookings.is_empty() })
      and passengers.get(simulation.next_caller) is some(caller)
      and caller.call_tick() <= simulation.tick)
}

proof fn busy_cars_have_time_left(simulation: Simulation, passengers: [Passenger]) {
  require is_sound(simulation, passengers)
  claim every elevator in simulation.elevators {
    if not elevator.car.bookings.is_empty() { ticks_left(simulation) > 0 }
  }
}

// Only those whose next stop is the car's floor get any further.
spec fn changes_only_here(elevator: Elevator, before: [Event], after: [Event]) -> Bool {
  every booking in elevator.car.bookings {
    booking.next_floor() == elevator.car.position.floor
      or journey(after, booking.passenger) == journey(before, booking.passenger)
  }
}
