// Runs passengers through a building with the new dispatcher and the old motion model.
part proofs/simulator

import ./building { Building, longest_journey }
import ./car { Booking, Car, is_in_order }
import ./dispatch
import ./event { Event, What }
import ./journey { Journey, continued, journey }
import ./motion { Hazard }
import ./motion_model { Motion, MotionModel }
import ./passenger { Passenger, can_all_travel, is_runnable }

// Why a run was stopped.
pub type Incident =
  | unsafe_step(tick: Size, car: Size, hazard: Hazard)
  | overdue(tick: Size, car: Size, passenger: Size)

type Elevator { index: Size, car: Car, motion: Motion, doors_shut_at: Int = 0 }

fn Elevator.new(building: Building, index: Size) -> Elevator {
  car = Car.new(building, index)
  Elevator { index, motion: motion.standing_at(building, car.position.floor), car }
}

type Simulation {
  building: Building,
  elevators: List<Elevator>,
  tick: Size = 0,
  next_caller: Size = 0,  // Everybody before this passenger has been given a car.
  is_holding: Bool = false,
  log: List<Event> = [],
}

// Returns the log once everybody has arrived, or fails with an Incident.
pub fn run(building: Building, passengers: [Passenger]) -> List<Event> {
  require is_runnable(building, passengers)

  // Everybody is sent one car, gets on it and gets off it.
  claim if succeeds {
    every passenger in 0..passengers.size { journey(result, passenger).stage is :delivered }
  }

  // A car that's out of service is never sent.
  claim if succeeds {
    every passenger in 0..passengers.size {
      building.cars.get(journey(result, passenger).car) is some(plan) and plan.is_in_service
    }
  }

  // Nobody is left waiting forever, even if their call is held. A run has only so many ticks, and
  // unless it's stopped, everybody is sent a car in time and then arrives in time.
  claim Simulation.run_tick.calls.size <= (passengers.size + 1) * (longest_journey(building) + 2)
  claim if succeeds {
    every passenger in 0..passengers.size {
      Journey { sent_at, arrived_at, .. } = journey(result, passenger)
      was_sent_in_time(building, passengers, result, passenger)
        and sent_at <= arrived_at <= sent_at + longest_journey(building) + 1
    }
  }

  // A step that's found unsafe stops the run, and there's no other way to the motion model.
  claim if succeeds { motion.advance never failed }
  claim never uses MotionModel except [motion.advance]

  elevators = List.filled_by(building.cars.size, index => Elevator.new(building, index))
  var simulation = Simulation { building, elevators }
  loop {
    invariant simulation.building == building and is_sound(simulation, passengers)

    // A car that's out of service never moves.
    invariant every elevator in simulation.elevators { is_parked_if_out(elevator) }
    invariant Simulation.run_tick.calls.size + work_left(simulation, passengers)
      <= (passengers.size + 1) * (longest_journey(building) + 2)

    if not simulation.skip_idle_time(passengers) { return simulation.log }
    simulation.run_tick(passengers)
  }
}

// If the car is out of service, it's empty and at rest, level with its starting floor.
spec fn is_parked_if_out(elevator: Elevator) -> Bool {
  Elevator { car, motion, .. } = elevator
  car.plan.is_in_service
    or (car.bookings.is_empty()
      and car.position.floor == car.plan.start
      and motion.speed == 0
      and motion.height == car.plan.start * car.building.floor_height)
}

// It's a passenger's turn once they've called, and the one before them has been sent a car. If the
// cars that can take them are all full then, they're held for no longer than one journey takes.
spec fn was_sent_in_time(
  building: Building,
  passengers: [Passenger],
  log: [Event],
  passenger: Int,
) -> Bool {
  turn = turn_at(passengers, log, passenger)
  turn <= journey(log, passenger).sent_at <= turn + longest_journey(building) + 2
}

spec fn turn_at(passengers: [Passenger], log: [Event], passenger: Int) -> Int {
  max(10 * (passengers.get(passenger)?.second else 0), last_sent_at(log, passenger))
}

// When the passenger before this one was sent a car.
spec fn last_sent_at(log: [Event], passenger: Int) -> Int {
  if passenger <= 0 { 0 } else { journey(log, passenger - 1).sent_at }
}

// If the cars are all empty, goes on to the next call. Returns false if there isn't one.
fn Simulation.skip_idle_time(edit self, passengers: [Passenger]) -> Bool {
  proved require is_sound(self, passengers)
  claim is_sound(self, passengers)
    and self == Simulation { ..old self, tick: @tick }
    and @tick >= old @tick
  claim if result {
    has_work(self, passengers)
  } else {
    every passenger in 0..passengers.size { journey(@log, passenger).stage is :delivered }
  }

  proof busy_cars_have_time_left(self, passengers)
  if @elevators.any(elevator => not elevator.car.bookings.is_empty()) { return true }

  // The cars are empty, so if nobody is left to call, everybody has arrived.
  proof all_are_delivered(self, passengers)
  caller = passengers.get(@next_caller) else return false
  @tick = max(@tick, caller.call_tick())
  true
}

fn Simulation.run_tick(edit self, passengers: [Passenger]) {
  proved require is_sound(self, passengers) and has_work(self, passengers)
  claim if succeeds { is_sound(self, passengers) and @building == old @building }
  claim if succeeds {
    work_left(self, passengers) < work_left(old self, passengers)
  }

  @answer_calls(passengers)
  proof busy_cars_have_time_left(self, passengers)
  prove if @is_holding { ticks_left(self) > 0 }

  @run_elevators(proof_only(passengers))
  proof none_is_overdue(self, passengers)
  @tick += 1
}

// Calls are answered strictly in order, so a later caller can't take the seat of one who is held.
fn Simulation.answer_calls(edit self, passengers: [Passenger]) {
  proved require is_sound(self, passengers)
  claim is_sound(self, passengers) and only_answers(old self, self)

  // Every call that's due is answered, unless one is held.
  claim @is_holding
    or @next_caller == passengers.size
    or passengers[@next_caller].call_tick() > @tick

  while not @is_holding {
    decreases (passengers.size - @next_caller, if @is_holding { 0 } else { 1 })

    caller = passengers.get(@next_caller) else return
    if caller.call_tick() > @tick { return }
    @answer_next_call(passengers)
  }
}

fn Simulation.answer_next_call(edit self, passengers: [Passenger]) {
  proved require is_sound(self, passengers) and not @is_holding
  proved require @next_caller < passengers.size and passengers[@next_caller].call_tick() <= @tick
  claim is_sound(self, passengers) and only_answers(old self, self)
  claim @next_caller == old @next_caller + if @is_holding { 0 } else { 1 }

  // The dispatcher is asked about this caller and the cars as they are, and that's what is logged.
  claim @log.size == (old @log).size + 1
    and @log.last() is some(event)
    and event.passenger == old @next_caller
    and event.what is :decided(cars, answer)
    and cars == (old @elevators).map(elevator => elevator.car.status())
    and answer == dispatch.assign(cars, @building.cars, passengers[event.passenger].trip)

  passenger = @next_caller
  trip = passengers[passenger].trip
  cars = @elevators.map(elevator => elevator.car.status())
  answer = dispatch.assign(cars, @building.cars, trip)
  if answer.car is some(index) {
    @elevators[index].car.book(Booking { passenger, trip, booked_at: @tick })
    @next_caller += 1
  } else {
    @is_holding = true
  }

  record(edit @log, Event { tick: @tick, passenger, what: :decided(cars, answer) })
}

fn Simulation.run_elevators(edit self, passengers: ProofOnly<List<Passenger>>) {
  proved require is_sound(self, passengers)
  claim if succeeds { is_sound(self, passengers) and sends_no_car(old self, self) }
  claim if succeeds {
    every elevator in @elevators { is_nobody_overdue(elevator, @tick) }
  }

  for index in 0..@elevators.size {
    invariant is_sound(self, passengers) and sends_no_car(old self, self)
    invariant every done in 0..index { is_nobody_overdue(@elevators[done], @tick) }

    @run_elevator(index, passengers)
  }
}

fn Simulation.run_elevator(edit self, index: Size, passengers: ProofOnly<List<Passenger>>) {
  proved require is_sound(self, passengers) and index < @elevators.size
  claim if succeeds { is_sound(self, passengers) and sends_no_car(old self, self) }
  claim if succeeds { is_nobody_overdue(@elevators[index], @tick) }
  claim if succeeds {
    every other in 0..index { @elevators[other] == (old @elevators)[other] }
  }

  edit elevator = @elevators[index]
  load = elevator.car.bookings.size
  elevator.steer(@tick, edit @log)
  elevator.fly(@tick)
  elevator.check_nobody_is_overdue(@tick)
  if elevator.car.bookings.size < load { @is_holding = false }
}

fn Elevator.is_standing(self) -> Bool {
  motion.is_standing_at(@car.building, @motion, @car.position.floor)
}

// Takes the car's next action, if the doors and the car's motion allow it yet.
fn Elevator.steer(edit self, tick: Size, edit log: List<Event>) {
  proved require matches_log(@car.bookings, @index, log)
  claim is_step(old self, self, tick, old log, log)
  claim @motion == old @motion
  claim if (old @car.bookings).is_empty() { self == old self }

  // Nobody gets on or off unless the car is at rest, and level with their own floor.
  claim every booking in old @car.bookings {
    if journey(log, booking.passenger) != journey(old log, booking.passenger) {
      floor = if booking.is_aboard { booking.trip.to } else { booking.trip.from }
      @motion.speed == 0 and @motion.height == floor * @car.building.floor_height
    }
  }

  match @car.next_action() {
    :rest => {}
    :turn => if @is_standing() { @car.proceed() }
    :move => {
      // A moving car keeps its floor until the last moment, in case somebody calls from there.
      is_ready = if @is_standing() { tick >= @doors_shut_at } else { @motion.must_brake }
      if is_ready { @car.proceed() }
    }
    :exchange => if @is_standing() {
      @let_off(tick, edit log)
      @let_on(tick, edit log)
      @doors_shut_at = tick + @car.building.door_ticks
    }
  }
}

fn Elevator.let_off(edit self, tick: Size, edit log: List<Event>) {
  proved require matches_log(@car.bookings, @index, log)
  claim is_step(old self, self, tick, old log, log)
  claim @motion == old @motion and @car.position == old @car.position
  claim changes_only_here(old self, old log, log)

  record_each(edit log, @car.let_off(), tick, :arrived(@index))
}

fn Elevator.let_on(edit self, tick: Size, edit log: List<Event>) {
  proved require matches_log(@car.bookings, @index, log)
  claim is_step(old self, self, tick, old log, log)
  claim @motion == old @motion and @car.position == old @car.position
  claim changes_only_here(old self, old log, log)

  record_each(edit log, @car.let_on(), tick, :boarded(@index))
}

fn record_each(edit log: List<Event>, bookings: [Booking], tick: Size, what: What) {
  proved require is_in_order(bookings)
  claim every passenger: Size {
    was = journey(old log, passenger)
    journey(log, passenger)
      == if is_among(passenger, bookings) {
        continued(was, Event { tick, passenger, what })
      } else {
        was
      }
  }

  for booking in bookings {
    record(edit log, Event { tick, passenger: booking.passenger, what })
  }
}

fn record(edit log: List<Event>, take event: Event) {
  claim every passenger: Size {
    was = journey(old log, passenger)
    journey(log, passenger)
      == if passenger == event.passenger { continued(was, event) } else { was }
  }

  log.push(event)
}

fn Elevator.fly(edit self, tick: Size) {
  claim self == Elevator { ..old self, motion: @motion }
  claim if (old self).is_standing() { self == old self }
  claim if succeeds {
    (@motion == old @motion and @motion.speed == 0)
      or motion.is_safe_step(@car.building, old @motion, @motion)
  }

  if @is_standing() { return }
  @motion = motion.advance(@car.building, @motion, @car.position.floor) catch hazard {
    fail Incident.unsafe_step(tick, @index, hazard)
  }
}

// The proofs in car.stet count floors, and can't see a motion model that never gets there.
fn Elevator.check_nobody_is_overdue(self, tick: Size) {
  proved require is_in_order(@car.bookings)
  claim succeeds == is_nobody_overdue(self, tick)

  oldest = @car.bookings.first() else return
  if tick - oldest.booked_at > longest_journey(@car.building) {
    fail Incident.overdue(tick, @index, oldest.passenger)
  }
}
