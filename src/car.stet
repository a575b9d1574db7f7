// Decides where one car goes next. It sweeps one way for as long as somebody needs it further on,
// stops for those who are going its way, and then turns. Time and motion are the simulator's job.
import ./building { Building, CarPlan, Floor }
import ./dispatch { Status }
import ./passenger { Direction, Trip }

// A seat in a car. It's taken from when the car is sent until the passenger gets off.
pub data Booking { passenger: Size, trip: Trip, booked_at: Int, is_aboard: Bool = false }

pub fn Booking.next_floor(self) -> Floor {
  claim (result == @trip.from) == not @is_aboard
  claim (result == @trip.to) == @is_aboard

  if @is_aboard { @trip.to } else { @trip.from }
}

// The oldest booking comes first, and nobody has two.
pub spec fn is_in_order(bookings: [Booking]) -> Bool {
  every j in 0..bookings.size {
    every i in 0..j {
      bookings[i].passenger < bookings[j].passenger
        and bookings[i].booked_at <= bookings[j].booked_at
    }
  }
}

// The floor that a car stands at or is flying to, and which way it's sweeping.
pub data Position { floor: Floor, heading: Direction }

// Whether the passenger gets on or off here.
fn Position.is_due(self, booking: Booking) -> Bool {
  booking.next_floor() == @floor and booking.trip.direction() == @heading
}

fn Position.is_short_of(self, floor: Floor) -> Bool {
  if @heading is :up { @floor < floor } else { @floor > floor }
}

pub type Car {
  pub readonly building: Building,
  pub readonly plan: CarPlan,
  pub readonly position: Position,
  pub readonly bookings: List<Booking> = [],
}
  // No car is given more people than it holds, or sent to a floor that isn't there.
  claim @bookings.size <= @plan.seats
  claim @position.floor <= @building.top_floor
  claim every booking in @bookings { booking.trip.fits(@building) }

// One of the building's cars, empty and at its starting floor.
pub fn Car.new(building: Building, index: Size) -> Car {
  require index < building.cars.size

  plan = building.cars[index]
  Car { building, plan, position: Position { floor: plan.start, heading: :up } }
}

pub fn Car.status(self) -> Status {
  // The dispatcher is told where the car really is, and how many seats are taken.
  claim result.floor == @position.floor and result.heading == @position.heading
  claim result.load == @bookings.size

  // The stops are just the floors at which somebody has yet to get on or off, each listed once.
  claim every floor: Floor {
    result.stops.has(floor) == any booking in @bookings {
      floor == booking.trip.to or (floor == booking.trip.from and not booking.is_aboard)
    }
  }

  claim every i in 1..result.stops.size { result.stops[i - 1] < result.stops[i] }

  var stops = @bookings.map(booking => booking.next_floor())
  stops.append(@bookings.map(booking => booking.trip.to))
  stops.sort()
  stops.dedup()
  Status { floor: @position.floor, heading: @position.heading, load: @bookings.size, stops }
}

// Why nobody is starved: think of the shaft as a ring, up one side and down the other. This is how
// far round it the car is from a passenger's next stop. Every move and every turn brings the car
// closer for all of its passengers at once, and a new booking never sets it back.
spec fn steps_left(car: Car, booking: Booking) -> Int {
  claim if booking.trip.fits(car.building) { 0 <= result < 2 * (car.building.top_floor + 1) }

  ring = 2 * (car.building.top_floor + 1)
  here = place_on_ring(ring, car.position.floor, car.position.heading)
  there = place_on_ring(ring, booking.next_floor(), booking.trip.direction())
  if there >= here { there - here } else { there - here + ring }
}

spec fn place_on_ring(ring: Int, floor: Int, heading: Direction) -> Int {
  if heading is :up { floor } else { ring - 1 - floor }
}

pub type Action = exchange | move | turn | rest

pub fn Car.next_action(self) -> Action {
  // A car never rests while somebody needs it, and never leaves a stop at which somebody is due.
  claim (result is :rest) == @bookings.is_empty()
  claim (result is :exchange) == any booking in @bookings { steps_left(self, booking) == 0 }

  if @bookings.is_empty() { return :rest }
  if @bookings.any(booking => @position.is_due(booking)) { return :exchange }
  if @bookings.any(booking => @position.is_short_of(booking.next_floor())) { :move } else { :turn }
}

// Aims for the next floor, or turns round.
pub fn Car.proceed(edit self) {
  proved require @next_action() is :move | :turn
  claim never panics
  claim @bookings == old @bookings and @building == old @building and @plan == old @plan
  claim every booking in @bookings { steps_left(self, booking) < steps_left(old self, booking) }

  if @next_action() is :turn {
    @position.heading = @position.heading.opposite()
  } else {
    @position.floor += if @position.heading is :up { 1 } else { -1 }
  }
}

pub fn Car.book(edit self, booking: Booking) {
  proved require @bookings.size < @plan.seats
  require booking.trip.fits(@building)
  claim @bookings == old @bookings + [booking] and @building == old @building and @plan == old @plan
  claim every other in old @bookings { steps_left(self, other) == steps_left(old self, other) }

  if @bookings.is_empty() {
    Trip { from, to } = booking.trip
    toward = if from == @position.floor { to } else { from }
    @position.heading = if toward > @position.floor { :up } else { :down }
  }

  @bookings.push(booking)
}

// Lets off the riders who are due here, and returns their bookings.
pub fn Car.let_off(edit self) -> List<Booking> {
  claim @position == old @position and @building == old @building and @plan == old @plan
  claim every booking in result { booking.is_aboard and booking.trip.to == @position.floor }
  claim every booking in old @bookings {
    if booking.is_aboard and steps_left(self, booking) == 0 {
      result.has(booking) and not @bookings.has(booking)
    } else {
      @bookings.has(booking)
    }
  }

  // No booking is made up or repeated.
  claim every booking in result { (old @bookings).has(booking) and not @bookings.has(booking) }
  claim every booking in @bookings { (old @bookings).has(booking) }
  claim if is_in_order(old @bookings) { is_in_order(@bookings) and is_in_order(result) }

  position = @position
  leaving = @bookings.filter(booking => booking.is_aboard and position.is_due(booking))
  @bookings.retain(booking => not (booking.is_aboard and position.is_due(booking)))
  leaving
}

// Lets on the people who are due here, and returns their bookings.
pub fn Car.let_on(edit self) -> List<Booking> {
  claim @position == old @position and @building == old @building and @plan == old @plan
  claim @bookings.size == (old @bookings).size
  claim every i, booking in old @bookings {
    @bookings[i]
      == Booking { ..booking, is_aboard: booking.is_aboard or steps_left(self, booking) == 0 }
  }

  // It returns just those who got on, once each.
  claim every booking in result {
    (old @bookings).has(booking) and not booking.is_aboard and booking.trip.from == @position.floor
  }

  claim every i, booking in old @bookings {
    result.has(booking) == (@bookings[i].is_aboard and not booking.is_aboard)
  }

  claim if is_in_order(old @bookings) { is_in_order(@bookings) and is_in_order(result) }

  position = @position
  boarding = @bookings.filter(booking => not booking.is_aboard and position.is_due(booking))
  @bookings = @bookings.map(booking => {
    Booking { ..booking, is_aboard: booking.is_aboard or position.is_due(booking) }
  })

  boarding
}
