import io
import ./building { CarPlan, Site }
import ./helpers { World, annex, passengers_of }
import ./main { liftdiff }
import ./simulator

with main

test "ties, full cars and held calls are counted" {
  // Three cars take two each. The first, third and last callers choose among idle cars. All but the
  // first two find a car full.
  passengers = passengers_of(List.filled(7, (0, 0, 1)))
  building = Site.hospital.building()
  expect agreement(building, passengers, simulator.run(building, passengers))
    .starts_with("they agree on 7 calls (3 tied, 5 with a car full, 1 held); longest wait ")
}

test "a full car only counts for the calls that it serves" {
  var building = annex()
  building.cars.push(CarPlan { seats: 1, start: 6, floors: [0, 6] })

  // The first caller fills car C. It serves the second one too, but not the others.
  passengers = passengers_of([(0, 6, 0), (0, 6, 0), (0, 0, 7), (0, 0, 1)])
  expect agreement(building, passengers, simulator.run(building, passengers))
    .starts_with("they agree on 4 calls (0 tied, 1 with a car full, 0 held)")
}

test "a car that's out of service is neither tied nor full" {
  var building = Site.flats.building()
  building.cars[0].is_in_service = false
  passengers = passengers_of([(0, 0, 1)])
  expect agreement(building, passengers, simulator.run(building, passengers))
    .starts_with("they agree on 1 call (0 tied, 0 with a car full, 0 held)")
}

test "with one car left, a call that finds it full is counted, and so are those behind" {
  expect liftdiff("compare --building flats --out-of-service A") == 0
  expect Stdout.out == """
    flats, morning, seed 1: they agree on 200 calls (0 tied, 143 with a car full, 192 held); longest wait 578.6 s

    """

  io.save("eight.txt", "building flats\nout-of-service A\n" + "0 0 3\n".repeat(8))
  expect liftdiff("replay eight.txt") == 0
  expect Stdout.out == """
    eight.txt: they agree on 8 calls (0 tied, 1 with a car full, 4 held); longest wait 28.3 s

    """
}

test "they agree in a building whose cars differ" {
  clinic = """
    building clinic-2
    car 3 0 0-4
    car 3 4 0-4   # parked at the top of the wards
    car 1 6 6,0,5-6
    rush 6
    doors 4.5
    acceleration 0.6
    speed 1.75
    height 3.25
    top 6
    0 2 0
    0 6 0
    1 0 5
    2 0 3
    2 0 3
    3 0 1
    3 4 0
    90 5 6

    """

  io.save("clinic.txt", clinic)
  expect liftdiff("replay clinic.txt") == 0
  expect Stdout.out == """
    clinic.txt: they agree on 8 calls (1 tied, 2 with a car full, 5 held); longest wait 17.7 s

    """
}

// A plain model of one call, which keeps its own count of the seats that are taken. Returns whether
// it ever found one of its cars full, and whether its car was sent after it was made.
fn follow_call(building: Building, caller: Size, call: Passenger, log: [Event]) -> (Bool, Bool) {
  var taken = List.filled(building.cars.size, 0), found_car_full = false
  for event in log {
    if event.what is :arrived(car) { taken[car] -= 1 }
    :decided(_, answer) = event.what else continue
    if event.passenger == caller {
      for index, car in building.cars {
        can_make_trip =
          car.is_in_service and car.floors.has(call.trip.from) and car.floors.has(call.trip.to)
        if can_make_trip and taken[index] == car.seats { found_car_full = true }
      }

      if answer.car is not none { return (found_car_full, event.tick > 10 * call.second) }
    }

    if answer.car is some(car) { taken[car] += 1 }
  }

  panic("everybody is sent a car")
}

test "the counts say what happened to each call, in any small building" (world: World, out: u8) {
  (building, passengers) = world.with_outage(out)
  log = simulator.run(building, passengers)
  var with_full_car = 0, held = 0
  for caller, call in passengers {
    (found_car_full, was_sent_late) = follow_call(building, caller, call, log)
    if found_car_full { with_full_car += 1 }
    if was_sent_late { held += 1 }
  }

  counts = " tied, {with_full_car} with a car full, {held} held)"
  expect passengers.is_empty() or agreement(building, passengers, log).contains(counts)
}
