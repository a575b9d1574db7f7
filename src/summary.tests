import ./building { CarPlan, Site }
import ./helpers { annex, passengers_of }
import ./simulator

test "ties, full cars and held calls are counted" {
  // Three cars take two each. The first, third and last callers choose among idle cars.
  passengers = passengers_of(List.filled(7, (0, 0, 1)))
  building = Site.hospital.building()
  expect agreement(building, passengers, simulator.run(building, passengers))
    .starts_with("they agree on 7 calls (3 tied, 4 with a car full, 1 held); longest wait ")
}

test "a full car only counts for the calls that it serves" {
  var building = annex()
  building.cars.push(CarPlan { seats: 1, start: 6, floors: [0, 6] })

  // The first caller fills car C. It serves the second one too, but not the others.
  passengers = passengers_of([(0, 6, 0), (0, 6, 0), (0, 0, 7), (0, 0, 1)])
  expect agreement(building, passengers, simulator.run(building, passengers))
    .starts_with("they agree on 4 calls (0 tied, 1 with a car full, 0 held)")
}

test "a car that's out of service is neither tied nor full" {
  var building = Site.flats.building()
  building.cars[0].is_in_service = false
  passengers = passengers_of([(0, 0, 1)])
  expect agreement(building, passengers, simulator.run(building, passengers))
    .starts_with("they agree on 1 call (0 tied, 0 with a car full, 0 held)")
}

expect incident(:overdue(2017, 1, 2)) == "at 3:21.7, car B is overdue to deliver Cy"
