import ./building { Site }
import ./helpers { passengers_of }
import ./simulator

test "ties, full cars and held calls are counted" {
  // Three cars take two each. The first, third and last callers choose among idle cars.
  passengers = passengers_of(List.filled(7, (0, 0, 1)))
  expect agreement(passengers, simulator.run(Site.hospital.building(), passengers))
    .starts_with("they agree on 7 calls (3 tied, 4 with a car full, 1 held); longest wait ")
}

expect incident(:overdue(2017, 1, 2)) == "at 3:21.7, car B is overdue to deliver Cy"
