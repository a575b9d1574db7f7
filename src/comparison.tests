import ./building { Building, Site }
import ./helpers { World, annex, passengers_of }
import ./old_simulator { Fault, OldSimulator }
import ./stand_ins { Fickle }
import ./traffic

fn decided(passenger: Size, cost: Int, car: Size?, floor: u8 = 0) -> Event {
  cars: List<Status> = [Status { floor, heading: :up, load: 0, stops: [] }]
  Event { tick: 0, passenger, what: :decided(cars, Answer { costs: [cost], car }) }
}

const boarded = Event { tick: 0, passenger: 0, what: :boarded(0) }

test "different costs aren't a disagreement if the same car is sent" {
  expect first_disagreement([decided(0, 20, 0), boarded], [decided(0, 25, 0), boarded]) is none
}

test "the first of several disagreements is the one reported" {
  old_log = [boarded, decided(1, 20, none), decided(2, 20, none)]
  expect first_disagreement(old_log, [boarded, decided(1, 20, 0), decided(2, 20, 0)])?.at == 1
}

test "a difference between the simulators isn't blamed on a dispatcher" {
  expect first_disagreement([boarded], [Event { ..boarded, tick: 1 }]) fails OutOfStep { at: 0 }
  expect first_disagreement([boarded], [decided(0, 20, 0)]) fails OutOfStep { at: 0 }
  expect first_disagreement([boarded], [boarded, boarded]) fails OutOfStep { at: 1 }
  expect first_disagreement([decided(0, 20, none, floor: 1)], [decided(0, 20, 0)]) fails OutOfStep {
    at: 0,
  }
}

test "a tie is broken differently only when the fault is on" {
  sound = Scenario {
    building: Site.office.building(),
    fault: none,
    passengers: passengers_of([(3, 0, 5)]),
  }

  expect compare(sound).disagreement is none

  found = compare(Scenario { ..sound, fault: :last_tie }).disagreement else panic("they agreed")
  expect (found.tick, found.passenger) == (30, 0)
  expect found.old_answer.car == 3 and found.new_answer.car == 0
}

test "every fault is caught at lunchtime in the tower, or in the annex if it needs zones" {
  fault = each(Fault.all)
  building = if fault is :zone_blind { annex() } else { Site.tower.building() }
  passengers = traffic.generate(building, :lunch, 300, 1)
  expect compare(Scenario { building, fault, passengers }).disagreement is not none
}

// Shrinks the scenario, and checks the result by running both real simulators again.
fn checked_smallest_case(scenario: Scenario) -> Scenario? {
  small = smallest_case(scenario, try compare(scenario).disagreement).scenario
  expect small.building == scenario.building and small.fault == scenario.fault
  expect compare(small).disagreement is not none
  for index in 0..small.passengers.size {
    var passengers = copy small.passengers
    _ = passengers.remove(index)
    expect compare(Scenario { ..small, passengers }).disagreement is none
  }

  small
}

test "each fault shrinks to a short case that needs all of its passengers" {
  set_time_limit(120s)
  fault = each(Fault.all)
  site: Site = if fault is :short_mask { :tower } else { :flats }
  building = if fault is :zone_blind { annex() } else { site.building() }
  passengers = traffic.generate(building, :morning, 100, 1)
  small = checked_smallest_case(Scenario { building, fault, passengers }) else panic("they agreed")
  expect small.passengers.size <= 9
}

test "any disagreement shrinks to a case that needs all of its passengers" (
  world: World,
  fault: Fault,
) {
  set_time_limit(120s)
  _ = checked_smallest_case(Scenario {
    building: Site.hospital.building(),
    fault,
    passengers: world.passengers(),
  })
}

test "a disagreement shrinks in any small building, and leaves it as it is" (
  world: World,
  fault: Fault,
) {
  set_time_limit(120s)
  (building, passengers) = (world.building(), world.passengers())
  _ = checked_smallest_case(Scenario { building, fault, passengers })
}

test "shrinking leaves the same cars out, and gives nobody a trip that only they serve" {
  var building = annex()
  building.cars.push(building.cars[1])
  building.cars[0].is_in_service = false
  passengers = passengers_of([(4, 9, 7), (30, 0, 8)])
  small = checked_smallest_case(Scenario { building, fault: :last_tie, passengers })
  expect small?.passengers == passengers_of([(0, 0, 6)])
}

test "a later passenger is kept if the disagreement needs them"
    with OldSimulator = Fickle { quirk: :looks_ahead } {
  passengers = passengers_of([(0, 0, 5), (60, 3, 1), (90, 2, 4)])
  small =
    checked_smallest_case(Scenario { building: Site.flats.building(), fault: none, passengers })
  expect small?.passengers == passengers_of([(0, 0, 1), (0, 0, 1)])
}
