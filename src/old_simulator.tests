// The old simulator shares no code with the new one but the motion model. These tests compare whole
// logs, so they cover each car's cost and each door, as well as the assignments.
import ./building { CarPlan, Floor, Site }
import ./helpers { World, annex, expect_everybody_delivered, floors_from, passengers_of }
import ./motion_model { MotionModel }
import ./simulator
import ./stand_ins { Stall, Stalling }
import ./traffic { Pattern }

fn expect_both_deliver_alike(building: Building, passengers: [Passenger]) {
  log = simulator.run(building, passengers)
  expect run(building, passengers, none) == log
  expect_everybody_delivered(building, passengers, log)
}

test "old and new agree in any small building" (world: World) {
  (building, passengers) = (world.building(), world.passengers())
  expect run(building, passengers, none) == simulator.run(building, passengers)
}

test "old and new agree with any cars out of service, and everybody arrives" (
  world: World,
  out: u8,
) {
  (building, passengers) = world.with_outage(out)
  expect_both_deliver_alike(building, passengers)
}

test "an old car that's out of service is never priced, sent or moved, whatever the fault" (
  world: World,
  out: u8,
  fault: Fault?,
) {
  (building, passengers) = world.with_outage(out)
  var shown = List<Step>()
  log = OldSimulator.run(building, passengers, fault, steps => shown.extend(steps))
  for index, car in building.cars {
    if car.is_in_service { continue }
    for event in log {
      :decided(_, answer) = event.what else continue
      expect answer.car != index and answer.costs[index] is none
    }

    parked = building.height_of(car.start)
    expect shown.all(step => step.car != index or (step.height, step.speed) == (parked, 0))
  }
}

test "old and new agree on every pattern in every building, and everybody arrives" {
  building = each(Site.all).building()
  passengers = traffic.generate(building, each(Pattern.all), 60, 1)
  expect_both_deliver_alike(building, passengers)
}

// A run that's stopped as unsafe, overdue or stalled would fail these.
test "old and new agree at each end of each figure that a description allows" {
  building = Building {
    ..annex(),
    top_floor: 2,
    cars: [
      CarPlan { seats: each(1, 100), start: 2, floors: [0, 1, 2] },
      CarPlan { seats: 1, start: 0, floors: [0, 2] },
    ],
    floor_height: each(2000, 10_000),
    max_speed: each(10, 1000),
    acceleration: each(1, 20),
    door_ticks: each(1, 600),
  }

  passengers = passengers_of([(0, 1, 0), (0, 0, 2), (0, 2, 1), (1, 0, 1)])
  expect_both_deliver_alike(building, passengers)
}

test "old and new agree with 26 cars, on floors so close that braking takes many of them" {
  cars = List.filled_by(26, index => {
    CarPlan { seats: 1, start: 63, floors: [0] + floors_from(1 + 2 * index, 63) }
  })

  building = Building {
    ..annex(),
    top_floor: 63,
    cars,
    floor_height: 2000,
    max_speed: 1000,
    acceleration: each(1, 20),
    rush: 1000,
  }

  passengers = traffic.generate(building, :lunch, 40, 1)
  expect_both_deliver_alike(building, passengers)
}

test "old and new agree in a crowd that has both kinds of tie, and fills every car" {
  building = Site.office.building()
  passengers = traffic.generate(building, :crowds, 200, 1)
  log = simulator.run(building, passengers)
  expect run(building, passengers, none) == log

  var held = 0, ties_on_cost = 0, ties_on_cost_and_load = 0
  for event in log {
    :decided(cars, answer) = event.what else continue
    sent = answer.car else {
      held += 1
      continue
    }

    for other, car in cars {
      if other == sent or answer.costs[other] != answer.costs[sent] { continue }
      if car.load == cars[sent].load { ties_on_cost_and_load += 1 } else { ties_on_cost += 1 }
    }
  }

  expect held > 0 and ties_on_cost > 0 and ties_on_cost_and_load > 0
}

test "each fault changes the old simulator's run" {
  fault = each(Fault.all)
  building = if fault is :zone_blind { annex() } else { Site.tower.building() }
  passengers = traffic.generate(building, :lunch, 300, 1)
  expect run(building, passengers, fault) != run(building, passengers, none)
}

test "zone-blind changes nothing where every car serves every floor" {
  building = each(Site.all).building()
  passengers = traffic.generate(building, :lunch, 60, 1)
  expect run(building, passengers, :zone_blind) == run(building, passengers, none)
}

test "the old simulator shows every step that its cars take" (world: World) {
  (building, passengers) = (world.building(), world.passengers())
  var shown = List<Step>()
  log = OldSimulator.run(building, passengers, none, steps => shown.extend(steps))
  expect shown.last()?.tick == log.last()?.tick
  expect every at, step in shown { step.car == at % building.cars.size }

  var deliveries = List<(Size, Size)>()
  for event in log {
    if event.what is :arrived(car) { deliveries.push_unique((event.tick, car)) }
  }

  expect shown.filter(step => step.delivered).map(step => (step.tick, step.car)) == deliveries

  // The new simulator's cars take the same steps, and it asks the motion model for each one.
  _ = simulator.run(building, passengers)
  taken = MotionModel.step.calls.filter_map(call => call.result).filter(after => after.speed != 0)
  expect shown.filter(step => step.speed != 0).map(step => (step.height, step.speed))
    == taken.map(after => (after.height, after.speed))
}

test "the real old simulator is stopped at its first step over a limit, in any batch" {
  building = Site.office.building()
  slower = Building { ..building, max_speed: 249 }

  // Hops of one floor stay below that speed. The long trip reaches it 25 ticks after the doors
  // shut.
  hops = each(0, 40)
  trips: List<(Size, Floor, Floor)> = List.filled_by(hops, hop => (20 * hop, hop % 2, 1 - hop % 2))
  passengers = passengers_of(trips + [(1000, 0, 11)])
  var cars = starting_motions(building)
  expect OldSimulator.run(building, passengers, none, steps => {
    check_steps(slower, edit cars, steps)
  }) fails UnsafeStep { tick: 10_054, car: 0, hazard: :too_fast }
}

test "a step is judged against the same car's last one, even from an earlier batch" {
  building = Site.office.building()
  var cars = starting_motions(building)
  check_steps(building, edit cars, [Step { tick: 0, car: 0, height: 10, speed: 10 }])
  expect check_steps(building, edit cars, [
    Step { tick: 1, car: 0, height: 30, speed: 20 },
    Step { tick: 1, car: 1, height: 20, speed: 20 },
  ]) fails UnsafeStep { tick: 1, car: 1, hazard: :too_sudden }
}

test "neither a long queue nor a long lull is taken for a stall, with any fault" {
  building = Site.flats.building()
  passengers = passengers_of(List.filled(300, (0, 0, 4)) + [(3_155_760_000, 2, 0)])
  log = run(building, passengers, each(Fault.all))
  expect log.count(event => event.what is :arrived(_)) == passengers.size
  expect event.waits(log, passengers)[299] is some(ticks) and ticks > 2 * longest_journey(building)
}

test "a run is stopped however and whenever its cars stall" (
  world: World,
  delivers: u8,
  stall: Stall,
) {
  with OldSimulator = Stalling { delivers, stall } {
    expect run(world.building(), world.passengers(), none) fails Stalled { .. }
  }
}
