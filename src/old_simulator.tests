// The old simulator shares no code with the new one but the motion model. These tests compare whole
// logs, so they cover each car's cost and each door, as well as the assignments.
import ./building { Site }
import ./helpers { World, expect_everybody_served }
import ./simulator
import ./traffic { Pattern }

test "old and new agree in any small building" (world: World) {
  (building, passengers) = (world.building(), world.passengers())
  expect OldSimulator.run(building, passengers, none) == simulator.run(building, passengers)
}

test "old and new agree on every pattern in every building, and everybody arrives" {
  site = each(Site.all)
  building = site.building()
  passengers = traffic.generate(site, each(Pattern.all), 60, 1)
  log = simulator.run(building, passengers)
  expect OldSimulator.run(building, passengers, none) == log
  expect_everybody_served(building, passengers, log)
}

test "old and new agree in a crowd that has both kinds of tie, and fills every car" {
  building = Site.office.building()
  passengers = traffic.generate(:office, :crowds, 200, 1)
  log = simulator.run(building, passengers)
  expect OldSimulator.run(building, passengers, none) == log

  var held = 0, ties_on_cost = 0, ties_on_cost_and_load = 0
  for event in log {
    :decided(cars, answer) = event.what else continue
    sent = answer.car else {
      held += 1
      continue
    }

    for other, car in cars {
      if other == sent or answer.costs[other] != answer.costs[sent] { continue }
      if car.load == cars[sent].load { ties_on_cost_and_load += 1 } else { ties_on_cost += 1 }
    }
  }

  expect held > 0 and ties_on_cost > 0 and ties_on_cost_and_load > 0
}

test "each fault changes the old simulator's run" {
  building = Site.tower.building()
  passengers = traffic.generate(:tower, :lunch, 300, 1)
  expect OldSimulator.run(building, passengers, each(Fault.all))
    != OldSimulator.run(building, passengers, none)
}
