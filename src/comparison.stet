// Runs both dispatchers on a scenario, and finds the first call that they answer differently.
import ./dispatch { Answer, Status }
import ./event { Event }
import ./old_simulator
import ./passenger { Passenger }
import ./scenario { Scenario }
import ./shrink
import ./simulator

pub data Comparison { old_log: List<Event>, new_log: List<Event>, disagreement: Disagreement? }

// Both dispatchers were asked about the same passenger and the same cars, and chose differently.
pub data Disagreement {
  at: Size,  // its position in both logs
  tick: Size,
  passenger: Size,
  cars: List<Status>,
  old_answer: Answer,
  new_answer: Answer,
}

// The logs part at this position, but not over an assignment. So the simulators differ, and neither
// dispatcher is to blame.
pub data OutOfStep { at: Size }

pub fn compare(scenario: Scenario) -> Comparison {
  // Each log is from its own simulator, run on this scenario.
  claim if succeeds {
    any simulator.run(building, passengers) returned log {
      building == scenario.building and passengers == scenario.passengers and log == result.new_log
    }
  }

  claim if succeeds {
    any old_simulator.run(building, passengers, fault) returned log {
      building == scenario.building
        and passengers == scenario.passengers
        and fault == scenario.fault
        and log == result.old_log
    }
  }

  // The verdict is about those logs.
  claim if succeeds {
    is_verdict(result.old_log, result.new_log, result.disagreement)
  }

  building = scenario.building

  // The new run goes first since it checks the motion model, which the old one trusts to arrive.
  new_log = simulator.run(building, scenario.passengers)
  old_log = old_simulator.run(building, scenario.passengers, scenario.fault)
  disagreement = first_disagreement(old_log, new_log)
  Comparison { old_log, new_log, disagreement }
}

fn first_disagreement(old_log: [Event], new_log: [Event]) -> Disagreement? {
  // They're said to agree exactly when the whole logs match.
  claim (succeeds and result is none)
    == (old_log.size == new_log.size and match_before(old_log, new_log, old_log.size))

  // A disagreement is in both logs just as it's reported, and nothing differs before it.
  claim if succeeds { is_verdict(old_log, new_log, result) }

  // A disagreement is never passed off as a difference between the simulators.
  claim if fails {
    every found: Disagreement { not is_verdict(old_log, new_log, found) }
  }

  shared_size = min(old_log.size, new_log.size)
  for at in 0..shared_size {
    Event { tick, passenger, what } = new_log[at]
    other = old_log[at]
    if other.tick != tick or other.passenger != passenger { fail OutOfStep { at } }
    if what is :decided(cars, new_answer) and other.what is :decided(old_cars, old_answer) {
      if old_cars != cars { fail OutOfStep { at } }
      if old_answer.car != new_answer.car {
        return Disagreement { at, tick, passenger, cars, old_answer, new_answer }
      }
    } else if other.what != what {
      fail OutOfStep { at }
    }
  }

  if old_log.size != new_log.size { fail OutOfStep { at: shared_size } }
  none
}

// Either the whole logs match, or this is the first call that they answer differently.
spec fn is_verdict(old_log: [Event], new_log: [Event], verdict: Disagreement?) -> Bool {
  match verdict {
    none => old_log.size == new_log.size and match_before(old_log, new_log, old_log.size)
    some(found) => found.old_answer.car != found.new_answer.car
      and match_before(old_log, new_log, found.at)
      and is_logged(old_log, found, found.old_answer)
      and is_logged(new_log, found, found.new_answer)
  }
}

// The logs are the same up to `end`, but for costs, which only explain a choice.
spec fn match_before(a: [Event], b: [Event], end: Int) -> Bool {
  end <= a.size and end <= b.size and every i in 0..end {
    a[i].tick == b[i].tick and a[i].passenger == b[i].passenger and match (a[i].what, b[i].what) {
      (:decided(cars_a, answer_a), :decided(cars_b, answer_b)) =>
        cars_a == cars_b and answer_a.car == answer_b.car
      else => a[i].what == b[i].what
    }
  }
}

spec fn is_logged(log: [Event], found: Disagreement, answer: Answer) -> Bool {
  log.get(found.at) is some(event)
    and event.tick == found.tick
    and event.passenger == found.passenger
    and event.what is :decided(cars, logged)
    and cars == found.cars
    and logged == answer
}

// A shrunken scenario, and the comparison that was made of it afterward.
pub data Case { scenario: Scenario, runs: Comparison, found: Disagreement }

// Passengers who had shown a disagreement didn't when they were run again.
pub data Unrepeatable {}

// Returns a small scenario that still has a disagreement, given one that has this one.
pub fn smallest_case(scenario: Scenario, found: Disagreement) -> Case {
  claim if succeeds {
    result.scenario.building == scenario.building and result.scenario.fault == scenario.fault
  }

  claim if succeeds { was_compared(result.scenario, result.runs, result.found) }
  claim if succeeds { needs_everybody(result.scenario) }

  // A comparison that's stopped isn't taken for agreement.
  claim if succeeds { compare never failed }

  // Later passengers should have played no part, since calls are answered in order. If the old
  // simulator does look ahead, they're needed after all.
  involved = Scenario { ..scenario, passengers: scenario.passengers[..found.passenger + 1] }
  small = shrunken(involved) else shrunken(scenario) else fail Unrepeatable {}
  runs = compare(small)
  Case { scenario: small, runs, found: runs.disagreement else fail Unrepeatable {} }
}

// Returns none if the scenario has no disagreement.
fn shrunken(scenario: Scenario) -> Scenario? {
  // Each answer that the shrinker gets is a real comparison's.
  claim every candidate: List<Passenger> {
    every disagrees: Bool {
      not shrink.replay(candidate: candidate) returned disagrees
        or was_tried(scenario, candidate, disagrees)
    }
  }

  claim if succeeds and result is some(small) {
    small.building == scenario.building
      and small.fault == scenario.fault
      and was_tried(small, small.passengers, true)
      and needs_everybody(small)
  }

  claim if succeeds { compare never failed }

  Scenario { building, fault, .. } = scenario
  passengers = try shrink.shrink(building, scenario.passengers, candidate => {
    compare(Scenario { building, fault, passengers: candidate }).disagreement is not none
  })

  Scenario { building, fault, passengers }
}

// Both simulators ran this scenario, and gave these logs and this disagreement.
pub spec fn was_compared(scenario: Scenario, runs: Comparison, found: Disagreement) -> Bool {
  runs.disagreement == found
    and any compare(tried) returned seen { tried == scenario and seen == runs }
}

// Both simulators ran this scenario without each of its passengers in turn, and agreed every time.
pub spec fn needs_everybody(scenario: Scenario) -> Bool {
  every i in 0..scenario.passengers.size {
    was_tried(scenario, scenario.passengers.without(i), false)
  }
}

// Both simulators ran these passengers, with the scenario's building and fault.
spec fn was_tried(scenario: Scenario, passengers: [Passenger], disagreed: Bool) -> Bool {
  any compare(tried) returned runs {
    tried.building == scenario.building
      and tried.fault == scenario.fault
      and tried.passengers == passengers
      and (runs.disagreement is not none) == disagreed
  }
}
