// The line that's printed for each run, which says whether the dispatchers agree.
import ./building { Building }
import ./comparison { Comparison, Disagreement }
import ./dispatch { Answer }
import ./event { Event }
import ./passenger { Passenger, Trip }
import ./scenario { Scenario }
import ./wording { clock, seconds }

pub fn line(label: Str, scenario: Scenario, runs: Comparison) -> Text {
  verdict = match runs.disagreement {
    none => agreement(scenario.building, scenario.passengers, runs.new_log)
    some(found) => disagreement(scenario.passengers, found)
  }

  "{label}: {verdict}"
}

fn disagreement(passengers: [Passenger], found: Disagreement) -> Text {
  "they disagree at {clock(found.tick)}, on call "
    + "{(found.passenger + 1).with_commas()} of {passengers.size.with_commas()}"
}

// Counts the hard cases too, so that a reader can see whether the traffic had any.
fn agreement(building: Building, passengers: [Passenger], log: [Event]) -> Text {
  var ties = 0, with_full_car = Set<Size>(), held = 0
  for event in log {
    :decided(_, answer) = event.what else continue
    caller = passengers[event.passenger]
    if is_tie(answer) { ties += 1 }
    if has_full_car(building, caller.trip, answer) { with_full_car.add(event.passenger) }
    if answer.car is not none and event.tick > caller.call_tick() { held += 1 }
  }

  waits = event.waits(log, passengers).map(wait => wait else panic("a run ends when all arrive"))
  longest = waits.max() else return "there are no passengers"
  "they agree on {passengers.size.with_noun("call")} ({ties.with_commas()} tied, "
    + "{with_full_car.size.with_commas()} with a car full, {held.with_commas()} held); "
    + "longest wait {seconds(longest)}"
}

// A car that can make the trip has no cost only if it's full.
fn has_full_car(building: Building, trip: Trip, answer: Answer) -> Bool {
  any index, car in building.cars { answer.costs[index] is none and trip.can_be_made_by(car) }
}

fn is_tie(answer: Answer) -> Bool {
  answer.car is some(sent) and answer.costs.count(cost => cost == answer.costs[sent]) > 1
}
