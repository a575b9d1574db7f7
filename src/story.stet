// Tells a disagreement as a timeline that forks where the dispatchers part.
import unicode
import ./building { Building, CarPlan }
import ./comparison { Comparison, Disagreement }
import ./dispatch { Answer, Status }
import ./event { Event }
import ./outage
import ./passenger { Passenger }
import ./scenario { Scenario }
import ./wording { car_letter, clock, floor_ranges, person, seconds }

// Like any other text for `Output.print`, it has no newline at its end.
pub fn tell(scenario: Scenario, runs: Comparison, found: Disagreement) -> Text {
  passengers = scenario.passengers
  sections = [
    setting(scenario),
    cast(passengers, runs),
    shared_timeline(passengers, runs.new_log[..found.at]),
    choice(scenario, found),
    forked_timeline(passengers, runs.old_log[found.at..], runs.new_log[found.at..]),
  ]

  sections.filter(section => not section.is_empty()).join("\n\n")
}

fn setting(scenario: Scenario) -> Text {
  var text = introduce(scenario.building)
  out = outage.letters(scenario.building)
  if not out.is_empty() { text.add("\nOut of service: {out.join(", ")}") }
  if scenario.fault is some(fault) {
    text.add("\nFault in the old dispatcher: {fault.spelling()} ({fault.summary})")
  }

  text
}

fn introduce(building: Building) -> Text {
  heading = "Building: {building.name}, floors 0 to {building.top_floor}"
  if building.is_built_in() {
    return "{heading}, {building.cars.size} cars for {building.cars[0].seats} people each, "
      + "all starting at floor 0"
  }

  var text = heading
  for index, car in building.cars {
    text.add("\n  car {car_letter(index)} holds {car.seats}, starts at floor {car.start} ")
    text.add("and serves {floor_ranges(car.floors)}")
  }

  text
}

fn cast(passengers: [Passenger], runs: Comparison) -> Text {
  old_waits = event.waits(runs.old_log, passengers)
  new_waits = event.waits(runs.new_log, passengers)
  var rows: List<List<Text>> = [["who", "calls at", "floors", "old wait", "new wait"]]
  for index, passenger in passengers {
    rows.push([
      person(index),
      clock(passenger.call_tick()),
      "{passenger.trip.from} to {passenger.trip.to}",
      old_waits[index].map(ticks => seconds(ticks)) else "forever",
      new_waits[index].map(ticks => seconds(ticks)) else "forever",
    ])
  }

  section("Passengers:", rows, [:left, :right, :left, :right, :right])
}

fn shared_timeline(passengers: [Passenger], log: [Event]) -> Text {
  if log.is_empty() { return "" }
  rows: List<List<Text>> = log.map(event => [clock(event.tick), describe(passengers, event)])
  section("At first, both runs are the same:", rows, [:right])
}

fn choice(scenario: Scenario, found: Disagreement) -> Text {
  var rows: List<List<Text>> = [["car", "where", "load", "stops", "old cost", "new cost", ""]]
  for index, car in found.cars {
    plan = scenario.building.cars[index]
    rows.push([
      car_letter(index),
      whereabouts(car, plan),
      "{car.load} of {plan.seats}",
      if car.stops.is_empty() { "-" } else { car.stops.map(floor => "{floor}").join(", ") },
      price(found.old_answer.costs[index]),
      price(found.new_answer.costs[index]),
      marker(found, index),
    ])
  }

  trip = scenario.passengers[found.passenger].trip
  title = "At {clock(found.tick)} they disagree about {person(found.passenger)}, "
    + "who is going from floor {trip.from} to floor {trip.to}:"
  section(title, rows, [:left, :left, :left, :left, :right, :right])
    + "\n  The old one {action(found.old_answer)}, and the new one {action(found.new_answer)}."
    + reasons(found).map(reason => "\n  {reason}").join("")
}

fn whereabouts(car: Status, plan: CarPlan) -> Text {
  if not plan.is_in_service {
    "floor {car.floor}, out of service"
  } else if car.load == 0 {
    "floor {car.floor}, idle"
  } else {
    "floor {car.floor}, going {car.heading.name}"
  }
}

fn price(cost: Int?) -> Text { cost.map(points => "{points}") else "-" }

fn marker(found: Disagreement, car: Size) -> Text {
  if found.old_answer.car == car {
    "<- old"
  } else if found.new_answer.car == car {
    "<- new"
  } else {
    ""
  }
}

fn action(answer: Answer) -> Text {
  answer.car.map(car => "sends car {car_letter(car)}") else "holds the call"
}

// Explains the choice from the two answers alone, as it must for a bug that nobody planted. Either
// car's price may have tipped it, so both are given if both differ.
fn reasons(found: Disagreement) -> List<Text> {
  Disagreement { old_answer, new_answer, .. } = found
  chosen = [old_answer.car, new_answer.car].filter_map(car => car)
  differences = chosen.filter_map(car => price_difference(found, car))
  if not differences.is_empty() { return differences }

  if chosen is [first, second] and new_answer.costs[first] == new_answer.costs[second] {
    ["Both find that these two cars cost the same, but they break the tie differently."]
  } else {
    ["The old one doesn't send the cheapest car, even by its own costs."]
  }
}

fn price_difference(found: Disagreement, car: Size) -> Text? {
  name = "car {car_letter(car)}"
  match (found.old_answer.costs[car], found.new_answer.costs[car]) {
    (some(_), none) => "Only the old one thinks that {name} can take the call."
    (none, some(_)) => "Only the new one thinks that {name} can take the call."
    (some(old_cost), some(new_cost)) if old_cost != new_cost =>
      "The old one prices {name} at {old_cost}, and the new one at {new_cost}."
    else => none
  }
}

fn forked_timeline(passengers: [Passenger], old_log: [Event], new_log: [Event]) -> Text {
  var rows: List<List<Text>> = [["", "with the old dispatcher", "with the new dispatcher"]]
  var old_at = 0, new_at = 0
  while [old_log.get(old_at)?.tick, new_log.get(new_at)?.tick].filter_map(t => t).min()
      is some(tick) {
    old_cell = next_cell(passengers, old_log, edit old_at, tick)
    new_cell = next_cell(passengers, new_log, edit new_at, tick)
    rows.push([clock(tick), old_cell, new_cell])
  }

  section("From then on:", rows, [:right])
}

// Describes the log's next event and steps past it, if it happens at this tick.
fn next_cell(passengers: [Passenger], log: [Event], edit at: Int, tick: Size) -> Text {
  event = log.get(at) else return ""
  if event.tick != tick { return "" }
  at += 1
  describe(passengers, event)
}

fn describe(passengers: [Passenger], event: Event) -> Text {
  (name, trip) = (person(event.passenger), passengers[event.passenger].trip)
  match event.what {
    :decided(_, answer) => match answer.car {
      some(car) => "car {car_letter(car)} is sent for {name}"
      none => "{name}'s call is held"
    }
    :boarded(car) => "{name} gets on car {car_letter(car)} at floor {trip.from}"
    :arrived(car) => "{name} gets off car {car_letter(car)} at floor {trip.to}"
  }
}

fn section(title: Str, rows: [List<Text>], alignments: [unicode.Align]) -> Text {
  lines = unicode.format_table(rows, alignments).lines().map(line => "  {line.trim_end()}")
  "{title}\n{lines.join("\n")}"
}
