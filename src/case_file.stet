// A scenario as text, with a line for each passenger so that one is easy to remove by hand.
import ./building { Building, Site }
import ./old_simulator { Fault }
import ./passenger { Passenger, Trip }
import ./scenario { Scenario }

pub table Problem | message: Str {
  no_building     | "expected a line such as `building office` first"
  bad_building    | "there's no such building"
  bad_fault       | "there's no such fault"
  repeated        | "only one building and one fault may be given"
  bad_passenger   | "expected a second, a floor to leave and a floor to reach, as in `12 0 5`"
  bad_second      | "the second is too large"
  bad_floor       | "the building has no such floor"
  going_nowhere   | "the two floors are the same"
}

pub data BadLine { number: Int, problem: Problem }

pub fn format(scenario: Scenario) -> Text {
  claim parse(result) == scenario

  var text = "building {scenario.building.name}\n"
  if scenario.fault is some(fault) { text.add("fault {fault.spelling()}\n") }
  text.add("# second, from floor, to floor\n")
  for Passenger { second, trip } in scenario.passengers {
    text.add("{second} {trip.from} {trip.to}\n")
  }

  // A case that read back differently might not show its disagreement when it's replayed.
  read_back = parse(text) catch _ { panic("a saved case can be read") }
  if read_back != scenario { panic("a saved case reads back the same") }
  text
}

pub fn parse(text: Str) -> Scenario {
  var draft = Draft {}
  lines = text.trim_prefix("\u{feff}").lines()
  for index, line in lines {
    (content, _) = line.cut('#')
    draft.add(content.words().list()) catch problem { fail BadLine { number: index + 1, problem } }
  }

  building = draft.building else fail BadLine { number: lines.size + 1, problem: :no_building }
  Scenario {
    building,
    fault: draft.fault,
    passengers: draft.passengers.sorted_by(one => one.second),
  }
}

type Draft { building: Building? = none, fault: Fault? = none, passengers: List<Passenger> = [] }

fn Draft.add(edit self, words: [Str]) {
  match words {
    [] => {}
    ["building", name] => {
      if @building is not none { fail Problem.repeated }
      site = Site.from_name(name) else fail Problem.bad_building
      @building = site.building()
    }
    ["fault", name] => {
      if @fault is not none { fail Problem.repeated }
      @fault = Fault.all.first_where(fault => fault.spelling() == name) else fail Problem.bad_fault
    }
    else => @passengers.push(parse_passenger(@building else fail Problem.no_building, words))
  }
}

fn parse_passenger(building: Building, words: [Str]) -> Passenger {
  [second_word, from_word, to_word] = words else fail Problem.bad_passenger
  if not words.all(word => word.bytes.all(byte => byte.is_digit())) { fail Problem.bad_passenger }

  second = parse_up_to(second_word, last_second) else fail Problem.bad_second
  from = parse_up_to(from_word, building.top_floor) else fail Problem.bad_floor
  to = parse_up_to(to_word, building.top_floor) else fail Problem.bad_floor
  if from == to { fail Problem.going_nowhere }
  Passenger { second, trip: Trip { from, to } }
}

// Ticks are counted in a Size. This leaves them plenty of room, and allows a Unix time.
const last_second = 1_000_000_000_000_000

fn parse_up_to(digits: Str, limit: Int) -> Int? {
  number = try digits.to_int()
  if number <= limit { number } else { none }
}
