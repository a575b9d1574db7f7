// A scenario as text, with a line for each passenger so that one is easy to remove by hand.
import ./building { Building, Site }
import ./description { Description }
import ./mistake { Mistake, Problem }
import ./old_simulator { Fault }
import ./outage
import ./passenger { Passenger, Trip }
import ./scenario { Scenario }

pub fn format(scenario: Scenario) -> Text {
  claim parse(result) == scenario

  var text = "building {scenario.building.name}\n"
  if not scenario.building.is_built_in() { text.add(description.format(scenario.building)) }
  out = outage.letters(scenario.building)
  if not out.is_empty() { text.add("out-of-service {out.join(",")}\n") }
  if scenario.fault is some(fault) { text.add("fault {fault.spelling()}\n") }
  text.add("# second, from floor, to floor\n")
  for Passenger { second, trip } in scenario.passengers {
    text.add("{second} {trip.from} {trip.to}\n")
  }

  // A case that read back differently might not show its disagreement when it's replayed.
  read_back = parse(text) catch _ { panic("a saved case can be read") }
  if read_back != scenario { panic("a saved case reads back the same") }
  text
}

// Fails with a Mistake.
pub fn parse(text: Str) -> Scenario {
  with_line_feeds = text.replace("\r\n", "\n").replace("\r", "\n")
  lines = with_line_feeds.trim_prefix("\u{feff}").lines()
  var draft = Draft { stage: :unnamed(first_description_line(lines)) }
  for index, content in lines {
    line = index + 1
    draft.add(line, words_of(content)) catch Problem(problem) { fail Mistake { line, problem } }
  }

  draft.finish(lines.size + 1)
}

fn words_of(line: Str) -> List<Str> {
  (content, _) = line.cut('#')
  content.words().list()
}

fn first_description_line(lines: [Str]) -> Int? {
  index =
    try lines.find_where(line => words_of(line) is [word, ..] and description.is_keyword(word))
  index + 1
}

// How far the building has been read. A built-in one is complete as soon as it's named.
type Stage =
  | unnamed(described_on: Int?)  // A description further on decides which names are allowed.
  | describing(Description)      // This lasts until the first passenger, or the end of the file.
  | complete(Building)           // Its cars are all in service, since the outage is applied last.

// A case file as far as it has been read.
type Draft {
  stage: Stage,
  fault: Fault? = none,
  outage: (Int, Text)? = none,              // its line, and its list of cars
  passengers: List<(Int, Passenger)> = [],  // each with its line, since the outage may come later
}

fn Draft.add(edit self, line: Int, words: [Str]) {
  match words {
    [] => {}
    ["building", name] => @name_building(name)
    ["fault", name] => {
      if @fault is not none { fail Problem.repeated }
      @fault = Fault.all.first_where(fault => fault.spelling() == name) else fail Problem.bad_fault
    }
    ["out-of-service", ..] => {
      if @outage is not none { fail Problem.repeated_outage }
      @outage = (line, words[1..].join(" "))
    }
    [keyword, ..] if description.is_keyword(keyword) => match edit @stage {
      :unnamed(_) => fail Problem.no_building
      :describing(so_far) => so_far.add(line, keyword, words[1..])
      :complete(_) => fail Problem.described_late
    }
    else => {
      @end_description(line)
      :complete(building) = @stage else fail Problem.no_building
      @passengers.push((line, parse_passenger(building, words)))
    }
  }
}

fn Draft.name_building(edit self, name: Str) {
  :unnamed(described_on) = @stage else fail Problem.repeated
  @stage = match (Site.from_name(name), described_on) {
    (some(site), none) => :complete(site.building())
    (none, some(_)) => :describing(Description.new(name))
    (none, none) => fail Problem.bad_building
    (some(_), some(first)) => fail Problem.built_in_name(first)
  }
}

fn Draft.end_description(edit self, line: Int) {
  if @stage is :describing(so_far) { @stage = :complete(so_far.finish(line)) }
}

// `end` is the line after the file's last one.
fn Draft.finish(edit self, end: Int) -> Scenario {
  @end_description(end)
  :complete(whole) = @stage else fail Mistake { line: end, problem: :no_building }
  building = @apply_outage(whole)
  passengers = @passengers.map(((_, passenger)) => passenger).sorted_by(one => one.second)

  // allow(slow-guard): the passengers are only checked once for each file.
  Scenario { building, fault: @fault, passengers }
}

// This waits for the end of the file, since the line may come before the building or after the
// passengers.
fn Draft.apply_outage(self, whole: Building) -> Building {
  (outage_line, cars) = @outage else return whole
  building = outage.take_out(whole, cars) catch list {
    fail Mistake { line: outage_line, problem: :bad_outage(list) }
  }

  // Somebody with no car to take them would wait forever.
  for (line, passenger) in @passengers {
    if not passenger.trip.can_be_made_in(building) { fail Mistake { line, problem: :stranded } }
  }

  building
}

fn parse_passenger(building: Building, words: [Str]) -> Passenger {
  [second_word, from_word, to_word] = words else fail Problem.bad_passenger
  if not words.all(word => word.bytes.all(byte => byte.is_digit())) { fail Problem.bad_passenger }

  second = second_word.parse_digits_max(10, last_second) else fail Problem.bad_second
  from = from_word.parse_digits_max(10, building.top_floor) else fail Problem.bad_floor
  to = to_word.parse_digits_max(10, building.top_floor) else fail Problem.bad_floor
  if from == to { fail Problem.going_nowhere }
  trip = Trip { from, to }

  // Whether any such car is in service isn't known yet, so `apply_outage` checks that.
  if not trip.is_served_in(building) { fail Problem.unserved }
  Passenger { second, trip }
}

// Ticks are counted in a Size. This leaves them plenty of room, and allows a Unix time.
const last_second = 1_000_000_000_000_000
