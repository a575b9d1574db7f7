// The lines of a case file that describe a building of the user's own.
import ./building { Building, CarPlan, Floor, max_cars }
import ./mistake { Mistake, Problem }
import ./wording { floor_ranges }

// A figure is counted in its last decimal place, so a height of 3.5 m is 350. A tick is a tenth of
// a second, which puts the speed, the acceleration and the door time in a Building's own units.
pub table Figure | decimals: Size | lowest: Int | highest: Int | unit: Str {
  top            | 0              | 1           | 63           | ""
  height         | 2              | 200         | 1000         | " m"
  speed          | 2              | 10          | 1000         | " m/s"
  acceleration   | 1              | 1           | 20           | " m/s²"
  doors          | 1              | 1           | 600          | " s"
  rush           | 0              | 1           | 1000         | " calls a minute"
}

const millimeters_per_centimeter = 10
pub const max_seats = 100

// A description as far as it has been read.
pub type Description {
  name: Text,
  figures: Map<Figure, Int> = Map(),
  cars: List<(Int, CarPlan)> = [],  // each with its line, since `top` may come later
}

pub fn Description.new(name: Str) -> Description {
  if not name.bytes.all(byte => byte.is_letter() or byte.is_digit() or byte == '-') {
    fail Problem.bad_name
  }

  Description { name }
}

// Whether a line of a description begins with this word.
pub fn is_keyword(word: Str) -> Bool { word == "car" or Figure.from_name(word) is not none }

pub fn Description.add(edit self, line: Int, keyword: Str, values: [Str]) {
  require is_keyword(keyword)

  match Figure.from_name(keyword) {
    some(figure) => @add_figure(figure, values)
    none => @add_car(line, values)
  }
}

fn Description.add_figure(edit self, figure: Figure, values: [Str]) {
  if @figures.has(figure) { fail Problem.repeated_figure(figure) }
  [word] = values else fail Problem.bad_figure(figure)
  @figures[figure] = figure.parse(word) else fail Problem.bad_figure(figure)
}

fn Description.add_car(edit self, line: Int, values: [Str]) {
  if @cars.size == max_cars { fail Problem.too_many_cars }
  [seats_word, start_word, floors_word] = values else fail Problem.bad_car
  seats = parse_between(seats_word, 1, max_seats) else fail Problem.bad_seats
  floors = parse_floors(floors_word) else fail Problem.bad_floor_list
  if floors.size < 2 { fail Problem.too_few_floors }
  start = parse_floor(start_word) else fail Problem.bad_start
  if not floors.has(start) { fail Problem.bad_start }

  // allow(slow-guard): a car has at most 64 floors, and they're only checked once.
  @cars.push((line, CarPlan { seats, start, floors }))
}

// Checks the rules that span several lines. `end` is the first line after the description.
pub fn Description.finish(self, end: Int) -> Building {
  var missing = List<Text>()
  for figure in Figure.all {
    if not @figures.has(figure) { missing.push(figure.name) }
  }

  if @cars.is_empty() { missing.push("car") }
  if not missing.is_empty() { fail Mistake { line: end, problem: :missing(missing) } }

  top_floor = @figure(:top)
  for (line, car) in @cars {
    if car.floors.any(floor => floor > top_floor) { fail Mistake { line, problem: :above_top } }
  }

  cars: List<CarPlan> = @cars.map(((_, car)) => car)
  if not cars.any(car => car.serves(0)) { fail Mistake { line: end, problem: :no_lobby } }

  Building {
    name: @name,
    top_floor,
    cars,
    floor_height: @figure(:height) * millimeters_per_centimeter,
    max_speed: @figure(:speed),
    acceleration: @figure(:acceleration),
    door_ticks: @figure(:doors),
    rush: @figure(:rush),
  }
}

fn Description.figure(self, figure: Figure) -> Int {
  @figures.get(figure) else panic("a description that lacks a figure has been refused")
}

// The lines that follow the building's name.
pub fn format(building: Building) -> Text {
  var text = ""
  for figure in Figure.all {
    text.add("{figure.name} {figure.format(figure.of(building))}\n")
  }

  for car in building.cars {
    text.add("car {car.seats} {car.start} {floor_ranges(car.floors)}\n")
  }

  text
}

fn Figure.of(self, building: Building) -> Int {
  match self {
    :top => building.top_floor
    :height => building.floor_height / millimeters_per_centimeter
    :speed => building.max_speed
    :acceleration => building.acceleration
    :doors => building.door_ticks
    :rush => building.rush
  }
}

fn Figure.parse(self, word: Str) -> Int? {
  (whole, after_point) = word.cut('.')
  fraction = after_point else ""
  if whole.is_empty() or word.ends_with(".") or fraction.size > @decimals { return none }
  parse_between(whole + fraction.pad_end(@decimals, '0'), @lowest, @highest)
}

fn Figure.format(self, amount: Int) -> Text {
  scale = 10.pow(@decimals)
  if @decimals == 0 {
    "{amount}"
  } else {
    "{amount / scale}.{(amount % scale).zero_pad(@decimals)}"
  }
}

pub fn Figure.limits(self) -> Text {
  range = "from {@format(@lowest)} to {@format(@highest)}{@unit}"
  if @decimals == 0 { return "one whole number {range}" }
  "one number {range}, with at most {@decimals.with_noun("decimal")}"
}

// Reads floors such as `6-9,0`, and returns them from the lowest up, with no repeats.
fn parse_floors(word: Str) -> List<Floor>? {
  var floors = List<Floor>()
  for range in word.split(',') {
    (low_word, high_word) = range.cut('-')
    low = try parse_floor(low_word)
    high = try parse_floor(high_word else low_word)
    if high_word is not none and high <= low { return none }
    for floor in low..=high { floors.push_unique(floor) }
  }

  floors.sorted()
}

fn parse_floor(digits: Str) -> Floor? { Floor.of(try digits.parse_digits(10)) }

fn parse_between(digits: Str, lowest: Int, highest: Int) -> Int? {
  number = try digits.parse_digits_max(10, highest)
  if number >= lowest { number } else { none }
}
