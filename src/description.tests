import ./case_file
import ./helpers { annex }

fn parsed(figure: Figure, word: Str) -> Int? { figure.parse(word) }

test parsed {
  :top, "0"                       => none
  :top, "1"                       => 1
  :top, "63"                      => 63
  :top, "64"                      => none
  :top, "9.0"                     => none
  :top, "+9"                      => none
  :height, "1.99"                 => none
  :height, "2"                    => 200
  :height, "3.5"                  => 350
  :height, "3.05"                 => 305
  :height, "10.00"                => 1000
  :height, "10.01"                => none
  :height, "3.500"                => none
  :height, "3."                   => none
  :height, "3.-5"                 => none
  :height, "3..5"                 => none
  :height, "99999999999999999999" => none
  :speed, "0.09"                  => none
  :speed, "0.1"                   => 10
  :speed, ".5"                    => none
  :speed, "10"                    => 1000
  :speed, "10.01"                 => none
  :acceleration, "0.0"            => none
  :acceleration, "0.1"            => 1
  :acceleration, "0.15"           => none
  :acceleration, "2"              => 20
  :acceleration, "2.1"            => none
  :doors, "0"                     => none
  :doors, "0.1"                   => 1
  :doors, "60.0"                  => 600
  :doors, "60.1"                  => none
  :rush, "0"                      => none
  :rush, "1"                      => 1
  :rush, "1000"                   => 1000
  :rush, "1001"                   => none
}

test parse_floors {
  "6,0,5-6"               => [0, 5, 6]
  "2-4,1-3"               => [1, 2, 3, 4]
  "62-63"                 => [62, 63]
  "62-64"                 => none
  "0-9999999999999999999" => none
  "0,3-3"                 => none
  "5-3"                   => none
  "1-2-3"                 => none
  "0,1,"                  => none
  "0,-1"                  => none
  "0,1-"                  => none
}

// The name is on line 1, so these lines start at 2.
fn described(name: Str, lines: [Str]) -> Building {
  case_file.parse("building {name}\n{lines.join("\n")}").building
}

const figures: [Str] = ["rush 24", "doors 3", "acceleration 1", "speed 2.5", "height 3.5", "top 9"]

test "the lines may come in any order, and the cars keep theirs" {
  expect described("annex", ["car 8 0 0-5"] + figures + ["car 12 9 0,6-9"]) == annex()
}

test "a name is ASCII letters, digits and hyphens" {
  lines = figures + ["car 8 0 0-5"]
  expect described("East-2", lines).name == "East-2"
  expect described(each("east_2", "café"), lines) fails Mistake { line: 1, problem: :bad_name }
}

// Puts this on line 2, before the figures.
fn refusal(line: Str) -> Text? {
  _ = described("annex", [line] + figures) catch mistake { return "{mistake}" }
  none
}

test refusal {
  "car 100 9 9,0"  => none
  "car 101 0 0-5"  => "line 2: a car has from 1 to 100 seats"
  "car 0 0 0-5"    => "line 2: a car has from 1 to 100 seats"
  "car 8 0 0,0"    => "line 2: a car has to serve at least two floors"
  "car 8 0 0,10"   => "line 2: the car serves a floor above the top one"
  "car 8 1 0,2"    => "line 2: a car has to start on a floor that it serves"
  "car 8 0 5-0"    => "line 2: expected floors and rising ranges within the building, as in `0,6-9`"
  "car 8 0 0, 6-9" => "line 2: expected seats, a starting floor and the floors served, as in `car 8 0 0,6-9`"
  "car 8 1 1-9"    => "line 9: the description ends with no car that serves floor 0"
  "doors 3"        => "line 4: `doors` may only be given once"
  "doors"          => "line 2: `doors` takes one number from 0.1 to 60.0 s, with at most 1 decimal"
  "top 9 9"        => "line 2: `top` takes one whole number from 1 to 63"
}

test "every line that's missing is named" {
  _ = described("annex", figures[1..]) catch mistake {
    expect "{mistake}" == "line 7: the description ends with no line for `rush`, `car`"
    return
  }

  panic("it was accepted")
}

test "there's a car for each letter, and no more" {
  lines = figures + List<Str>.filled(26, "car 8 0 0-5")
  expect described("annex", lines).cars.size == 26
  expect described("annex", lines + ["car 8 0 0-5"]) fails Mistake {
    line: 34,
    problem: :too_many_cars,
  }
}
