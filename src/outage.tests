import io
import ./building { Site }
import ./description
import ./helpers { World, annex, annex_lines, describable, whole_story }
import ./main { has_logged, liftdiff }

with main

const trips_are_lost =
  "trips have no car in service, so nobody makes them and the waits aren't comparable."

// The list of cars

fn in_office(list: Str) -> Text {
  building = take_out(Site.office.building(), list) catch bad { return bad.name }
  letters(building).join(" ")
}

test in_office {
  "B"       => "B"
  "D,A"     => "A D"
  "C,B,D,A" => "A B C D"
  "E"       => "no_such_car"
  "A,Z"     => "no_such_car"
  "B,D,B"   => "repeated_car"
  ""        => "not_letters"
  "b"       => "not_letters"
  "BD"      => "not_letters"
  "B,"      => "not_letters"
  ",B"      => "not_letters"
  "B, D"    => "not_letters"
  "A-C"     => "not_letters"
  "@"       => "not_letters"
  "["       => "not_letters"
  "É"       => "not_letters"
}

test "any of 26 cars can be taken out, and nothing else changes" {
  index = each(0..26)
  whole = Building { ..annex(), cars: List.filled(26, annex().cars[1]) }
  var expected = copy whole
  expected.cars[index].is_in_service = false
  expect take_out(whole, car_letter(index)) == expected
}

test "a bad list of cars is refused" {
  (list, message) = each(
    ("", "--out-of-service: expected capital letters"),
    ("b", "--out-of-service: expected capital letters"),
    ("B,D,B", "--out-of-service: a car is listed twice"),
    ("E", "--out-of-service: the building has no such car"),
    ("B --out-of-service B", "--out-of-service: a car is listed twice"),
    ("B --out-of-service=", "--out-of-service: expected capital letters"),
  )

  expect liftdiff("compare --out-of-service={list}") == 2 and Stdout.out == ""
  expect has_logged(message)
}

test "a letter that the building has no car for is refused by line number" {
  io.save("bad.txt", "building flats\n# The flats have two cars.\nout-of-service C\n0 0 1\n")
  expect liftdiff("replay bad.txt") == 2 and Stdout.out == ""
  expect has_logged("bad.txt, line 3: the building has no such car")
}

test "a second --out-of-service adds to the first" {
  expect liftdiff("compare --out-of-service D --out-of-service A --fault last-tie") == 1
  expect Stdout.out.contains("Out of service: A, D\n")
}

// Running with cars out

test "compare takes a car out of service" {
  expect liftdiff("compare --out-of-service B") == 0
  expect Stdout.out == """
    office, morning, seed 1: they agree on 200 calls (8 tied, 99 with a car full, 54 held); longest wait 113.2 s

    """
}

test "a case file takes a car out of service, even after its passengers" {
  ward = """
    building hospital
    0 0 3
    0 0 5
    1 4 0
    2 0 2
    3 6 1
    out-of-service B  # new ropes
    90 2 7

    """

  io.save("ward.txt", ward)
  expect liftdiff("replay ward.txt") == 0
  expect Stdout.out == """
    ward.txt: they agree on 6 calls (2 tied, 2 with a car full, 1 held); longest wait 47.7 s

    """
}

test "the cars that compare takes out are still out when its case is shrunk, saved and replayed" {
  story = whole_story("tie_with_cars_out")
  expect liftdiff("compare --out-of-service D,A --fault last-tie --save case.txt") == 1
  expect Stdout.out
    == "office, morning, seed 1: they disagree at 0:05.0, on call 1 of 200\n"
      + "Shrunk to 1 passenger.\n\n{story}"
  expect io.read_text("case.txt")
    == "building office\nout-of-service A,D\nfault last-tie\n# second, from floor, to floor\n0 0 1\n"

  expect liftdiff("replay case.txt") == 1
  expect Stdout.out == "case.txt: they disagree at 0:00.0, on call 1 of 1\n\n{story}"
}

test "a passenger whose only car is out of service is refused by line number" {
  io.save("annex.txt", annex_lines + "0 0 3\n5 0 7\nout-of-service B\n")
  expect liftdiff("{each("replay", "shrink")} annex.txt") == 2 and Stdout.out == ""
  expect has_logged("annex.txt, line 11: every car that serves both floors is out of service")
}

test "of several passengers whose car is out, the first in the file is named" {
  io.save("stranded.txt", annex_lines + "9 0 8\n0 0 3\n5 0 7\nout-of-service B\n")
  expect liftdiff("shrink stranded.txt") == 2 and Stdout.out == ""
  expect has_logged("stranded.txt, line 10: every car that serves both floors is out of service")
}

test "an outage isn't blamed for a trip that never had a car" {
  io.save("across.txt", "out-of-service B\n{annex_lines}0 3 8\n")
  expect liftdiff("replay across.txt") == 2 and Stdout.out == ""
  expect has_logged("across.txt, line 11: no car serves both floors")
}

test "every car may be out only if there are no passengers" {
  expect liftdiff("compare --building flats --out-of-service A,B") == 2 and Stdout.out == ""
  expect has_logged("--out-of-service leaves no car to take the passengers")
  expect liftdiff("compare --building flats --out-of-service A,B --passengers 0") == 0
  expect Stdout.out == """
    Warning: 30 of 30 {trips_are_lost}
    Floors with no car in service: 0-5
    flats, morning, seed 1: there are no passengers

    """
}

// The warning of lost trips

const figures = "height 3.5\nspeed 2.5\nacceleration 1\ndoors 3\nrush 12\n"
const two_zones = "building z\ntop 9\n{figures}car 8 0 0-5\ncar 8 0 0-5\ncar 4 0 0,6-9\n"

test "lost trips and floors are warned of once, before the first run's line" {
  io.save("z.txt", two_zones)
  expect liftdiff("compare --building-file z.txt --out-of-service C --runs 2") == 0
  expect Stdout.out == """
    Warning: 20 of 50 {trips_are_lost}
    Floors with no car in service: 6-9
    z, morning, seed 1: they agree on 200 calls (7 tied, 5 with a car full, 0 held); longest wait 45.4 s
    z, morning, seed 2: they agree on 200 calls (10 tied, 0 with a car full, 0 held); longest wait 29.8 s

    """
}

test "with a zone's only car out, the other zone's traffic is compared" {
  io.save("annex.txt", annex_lines)
  (car, trips, floors) = each(("A", 30, "1-5"), ("B", 20, "6-9"))
  expect liftdiff("compare --building-file annex.txt --passengers 30 --out-of-service {car}") == 0
  expect Stdout.out.starts_with(
    "Warning: {trips} of 50 {trips_are_lost}\nFloors with no car in service: {floors}\n"
      + "annex, morning, seed 1: they agree on 30 calls (0 tied"
  )
}

test "trips can be lost with no floor, and a floor that never had a car isn't counted" {
  io.save("goods.txt", "building goods\ntop 10\n{figures}car 8 0 0-5\ncar 8 0 0,6-9\ncar 4 0 0-9\n")
  expect liftdiff("compare --building-file goods.txt --out-of-service C --passengers 40") == 0
  expect Stdout.out == """
    Warning: 40 of 90 {trips_are_lost}
    goods, morning, seed 1: they agree on 40 calls (0 tied, 0 with a car full, 0 held); longest wait 35.1 s

    """
}

test "a floor that still has one of its cars isn't listed" {
  cars = "car 4 0 0-2\ncar 2 4 2,4\ncar 2 6 4,6\ncar 3 5 5-6\n"
  io.save("deck.txt", "building deck\ntop 6\n{figures}{cars}")
  options = "--out-of-service D --out-of-service A --traffic morning --traffic quiet --passengers 0"
  expect liftdiff("compare --building-file deck.txt {options}") == 0
  expect Stdout.out == """
    Warning: 8 of 12 {trips_are_lost}
    Floors with no car in service: 0-1,5
    deck, quiet, seed 1: there are no passengers

    """
}

test "thousands of trips have commas" {
  io.save("tall.txt", "building tall\ntop 63\n{figures}car 8 0 0-63\ncar 8 1 1,4\n")
  expect liftdiff("compare --building-file tall.txt --out-of-service A --passengers 1") == 0
  expect Stdout.out.starts_with(
    "Warning: 4,030 of 4,032 {trips_are_lost}\nFloors with no car in service: 0,2-3,5-63\ntall, "
  )
}

test "an outage that loses no trip shows in the counts, with no warning" {
  io.save("z.txt", two_zones)
  expect liftdiff("compare --building-file z.txt --out-of-service A") == 0
  expect Stdout.out == """
    z, morning, seed 1: they agree on 200 calls (0 tied, 46 with a car full, 109 held); longest wait 104.2 s

    """
}

test "a command that's refused prints no warning" {
  io.save("z.txt", two_zones)
  mistake = each("--out-of-service A,B", "--out-of-service D", "--save z.txt", "--runs 0")
  expect liftdiff("compare --building-file z.txt --out-of-service C {mistake}") == 2
  expect Stdout.out == ""
}

// A plain model of the warning, which collects what each car offers.
fn expected_warning(building: Building) -> Text {
  var trips = Set<(Floor, Floor)>(), trips_left = Set<(Floor, Floor)>()
  var floors = Set<Floor>(), floors_left = Set<Floor>()
  for car in building.cars {
    floors.extend(car.floors)
    if car.is_in_service { floors_left.extend(car.floors) }
    for from in car.floors {
      for to in car.floors.filter(floor => floor != from) {
        trips.add((from, to))
        if car.is_in_service { trips_left.add((from, to)) }
      }
    }
  }

  if trips_left == trips { return "" }
  first_line = "Warning: {trips.size - trips_left.size} of {trips.size} {trips_are_lost}\n"
  if floors_left == floors { return first_line }
  cut_off = floors.difference(floors_left).keys().sorted()
  "{first_line}Floors with no car in service: {floor_ranges(cut_off)}\n"
}

test "in any small building, compare warns of just what's lost" (world: World, out: u8) {
  whole = describable(world.building())
  io.save("small.txt", "building small\n{description.format(whole)}")
  (building, _) = world.with_outage(out)
  options = letters(building).map(car => "--out-of-service {car}").join(" ")
  expect liftdiff("compare --building-file small.txt --passengers 0 --runs 2 {options}") == 0
  expect Stdout.out == """
    {expected_warning(building)}small, morning, seed 1: there are no passengers
    small, morning, seed 2: there are no passengers

    """
}
