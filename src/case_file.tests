import io
import ./helpers { World, annex, annex_lines, describable, passengers_of, whole_story }
import ./main { has_logged, liftdiff }

with main

// Saved cases

test "what's saved reads back the same" (world: World, fault: Fault?) {
  scenario = Scenario { building: Site.office.building(), fault, passengers: world.passengers() }
  expect parse(format(scenario)) == scenario
}

test "the last second and the top floor of every building read back the same" {
  site = each(Site.all)
  passengers = passengers_of([(0, site.top_floor, 0), (last_second, 0, site.top_floor)])
  scenario = Scenario { building: site.building(), fault: each(Fault.all), passengers }
  expect parse(format(scenario)) == scenario
}

test "a case is written with a line for each passenger" {
  expect format(Scenario {
    building: Site.flats.building(),
    fault: :last_tie,
    passengers: passengers_of([(3, 0, 5)]),
  }) == "building flats\nfault last-tie\n# second, from floor, to floor\n3 0 5\n"
}

test "a case in a described building is written with the whole description" {
  expect format(Scenario {
    building: annex(),
    fault: :zone_blind,
    passengers: passengers_of([(3, 0, 7)]),
  }) == "{annex_lines}fault zone-blind\n# second, from floor, to floor\n3 0 7\n"
}

test "a described building reads back the same" (world: World, fault: Fault?) {
  building = describable(world.building())
  scenario = Scenario { building, fault, passengers: world.passengers() }
  expect parse(format(scenario)) == scenario
}

test "the cars that are out are written in order, between the building and the fault" {
  building = outage.take_out(Site.office.building(), "D,A")
  expect format(Scenario { building, fault: :last_tie, passengers: [] })
    == "building office\nout-of-service A,D\nfault last-tie\n# second, from floor, to floor\n"
}

test "any cars that are out read back the same" (world: World, out: u8, fault: Fault?) {
  (building, passengers) = world.with_outage(out)
  scenario = Scenario { building: describable(building), fault, passengers }
  expect parse(format(scenario)) == scenario
}

// Files written by hand

test "a file written by hand may have comments, loose spacing and calls out of order" {
  scenario = parse("\u{feff}# Monday\r\n\r\nbuilding  flats\r\n9 5 0 # late\n 2\t3 1\n2 0 1")
  expect scenario.fault is none
  expect scenario.passengers == passengers_of([(2, 3, 1), (2, 0, 1), (9, 5, 0)])
}

test "a fault may come before a description, or in the middle of it" {
  next = each("building", "top", "car 12")
  expect parse(annex_lines.replace(next, "fault overfill # for now\n\n{next}"))
    == Scenario { building: annex(), fault: :overfill, passengers: [] }
}

test "an out-of-service line may come anywhere" {
  var lines = "{annex_lines}0 0 7\n4 8 0".lines().map(line => "{line}")
  lines.insert(each(0..=11), "out-of-service A  # new ropes")
  var building = annex()
  building.cars[0].is_in_service = false
  expect parse(lines.join("\n"))
    == Scenario { building, fault: none, passengers: passengers_of([(0, 0, 7), (4, 8, 0)]) }
}

// Refusals

fn refusal(text: Str) -> (Int, Problem)? {
  _ = parse(text) catch mistake { return (mistake.line, mistake.problem) }
  none
}

test refusal {
  ""                                         => (1, :no_building)
  "0 0 1\nbuilding flats"                    => (1, :no_building)
  "building shed"                            => (1, :bad_building)
  "building my_shed\nfault gremlins\n0 0 1"  => (1, :bad_building)
  "building shed\n# top 9"                   => (1, :bad_building)
  "top 9\nbuilding shed"                     => (1, :no_building)
  "building shed\ntop 9\nbuilding barn"      => (3, :repeated)
  "{annex_lines}0 0 7\n5 3 8"                => (11, :unserved)
  "{annex_lines}0 0 10"                      => (10, :bad_floor)
  "{annex_lines}0 0 7\ncar 1 0 0-9"          => (11, :described_late)
  "building flats"                           => none
  "building flats\nbuilding tower"           => (2, :repeated)
  "building flats\nfault overfill\nfault beeline" => (3, :repeated)
  "building flats\nfault gremlins"           => (2, :bad_fault)
  "building flats\n0 0"                      => (2, :bad_passenger)
  "building flats\n-1 0 1"                   => (2, :bad_passenger)
  "building flats\n1.5 0 1"                  => (2, :bad_passenger)
  "building flats\n1000000000000000 0 5"     => none
  "building flats\n1000000000000001 0 5"     => (2, :bad_second)
  "building flats\n99999999999999999999 0 5" => (2, :bad_second)
  "building flats\n0 0 6"                    => (2, :bad_floor)
  "building flats\n0 6 0"                    => (2, :bad_floor)
  "building flats\n0 3 3"                    => (2, :going_nowhere)
  "out-of-service A"                         => (2, :no_building)
  "building flats\nout-of-service A\nout-of-service B" => (3, :repeated_outage)
  "building flats\nout-of-service A,B\n0 0 1" => (3, :stranded)
  "{annex_lines}9 0 5\n5 0 7\nout-of-service B" => (11, :stranded)
  "building flats\nout-of-service B,A"       => none
  "building flats\nout-of-service"           => (2, :bad_outage(:not_letters))
  "building flats\nout-of-service # B"       => (2, :bad_outage(:not_letters))
  "building flats\nout-of-service A B"       => (2, :bad_outage(:not_letters))
  "building flats\nout-of-service A, B"      => (2, :bad_outage(:not_letters))
  "building flats\n0 0 1\nout-of-service A,A" => (3, :bad_outage(:repeated_car))
  "out-of-service C\nbuilding flats"         => (1, :bad_outage(:no_such_car))
  "{annex_lines}out-of-service C"            => (10, :bad_outage(:no_such_car))
}

test "a built-in building can't be described" {
  expect refusal(annex_lines.replace("annex", "office")) == (1, :built_in_name(2))
}

test "a description ends at the first passenger" {
  expect refusal(annex_lines.replace("rush", "0 0 1\nrush")) == (7, :missing(["rush", "car"]))
}

// Line endings

table Ending | characters: Str {
  lf         | "\n"
  cr         | "\r"
  cr_lf      | "\r\n"
}

// Gives the lines these endings in turn, and a line feed to any that are left over.
fn with_endings(lines: [Str], endings: [Ending]) -> Text {
  var text = ""
  for index, line in lines {
    text.add(line)
    ending = endings.get(index) else Ending.lf

    // A line feed would join the carriage return before it, and so lose an empty line.
    text.add(if ending is :lf and text.ends_with("\r") { "\r\n" } else { ending.characters })
  }

  text
}

test "any mix of line endings gives the same case and line numbers" (endings: List<Ending>) {
  plain = "# Monday\n\n\n{annex_lines}fault overfill # again\n0 0 7 # early\n\n4 8 0\n"
  mixed = with_endings(plain.lines(), endings)
  expect parse(mixed) == parse(plain)
  expect refusal(mixed + "5 3 3") == (17, :going_nowhere)
  expect refusal(with_endings(["", "# nothing", "", ""], endings)) == (5, :no_building)
}

test "a comment ends at a lone carriage return" {
  io.save("cr.txt", "building office # x\rfault last-tie\r0 0 1\r")
  expect liftdiff("replay cr.txt") == 1
  expect Stdout.out == "cr.txt: they disagree at 0:00.0, on call 1 of 1\n\n" + whole_story("tie")
}

test "a lone carriage return counts toward line numbers" {
  io.save("mixed.txt", "building flats\r\n# recorded\r0 0 1\n\r1 2 0\r\n2 3 3\r")
  expect liftdiff("replay mixed.txt") == 2 and Stdout.out == ""
  expect has_logged("mixed.txt, line 6: the two floors are the same")
}

test "a building file's lines may end in carriage returns" {
  io.save("annex.txt", annex_lines.replace("\n", " # checked\r"))
  expect liftdiff("compare --building-file annex.txt --passengers 1") == 0
  expect Stdout.out.starts_with("annex, morning, seed 1: they agree on 1 call")
}
