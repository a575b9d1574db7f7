import glue
import ./helpers { annex_lines, whole_story }
import ./motion_model { Motion, MotionModel }
import ./old_simulator { OldSimulator, Step }
import ./stand_ins { Fickle, Stalling }

with main

test "with no fault, each run gets a line that says they agree" {
  expect liftdiff("compare --runs 2") == 0
  expect Stdout.out == """
    office, morning, seed 1: they agree on 200 calls (16 tied, 34 with a car full, 0 held); longest wait 47.1 s
    office, morning, seed 2: they agree on 200 calls (11 tied, 50 with a car full, 0 held); longest wait 39.0 s

    """
}

test "no passengers is no disagreement" {
  expect liftdiff("compare --passengers 0 --fault last-tie") == 0
  expect Stdout.out == "office, morning, seed 1: there are no passengers\n"
}

test "the runs stop at the first disagreement, which is shrunk, told and saved" {
  expect liftdiff("compare --fault deaf-top --passengers 50 --runs 9 --save case") == 1
  expect Stdout.out.contains("seed 3: they disagree at 0:11.0, on call 4 of 50\nShrunk to 1 ")
  expect Stdout.out.contains("forever") and not Stdout.out.contains("seed 4")
  expect io.read_text("case")
    == "building office\nfault deaf-top\n# second, from floor, to floor\n0 11 0\n"
}

test "nothing is saved when they agree" {
  expect liftdiff("compare --passengers 5 --save case") == 0 and not io.exists("case")
}

test "a case that can't be saved is an error" {
  expect liftdiff("compare --passengers 5 --fault last-tie --save missing/case") == 2
  expect has_logged("can't save missing/case: no such file or folder")
}

test "bad options are refused" {
  option = each("--runs 0", "--passengers -1", "--building shed", "--fault gremlins")
  expect liftdiff("compare {option}") == 2 and Stdout.out == ""
}

test "a motion model that breaks a limit stops the comparison" {
  MotionModel.step.answer_next(Motion { height: 251, speed: 251 })
  expect liftdiff("compare --passengers 1") == 3
  expect has_logged("office, morning, seed 1: at 0:08.0, car A broke the speed limit")
}

test "an old simulator's car that breaks a limit stops the comparison" {
  step = Step { tick: 95, car: 2, height: -1, speed: -1 }
  OldSimulator.run.answer_next(:watch(glue.Paused.made_up(), [step]))
  expect liftdiff("compare --passengers 1") == 3 and Stdout.out == ""
  expect has_logged("seed 1: in the old simulator, at 0:09.5, car C left its shaft")
}

test "an old simulator that loses its passengers isn't said to agree" {
  OldSimulator.run.answer_next(:ok([]))
  expect liftdiff("compare --passengers 1") == 3
  expect has_logged("the simulators differ at event 1, but not over an assignment")
}

test "a disagreement that doesn't repeat isn't told or saved" {
  io.save("case", "building flats\nfault last-tie\n0 0 1\n")

  // With one faulty run the shrinker never sees it, and with two the last replay doesn't.
  with OldSimulator = Fickle { quirk: :wears_off(each(1, 2)) } {
    expect liftdiff("shrink case --save small") == 3
  }

  expect has_logged("case, shrinking: the disagreement didn't come back")
  expect not io.exists("small") and not Stdout.out.contains("Shrunk")
}

test "a saved case replays as the same story" {
  expect liftdiff("compare --building flats --fault overfill --save case") == 1
  (_, some(told)) = Stdout.out.utf8_lossy().cut_text("\n\n") else panic("there's no story")
  story = "{told}"
  expect liftdiff("replay case") == 1
  expect Stdout.out == "case: they disagree at 0:00.0, on call 5 of 5\n\n{story}"
}

const recorded = "building flats\nfault load-blind\n10 0 4\n10 0 5\n90 3 0\n"

test "replay leaves a case as it is, and shrink cuts it down" {
  io.save("case", recorded)
  expect liftdiff("replay case") == 1 and Stdout.out.contains("Cy gets off")
  expect liftdiff("shrink case --save small") == 1 and not Stdout.out.contains("Cy")
  expect io.read_text("small").ends_with("floor\n0 0 1\n0 0 2\n")
}

test "a case agrees once its fault is taken out" {
  io.save("case", recorded.replace("fault", "# fault"))
  expect liftdiff("{each("replay", "shrink")} case") == 0
  expect Stdout.out.starts_with("case: they agree on 3 calls")
}

test "shrink won't overwrite its input" {
  io.save("case", recorded)
  expect liftdiff("shrink case --save ./case") == 2 and io.read_text("case") == recorded
}

test "a missing or damaged file is named" {
  expect liftdiff("replay case") == 2 and has_logged("can't read case: no such file or folder")
  io.save("case", "building flats\n0 0 6\n")
  expect liftdiff("replay case") == 2
  expect has_logged("case, line 2: the building has no such floor")
}

test "a story that can't be written is an error" {
  io.save("case", recorded)
  Stdout.lost = true
  expect liftdiff("replay case") == 2 and has_logged("can't write the output")
}

test "an old simulator whose car stalls is stopped" {
  with OldSimulator = Stalling { served: 0, stall: :parked } {
    expect liftdiff("compare --passengers 1") == 3
  }

  expect has_logged("seed 1: in the old simulator, at 20:34.8, the cars have stalled")
}

test "they agree in a building whose cars differ" {
  clinic = """
    building clinic-2
    car 3 0 0-4
    car 3 4 0-4   # parked at the top of the wards
    car 1 6 6,0,5-6
    rush 6
    doors 4.5
    acceleration 0.6
    speed 1.75
    height 3.25
    top 6
    0 2 0
    0 6 0
    1 0 5
    2 0 3
    2 0 3
    3 0 1
    3 4 0
    90 5 6

    """

  io.save("clinic.txt", clinic)
  expect liftdiff("replay clinic.txt") == 0
  expect Stdout.out == """
    clinic.txt: they agree on 8 calls (1 tied, 2 with a car full, 5 held); longest wait 17.7 s

    """
}

test "a shrunken case keeps its building, and replays with no other file" {
  loft = """
    building loft
    top 3
    height 3
    speed 1
    acceleration 0.5
    doors 2
    rush 4
    car 4 2 0-2
    car 2 2 2-3
    fault zone-blind
    5 2 3
    30 0 1
    31 3 2

    """

  story = whole_story("shrunken_loft")
  io.save("loft.txt", loft)
  expect liftdiff("shrink loft.txt --save small.txt") == 1
  expect Stdout.out
    == "loft.txt: they disagree at 0:05.0, on call 1 of 3\nShrunk to 1 passenger.\n\n{story}"

  io.remove("loft.txt")
  expect liftdiff("replay small.txt") == 1
  expect Stdout.out == "small.txt: they disagree at 0:00.0, on call 1 of 1\n\n{story}"
}

test "a passenger whom no car serves is refused by line number" {
  io.save("across.txt", annex_lines + "0 0 7\n5 3 8\n")
  expect liftdiff("{each("replay", "shrink")} across.txt") == 2 and Stdout.out == ""
  expect has_logged("across.txt, line 11: no car serves both floors")
}

test "a description of the hospital gets the hospital's passengers, under its own name" {
  ward = """
    building ward
    top 7
    height 4
    speed 1.60
    acceleration 0.5
    doors 8.0
    rush 5
    car 2 0 0-7
    car 2 0 0-7
    car 2 0 0-7

    """

  io.save("ward.txt", ward)
  expect liftdiff(
    "compare --building-file ward.txt --traffic lunch --passengers 60 --seed 4 --runs 2"
  ) == 0
  expect Stdout.out == """
    ward, lunch, seed 4: they agree on 60 calls (2 tied, 56 with a car full, 36 held); longest wait 84.8 s
    ward, lunch, seed 5: they agree on 60 calls (4 tied, 42 with a car full, 21 held); longest wait 107.8 s

    """

  described = Stdout.out.utf8_lossy()
  expect liftdiff("compare --building hospital --traffic lunch --passengers 60 --seed 4 --runs 2")
    == 0
  expect Stdout.out == described.replace("ward", "hospital")
}

test "a case that's found in a building file replays without it" {
  io.save("annex.txt", annex_lines)
  expect liftdiff("compare --building-file annex.txt --fault zone-blind --save case") == 1
  expect Stdout.out.starts_with("annex, morning, seed 1: they disagree")
  io.remove("annex.txt")
  expect liftdiff("replay case") == 1 and Stdout.out.contains("and serves 0,6-9\n")
}

test "a building file may just name a built-in building" {
  io.save("mine", "building flats\n")
  expect liftdiff("compare --building-file mine --passengers 1") == 0
  expect Stdout.out.starts_with("flats, morning, seed 1: they agree")
}

test "a building file that lacks a line is refused, and the line is named" {
  io.save("annex.txt", annex_lines.replace("doors 3.0\n", ""))
  expect liftdiff("compare --building-file annex.txt") == 2 and Stdout.out == ""
  expect has_logged("annex.txt, line 9: the description ends with no line for `doors`")
}

test "a building file can't have a fault or passengers" {
  io.save("annex.txt", annex_lines + each("fault overfill", "0 0 1"))
  expect liftdiff("compare --building-file annex.txt") == 2 and Stdout.out == ""
  expect has_logged("annex.txt: a building file can't have a fault or passengers")
}

test "a building file can't go with --building, even for the default one" {
  io.save("annex.txt", annex_lines)
  expect liftdiff("compare --building-file annex.txt --building {each("office", "tower")}") == 2
  expect Stdout.out == "" and has_logged("but not both")
}

test "compare won't overwrite its building file" {
  io.save("annex.txt", annex_lines)
  fault = each("", "--fault zone-blind")
  expect liftdiff("compare --building-file annex.txt {fault} --save ./annex.txt") == 2
  expect Stdout.out == "" and io.read_text("annex.txt") == annex_lines
}

test "a building file can't take a car out of service" {
  io.save("b.txt", each("building office\n", annex_lines) + "out-of-service B\n")
  expect liftdiff("compare --building-file b.txt") == 2 and Stdout.out == ""
  expect has_logged("b.txt: a building file can't have an `out-of-service` line")
}

test "a second fault doesn't hide the first" {
  expect liftdiff("compare --fault beeline --fault short-mask") == 2
  expect Stdout.out == "" and has_logged("--fault may only be given once")
}

type Argument = fault(Fault) | joined_fault(Fault) | seed(u8)

test "of any options, only a second --fault is refused" (arguments: List<Argument>) {
  var options = "", seed = 1
  for argument in arguments {
    match argument {
      :fault(fault) => options.add(" --fault {fault.spelling()}")
      :joined_fault(fault) => options.add(" --fault={fault.spelling()}")
      :seed(number) => {
        options.add(" --seed {number}")
        seed = number
      }
    }
  }

  // This file's name only looks like the option.
  exit_code = liftdiff("compare --passengers 0 --save=--fault{options}")
  if arguments.count(argument => argument is not :seed(_)) > 1 {
    expect exit_code == 2 and Stdout.out == "" and has_logged("--fault may only be given once")
    expect OldSimulator.run never called
  } else {
    expect exit_code == 0
      and Stdout.out == "office, morning, seed {seed}: there are no passengers\n"
  }
}

test "with one car left, a call that finds it full is counted, and so are those behind" {
  expect liftdiff("compare --building flats --out-of-service A") == 0
  expect Stdout.out == """
    flats, morning, seed 1: they agree on 200 calls (0 tied, 143 with a car full, 192 held); longest wait 578.6 s

    """

  io.save("eight.txt", "building flats\nout-of-service A\n" + "0 0 3\n".repeat(8))
  expect liftdiff("replay eight.txt") == 0
  expect Stdout.out == """
    eight.txt: they agree on 8 calls (0 tied, 1 with a car full, 4 held); longest wait 28.3 s

    """
}

test "a comment ends at a lone carriage return" {
  io.save("cr.txt", "building office # x\rfault last-tie\r0 0 1\r")
  expect liftdiff("replay cr.txt") == 1
  expect Stdout.out == "cr.txt: they disagree at 0:00.0, on call 1 of 1\n\n" + whole_story("tie")
}

test "a lone carriage return counts toward line numbers" {
  io.save("mixed.txt", "building flats\r\n# recorded\r0 0 1\n\r1 2 0\r\n2 3 3\r")
  expect liftdiff("replay mixed.txt") == 2 and Stdout.out == ""
  expect has_logged("mixed.txt, line 6: the two floors are the same")
}

test "a building file's lines may end in carriage returns" {
  io.save("annex.txt", annex_lines.replace("\n", " # checked\r"))
  expect liftdiff("compare --building-file annex.txt --passengers 1") == 0
  expect Stdout.out.starts_with("annex, morning, seed 1: they agree on 1 call")
}
