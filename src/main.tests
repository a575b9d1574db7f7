import ./helpers { annex_lines, whole_story }

with main

const recorded = "building flats\nfault load-blind\n10 0 4\n10 0 5\n90 3 0\n"

// Runs that agree

test "with no fault, each run gets a line that says they agree" {
  expect liftdiff("compare --runs 2") == 0
  expect Stdout.out == """
    office, morning, seed 1: they agree on 200 calls (16 tied, 34 with a car full, 0 held); longest wait 47.1 s
    office, morning, seed 2: they agree on 200 calls (11 tied, 50 with a car full, 0 held); longest wait 39.0 s

    """
}

test "no passengers is no disagreement" {
  expect liftdiff("compare --passengers 0 --fault last-tie") == 0
  expect Stdout.out == "office, morning, seed 1: there are no passengers\n"
}

test "a case agrees once its fault is taken out" {
  io.save("case", recorded.replace("fault", "# fault"))
  expect liftdiff("{each("replay", "shrink")} case") == 0
  expect Stdout.out.starts_with("case: they agree on 3 calls")
}

test "a fault that changes a cost but not the car is no disagreement" {
  io.save("mask.txt", "building tower\nfault short-mask\n0 0 20\n0 0 20  # Both send car A.\n")
  expect liftdiff("replay mask.txt") == 0
  expect Stdout.out
    == "mask.txt: they agree on 2 calls (1 tied, 0 with a car full, 0 held); longest wait 0.0 s\n"
}

// Shrinking and replaying

test "the runs stop at the first disagreement, which is shrunk, told and saved" {
  expect liftdiff("compare --fault deaf-top --passengers 50 --runs 9 --save case") == 1
  expect Stdout.out.contains("seed 3: they disagree at 0:11.0, on call 4 of 50\nShrunk to 1 ")
  expect Stdout.out.contains("forever") and not Stdout.out.contains("seed 4")
  expect io.read_text("case")
    == "building office\nfault deaf-top\n# second, from floor, to floor\n0 11 0\n"
}

test "replay leaves a case as it is, and shrink cuts it down" {
  io.save("case", recorded)
  expect liftdiff("replay case") == 1 and Stdout.out.contains("Cy gets off")
  expect liftdiff("shrink case --save small") == 1 and not Stdout.out.contains("Cy")
  expect io.read_text("small").ends_with("floor\n0 0 1\n0 0 2\n")
}

test "a saved case replays as the same story" {
  expect liftdiff("compare --building flats --fault overfill --save case") == 1
  (_, some(told)) = Stdout.out.utf8_lossy().cut_text("\n\n") else panic("there's no story")
  story = "{told}"
  expect liftdiff("replay case") == 1
  expect Stdout.out == "case: they disagree at 0:00.0, on call 5 of 5\n\n{story}"
}

test "a shrunken case keeps its building, and replays with no other file" {
  loft = """
    building loft
    top 3
    height 3
    speed 1
    acceleration 0.5
    doors 2
    rush 4
    car 4 2 0-2
    car 2 2 2-3
    fault zone-blind
    5 2 3
    30 0 1
    31 3 2

    """

  story = whole_story("shrunken_loft")
  io.save("loft.txt", loft)
  expect liftdiff("shrink loft.txt --save small.txt") == 1
  expect Stdout.out
    == "loft.txt: they disagree at 0:05.0, on call 1 of 3\nShrunk to 1 passenger.\n\n{story}"

  io.remove("loft.txt")
  expect liftdiff("replay small.txt") == 1
  expect Stdout.out == "small.txt: they disagree at 0:00.0, on call 1 of 1\n\n{story}"
}

test "a case that's found in a building file replays without it" {
  io.save("annex.txt", annex_lines)
  expect liftdiff("compare --building-file annex.txt --fault zone-blind --save case") == 1
  expect Stdout.out.starts_with("annex, morning, seed 1: they disagree")
  io.remove("annex.txt")
  expect liftdiff("replay case") == 1 and Stdout.out.contains("and serves 0,6-9\n")
}

// Saving a case, and writing the output

test "nothing is saved when they agree" {
  expect liftdiff("compare --passengers 5 --save case") == 0 and not io.exists("case")
}

test "shrink won't overwrite its input" {
  io.save("case", recorded)
  expect liftdiff("shrink case --save ./case") == 2 and io.read_text("case") == recorded
}

test "a case that can't be saved is an error" {
  expect liftdiff("compare --passengers 5 --fault last-tie --save missing/case") == 2
  expect has_logged("can't save missing/case: no such file or folder")
}

test "a story that can't be written is an error" {
  io.save("case", recorded)
  Stdout.lost = true
  expect liftdiff("replay case") == 2 and has_logged("can't write the output")
}
