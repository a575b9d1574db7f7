import io
import ./helpers { annex_lines }
import ./main { has_logged, liftdiff }

with main

// Case files

test "a missing or damaged file is named" {
  expect liftdiff("replay case") == 2 and has_logged("can't read case: no such file or folder")
  io.save("case", "building flats\n0 0 6\n")
  expect liftdiff("replay case") == 2
  expect has_logged("case, line 2: the building has no such floor")
}

test "a passenger whom no car serves is refused by line number" {
  io.save("across.txt", annex_lines + "0 0 7\n5 3 8\n")
  expect liftdiff("{each("replay", "shrink")} across.txt") == 2 and Stdout.out == ""
  expect has_logged("across.txt, line 11: no car serves both floors")
}

test "of two mistakes, a passenger's is named before an earlier one in the list of cars" {
  io.save("two.txt", "building flats\nout-of-service C\n0 0 1\n1 0 6\n")
  expect liftdiff("replay two.txt") == 2 and Stdout.out == ""
  expect has_logged("two.txt, line 4: the building has no such floor")
}

// Building files

test "a description of the hospital gets the hospital's passengers, under its own name" {
  ward = """
    building ward
    top 7
    height 4
    speed 1.60
    acceleration 0.5
    doors 8.0
    rush 5
    car 2 0 0-7
    car 2 0 0-7
    car 2 0 0-7

    """

  io.save("ward.txt", ward)
  expect liftdiff(
    "compare --building-file ward.txt --traffic lunch --passengers 60 --seed 4 --runs 2"
  ) == 0
  expect Stdout.out == """
    ward, lunch, seed 4: they agree on 60 calls (2 tied, 56 with a car full, 36 held); longest wait 84.8 s
    ward, lunch, seed 5: they agree on 60 calls (4 tied, 42 with a car full, 21 held); longest wait 107.8 s

    """

  described = Stdout.out.utf8_lossy()
  expect liftdiff("compare --building hospital --traffic lunch --passengers 60 --seed 4 --runs 2")
    == 0
  expect Stdout.out == described.replace("ward", "hospital")
}

test "a building file may just name a built-in building" {
  io.save("mine", "building flats\n")
  expect liftdiff("compare --building-file mine --passengers 1") == 0
  expect Stdout.out.starts_with("flats, morning, seed 1: they agree")
}

test "a building file that lacks a line is refused, and the line is named" {
  io.save("annex.txt", annex_lines.replace("doors 3.0\n", ""))
  expect liftdiff("compare --building-file annex.txt") == 2 and Stdout.out == ""
  expect has_logged("annex.txt, line 9: the description ends with no line for `doors`")
}

test "a car above the top floor is refused by its own line, though `top` comes later" {
  io.save("late.txt", annex_lines.replace("top 9\n", "") + "top 8\n")
  expect liftdiff("compare --building-file late.txt") == 2 and Stdout.out == ""
  expect has_logged("late.txt, line 8: the car serves a floor above the top one")
}

test "a building file can't have a fault or passengers" {
  io.save("annex.txt", annex_lines + each("fault overfill", "0 0 1"))
  expect liftdiff("compare --building-file annex.txt") == 2 and Stdout.out == ""
  expect has_logged("annex.txt: a building file can't have a fault or passengers")
}

test "a building file can't take a car out of service" {
  io.save("b.txt", each("building office\n", annex_lines) + "out-of-service B\n")
  expect liftdiff("compare --building-file b.txt") == 2 and Stdout.out == ""
  expect has_logged("b.txt: a building file can't have an `out-of-service` line")
}

test "a building file can't go with --building, even for the default one" {
  io.save("annex.txt", annex_lines)
  expect liftdiff("compare --building-file annex.txt --building {each("office", "tower")}") == 2
  expect Stdout.out == "" and has_logged("but not both")
}

test "compare won't overwrite its building file" {
  io.save("annex.txt", annex_lines)
  fault = each("", "--fault zone-blind")
  expect liftdiff("compare --building-file annex.txt {fault} --save ./annex.txt") == 2
  expect Stdout.out == "" and io.read_text("annex.txt") == annex_lines
}
