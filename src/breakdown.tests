import glue
import io
import ./main { has_logged, liftdiff }
import ./motion_model { Motion, MotionModel }
import ./old_simulator { OldSimulator, Step }
import ./stand_ins { Fickle, Stalling }

with main

expect describe(:overdue(2017, 1, 2)) == "at 3:21.7, car B is overdue to deliver Cy"

test "a motion model that breaks a limit stops the comparison" {
  MotionModel.step.answer_next(Motion { height: 251, speed: 251 })
  expect liftdiff("compare --passengers 1") == 3
  expect has_logged("office, morning, seed 1: at 0:08.0, car A broke the speed limit")
}

test "an old simulator's car that breaks a limit stops the comparison" {
  step = Step { tick: 95, car: 2, height: -1, speed: -1 }
  OldSimulator.run.answer_next(:watch(glue.Paused.made_up(), [step]))
  expect liftdiff("compare --passengers 1") == 3 and Stdout.out == ""
  expect has_logged("seed 1: in the old simulator, at 0:09.5, car C left its shaft")
}

test "an old simulator whose car stalls is stopped" {
  with OldSimulator = Stalling { delivers: 0, stall: :parked } {
    expect liftdiff("compare --passengers 1") == 3
  }

  expect has_logged("seed 1: in the old simulator, at 20:34.8, the cars have stalled")
}

test "an old simulator that loses its passengers isn't said to agree" {
  OldSimulator.run.answer_next(:ok([]))
  expect liftdiff("compare --passengers 1") == 3
  expect has_logged("the simulators differ at event 1, but not over an assignment")
}

test "a disagreement that doesn't repeat isn't told or saved" {
  io.save("case", "building flats\nfault last-tie\n0 0 1\n")

  // With one faulty run the shrinker never sees it, and with two the last replay doesn't.
  with OldSimulator = Fickle { quirk: :wears_off(each(1, 2)) } {
    expect liftdiff("shrink case --save small") == 3
  }

  expect has_logged("case, shrinking: the disagreement didn't come back")
  expect not io.exists("small") and not Stdout.out.contains("Shrunk")
}
