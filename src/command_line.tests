import ./main { has_logged, liftdiff }
import ./old_simulator { Fault, OldSimulator }

with main

test "bad options are refused" {
  option = each("--runs 0", "--passengers -1", "--building shed", "--fault gremlins")
  expect liftdiff("compare {option}") == 2 and Stdout.out == ""
}

test "a second fault doesn't hide the first" {
  expect liftdiff("compare --fault beeline --fault short-mask") == 2
  expect Stdout.out == "" and has_logged("--fault may only be given once")
}

type Argument = fault(Fault) | joined_fault(Fault) | seed(u8)

test "of any options, only a second --fault is refused" (arguments: List<Argument>) {
  var options = "", seed = 1
  for argument in arguments {
    match argument {
      :fault(fault) => options.add(" --fault {fault.spelling()}")
      :joined_fault(fault) => options.add(" --fault={fault.spelling()}")
      :seed(number) => {
        options.add(" --seed {number}")
        seed = number
      }
    }
  }

  // This file's name only looks like the option.
  exit_code = liftdiff("compare --passengers 0 --save=--fault{options}")
  if arguments.count(argument => argument is not :seed(_)) > 1 {
    expect exit_code == 2 and Stdout.out == "" and has_logged("--fault may only be given once")
    expect OldSimulator.run never called
  } else {
    expect exit_code == 0
      and Stdout.out == "office, morning, seed {seed}: there are no passengers\n"
  }
}
