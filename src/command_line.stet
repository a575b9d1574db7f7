import cli
import ./building { Site }
import ./old_simulator { Fault }
import ./outcome { bad_input }
import ./traffic { Pattern }

// Runs the old and the new elevator dispatcher on the same passengers, and explains any
// disagreement. Exits with 0 if they agree, 1 if they don't, 2 for a bad option or file, and 3 if a
// simulation went wrong.
pub type Command =
  | compare(Compare)                // generate traffic, and shrink the first disagreement
  | replay(file: cli.File)          // run a case file exactly as it is
  | shrink(file: cli.File, Shrink)  // run a case file, and shrink its disagreement

pub data Compare {
  building: Site?,             // a built-in building, which is the office if none is given
  building_file: cli.File?,    // a file that describes your own building
  out_of_service: List<Text>,  // cars to take out for the whole run, as in B,D
  traffic: Pattern = :morning,
  passengers: u32 = 200,  // how many in each run
  seed: u32 = 1,          // the first run's seed
  runs: Runs = 1,         // how many seeds to try
  fault: Fault?,          // a bug to switch on in the old dispatcher
  save: cli.File?,        // where to write the shrunken case
}

pub data Shrink {
  save: cli.File?,  // where to write the shrunken case
}

pub type Runs = u32 where it >= 1, "must be at least 1"

pub Command is cli.Cli

Compare is cli.Cli {
  building as "--building",
  out_of_service as "--out-of-service CARS",
  traffic as "--traffic",
  fault as "--fault"
}

// Fails with a cli.Error, or with a Failure for a second `--fault`.
pub fn read_command() -> Command {
  command = cli.read<Command>("liftdiff")
  if command is :compare(_) and is_fault_repeated() {
    fail bad_input("--fault may only be given once")
  }

  command
}

// `cli` can only refuse repeats of every option, and a List's help would say "can be repeated". It
// takes no separate value that starts with `--`, so each of these arguments is the option itself.
fn is_fault_repeated() -> Bool {
  Env.args().count(argument => argument == "--fault" or argument.starts_with("--fault=")) > 1
}
