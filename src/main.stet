import cli
import io
import system
import ./breakdown { simulating }
import ./building { Building }
import ./case_file
import ./command_line { Command, Compare }
import ./comparison { Comparison, Disagreement }
import ./input
import ./outage
import ./outcome { Failure, Outcome, bad_input }
import ./output { Output }
import ./passenger { Trip }
import ./scenario { Scenario }
import ./story
import ./summary
import ./traffic

// Every story is of a real comparison, and of the scenario that it was made on.
claim before story.tell(scenario, runs, found) { comparison.was_compared(scenario, runs, found) }

// A saved file reads back as a case that was seen to disagree, and to need all of its passengers.
claim before io.save(_, contents, _) {
  any comparison.smallest_case returned small {
    contents.utf8() is some(text)
      and case_file.parse(text) == small.scenario
      and comparison.was_compared(small.scenario, small.runs, small.found)
      and comparison.needs_everybody(small.scenario)
  }
}

claim never uses files except [files.read, io.save]

// An interruption can't lose a finished run's line, since it's written before more work begins.
claim before traffic.generate(_, _, _, _) { is_every_run_reported() }
claim before comparison.smallest_case(_, _) { is_every_run_reported() }

// Something has left the program since each comparison ended, unless the output can't be written.
spec fn is_every_run_reported() -> Bool {
  io.write_stdout failed _ or after comparison.compare(_) returned _ { io.write_stdout returned _ }
}

fn main() -> u8 {
  // It never exits with 0 after a disagreement, or with 1 unless it has a story to tell.
  claim if result == 0 {
    every comparison.compare returned runs { runs.disagreement is none }
  }

  claim if result == 1 { story.tell called }

  // A comparison that's stopped, as by an unsafe step, is never hushed up.
  claim if result <= 1 { comparison.compare never failed }

  ending = run(command_line.read_command()) catch e {
    return match e {
      cli.Error(error) => cli.report(error)
      Failure(failure) =>
        io.report(failure.outcome.exit_code, "liftdiff: {system.unquoted_line(failure.message)}")
    }
  }

  ending.exit_code
}

fn run(command: Command) -> Outcome {
  claim if succeeds {
    comparison.compare returned _ and comparison.compare never failed
  }

  // No output waits in a buffer.
  claim never uses Console except [io.write_stdout]
  claim never uses Stdout except [io.write_stdout]

  // There's no verdict unless all that was printed has been written out.
  claim if succeeds and result is not :reader_left { io.write_stdout never failed }

  var out = Output()
  verdict = match command {
    :compare(options) => compare_traffic(edit out, options)
    :replay(file) => replay(edit out, file.path())
    :shrink(file, options) => shrink_file(edit out, file.path(), options.save?.path())
  }

  out.settle(verdict)
}

fn compare_traffic(edit out: Output, options: Compare) -> Outcome {
  proved require out.failure is none

  // A building that has lost a trip is never compared until there has been a warning.
  claim before comparison.compare(tried) {
    was_warned() or every trip: Trip { not outage.is_lost_trip(tried.building, trip) }
  }

  building = input.building_to_compare(options)
  if outage.warning(building) is some(warning) { out.print(warning) }
  try_seeds(edit out, building, options)
}

spec fn was_warned() -> Bool {
  any Output.print(_, text) returned _ { text.starts_with("Warning: ") }
}

// Stops at the first seed whose traffic the dispatchers disagree on.
fn try_seeds(edit out: Output, building: Building, options: Compare) -> Outcome {
  Compare { traffic: pattern, fault, .. } = options
  for offset in 0..options.runs {
    invariant (out.failure is none) == (old out.failure is none and io.write_stdout never failed)

    seed = Int(options.seed) + offset
    passengers = traffic.generate(building, pattern, options.passengers, seed)
    scenario = Scenario { building: copy building, fault, passengers }
    label = "{building.name}, {pattern.name}, seed {seed}"
    if compare_and_say(edit out, label, scenario).disagreement is some(found) {
      shrink_and_tell(edit out, label, scenario, found, options.save?.path())
      return :disagreed
    }

    if not out.is_worth_going_on(will_save: options.save is not none) { break }
  }

  :agreed
}

fn replay(edit out: Output, path: Path) -> Outcome {
  scenario = input.read_case(path)
  runs = compare_and_say(edit out, "{path}", scenario)
  found = runs.disagreement else return :agreed
  out.print("\n{story.tell(scenario, runs, found)}")
  :disagreed
}

fn shrink_file(edit out: Output, path: Path, save: Path?) -> Outcome {
  scenario = input.case_to_shrink(path, save)
  found = compare_and_say(edit out, "{path}", scenario).disagreement else return :agreed
  shrink_and_tell(edit out, "{path}", scenario, found, save)
  :disagreed
}

// Compares the dispatchers, and prints a line that says whether they agree.
fn compare_and_say(edit out: Output, label: Str, scenario: Scenario) -> Comparison {
  runs = simulating(label, () => comparison.compare(scenario))
  out.print(summary.line(label, scenario, runs))
  runs
}

fn shrink_and_tell(
  edit out: Output,
  label: Str,
  scenario: Scenario,
  found: Disagreement,
  save: Path?,
) {
  // The story is of the shrunken case, and that's the one that's saved.
  claim before story.tell(told, _, _) { comparison.needs_everybody(told) }
  claim if succeeds and save is not none {
    any story.tell(told, _, _) returned _ {
      case_file.format(scenario: told) called and io.save returned _
    }
  }

  small = simulating("{label}, shrinking", () => comparison.smallest_case(scenario, found))

  // This comes before the story, so that a reader who closes the pipe doesn't lose the case.
  if save is some(path) {
    io.save(path, case_file.format(small.scenario)) catch e {
      fail bad_input("can't save {e.unquoted()}")
    }
  }

  out.print("Shrunk to {small.scenario.passengers.size.with_noun("passenger")}.\n")
  out.print(story.tell(small.scenario, small.runs, small.found))
}
