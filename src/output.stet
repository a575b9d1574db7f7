// Standard output with no buffer, so that an interruption loses nothing that has been printed.
import io
import system { FsError }
import ./outcome { Outcome, bad_input }

// A failed write is kept for the end of the command, since there may still be a case to save.
pub type Output { pub readonly failure: FsError? }

pub fn Output.new() -> Output { Output { failure: none } }

// Adds a newline. Nothing is written after a failure, so the output never has a gap.
pub fn Output.print(edit self, text: Str) {
  if @failure is not none { return }
  io.write_stdout("{text}\n") catch e { @failure = e.reason }
}

// Once the output is lost, only a case to save is worth going on for.
pub fn Output.is_worth_going_on(self, will_save: Bool) -> Bool { @failure is none or will_save }

// Returns how the command ends. Its verdict only stands if all that it printed was written.
pub fn Output.settle(self, verdict: Outcome) -> Outcome {
  match @failure {
    none => verdict
    some(:closed) => :reader_left
    some(reason) => fail bad_input("can't write the output: {reason}")
  }
}
