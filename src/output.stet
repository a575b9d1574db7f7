// Standard output with no buffer, so that an interruption loses nothing that has been printed.
import io
import system { FsError }

// A failed write is kept for the end of the command, since there may still be a case to save.
pub type Output { pub readonly failure: FsError? }

pub fn Output.new() -> Output { Output { failure: none } }

// Adds a newline. Nothing is written after a failure, so the output never has a gap.
pub fn Output.print(edit self, text: Str) {
  if @failure is not none { return }
  io.write_stdout("{text}\n") catch e { @failure = e.reason }
}
