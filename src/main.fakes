// Lets any test file that says `with main` run the whole command, on a fake machine.
import system { FakeDisk, FakeEnv, FakeLog, FakeStdout }

with Env = FakeEnv.new(),
  Fs, Disk, FileInfo, FileControl = FakeDisk.new(),
  Log = FakeLog.new(),
  Stdout, Console = FakeStdout.new()

// Returns the exit code, and leaves just this command's output in `Stdout.out`.
pub fn liftdiff(arguments: Str) -> u8 {
  Env.arguments = arguments.words().map(word => "{word}")
  Stdout.out = ""
  main()
}

pub fn has_logged(message: Str) -> Bool { Log.lines.any(line => line.contains(message)) }
