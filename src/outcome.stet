// The ways that a command can end.

pub table Outcome | exit_code: u8 {
  agreed          | 0
  disagreed       | 1
  bad_input       | 2
  broke_down      | 3
  reader_left     | 141  // A closed pipe, as with `| head`, gets SIGPIPE's code and no message.
}

// Its message goes to standard error.
pub data Failure { outcome: Outcome, message: Text } where outcome is :bad_input | :broke_down

pub fn bad_input(message: Str) -> Failure { Failure { outcome: :bad_input, message } }

pub fn broke_down(message: Str) -> Failure { Failure { outcome: :broke_down, message } }
