// The ways that a run can stop, with their messages and exit codes.
import cli
import io
import system
import ./sheets { BadLine }

table Trouble | exit_code: u8 {
  bad_line    | 1
  unreadable  | 2
  lost_output | 3
  not_saved   | 3
}

pub type Failure { trouble: Trouble, message: Text }

// Prints the message, and returns the exit code.
pub fn Failure.report(self) -> u8 {
  io.report(@trouble.exit_code, "paidlots: {system.unquoted_line(@message)}")
}

pub fn bad_line(file: cli.File, error: BadLine) -> Failure {
  Failure { trouble: :bad_line, message: "{file}: line {error.line}: {error.problem}" }
}

pub fn unreadable(error: io.Error) -> Failure {
  Failure { trouble: :unreadable, message: error.unquoted() }
}

pub fn lost_output(error: io.Error, is_saved: Bool) -> Failure {
  note = if is_saved { ". Any lots that it released are the record's last rows" } else { "" }
  Failure { trouble: :lost_output, message: "the report is incomplete: {error.text()}{note}" }
}

pub fn not_saved(reason: Str) -> Failure {
  Failure { trouble: :not_saved, message: "the record couldn't be saved: {reason}" }
}
