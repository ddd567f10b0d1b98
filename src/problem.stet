// The ways that a call can end without the command's own result. The exit codes are high, as those
// of env and timeout are, to stay clear of the ones that commands use.
import io
import system

pub const refused_exit_code: u8 = 121
pub const broken_exit_code: u8 = 125

pub table Problem     | exit_code: u8 | message: Str {
  different_arguments | 121           | "refused: the key was used with different arguments"
  different_input     | 121           | "refused: the key was used with different input"
  retired             | 121           | "refused: the key is retired"
  own_attempt         | 121           | "refused: the request's own command made this call, so it would wait for itself"
  unknown             | 122           | "the outcome is unknown: an attempt was interrupted and isn't settled"
  interrupted         | 122           | "the attempt was interrupted, so its output is incomplete"
  had_no_effect       | 122           | "the attempt that this call followed had no effect, so call again"
  no_verdict          | 122           | "the outcome is still unknown: the check gave no verdict"
  some_unknown        | 122           | "some outcomes are still unknown"
  no_saved_check      | 121           | "refused: the latest attempt has no saved check, so give a line"
  no_such_key         | 121           | "refused: no request has that key"
  still_running       | 121           | "refused: the request is still running"
  not_unknown         | 121           | "refused: the request's outcome is already known"
  which_attempt       | 121           | "refused: the request has had several attempts, so name the latest with --attempt"
  stale_attempt       | 121           | "refused: that isn't the request's latest attempt"
  in_use              | 121           | "refused: the key is in use"
  unsettled           | 121           | "refused: the request has no outcome, so settle it first"
}

// A duplicate has waited long enough for an attempt's processes. `pid` is one, if any can be seen.
pub data Stranded { pid: Int? }

pub fn Stranded.message(self) -> Text {
  process = if @pid is some(pid) { "process {pid}" } else { "one of its processes" }
  "the attempt is stranded: its runner has gone, but {process} is still running"
}

// The command names this descriptor of its caller's.
pub data NamesDescriptor { path: Text }

pub fn NamesDescriptor.message(self) -> Text {
  "refused: the command can't get your descriptors, so use standard input for {@path}"
}

// Prints the message on standard error, and returns the code.
pub fn report(exit_code: u8, message: Str) -> u8 {
  claim result == exit_code

  io.report(exit_code, "once: {system.unquoted_line(message)}")
}
