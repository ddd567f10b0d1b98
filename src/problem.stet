// The ways that a call can end without the command's own result.
import io
import system

// The program's own exit statuses. Most are high, as those of env and timeout are, to stay clear of
// the ones that commands use.
pub table Status | code: u8 {
  misused        | 2
  refused        | 121
  unknown        | 122
  broken         | 125
  reader_gone    | 141
}

// Every failure of the program's own. In a message, %s stands for what the case holds.
pub table Problem              | status: Status | message: Str {
  different_arguments          | :refused       | "refused: the key was used with different arguments"
  different_input              | :refused       | "refused: the key was used with different input"
  retired                      | :refused       | "refused: the key is retired"
  set_aside(folder: Text)      | :refused       | "refused: the key was set aside as damaged, in %s"
  names_descriptor(path: Text) | :refused       | "refused: the command can't get your descriptors, so use standard input for %s"
  own_attempt                  | :refused       | "refused: the request's own command made this call, so it would wait for itself"
  no_saved_check               | :refused       | "refused: the latest attempt has no saved check, so give a line"
  no_such_key                  | :refused       | "refused: no request has that key"
  still_running                | :refused       | "refused: the request is still running"
  not_unknown                  | :refused       | "refused: the request's outcome is already known"
  which_attempt                | :refused       | "refused: the request has had several attempts, so name the latest with --attempt"
  stale_attempt                | :refused       | "refused: that isn't the request's latest attempt"
  in_use                       | :refused       | "refused: the key is in use"
  unsettled                    | :refused       | "refused: the request has no outcome, so settle it first"
  unknown                      | :unknown       | "the outcome is unknown: an attempt was interrupted and isn't settled"
  stranded(pid: Int?)          | :unknown       | "the attempt is stranded: its runner has gone, but %s is still running"
  interrupted                  | :unknown       | "the attempt was interrupted, so its output is incomplete"
  had_no_effect                | :unknown       | "the attempt that this call followed had no effect, so call again"
  no_verdict                   | :unknown       | "the outcome is still unknown: the check gave no verdict"
  some_unknown                 | :unknown       | "some outcomes are still unknown"
  // A file isn't as this program left it. Nothing is run or replayed on its word.
  damaged(path: Text)          | :broken        | "%s is damaged"
  // A sweep has reported each of them already, so there's no more to say.
  some_failed                  | :broken        | ""
}

pub Problem is Shown {
  fn text(self) -> LogLine { system.unquoted_line(@message.replace("%s", @detail())) }
}

fn Problem.detail(self) -> Text {
  match self {
    :set_aside(path) | :damaged(path) => quoted(path)
    :names_descriptor(path) => path
    :stranded(some(pid)) => "process {pid}"
    :stranded(none) => "one of its processes"
    else => ""
  }
}

// A LogLine quotes and escapes the text that it begins with.
fn quoted(path: Str) -> Text {
  line: LogLine = "{path}"
  "{line}"
}

// Prints the message on standard error, and returns the code.
pub fn report(exit_code: u8, message: Str) -> u8 {
  claim result == exit_code

  io.report(exit_code, "once: {system.unquoted_line(message)}")
}
