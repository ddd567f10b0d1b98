// Shows an operator what's in the store.
import io
import printf
import shlex
import system
import time
import ./history { Attempt, Doubt, Event, History, Witness }
import ./playback { Playback }
import ./problem { Problem }
import ./store { Slot, State, View }
import ./survivors
import ./sweep { Sweep }

// A request as it was listed, with its latest attempt.
pub data Row { since: Moment, line: Text, key: Text, attempt_id: Text }

// Prints a line for each request that can be read.
pub fn list(root: Path, only_unknown: Bool) {
  (found, listing) = rows(root, only_unknown)
  for request in found { io.write_stdout(request.line) }
  listing.fail_unless_whole()
}

// Returns the requests that can be read, oldest first.
pub fn rows(root: Path, only_unknown: Bool) -> (List<Row>, Sweep) {
  var found = List<Row>()
  listing = store.look_at_each(root, view => {
    if view.state is :stranded | :unknown or view.state is not :unused and not only_unknown {
      found.push(row(view))
    }
  })

  found.sort_by(request => (request.since, request.line[..]))
  (found, listing)
}

fn row(view: View) -> Row {
  since = view.history.entries.last()?.at else panic("the key has been used")
  attempt = view.history.latest_attempt() else panic("a history begins with a start")
  request = attempt.request
  cells = [
    key_text(request.key),
    state_name(view.state),
    "{view.history.attempt_count()}",
    time_text(since),
    command_text(request.command),
  ]

  Row { since, line: "{cells.join("\t")}\n", key: request.key, attempt_id: attempt.id }
}

// Prints a request and all that has happened to it.
pub fn show(take slot: Slot) {
  view = slot.look()
  request = view.history.request() else fail Problem.no_such_key
  var text = """
    key      {key_text(request.key)}
    state    {state_name(view.state)}
    attempt  {view.history.attempt_count()}
    command  {command_text(request.command)}
    input    sha256:{request.input_digest}

    """
  if view.state is :running | :stranded
      and view.history.latest_attempt() is some(attempt)
      and survivors.find(attempt.id) is some(pid) {
    text.add("process  {pid}\n")
  }

  doubts = slot.doubts()
  for entry in view.history.entries {
    text.add("{time_text(entry.at)}  {describe(entry.event)}\n")
    if entry.event is :started(attempt) { text.add(details(attempt, doubts.get(attempt.id))) }
  }

  slot.release()
  io.write_stdout(text)
}

// Prints whatever the latest attempt recorded, even if it was interrupted.
pub fn show_output(take slot: Slot) {
  known = slot.read()
  if known.latest() is some(:retired) { fail Problem.retired }
  var recorded = Playback.open(slot, known.latest_attempt() else fail Problem.no_such_key)
  slot.release()  // The recording is open, and so outlasts a retirement.
  if known.latest() is some(:completed(completion)) {
    _ = recorded.finish(completion)
  } else {
    _ = recorded.catch_up()
  }
}

fn describe(event: Event) -> Text {
  match event {
    :started(_) => "started"
    :completed(completion) => "completed with exit status {completion.exit_status}"
    :happened(witness, substitute) =>
      "happened, with exit status {substitute.exit_status}, says {witness_text(witness)}"
    :no_effect(witness) => "had no effect, says {witness_text(witness)}"
    :retired => "retired"
  }
}

// Returns the lines that go below an attempt's start.
fn details(attempt: Attempt, doubt: Doubt?) -> Text {
  var text = ""
  if attempt.check is some(check) {
    text.add("  check   {printable(check.line)}\n")
    text.add("  folder  {printable(check.folder else "not known")}\n")
  }

  if doubt is some(reason) { text.add("  {reason.description()}\n") }
  text
}

fn witness_text(witness: Witness) -> Text {
  match witness {
    :check(line) => "the check: {printable(line)}"
    :operator => "an operator"
    :runner => "its runner, which couldn't start it"
    :exit_status(status) => "its runner, since it exited with {status}"
  }
}

pub fn state_name(state: State) -> Text { state.name.replace("_", "-") }

fn time_text(at: Moment) -> Text { time.format(Moment.from_ms(at.ms())) }

fn command_text(words: [Text]) -> Text { printable(shlex.join(words.map(word => word[..]))) }

// An operator has to be able to pass a key back, so one that can't be printed as it is gets a
// shell's $'...' quotes. So does one that would be taken for that.
pub fn key_text(key: Str) -> Text {
  if printable(key) == key and not key.starts_with("$'") { return key }

  var escaped = ""
  for byte in system.raw_name_bytes(key) {
    is_plain = byte is ' '..='~' and byte is not '\'' | '\\'
    escaped.add(if is_plain { "{Char(byte)}" } else { "\\{Int(byte).to_radix(8, 3)}" })
  }

  "$'{escaped}'"
}

// Keeps a caller's text from forging a line or a column, or controlling the terminal.
fn printable(text: Str) -> Text { printf.replace_control_chars(text) }
