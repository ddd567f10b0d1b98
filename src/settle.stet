// Settles an attempt whose outcome is unknown, by a check or on an operator's word.
import codec
import exec
import ./history { Event, History, Substitute }
import ./problem { Problem }
import ./store { Slot }
import ./survivors

pub type Verdict = happened(output: List<u8>) | no_effect

// Reads a check's answer. An exit code alone isn't evidence, since a check that crashes or can't
// reach its server exits with an error too.
pub fn verdict_of(status: exec.ExitStatus, printed: [u8]) -> Verdict? {
  claim (result is some(:no_effect))
    == (status is :exited(0) and (printed == "no-effect".bytes or printed == "no-effect\n".bytes))
  claim if result is some(:happened(_)) { status is :exited(0) and printed.starts_with("happened") }

  if status is not :exited(0) { return none }
  if printed == "no-effect".bytes or printed == "no-effect\n".bytes { return :no_effect }
  if printed == "happened".bytes { return :happened([]) }
  :happened(copy try printed.strip_prefix("happened\n"))
}

// Which check to run: a caller's line, in that caller's folder, or the one saved with the attempt.
pub type Check = given(line: Text) | saved

// Runs the line in $2, but only if it can enter the folder in $1. The shell does the entering,
// since `exec.Start.folder` would need this program to be allowed to read every file.
const in_folder = `cd -P -- "$1" && exec /bin/sh -c -- "$2"`

// Runs a shell line that knows whether the key's effect happened. Returns none if it can't tell, or
// runs out of time.
fn ask(check: Str, folder: Text?, key: Str, timeout: Duration) -> Verdict? {
  claim if result is not none {
    last exec.run returned ran and result == verdict_of(ran.status, ran.unchecked_output)
  }

  // It's that line that runs, in that folder, and it's told which key to look for.
  claim before exec.run(command: words) {
    identical(words, exec.any_program("/bin/sh", match folder {
      some(path) => ["-c", "cd -P -- \"$1\" && exec /bin/sh -c -- \"$2\"", "sh", path, check]
      none => ["-c", "--", check]
    }))
  }

  claim before exec.run(options: given, timeout: limit) {
    limit == timeout
      and given.env.size >= 1
      and given.env[0].name == "ONCE_KEY"
      and given.env[0].value == key
      and every other in given.env[1..] { other.name == "ONCE_ATTEMPTS" }
  }

  var options = exec.Start {
    error: :inherit,
    env: [exec.Variable { name: "ONCE_KEY", value: key }],
    group: :tree_until_exit,
  }

  // `exec.run` doesn't stop what the line has left behind, if that's all that keeps it waiting.
  mark = if timeout < forever { some(codec.hex(Random.bytes(16))) } else { none }
  if mark is some(id) { options.env.push(survivors.marking_variable(id)) }

  words: List<Text> = match folder {
    some(path) => ["-c", in_folder, "sh", path, check]
    none => ["-c", "--", check]
  }

  answer = exec.run(exec.any_program("/bin/sh", words), options, timeout) catch _ {
    if mark is some(id) { survivors.signal_all(id, :kill) }
    return none
  }

  verdict_of(answer.status, answer.unchecked_output)
}

// Runs the check on the unknown attempt that `known` ends with, and saves its verdict. Returns none
// if someone else settled that attempt meanwhile, which makes this verdict stale.
pub fn by_check(slot: Slot, known: History, check: Check, timeout: Duration) -> History? {
  proved require known.latest() is some(:started(_))

  // "No effect" is only saved if the check said so, and only for the attempt that it was run for.
  claim before Slot.append(_, seen, saved) {
    identical(seen, known) and (saved is not :no_effect(_) or last ask returned some(:no_effect))
  }

  // Nor is "happened", which would keep an order from ever being sent.
  claim before Slot.append(_, _, saved) {
    if saved is not :no_effect(_) {
      last ask returned some(:happened(output))
        and saved is :happened(_, given)
        and given.exit_status == 0
        and given.output == output
    }
  }

  claim before ask(_, _, key, limit) {
    limit == timeout and known.request() is some(asked) and asked.key == key
  }

  // A saved check is that very attempt's, and only runs in the folder that was saved with it.
  claim before ask(line, folder, _, _) {
    match check {
      :given(own) => line == own and folder is none
      :saved => known.latest() is some(:started(attempt))
        and attempt.check is some(saved)
        and line == saved.line
        and folder is not none
        and folder == saved.folder
    }
  }

  request = known.request() else panic("a history begins with a start")
  (line, folder): (Text, Text?) = match check {
    :given(own) => (own, none)
    :saved => {
      some(:started(attempt)) = known.latest() else panic("the caller proves that it's a start")
      saved = attempt.check else fail Problem.no_saved_check
      (saved.line, some(saved.folder else fail Problem.no_verdict))
    }
  }

  event: Event = match ask(line, folder, request.key, timeout) {
    some(:happened(output)) => :happened(:check(line), Substitute { exit_status: 0, output })
    some(:no_effect) => :no_effect(:check(line))
    none => fail Problem.no_verdict
  }

  slot.append(known, event)
}

// Returns the history of a request whose outcome is unknown, and refuses any other.
pub fn unknown_request(slot: Slot) -> History {
  claim if succeeds { result.latest() is some(:started(_)) }
  claim if succeeds {
    last Slot.look returned seen and seen.state is :unknown and identical(seen.history, result)
  }

  view = slot.look()
  match view.state {
    :unknown => view.history
    :unused => fail Problem.no_such_key
    :running | :stranded => fail Problem.still_running
    :completed | :happened | :no_effect => fail Problem.not_unknown
    :retired => fail Problem.retired
  }
}

// Saves an operator's finding: what duplicates get if the effect happened, or none if it didn't.
// The finding is about the attempt that they looked into, and a retry may have followed that one.
pub fn by_hand(slot: Slot, attempt_number: Int?, substitute: Substitute?) {
  claim before Slot.append(_, seen, saved) {
    last unknown_request returned found
      and identical(seen, found)
      and (saved is :no_effect(_)) == (substitute is none)
  }

  // The attempt that's settled is the one that they named, counting from 1, or else the only one.
  claim before Slot.append(_, seen, _) {
    seen.latest() is some(:started(_))
      and seen.entries.count(entry => entry.event is :started(_)) == (attempt_number else 1)
  }

  // What they supplied is what's saved, and they're only told that it's settled if it is.
  claim if succeeds {
    last Slot.append(_, _, saved) returned some(_) and match substitute {
      some(given) => saved == :happened(:operator, given)
      none => saved == :no_effect(:operator)
    }
  }

  known = unknown_request(slot)
  if (attempt_number else 1) != known.attempt_count() {
    fail if attempt_number is none { Problem.which_attempt } else { Problem.stale_attempt }
  }

  event: Event = if substitute is some(given) {
    :happened(:operator, given)
  } else {
    :no_effect(:operator)
  }

  _ = slot.append(known, event) else fail Problem.not_unknown
}
