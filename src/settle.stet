// Settles an attempt whose outcome is unknown, by a check or on an operator's word.
import codec
import exec
import ./history { Event, History, Substitute }
import ./problem { Problem }
import ./store { Slot }
import ./survivors

pub type Verdict = happened(output: List<u8>) | no_effect

// Reads a check's answer. An exit code alone isn't evidence, since a check that crashes or can't
// reach its server exits with an error too.
pub fn verdict_of(status: exec.ExitStatus, printed: [u8]) -> Verdict? {
  claim (result is some(:no_effect))
    == (status is :exited(0) and (printed == "no-effect".bytes or printed == "no-effect\n".bytes))
  claim if result is some(:happened(_)) { status is :exited(0) and printed.starts_with("happened") }

  if status is not :exited(0) { return none }
  if printed == "no-effect".bytes or printed == "no-effect\n".bytes { return :no_effect }
  if printed == "happened".bytes { return :happened([]) }
  :happened(copy try printed.strip_prefix("happened\n"))
}

// Runs a shell line that knows whether the key's effect happened. Returns none if it can't tell, or
// runs out of time.
fn ask(check: Str, key: Str, timeout: Duration) -> Verdict? {
  claim if result is not none {
    last exec.run returned ran and result == verdict_of(ran.status, ran.unchecked_output)
  }

  // It's the caller's line that runs, and it's told which key to look for.
  claim before exec.run(command: words, options: given, timeout: limit) {
    identical(words, exec.any_program("/bin/sh", ["-c", "--", check]))
      and limit == timeout
      and given.env.size >= 1
      and given.env[0].name == "ONCE_KEY"
      and given.env[0].value == key
      and every other in given.env[1..] { other.name == "ONCE_ATTEMPTS" }
  }

  var options = exec.Start {
    error: :inherit,
    env: [exec.Variable { name: "ONCE_KEY", value: key }],
    group: :tree_until_exit,
  }

  // `exec.run` doesn't stop what the line has left behind, if that's all that keeps it waiting.
  mark = if timeout < forever { some(codec.hex(Random.bytes(16))) } else { none }
  if mark is some(id) { options.env.push(survivors.marking_variable(id)) }

  answer = exec.run(exec.any_program("/bin/sh", ["-c", "--", check]), options, timeout) catch _ {
    if mark is some(id) { survivors.signal_all(id, :kill) }
    return none
  }

  verdict_of(answer.status, answer.unchecked_output)
}

// Runs the check on the unknown attempt that `known` ends with, and saves its verdict. Returns none
// if someone else settled that attempt meanwhile, which makes this verdict stale.
pub fn by_check(slot: Slot, known: History, check: Str, timeout: Duration) -> History? {
  proved require known.latest() is some(:started(_))

  // "No effect" is only saved if the check said so, and only for the attempt that it was run for.
  claim before Slot.append(_, seen, saved) {
    identical(seen, known) and (saved is not :no_effect(_) or last ask returned some(:no_effect))
  }

  // Nor is "happened", which would keep an order from ever being sent.
  claim before Slot.append(_, _, saved) {
    if saved is not :no_effect(_) {
      last ask returned some(:happened(output))
        and saved is :happened(_, given)
        and given.exit_status == 0
        and given.output == output
    }
  }

  claim before ask(line, key, limit) {
    line == check and limit == timeout and known.request() is some(asked) and asked.key == key
  }

  request = known.request() else panic("a history begins with a start")
  event: Event = match ask(check, request.key, timeout) {
    some(:happened(output)) => :happened(:check(check), Substitute { exit_status: 0, output })
    some(:no_effect) => :no_effect(:check(check))
    none => fail Problem.no_verdict
  }

  slot.append(known, event)
}

// Returns the history of a request whose outcome is unknown, and refuses any other.
pub fn unknown_request(slot: Slot) -> History {
  claim if succeeds { result.latest() is some(:started(_)) }
  claim if succeeds {
    last Slot.look returned seen and seen.state is :unknown and identical(seen.history, result)
  }

  view = slot.look()
  match view.state {
    :unknown => view.history
    :unused => fail Problem.no_such_key
    :running | :stranded => fail Problem.still_running
    :completed | :happened | :no_effect => fail Problem.not_unknown
    :retired => fail Problem.retired
  }
}

// Saves an operator's finding: what duplicates get if the effect happened, or none if it didn't.
// The finding is about the attempt that they looked into, and a retry may have followed that one.
pub fn by_hand(slot: Slot, attempt_number: Int?, substitute: Substitute?) {
  claim before Slot.append(_, seen, saved) {
    last unknown_request returned found
      and identical(seen, found)
      and (saved is :no_effect(_)) == (substitute is none)
  }

  // The attempt that's settled is the one that they named, counting from 1, or else the only one.
  claim before Slot.append(_, seen, _) {
    seen.latest() is some(:started(_))
      and seen.entries.count(entry => entry.event is :started(_)) == (attempt_number else 1)
  }

  // What they supplied is what's saved, and they're only told that it's settled if it is.
  claim if succeeds {
    last Slot.append(_, _, saved) returned some(_) and match substitute {
      some(given) => saved == :happened(:operator, given)
      none => saved == :no_effect(:operator)
    }
  }

  known = unknown_request(slot)
  if (attempt_number else 1) != known.attempt_count() {
    fail if attempt_number is none { Problem.which_attempt } else { Problem.stale_attempt }
  }

  event: Event = if substitute is some(given) {
    :happened(:operator, given)
  } else {
    :no_effect(:operator)
  }

  _ = slot.append(known, event) else fail Problem.not_unknown
}
