// The `check` command: settles one unknown request with a check, or each with its saved one.
import io
import ./history { History }
import ./inspect { Row }
import ./problem { Problem }
import ./settle { Check }
import ./store { Slot }
import ./sweep

// What came of checking one request.
table Report | word: Str    | is_settled: Bool {
  happened   | "happened"   | true
  no_effect  | "no-effect"  | true
  no_verdict | "no-verdict" | false
  no_check   | "no-check"   | false
  stranded   | "stranded"   | false
}

fn verdict_in(settled: History) -> Report {
  if settled.latest() is some(:no_effect(_)) { :no_effect } else { :happened }
}

pub fn one(take slot: Slot, line: Text?, timeout: Duration) {
  // It never runs a request's command.
  claim never uses programs except [settle.ask]

  // The saved check is only used if no line is given.
  claim before settle.by_check(_, _, used, limit) {
    limit == timeout and if used is :given(own) { line == own } else { line is none }
  }

  check: Check = if line is some(given) { :given(given) } else { :saved }
  known = settle.unknown_request(slot)
  settled = settle.by_check(slot, known, check, timeout) else fail Problem.not_unknown
  slot.release()
  io.write_stdout("{verdict_in(settled).word}\n")
}

// Goes through the requests of `list --unknown`.
pub fn all(root: Path, timeout: Duration) {
  // Nor does this, and it only runs saved checks.
  claim never uses programs except [settle.ask]
  claim before settle.by_check(_, _, check, limit) { check is :saved and limit == timeout }

  (rows, listing) = inspect.rows(root, only_unknown: true)
  var is_settled = true
  checking = sweep.over(rows, row => {
    report = check_row(root, row, timeout) else return
    io.write_stdout("{inspect.key_text(row.key)}\t{report.word}\n")
    if not report.is_settled { is_settled = false }
  })

  listing.fail_unless_whole()
  checking.fail_unless_whole()
  if not is_settled { fail Problem.some_unknown }
}

// Returns none if someone else has settled the attempt that was listed.
fn check_row(root: Path, row: Row, timeout: Duration) -> Report? {
  slot = try store.open(root, store.name_of(row.key))
  view = slot.look()
  some(:started(attempt)) = view.history.latest() else return none
  if attempt.id != row.attempt_id { return none }
  if view.state is not :unknown { return :stranded }

  settled = settle.by_check(slot, view.history, :saved, timeout) catch Problem(reason) {
    if slot.has_moved_on(view.history) { return none }
    return if reason is :no_saved_check { :no_check } else { :no_verdict }
  }

  verdict_in(try settled)
}
