// Decides how an attempt ended, from what its runner saw. This module uses no ports.
import exec
import ./history { Doubt }
import ./leftovers { Leftovers, Orphans }
import ./statuses { Statuses }

// What the call that starts an attempt says about its end. It's no part of the request.
pub data Terms { unknown_on: List<Statuses>, no_effect_on: List<Statuses>, timeout: Duration }

pub fn Terms.lists_as_unknown(self, status: u8) -> Bool {
  @unknown_on.any(list => list.has(status))
}

pub fn Terms.lists_as_no_effect(self, status: u8) -> Bool {
  @no_effect_on.any(list => list.has(status))
}

pub type Ending =
  | exited(u8)
  // By its terms, it may have done any part of its work.
  | doubtful(doubt: Doubt, reason: Text)
  // By its terms, it did none of its work.
  | no_effect(exit_status: u8, reason: Text)
  // It certainly never ran. The status is the one that a shell would give.
  | not_started(exit_status: u8, reason: Text)
  // It may have done any part of its work.
  | cut_off(reason: Text)

// What the runner saw of a command that started.
pub data Observations {
  end: exec.StopResult,
  has_timed_out: Bool,
  lost_output: Text?,     // why some of it wasn't recorded
  leftovers: Leftovers?,  // only searched for after a status that's listed as meaning no effect
  orphans: Orphans,
}

// An exit status frees the request if it's listed as meaning no effect, the attempt hasn't timed
// out, and there's no `objection` to it.
pub fn decide(terms: Terms, seen: Observations) -> Ending {
  if seen.has_timed_out { return in_doubt(:timed_out, seen.lost_output) }

  status = match seen.end {
    :exited(code) => u8(code)
    :killed(signal) => return :cut_off("it was killed by signal {signal}")
    :gone | :timed_out => return :cut_off("its exit wasn't seen")
  }

  if terms.lists_as_no_effect(status) {
    reason = "the command exited with {status}{loss_note(seen.lost_output)}"
    left = seen.leftovers else panic("a listed status is followed by a search")
    why = objection(left, seen.orphans) else return :no_effect(status, reason)
    :doubtful(:exited(status), "{reason}, but {why}")
  } else if terms.lists_as_unknown(status) {
    in_doubt(:exited(status), seen.lost_output)
  } else if seen.lost_output is some(reason) {
    :cut_off("it exited with {status}, but its output wasn't recorded: {reason}")
  } else {
    :exited(status)
  }
}

// A process that the command left may still send its order. Says why the exit status is then no
// evidence, or returns none if it is.
fn objection(left: Leftovers, orphans: Orphans) -> Text? {
  match left {
    :ended_in_time => none
    :ended_unseen if orphans is :none_at_all => none
    :ended_unseen => "it may have left a process running for too long"
    :may_be_running(reason) => reason
  }
}

fn in_doubt(doubt: Doubt, lost: Text?) -> Ending {
  :doubtful(doubt, "the command {doubt.description()}{loss_note(lost)}")
}

fn loss_note(lost: Text?) -> Text {
  if lost is some(reason) { ", and its output wasn't recorded: {reason}" } else { "" }
}
