// Finds out whether a command left a process running, which may still send its order whatever the
// command's exit status said.
import exec
import tasks
import ./store { Slot }
import ./survivors

// A helper such as `tee` only ends after the command has, and so gets this long from that exit.
const time_to_exit = 250ms
const search_pause = 10ms
const reaping_pause = 50ms

pub type Finding =
  | ended_in_time
  // None is left now, but that wasn't seen in time, as when the runner was paused.
  | ended_unseen
  | may_be_running(reason: Text)

// Says why the exit status is no evidence, or returns none if it is.
pub fn objection(finding: Finding, left_nothing: Bool) -> Text? {
  match finding {
    :ended_in_time => none
    :ended_unseen if left_nothing => none
    :ended_unseen => "it may have left a process running for too long"
    :may_be_running(reason) => reason
  }
}

// Waits for the command to end, without collecting its status. Returns a time that's no later than
// its exit, as `began` has to be. The time after the wait won't do, since the runner may be paused.
pub fn last_seen_running(child: exec.Child, began: MonotonicTime) -> MonotonicTime {
  var running_at = began
  loop {
    now = Clock.monotonic()
    if Exec.has_ended(child) or tasks.is_canceled() { return running_at }
    running_at = now
    _ = tasks.limit_waits(search_pause, () => Exec.wait_without_reaping(child))
  }
}

// Gives the attempt's processes their time to end. The runner mustn't have the lock itself.
pub fn search(slot: Slot, attempt_id: Str, running_at: MonotonicTime) -> Finding {
  claim if succeeds and result is not :may_be_running(_) {
    last Slot.is_locked(_, attempt_id) returned false
      and last survivors.find(attempt_id, _) returned none
  }

  // Within a quarter of a second, that search was over, or it began with every orphan gone.
  claim if succeeds and result is :ended_in_time {
    (last Clock.monotonic returned now and now <= running_at + 250ms)
      or last have_orphans_ended_by(running_at + 250ms) returned true
  }

  deadline = running_at + time_to_exit

  // Searching /proc is slow on a busy machine, and most helpers have the lock.
  while slot.is_locked(attempt_id) and Clock.monotonic() < deadline {
    if tasks.sleep(search_pause) is not :woke { break }
  }

  var survivor: Int? = none
  loop {
    is_locked = slot.is_locked(attempt_id)
    had_ended = have_orphans_ended_by(deadline)
    survivor = survivors.find(attempt_id, survivor)
    is_late = Clock.monotonic() > deadline
    if not is_locked and survivor is none {
      return if had_ended or not is_late { :ended_in_time } else { :ended_unseen }
    }

    if is_late or tasks.sleep(search_pause) is not :woke {
      process = if survivor is some(pid) { "process {pid}" } else { "a process" }
      return :may_be_running("it left {process} running")
    }
  }
}

// Those that have ended are listed twice, since one that ends meanwhile may leave a child unlisted.
fn have_orphans_ended_by(deadline: MonotonicTime) -> Bool {
  claim if result {
    Exec.adopted returned :ok([]) and last Clock.monotonic returned now and now <= deadline
  }

  :ok(ended) = Exec.unreaped() else return false
  Exec.adopted() is :ok([]) and Exec.unreaped() == :ok(ended) and Clock.monotonic() <= deadline
}

// Has whatever outlives the command become this process's child, and so leave a trace even if it
// ends while the runner is paused. If that fails, `reap_until_canceled` returns false.
pub fn adopt() { _ = Exec.adopt_orphans() }

// Reaps the processes that were adopted, since one helper may be waiting for another to go. Returns
// true if there certainly weren't any.
pub fn reap_until_canceled(child: exec.Child) -> Bool {
  _ = Exec.wait_without_reaping(child)
  var has_reaped = false
  while tasks.sleep(reaping_pause) is :woke {
    while Exec.reap() is :exited(_, _) | :killed(_, _) { has_reaped = true }
  }

  not has_reaped and Exec.adopted() is :ok([]) and Exec.unreaped() is :ok([])
}
