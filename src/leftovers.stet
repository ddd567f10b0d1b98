// Finds out whether a command left a process running, which may still send its order whatever the
// command's exit status said.
import exec
import tasks
import ./store { Slot }
import ./survivors

// A helper such as `tee` only ends after the command has, and so gets this long from that exit.
const time_to_exit = 250ms

// How often the runner looks for the command's exit, for what it left, and for orphans to reap.
const exit_pause = 10ms
const search_pause = 10ms
const reaping_pause = 50ms

// What a search found of the processes that a command left.
pub type Leftovers =
  | ended_in_time
  // None is left now, but that wasn't seen in time, as when the runner was paused.
  | ended_unseen
  | may_be_running(reason: Text)

// Whether any process outlived the command, which shows even if the runner wasn't looking.
pub type Orphans = none_at_all | perhaps_some

// Waits for the command to end, without collecting its status. Returns a time that's no later than
// its exit, as `began` has to be. The time after the wait won't do, since the runner may be paused.
pub fn last_seen_running(child: exec.Child, began: MonotonicTime) -> MonotonicTime {
  var running_at = began
  loop {
    now = Clock.monotonic()
    if Exec.has_ended(child) or tasks.is_canceled() { return running_at }
    running_at = now
    _ = tasks.limit_waits(exit_pause, () => Exec.wait_without_reaping(child))
  }
}

// Gives the attempt's processes their time to end. The runner mustn't have the lock itself.
pub fn search(slot: Slot, attempt_id: Str, running_at: MonotonicTime) -> Leftovers {
  claim if succeeds and result is not :may_be_running(_) {
    last Slot.is_locked(_, attempt_id) returned false
      and last survivors.find(attempt_id, _) returned none
  }

  // Within a quarter of a second, that search was over, or it began with every orphan gone.
  claim if succeeds and result is :ended_in_time {
    (last Clock.monotonic returned now and now <= running_at + 250ms)
      or last have_orphans_ended_by(running_at + 250ms) returned true
  }

  deadline = running_at + time_to_exit

  // Searching /proc is slow on a busy machine, and most helpers have the lock.
  while slot.is_locked(attempt_id) and Clock.monotonic() < deadline {
    if tasks.sleep(search_pause) is not :woke { break }
  }

  var survivor: Int? = none
  loop {
    is_locked = slot.is_locked(attempt_id)
    had_ended = have_orphans_ended_by(deadline)
    survivor = survivors.find(attempt_id, survivor)
    is_late = Clock.monotonic() > deadline
    if not is_locked and survivor is none {
      return if had_ended or not is_late { :ended_in_time } else { :ended_unseen }
    }

    if is_late or tasks.sleep(search_pause) is not :woke {
      process = if survivor is some(pid) { "process {pid}" } else { "a process" }
      return :may_be_running("it left {process} running")
    }
  }
}

// Those that have ended are listed twice, since one that ends meanwhile may leave a child unlisted.
fn have_orphans_ended_by(deadline: MonotonicTime) -> Bool {
  claim if result {
    Exec.adopted returned :ok([]) and last Clock.monotonic returned now and now <= deadline
  }

  :ok(ended) = Exec.unreaped() else return false
  Exec.adopted() is :ok([]) and Exec.unreaped() == :ok(ended) and Clock.monotonic() <= deadline
}

// Has whatever outlives the command become this process's child, and so leave a trace even if it
// ends while the runner is paused. If that fails, `watch_orphans` says `perhaps_some`.
pub fn adopt() { _ = Exec.adopt_orphans() }

// Runs until it's canceled, and then says whether there were any orphans. It reaps them meanwhile,
// since one helper may be waiting for another to go.
pub fn watch_orphans(child: exec.Child) -> Orphans {
  _ = Exec.wait_without_reaping(child)
  var has_reaped = false
  while tasks.sleep(reaping_pause) is :woke {
    while Exec.reap() is :exited(_, _) | :killed(_, _) { has_reaped = true }
  }

  had_none = not has_reaped and Exec.adopted() is :ok([]) and Exec.unreaped() is :ok([])
  if had_none { :none_at_all } else { :perhaps_some }
}
