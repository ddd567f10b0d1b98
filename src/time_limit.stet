// Keeps an attempt to its caller's --timeout.
import exec
import tasks
import unix
import ./survivors

// How long a command has between SIGTERM and SIGKILL once its runner has died, or its time is up.
pub const grace = 5s

// How long the runner then goes on recording, for output that something still holds open.
const after_kill = 1s

// How often it looks for processes that are still being stopped.
const stopping_pause = 50ms

pub fn is_before(deadline: MonotonicTime) -> Bool {
  claim if result { last Clock.monotonic returned now and now < deadline }

  Clock.monotonic() < deadline
}

// Stops the attempt's processes once its time is up. Returns false if it's canceled before that.
pub fn stop_at(deadline: MonotonicTime, child: exec.Child, attempt_id: Str) -> Bool {
  if tasks.sleep(max(deadline - Clock.monotonic(), 0s)) is not :woke { return false }

  signal(child, attempt_id, :term)
  if tasks.sleep(grace) is :woke {
    signal(child, attempt_id, :kill)
    _ = tasks.sleep(after_kill)
  }

  true
}

// The command's watcher passes a signal on to all of its descendants, but only until it has exited.
fn signal(child: exec.Child, attempt_id: Str, kind: unix.SignalKind) {
  if Exec.has_ended(child) {
    survivors.signal_all(attempt_id, kind)
  } else {
    _ = Exec.signal(child, kind, true)
  }
}

// Waits until none of the attempt's processes can be found, or it's canceled.
pub fn wait_until_stopped(attempt_id: Str) {
  var survivor: Int? = none
  loop {
    survivor = survivors.find(attempt_id, survivor) catch _ { none }
    if survivor is none or tasks.sleep(stopping_pause) is not :woke { return }
  }
}
