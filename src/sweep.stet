// Goes through many keys, so that one which fails doesn't hide the others.
import io
import ./problem { Problem }

// What came of it. The caller does whatever else it can, and then calls `fail_unless_whole`.
pub type Sweep { is_whole: Bool }

// Visits each key, reports any that fails, and passes over any that's set aside. It stops if the
// reader of the output has gone.
pub fn over<T>(keys: [T], visit: fn(T) fails io.Error | Problem) -> Sweep {
  var is_whole = true
  for key in keys {
    visit(key) catch e {
      if e is Problem(:set_aside(_)) { continue }
      if e is io.Error(failure) and failure.reason is :closed { fail failure }
      Log.line("once: {e}")
      is_whole = false
    }
  }

  Sweep { is_whole }
}

pub fn Sweep.fail_unless_whole(self) {
  if not @is_whole { fail Problem.some_failed }
}
