// Works out a key's state, from its history, its attempt's locks and the running processes.
part of store

// What's true of a key at one moment. An attempt with no outcome is `running` while its runner
// holds it, then `stranded` while any of its processes is left, and then `unknown`.
pub type State = unused | running | stranded | unknown | completed | happened | no_effect | retired

pub data View { state: State, history: History }

spec fn View.is_consistent(self) -> Bool {
  match @state {
    :unused => @history.latest() is none
    :running | :stranded | :unknown => @history.latest() is some(:started(_))
    :completed => @history.latest() is some(:completed(_))
    :happened => @history.latest() is some(:happened(_, _))
    :no_effect => @history.latest() is some(:no_effect(_))
    :retired => @history.latest() is some(:retired)
  }
}

pub fn Slot.look(self) -> View {
  claim if succeeds { result.is_consistent() }
  claim if succeeds {
    last Slot.read returned saved and identical(saved, result.history)
  }

  // An attempt is only unknown if its lock was free, and after that none of its processes was
  // found.
  claim before survivors.find(id, _) { last Slot.is_locked(_, id) returned false }
  claim if succeeds and result.state is :unknown {
    result.history.latest() is some(:started(attempt))
      and last survivors.find(attempt.id, _) returned none
  }

  // It's only called running on its runner's account.
  claim if succeeds and result.state is :running {
    result.history.latest() is some(:started(attempt))
      and last Slot.is_held(_, attempt.id) returned true
  }

  view = @look_by_lock()
  if view.unknown_attempt() is some(attempt) and survivors.find(attempt.id) is not none {
    return View { ..view, state: :stranded }
  }

  view
}

pub fn View.unknown_attempt(self) -> Attempt? {
  if @state is :unknown and @history.latest() is some(:started(attempt)) { attempt } else { none }
}

// Like `look`, but an attempt that it calls unknown may still have processes without the lock.
pub fn Slot.look_by_lock(self) -> View {
  claim if succeeds { result.is_consistent() }
  claim if succeeds {
    last Slot.read returned saved and identical(saved, result.history)
  }

  loop {
    known = @read()
    state: State = match known.latest() {
      none => :unused
      some(:started(attempt)) => if @is_held(attempt.id) {
        :running
      } else if @is_locked(attempt.id) {
        :stranded
      } else {
        :unknown
      }
      some(:completed(_)) => :completed
      some(:happened(_, _)) => :happened
      some(:no_effect(_)) => :no_effect
      some(:retired) => :retired
    }

    // The runner may have finished between the read and the test of its locks.
    if state is :stranded | :unknown and @has_moved_on(known) { continue }
    return View { state, history: known }
  }
}
