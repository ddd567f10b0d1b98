// Works out a key's state, from its history, its attempt's locks and the running processes.
part of store

// What's true of a key at one moment. An attempt with no outcome is `running` while its runner
// holds it, then `stranded` while any of its processes is left, and then `unknown`.
pub type State = unused | running | stranded | unknown | completed | happened | no_effect | retired

pub data View { state: State, history: History }

spec fn View.is_consistent(self) -> Bool {
  match @state {
    :unused => @history.latest() is none
    :running | :stranded | :unknown => @history.latest() is some(:started(_))
    :completed => @history.latest() is some(:completed(_))
    :happened => @history.latest() is some(:happened(_, _))
    :no_effect => @history.latest() is some(:no_effect(_))
    :retired => @history.latest() is some(:retired)
  }
}

pub fn Slot.look(self) -> View {
  claim if succeeds { result.is_consistent() }
  claim if succeeds {
    last Slot.read returned saved and identical(saved, result.history)
  }

  // An attempt is only unknown if its lock was free, and after that none of its processes was
  // found.
  claim before survivors.find(id, _) { last Slot.is_locked(_, id) returned false }
  claim if succeeds and result.state is :unknown {
    result.history.latest() is some(:started(attempt))
      and last survivors.find(attempt.id, _) returned none
  }

  // It's only called running on its runner's account.
  claim if succeeds and result.state is :running {
    result.history.latest() is some(:started(attempt))
      and last Slot.is_held(_, attempt.id) returned true
  }

  match take @look_at_locks() {
    :decided(view) => view
    :unlocked(attempt) => attempt.view(survivors.find(attempt.id))
  }
}

// Passes on a view of each key, as `look` would give it, but with one census for all of them.
pub fn look_at_each(root: Path, see: fn(View)) -> Sweep {
  var unlocked = List<Unlocked>()
  looking = sweep.over(folder_names(root), name => {
    slot = open(root, name) else return
    match take slot.look_at_locks() {
      :decided(view) => see(view)
      :unlocked(attempt) => unlocked.push(attempt)
    }
  })

  if not unlocked.is_empty() {
    census = survivors.census()
    for attempt in take unlocked { see(attempt.view(census.survivor_of(attempt.id))) }
  }

  looking
}

// An attempt with no outcome, whose locks are free. It has no state until /proc has been searched,
// since a process may have lost the lock.
data Unlocked { id: Text, history: History }

fn Unlocked.view(take self, survivor: Int?) -> View {
  View { state: if survivor is none { :unknown } else { :stranded }, history: @history }
}

// As much as a key's history and locks can show.
type Sighting = decided(View) | unlocked(Unlocked)

fn Slot.look_at_locks(self) -> Sighting {
  claim if succeeds {
    match result {
      :decided(view) => view.is_consistent() and view.state is not :unknown
      :unlocked(found) =>
        found.history.latest() is some(:started(attempt)) and attempt.id == found.id
    }
  }

  claim if succeeds {
    last Slot.read returned saved and match result {
      :decided(view) => identical(saved, view.history)
      :unlocked(found) => identical(saved, found.history)
    }
  }

  loop {
    known = @read()
    state: State = match known.latest() {
      none => :unused
      some(:started(attempt)) if @is_held(attempt.id) => :running
      some(:started(attempt)) => {
        is_locked = @is_locked(attempt.id)

        // The runner may have finished between the read and the test of its locks.
        if @has_moved_on(known) { continue }
        if not is_locked {
          return :unlocked(Unlocked { id: attempt.id, history: known })
        }

        :stranded
      }
      some(:completed(_)) => :completed
      some(:happened(_, _)) => :happened
      some(:no_effect(_)) => :no_effect
      some(:retired) => :retired
    }

    return :decided(View { state, history: known })
  }
}
