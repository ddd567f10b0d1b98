// Tells a damaged key from a sound one, and sets it aside.
part of store

// Whether its history is damaged, or its attempt has no outcome and has lost its lock file. A read
// that fails for any other reason fails this too.
pub fn Slot.is_damaged(self) -> Bool {
  claim if succeeds and result {
    Slot.read failed Problem.damaged(_)
      or Slot.is_locked failed io.Error { reason: :missing, .. }
        and last Slot.read returned known
        and known.latest() is some(:started(_))
  }

  known = @read() catch Problem.damaged(_) { return true }
  if known.latest() is some(:started(attempt)) {
    _ = @is_locked(attempt.id) catch io.Error { reason: :missing, .. } { return true }
  }

  false
}

// Whether a damaged key has a process left, from an attempt that isn't known to have an outcome.
// The history may be unreadable, so this goes by the files' names too.
pub fn Slot.may_be_stranded(self) -> Bool {
  names = io.list_names(@path)

  // Every second entry is an outcome, and only this program leaves a stub.
  latest = names.filter_map(name => entry_number(name)).max() else 0
  if latest % 2 == 0 and names.has("{latest}.saved") { return false }

  lock_ids = names.filter_map(name => name.strip_suffix(".lock"))
  if lock_ids.any(id => @is_locked(id)) { return true }

  known = @read() catch Problem.damaged(_) { History.new() }
  census = survivors.census()
  if known.latest_attempt() is some(attempt) { return census.survivor_of(attempt.id) is not none }
  output_ids = names.filter_map(name => name.strip_suffix(".output"))
  (lock_ids + output_ids).any(id => census.survivor_of(id) is not none)
}

// Durably puts the key out of use, and leaves its folder as it is. The slot has to be from
// `open_alone`.
pub fn Slot.set_aside(self, root: Path) {
  claim never uses files except [io.create_new, io.sync]

  _ = io.create_new(aside_marker_path(root, @name), replacing: none)
  io.sync(root)
}
