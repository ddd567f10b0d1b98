// Retires keys whose outcome is known. A retired key loses its recorded output and refuses every
// later call, unless it's also forgotten. A damaged key can't be retired, so it's set aside.
import io
import system { Stdout }
import ./history { History }
import ./inspect
import ./problem { Problem }
import ./store { Slot }
import ./sweep

// Whether the request has had a known outcome for at least `age`. Retiring it doesn't reset that.
pub fn is_due(known: History, now: Moment, age: Duration) -> Bool {
  latest = known.entries.last_where(entry => entry.event is not :retired) else return false
  latest.event is not :started(_) and now - latest.at >= age
}

// The slot was opened with everyone else kept out, and the history last read from it had an
// outcome.
spec fn may_discard(slot: Slot) -> Bool {
  (any store.open_alone returned some(alone) { identical(alone, slot) })
    and last Slot.read(source) returned known
    and source.name == slot.name
    and known.latest() is not none | some(:started(_))
}

// Printing may wait for a reader, so it's only done once the key's lock has been released.
fn print_line(line: Text?) {
  if line is some(text) { io.write_stdout("{text}\n") }
}

pub fn by_key(root: Path, key: Str, forgets: Bool) { print_line(retire_key(root, key, forgets)) }

fn retire_key(root: Path, key: Str, forgets: Bool) -> Text? {
  claim never uses Stdout
  claim before Slot.remove_attempt_files(target, _) { may_discard(target) }
  claim before Slot.forget(target, _, _) { forgets and may_discard(target) }

  slot = store.open_alone(root, store.name_of(key)) else fail Problem.no_such_key
  known = slot.read()
  match known.latest() {
    none => fail Problem.no_such_key
    some(:started(_)) => fail Problem.unsettled
    some(_) => retire(root, slot, known, forgets)
  }
}

// Retires each key that's due and isn't in use.
pub fn by_age(root: Path, age: Duration, forgets: Bool) {
  now = Clock.now()
  retiring = sweep.over(store.folder_names(root), name => {
    print_line(retire_if_due(root, name, now, age, forgets))
  })

  retiring.fail_unless_whole()
}

fn retire_if_due(root: Path, name: Str, now: Moment, age: Duration, forgets: Bool) -> Text? {
  claim never uses Stdout
  claim before Slot.remove_attempt_files(target, _) { may_discard(target) }
  claim before Slot.forget(target, _, _) { forgets and may_discard(target) }

  // Looking first spares the keys that aren't due from being locked, or waited for.
  if not looks_due(root, name, now, age) { return none }
  slot = try (store.open_alone(root, name) catch Problem.in_use { none })
  known = slot.read()
  if is_due(known, now, age) { retire(root, slot, known, forgets) } else { none }
}

fn looks_due(root: Path, name: Str, now: Moment, age: Duration) -> Bool {
  slot = store.open(root, name) else return false
  is_due(slot.read(), now, age)
}

// Returns the key to print, unless there was nothing new to do. It also finishes an interrupted
// retirement.
fn retire(root: Path, slot: Slot, known: History, forgets: Bool) -> Text? {
  proved require known.latest() is some(:completed(_) | :happened(_, _) | :no_effect(_) | :retired)

  was_retired = known.latest() is some(:retired)
  retired = if was_retired {
    known
  } else {
    slot.append(known, :retired)
      else fail io.error(slot.entry_path(known.entries.size + 1), :exists)
  }

  slot.remove_attempt_files(retired)
  if forgets { slot.forget(root, retired) }

  request = known.request() else panic("a history begins with a start")
  if forgets or not was_retired { inspect.key_text(request.key) } else { none }
}

// Sets aside each damaged key that isn't in use, and prints its folder's name.
pub fn set_aside_damaged(root: Path) {
  setting_aside = sweep.over(store.folder_names(root), name => {
    if set_aside_if_damaged(root, name) { print_line(name) }
  })

  setting_aside.fail_unless_whole()
}

fn set_aside_if_damaged(root: Path, name: Str) -> Bool {
  claim never uses Stdout

  // A key is only set aside if it was found damaged, and not stranded, with everyone else kept out.
  claim before Slot.set_aside(target, _) {
    (any store.open_alone returned some(alone) { identical(alone, target) })
      and last Slot.is_damaged(examined) returned true
      and identical(examined, target)
      and last Slot.may_be_stranded(searched) returned false
      and identical(searched, target)
  }

  // Looking first spares the sound keys from being locked, or waited for.
  if not looks_damaged(root, name) { return false }
  slot = (store.open_alone(root, name) catch Problem.in_use { none }) else return false
  if not slot.is_damaged() or slot.may_be_stranded() { return false }
  slot.set_aside(root)
  true
}

fn looks_damaged(root: Path, name: Str) -> Bool {
  slot = store.open(root, name, wait: store.glance) catch io.Error { reason: :busy, .. } { none }
  slot is some(found) and found.is_damaged()
}
