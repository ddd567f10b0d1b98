// Keeps each key in a folder of its own, which is named by the key's SHA-256:
//
//   1.json, 2.json, ...  The history. An entry is created exclusively and never changed, so of the
//                        processes that saw the same history, just one can add to it.
//   1.saved, ...         Empty. Each says that its entry was saved, so that a lost one is missed.
//   ID.output            An attempt's recorded output.
//   ID.lock              Locked by that attempt's runner, and then for as long as its command is
//                        alive. The runner alone locks its first byte, a separate kind of lock.
//   ID.exited-with-N,    Empty. Says why that attempt's runner left it in doubt. That's no outcome,
//   ID.timed-out         and only `show` goes by it, so it isn't an entry.
//
// Whoever uses a folder holds a shared lock on it, and whoever retires it holds an exclusive one.
// An empty NAME.set-aside beside a folder keeps everyone out for good, even if the folder goes.
//
// This file has the folders and their locks, and each part has one other job.
part store/entries, store/attempts, store/states, store/damage

import codec
import io
import sha256
import system
import ./chain { Link }
import ./history { Attempt, Doubt, Entry, Event, History }
import ./problem { Problem }
import ./survivors
import ./sweep { Sweep }

// Long enough for a listing or a short replay to let go of a folder.
pub const glance = 1s

// A key's folder, which stays in place until this is dropped.
pub type Slot { pub readonly name: Text, path: Path, lock: io.Lock }

// An operator's command calls this before it prints, so that a slow reader keeps nobody waiting.
pub fn Slot.release(take self) { _ = take self }

pub fn name_of(key: Str) -> Text { codec.hex(sha256.sha256(system.raw_name_bytes(key))) }

fn aside_marker_path(root: Path, name: Str) -> Path { "{root}/{name}.set-aside" }

// Returns the path of a key's folder, unless the key is set aside.
fn usable_folder(root: Path, name: Str) -> Path {
  path: Path = "{root}/{name}"
  if io.exists(aside_marker_path(root, name)) {
    io.sync(root)  // Its writer may have been killed before it did.
    fail Problem.set_aside("{path.display()}")
  }

  path
}

// The latest look for a key's marker was for this key's, and found none.
pub spec fn is_not_set_aside(root: Path, name: Str) -> Bool {
  last io.exists(path) returned false and path == aside_marker_path(root, name)
}

// Opens a key's folder, and makes it if the key is new.
pub fn open_or_create(root: Path, key: Str) -> Slot {
  claim if succeeds { result.name == name_of(key) }
  claim if succeeds { is_not_set_aside(root, result.name) }

  name = name_of(key)
  loop {
    io.make_folders(usable_folder(root, name), durable: false)
    slot = open(root, name) else continue

    // Only now is it certain which folder has the name that has to last.
    io.sync(root)
    return slot
  }
}

// Opens the folder with this name, or returns none if there isn't one.
pub fn open(root: Path, name: Str, wait: Duration = forever) -> Slot? {
  claim if succeeds and result is some(slot) { slot.name == name and is_not_set_aside(root, name) }

  path = usable_folder(root, name)
  folder = io.Folder.open_to_read(path) catch io.Error { reason: :missing, .. } { return none }
  slot_if_in_place(root, name, folder, folder.lock(wait, shared: true))
}

// Like `open`, but keeps everyone else out.
pub fn open_alone(root: Path, name: Str) -> Slot? {
  claim if succeeds and result is some(slot) {
    any io.Folder.lock(_, _, is_shared) returned held {
      identical(held, slot.lock) and not is_shared
    }
  }

  claim if succeeds and result is not none { is_not_set_aside(root, name) }

  path = usable_folder(root, name)
  folder = io.Folder.open_to_edit(path) catch io.Error { reason: :missing, .. } { return none }
  lock = folder.lock(wait: glance) catch io.Error { reason: :busy, .. } { fail Problem.in_use }
  slot_if_in_place(root, name, folder, lock)
}

// During the wait for its lock, the key may have been set aside. Or it may have been forgotten, and
// then the lock guards nothing.
fn slot_if_in_place(root: Path, name: Str, folder: io.Folder, take lock: io.Lock) -> Slot? {
  path = usable_folder(root, name)
  locked = try folder.stat()
  named = try io.stat(path)
  if named.is_same_file(locked) { Slot { name, path, lock } } else { none }
}

// Returns the name of each key's folder.
pub fn folder_names(root: Path) -> List<Text> {
  names = io.list_names(root) catch io.Error { reason: :missing, .. } { return [] }

  // A process that was killed while forgetting a key may not have synced its absence.
  io.sync(root)

  names.filter(name => codec.from_hex(name)?.size == 32)
}

// Removes the folder, which frees the key. The slot has to be from `open_alone`.
pub fn Slot.forget(self, root: Path, known: History) {
  proved require known.latest() is some(:retired)

  // It's moved aside in one step, since the first part of a history could pass for all of it.
  aside: Path = "{root}/.once-forgotten"
  _turn = io.lock("{root}/")
  io.remove_tree(aside, durable: false)
  io.rename(@path, aside)
  io.remove_tree(aside, durable: false)
}
