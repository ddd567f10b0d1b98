// Keeps each key in a folder of its own, which is named by the key's SHA-256:
//
//   1.json, 2.json, ...  The history. An entry is created exclusively and never changed, so of the
//                        processes that saw the same history, just one can add to it.
//   1.saved, ...         Empty. Each says that its entry was saved, so that a lost one is missed.
//   ID.output            An attempt's recorded output.
//   ID.lock              Locked by that attempt's runner, and then for as long as its command is
//                        alive. The runner alone locks its first byte, a separate kind of lock.
//   ID.exited-with-N,    Empty. Says why that attempt's runner left it in doubt. That's no outcome,
//   ID.timed-out         and only `show` goes by it, so it isn't an entry.
//
// Whoever uses a folder holds a shared lock on it, and whoever retires it holds an exclusive one.
// An empty NAME.set-aside beside a folder keeps everyone out for good, even if the folder goes.
import codec
import io
import sha256
import system
import ./chain { Link }
import ./history { Attempt, Doubt, Entry, Event, History }
import ./problem { Problem }
import ./survivors

// Long enough for a listing or a short replay to let go of a folder.
pub const glance = 1s

// A key's folder, which stays in place until this is dropped.
pub type Slot { pub readonly name: Text, path: Path, lock: io.Lock }

// An operator's command calls this before it prints, so that a slow reader keeps nobody waiting.
pub fn Slot.release(take self) { _ = take self }

pub fn name_of(key: Str) -> Text { codec.hex(sha256.sha256(system.raw_name_bytes(key))) }

fn aside_marker_path(root: Path, name: Str) -> Path { "{root}/{name}.set-aside" }

// Returns the path of a key's folder, unless the key is set aside.
fn usable_folder(root: Path, name: Str) -> Path {
  path: Path = "{root}/{name}"
  if io.exists(aside_marker_path(root, name)) {
    io.sync(root)  // Its writer may have been killed before it did.
    fail Problem.set_aside("{path.display()}")
  }

  path
}

// The latest look for a key's marker was for this key's, and found none.
pub spec fn is_not_set_aside(root: Path, name: Str) -> Bool {
  last io.exists(path) returned false and path == aside_marker_path(root, name)
}

// Opens a key's folder, and makes it if the key is new.
pub fn open_or_create(root: Path, key: Str) -> Slot {
  claim if succeeds { result.name == name_of(key) }
  claim if succeeds { is_not_set_aside(root, result.name) }

  name = name_of(key)
  loop {
    io.make_folders(usable_folder(root, name), durable: false)
    slot = open(root, name) else continue

    // Only now is it certain which folder has the name that has to last.
    io.sync(root)
    return slot
  }
}

// Opens the folder with this name, or returns none if there isn't one.
pub fn open(root: Path, name: Str, wait: Duration = forever) -> Slot? {
  claim if succeeds and result is some(slot) { slot.name == name and is_not_set_aside(root, name) }

  path = usable_folder(root, name)
  folder = io.Folder.open_to_read(path) catch io.Error { reason: :missing, .. } { return none }
  slot_if_in_place(root, name, folder, folder.lock(wait, shared: true))
}

// Like `open`, but keeps everyone else out.
pub fn open_alone(root: Path, name: Str) -> Slot? {
  claim if succeeds and result is some(slot) {
    any io.Folder.lock(_, _, is_shared) returned held {
      identical(held, slot.lock) and not is_shared
    }
  }

  claim if succeeds and result is not none { is_not_set_aside(root, name) }

  path = usable_folder(root, name)
  folder = io.Folder.open_to_edit(path) catch io.Error { reason: :missing, .. } { return none }
  lock = folder.lock(wait: glance) catch io.Error { reason: :busy, .. } { fail Problem.in_use }
  slot_if_in_place(root, name, folder, lock)
}

// During the wait for its lock, the key may have been set aside. Or it may have been forgotten, and
// then the lock guards nothing.
fn slot_if_in_place(root: Path, name: Str, folder: io.Folder, take lock: io.Lock) -> Slot? {
  path = usable_folder(root, name)
  locked = try folder.stat()
  named = try io.stat(path)
  if named.is_same_file(locked) { Slot { name, path, lock } } else { none }
}

// Returns the name of each key's folder.
pub fn folder_names(root: Path) -> List<Text> {
  names = io.list_names(root) catch io.Error { reason: :missing, .. } { return [] }

  // A process that was killed while forgetting a key may not have synced its absence.
  io.sync(root)

  names.filter(name => codec.from_hex(name)?.size == 32)
}

pub fn Slot.entry_path(self, number: Int) -> Path { "{@path}/{number}.json" }

fn Slot.stub_path(self, number: Int) -> Path { "{@path}/{number}.saved" }

// Returns the number of the entry that a file is, or is the stub of.
fn entry_number(name: Str) -> Int? {
  (try (name.strip_suffix(".json") else name.strip_suffix(".saved"))).to_int()
}

pub fn Slot.output_path(self, attempt_id: Str) -> Path { "{@path}/{attempt_id}.output" }

pub fn Slot.lock_path(self, attempt_id: Str) -> Path { "{@path}/{attempt_id}.lock" }

pub fn Slot.read(self) -> History {
  // Going by the highest number shows up a missing entry, even if it was the last.
  numbers = io.list_names(@path).filter_map(name => entry_number(name))
  var known = History.new(), link = Link.first(@name)
  for number in 1..=(numbers.max() else 0) {
    path = @entry_path(number)
    damaged = Problem.damaged("{path.display()}")
    saved = io.read(path) catch io.Error { reason: :missing, .. } { fail damaged }
    entry = link.decode(saved) else fail damaged
    if not known.add(entry) { fail damaged }
  }

  // The last entry's writer may not have synced it yet, and nobody may act on an entry that a power
  // cut could still take back.
  io.sync(@path)
  known
}

// Whether an entry has been added since `known` was read.
pub fn Slot.has_moved_on(self, known: History) -> Bool {
  io.exists(@entry_path(known.entries.size + 1))
}

// Durably adds an event after `known`. Returns the new history, or none if another process has
// added one first.
pub fn Slot.append(self, known: History, event: Event) -> History? {
  proved require known.allows(event)
  claim if succeeds and result is some(longer) {
    longer.entries.last() is some(added)
      and added.event == event
      and longer.entries == known.entries + [added]
      // This very call created the next entry's file, which `save_new` only does if there's none.
      and any io.save_new(path, text, _) returned _ {
        path == @entry_path(longer.entries.size)
          and text == chain.encode(@name, known.entries, added).bytes
      }
  }

  // It only gives way if that name was taken, and it never replaces a file.
  claim if succeeds and result is none { io.save_new failed io.Error { reason: :exists, .. } }
  claim io.save_new.calls.size <= 1
  claim never uses files except [io.save_new, io.create_new, io.sync]

  entry = Entry { at: Clock.now(), event }
  var longer = copy known
  if not longer.add(entry) { panic("the caller proves that the event is allowed") }
  io.save_new(
    @entry_path(known.entries.size + 1),
    chain.encode(@name, known.entries, entry),
  ) catch io.Error { reason: :exists, .. } {
    return none
  }

  // An attempt's files can't stand in for the stub, since a caller that lost the race or was killed
  // leaves those too. A start's has to be durable before the command can have its effect.
  _ = io.create_new(@stub_path(longer.entries.size), replacing: none)
  if event is :started(_) { io.sync(@path) }
  longer
}

// What's true of a key at one moment. An attempt with no outcome is `running` while its runner
// holds it, then `stranded` while any of its processes is left, and then `unknown`.
pub type State = unused | running | stranded | unknown | completed | happened | no_effect | retired

pub data View { state: State, history: History }

spec fn View.is_consistent(self) -> Bool {
  match @state {
    :unused => @history.latest() is none
    :running | :stranded | :unknown => @history.latest() is some(:started(_))
    :completed => @history.latest() is some(:completed(_))
    :happened => @history.latest() is some(:happened(_, _))
    :no_effect => @history.latest() is some(:no_effect(_))
    :retired => @history.latest() is some(:retired)
  }
}

pub fn Slot.look(self) -> View {
  claim if succeeds { result.is_consistent() }
  claim if succeeds {
    last Slot.read returned saved and identical(saved, result.history)
  }

  // An attempt is only unknown if its lock was free, and after that none of its processes was
  // found.
  claim before survivors.find(id, _) { last Slot.is_locked(_, id) returned false }
  claim if succeeds and result.state is :unknown {
    result.history.latest() is some(:started(attempt))
      and last survivors.find(attempt.id, _) returned none
  }

  // It's only called running on its runner's account.
  claim if succeeds and result.state is :running {
    result.history.latest() is some(:started(attempt))
      and last Slot.is_held(_, attempt.id) returned true
  }

  view = @look_by_lock()
  if view.unknown_attempt() is some(attempt) and survivors.find(attempt.id) is not none {
    return View { ..view, state: :stranded }
  }

  view
}

pub fn View.unknown_attempt(self) -> Attempt? {
  if @state is :unknown and @history.latest() is some(:started(attempt)) { attempt } else { none }
}

// Like `look`, but an attempt that it calls unknown may still have processes without the lock.
pub fn Slot.look_by_lock(self) -> View {
  claim if succeeds { result.is_consistent() }
  claim if succeeds {
    last Slot.read returned saved and identical(saved, result.history)
  }

  loop {
    known = @read()
    state: State = match known.latest() {
      none => :unused
      some(:started(attempt)) => if @is_held(attempt.id) {
        :running
      } else if @is_locked(attempt.id) {
        :stranded
      } else {
        :unknown
      }
      some(:completed(_)) => :completed
      some(:happened(_, _)) => :happened
      some(:no_effect(_)) => :no_effect
      some(:retired) => :retired
    }

    // The runner may have finished between the read and the test of its locks.
    if state is :stranded | :unknown and @has_moved_on(known) { continue }
    return View { state, history: known }
  }
}

// Whether an attempt's runner still holds it, and so may yet save its outcome.
pub fn Slot.is_held(self, attempt_id: Str) -> Bool {
  lock_first_byte(io.open(@lock_path(attempt_id)), :shared) catch io.Error { reason: :busy, .. } {
    return true
  }

  false
}

fn lock_first_byte(file: io.File, mode: system.Lock) {
  if Disk.lock(file.handle, 0, 1, mode) is :failed(reason) { fail file.error(reason) }
}

// Whether an attempt's lock is still held, by its command or a runner that's about to start it. The
// kernel releases that however they end, and nobody takes it again.
pub fn Slot.is_locked(self, attempt_id: Str) -> Bool {
  claim if succeeds and not result {
    any io.open(path) returned opened {
      path == @lock_path(attempt_id)
        and any io.File.lock(locked, _, _) returned _ { identical(locked, opened) }
    }
  }

  io.open(@lock_path(attempt_id)).lock(0s, shared: true) catch io.Error { reason: :busy, .. } {
    return true
  }

  false
}

// The open files of an attempt that this process means to run. The command inherits `lock`, but
// not `hold`, which is the same file opened again.
pub type AttemptFiles { pub id: Text, pub output: io.File, pub lock: io.File, hold: io.File }

// Call this before appending the start, so that nobody sees a live attempt without its locks.
pub fn Slot.prepare_attempt(self) -> AttemptFiles {
  claim if succeeds {
    any io.File.lock(locked, _, is_shared) returned _ {
      identical(locked, result.lock) and not is_shared
    }
  }

  id = codec.hex(Random.bytes(16))
  output = io.create_new(@output_path(id), replacing: none)
  lock = io.create_new(@lock_path(id), replacing: none)
  lock.lock()
  hold = io.open_to_write(@lock_path(id), create: false)
  lock_first_byte(hold, :exclusive)
  io.sync(@path)
  AttemptFiles { id, output, lock, hold }
}

// Removes the files of an attempt whose start wasn't appended.
pub fn Slot.abandon_attempt(self, take files: AttemptFiles) {
  io.remove(@output_path(files.id), durable: false)
  io.remove(@lock_path(files.id), durable: false)
}

// Durably notes why this process is leaving its attempt without an outcome.
pub fn Slot.save_doubt(self, attempt_id: Str, doubt: Doubt) {
  claim never uses files except [io.create_new, io.sync]

  ending = match doubt {
    :exited(status) => "exited-with-{status}"
    :timed_out => "timed-out"
  }

  _ = io.create_new("{@path}/{attempt_id}.{ending}", replacing: none)
  io.sync(@path)
}

// Returns the attempt's id and the doubt that a file stands for.
fn doubt_in(name: Str) -> (Text, Doubt)? {
  (attempt_id, some(ending)) = name.cut('.') else return none
  if ending == "timed-out" { return (attempt_id, :timed_out) }
  status = try (try ending.strip_prefix("exited-with-")).to_int()
  (attempt_id, :exited(try u8.of(status)))
}

// Returns the saved doubts, by their attempts' ids.
pub fn Slot.doubts(self) -> Map<Text, Doubt> {
  Map.of_pairs(io.list_names(@path).filter_map(name => doubt_in(name)))
}

// Removes all but the history and its doubts. The slot has to be from `open_alone`.
pub fn Slot.remove_attempt_files(self, known: History) {
  proved require known.latest() is some(:retired)

  for name in io.list_names(@path) {
    if entry_number(name) is none and doubt_in(name) is none {
      io.remove("{@path}/{name}", durable: false)
    }
  }

  io.sync(@path)
}

// Removes the folder, which frees the key. The slot has to be from `open_alone`.
pub fn Slot.forget(self, root: Path, known: History) {
  proved require known.latest() is some(:retired)

  // It's moved aside in one step, since the first part of a history could pass for all of it.
  aside: Path = "{root}/.once-forgotten"
  _turn = io.lock("{root}/")
  io.remove_tree(aside, durable: false)
  io.rename(@path, aside)
  io.remove_tree(aside, durable: false)
}

// Whether its history is damaged, or its attempt has no outcome and has lost its lock file. A read
// that fails for any other reason fails this too.
pub fn Slot.is_damaged(self) -> Bool {
  claim if succeeds and result {
    Slot.read failed Problem.damaged(_)
      or Slot.is_locked failed io.Error { reason: :missing, .. }
        and last Slot.read returned known
        and known.latest() is some(:started(_))
  }

  known = @read() catch Problem.damaged(_) { return true }
  if known.latest() is some(:started(attempt)) {
    _ = @is_locked(attempt.id) catch io.Error { reason: :missing, .. } { return true }
  }

  false
}

// Whether a damaged key has a process left, from an attempt that isn't known to have an outcome.
// The history may be unreadable, so this goes by the files' names too.
pub fn Slot.may_be_stranded(self) -> Bool {
  names = io.list_names(@path)

  // Every second entry is an outcome, and only this program leaves a stub.
  latest = names.filter_map(name => entry_number(name)).max() else 0
  if latest % 2 == 0 and names.has("{latest}.saved") { return false }

  lock_ids = names.filter_map(name => name.strip_suffix(".lock"))
  if lock_ids.any(id => @is_locked(id)) { return true }

  known = @read() catch Problem.damaged(_) { History.new() }
  census = survivors.census()
  if known.latest_attempt() is some(attempt) { return census.survivor_of(attempt.id) is not none }
  output_ids = names.filter_map(name => name.strip_suffix(".output"))
  (lock_ids + output_ids).any(id => census.survivor_of(id) is not none)
}

// Durably puts the key out of use, and leaves its folder as it is. The slot has to be from
// `open_alone`.
pub fn Slot.set_aside(self, root: Path) {
  claim never uses files except [io.create_new, io.sync]

  _ = io.create_new(aside_marker_path(root, @name), replacing: none)
  io.sync(root)
}
