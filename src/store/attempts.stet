// An attempt's files: its recording, its two locks, and why it was left in doubt.
part of store

pub fn Slot.output_path(self, attempt_id: Str) -> Path { "{@path}/{attempt_id}.output" }

pub fn Slot.lock_path(self, attempt_id: Str) -> Path { "{@path}/{attempt_id}.lock" }

// Whether an attempt's runner still holds it, and so may yet save its outcome.
pub fn Slot.is_held(self, attempt_id: Str) -> Bool {
  lock_first_byte(io.open(@lock_path(attempt_id)), :shared) catch io.Error { reason: :busy, .. } {
    return true
  }

  false
}

fn lock_first_byte(file: io.File, mode: system.Lock) {
  if Disk.lock(file.handle, 0, 1, mode) is :failed(reason) { fail file.error(reason) }
}

// Whether an attempt's lock is still held, by its command or a runner that's about to start it. The
// kernel releases that however they end, and nobody takes it again.
pub fn Slot.is_locked(self, attempt_id: Str) -> Bool {
  claim if succeeds and not result {
    any io.open(path) returned opened {
      path == @lock_path(attempt_id)
        and any io.File.lock(locked, _, _) returned _ { identical(locked, opened) }
    }
  }

  io.open(@lock_path(attempt_id)).lock(0s, shared: true) catch io.Error { reason: :busy, .. } {
    return true
  }

  false
}

// The open files of an attempt that this process means to run. The command inherits `lock`, but
// not `hold`, which is the same file opened again.
pub type AttemptFiles { pub id: Text, pub output: io.File, pub lock: io.File, hold: io.File }

// Call this before appending the start, so that nobody sees a live attempt without its locks.
pub fn Slot.prepare_attempt(self) -> AttemptFiles {
  claim if succeeds {
    any io.File.lock(locked, _, is_shared) returned _ {
      identical(locked, result.lock) and not is_shared
    }
  }

  id = codec.hex(Random.bytes(16))
  output = io.create_new(@output_path(id), replacing: none)
  lock = io.create_new(@lock_path(id), replacing: none)
  lock.lock()
  hold = io.open_to_write(@lock_path(id), create: false)
  lock_first_byte(hold, :exclusive)
  io.sync(@path)
  AttemptFiles { id, output, lock, hold }
}

// Removes the files of an attempt whose start wasn't appended.
pub fn Slot.abandon_attempt(self, take files: AttemptFiles) {
  io.remove(@output_path(files.id), durable: false)
  io.remove(@lock_path(files.id), durable: false)
}

// Durably notes why this process is leaving its attempt without an outcome.
pub fn Slot.save_doubt(self, attempt_id: Str, doubt: Doubt) {
  claim never uses files except [io.create_new, io.sync]

  ending = match doubt {
    :exited(status) => "exited-with-{status}"
    :timed_out => "timed-out"
  }

  _ = io.create_new("{@path}/{attempt_id}.{ending}", replacing: none)
  io.sync(@path)
}

// Returns the attempt's id and the doubt that a file stands for.
fn doubt_in(name: Str) -> (Text, Doubt)? {
  (attempt_id, some(ending)) = name.cut('.') else return none
  if ending == "timed-out" { return (attempt_id, :timed_out) }
  status = try (try ending.strip_prefix("exited-with-")).to_int()
  (attempt_id, :exited(try u8.of(status)))
}

// Returns the saved doubts, by their attempts' ids.
pub fn Slot.doubts(self) -> Map<Text, Doubt> {
  Map.of_pairs(io.list_names(@path).filter_map(name => doubt_in(name)))
}

// Removes all but the history and its doubts. The slot has to be from `open_alone`.
pub fn Slot.remove_attempt_files(self, known: History) {
  proved require known.latest() is some(:retired)

  for name in io.list_names(@path) {
    if entry_number(name) is none and doubt_in(name) is none {
      io.remove("{@path}/{name}", durable: false)
    }
  }

  io.sync(@path)
}
