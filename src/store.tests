import clock { FakeRandom }
import system { FakeDisk }
import tasks
import ./history { Attempt, Request }

with Fs, Disk, FileInfo, FileControl = FakeDisk.new(), Random = FakeRandom.new()

fn start_of(id: Str) -> Event {
  :started(Attempt { request: Request { key: "k", command: ["send"], input_digest: "" }, id })
}

test "of the callers that saw the same history, just one adds to it" {
  slot = open_or_create("keys", "k")
  known = slot.read()
  wins = tasks.map(["a", "b", "c"], id => open_or_create("keys", "k").append(known, start_of(id)))
  expect wins.count(won => won is not none) == 1
  expect slot.read().entries.size == 1
}

test "an attempt is running while its lock is held, and unknown after that" {
  Fs.write_file("/proc/self/stat", "1 (once) R")
  slot = open_or_create("keys", "k")
  expect slot.look().state == :unused
  files = slot.prepare_attempt()
  expect slot.append(slot.read(), start_of(files.id)) is not none
  expect slot.look().state == :running
  _ = take files
  expect slot.look().state == :unknown
  expect slot.append(slot.read(), :no_effect(:operator)) is not none
  expect slot.look().state == :no_effect
}

test "an attempt is stranded once only its command has the lock" {
  slot = open_or_create("keys", "k")
  files = slot.prepare_attempt()
  expect slot.append(slot.read(), start_of(files.id)) is not none
  _ = take files.hold
  expect slot.look().state == :stranded and slot.is_locked(files.id)
}

test "a missing, unreadable or impossible entry is damage, and not an unused key" {
  slot = open_or_create("keys", "k")
  expect slot.append(slot.read(), start_of("a")) is not none
  expect slot.append(slot.read(), :no_effect(:operator)) is not none

  first = slot.entry_path(1)
  match each(0..3) {
    0 => io.remove(first)
    1 => io.save(first, "")
    else => io.copy_file(first, slot.entry_path(2))
  }

  expect slot.read() fails :damaged(_)
}

test "the files of an attempt that never started aren't damage" {
  slot = open_or_create("keys", "k")
  _ = slot.prepare_attempt()
  expect slot.look().state == :unused
}
