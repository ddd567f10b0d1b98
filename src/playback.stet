// Passes a recording on to this process's own output and errors.
import exec
import io
import net
import tasks
import ./history { Attempt, Completion, Event, History }
import ./recording { Player }
import ./store { Slot }
import ./survivors

// A follower looks again soon after the command has written, and less often while it's quiet.
const shortest_pause = 1ms
const longest_pause = 50ms

fn next_pause(pause: Duration, had_output: Bool) -> Duration {
  if had_output { shortest_pause } else { min(pause * 2, longest_pause) }
}

pub type Playback { player: Player, stderr: net.ConnId? = none, failure: io.Error? = none }

pub fn Playback.open(slot: Slot, attempt: Attempt) -> Playback {
  Playback { player: Player.open(slot.output_path(attempt.id)) }
}

pub fn Playback.has_printed(self) -> Bool { @player.has_played() }

// Prints all that has been recorded so far, and returns whether any of it was new.
pub fn Playback.catch_up(edit self) -> Bool {
  var is_new = false
  while @player.next() is some(chunk) {
    is_new = true
    match chunk.stream {
      :output => io.write_stdout(chunk.bytes)
      :error => @write_errors(chunk.bytes)
    }
  }

  is_new
}

// `Stderr.write` blocks every task while nobody reads, including the one that's recording. So it's
// only for a stream that can't be had as a connection.
fn Playback.write_errors(edit self, bytes: [u8]) {
  if @stderr is none and Exec.standard_stream(:error) is :ok(opened) { @stderr = opened }
  is_written = if @stderr is some(stderr) {
    Net.write(stderr, bytes) is :sent
  } else {
    Stderr.write(bytes) is :done
  }

  if not is_written { fail io.Error { path: "standard error", reason: :closed } }
}

// Prints the output as it arrives, until the attempt that `started` ends with is over. Returns its
// outcome, or none if that's unknown. The last of the output may still be unprinted.
pub fn Playback.follow(edit self, slot: Slot, started: History, attempt: Attempt) -> Event? {
  var pause = shortest_pause, survivor: Int? = none
  loop {
    is_locked = slot.is_locked(attempt.id)
    if slot.has_moved_on(started) { break }
    if not is_locked { survivor = survivors.find(attempt.id, survivor) else break }

    pause = next_pause(pause, @catch_up())
    if tasks.sleep(pause) is not :woke { fail io.error(slot.output_path(attempt.id), :canceled) }
  }

  slot.read().entries.get(started.entries.size)?.event
}

// Prints all that `record` records, as it arrives. A failure to print doesn't interrupt `record`.
pub fn Playback.print_during<R: Owned>(edit self, record: fn() -> R) -> R {
  recorded = tasks.cancel_when_with(
    edit self,
    () => tasks.uncanceled(forever, record),
    (edit live) => live.print_until_canceled(),
  )
  if @failure is some(failure) { fail failure }
  _ = @catch_up()
  recorded
}

fn Playback.print_until_canceled(edit self) {
  var pause = shortest_pause
  while tasks.sleep(pause) is :woke {
    had_output = tasks.uncanceled(forever, () => @catch_up()) catch e {
      // Damage needn't be kept, since the next read meets it again.
      if e is io.Error(failure) { @failure = failure }
      return
    }

    pause = next_pause(pause, had_output)
  }
}

// Prints the rest of a completed attempt's output, and returns its exit status.
pub fn Playback.finish(edit self, completion: Completion) -> u8 {
  claim if succeeds { result == completion.exit_status }
  claim if succeeds { Player.verify(seal: completion.seal) returned _ }

  @player.verify(completion.seal)
  _ = @catch_up()
  @check_end(completion.seal.size)
  completion.exit_status
}

pub fn Playback.check_end(self, size: Size) { @player.check_end(size) }
