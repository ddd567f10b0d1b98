// Passes a recording on to this process's own output and errors.
import exec
import io
import net
import system { Stdout }
import tasks
import ./history { Attempt, Completion, Event, History, Seal }
import ./problem { Problem }
import ./recording { Player, stream_in }
import ./sealing
import ./store { Slot }
import ./survivors

// A follower looks again soon after the command has written, and less often while it's quiet.
const shortest_pause = 1ms
const longest_pause = 50ms

// How long a duplicate waits for a stranded attempt's processes to end.
const patience = 10s

fn next_pause(pause: Duration, had_output: Bool) -> Duration {
  if had_output { shortest_pause } else { min(pause * 2, longest_pause) }
}

pub type Playback {
  pub readonly player: Player,
  stderr: net.ConnId? = none,
  failure: io.Error? = none,
  printed_errors: ProofOnly<List<u8>> = proof_only([]),
}

pub fn Playback.open(slot: Slot, attempt: Attempt) -> Playback {
  claim if succeeds {
    result.player.played(:output) == [] and result.has_printed_errors()
  }

  Playback { player: Player.open(slot.output_path(attempt.id)) }
}

pub fn Playback.has_printed(self) -> Bool { @player.has_played() }

// Nothing has been written to standard output, in any way.
pub spec fn is_silent() -> Bool {
  io.printed() == [] and Stdout.write never called and Console.print never called
}

// Each stream has printed just what has been played since `earlier`.
pub spec fn Playback.has_kept_up(self, earlier: Playback) -> Bool {
  io.printed() is some(output)
    and earlier.player.played(:output) + output == @player.played(:output)
    and (if earlier.has_printed_errors() { @has_printed_errors() })
    and earlier.player.sealer.size <= @player.sealer.size
    and if earlier.player.sealer.size == @player.sealer.size { is_silent() }
}

pub spec fn Playback.has_printed_errors(self) -> Bool { @printed_errors == @player.played(:error) }

// Prints all that has been recorded so far, and returns whether any of it was new.
pub fn Playback.catch_up(edit self) -> Bool {
  claim if succeeds { @has_kept_up(old self) }

  var is_new = false
  while @player.next() is some(chunk) {
    invariant @has_kept_up(old self)

    is_new = true
    match chunk.stream {
      :output => io.write_stdout(chunk.bytes)
      :error => @write_errors(chunk.bytes)
    }
  }

  is_new
}

// `Stderr.write` blocks every task while nobody reads, including the one that's recording. So it's
// only for a stream that can't be had as a connection.
fn Playback.write_errors(edit self, bytes: [u8]) {
  claim identical(@player, old @player)
  claim Net.write.calls.size + Stderr.write.calls.size <= 1
  claim if succeeds {
    @printed_errors == old @printed_errors + bytes
      and (Net.write(_, bytes) returned :sent or Stderr.write(bytes) returned :done)
  }

  if @stderr is none and Exec.standard_stream(:error) is :ok(opened) { @stderr = opened }
  is_written = if @stderr is some(stderr) {
    Net.write(stderr, bytes) is :sent
  } else {
    Stderr.write(bytes) is :done
  }

  if not is_written { fail stderr_failure() }
  @printed_errors = proof_only(@printed_errors + bytes)
}

// A connection calls every failure "closed", but only a pipe or a socket has a reader to go away.
fn stderr_failure() -> io.Error {
  had_reader = io.stat("/dev/stderr")?.kind is some(:pipe | :socket)
  io.Error { path: "standard error", reason: if had_reader { :closed } else { :other } }
}

// Prints the output as it arrives, until the attempt that `started` ends with is over. Returns its
// outcome, or none if that's unknown, and fails if it stays stranded. The last of the output may
// still be unprinted.
pub fn Playback.follow(edit self, slot: Slot, started: History, attempt: Attempt) -> Event? {
  claim if succeeds { @has_kept_up(old self) }
  claim if succeeds {
    last Slot.read returned later and result == later.entries.get(started.entries.size)?.event
  }

  // It only prints an attempt that it has just seen its runner hold.
  claim before Playback.catch_up(_) { last Slot.is_held(_, attempt.id) returned true }

  var pause = shortest_pause
  while slot.is_held(attempt.id) and not slot.has_moved_on(started) {
    invariant @has_kept_up(old self)

    pause = next_pause(pause, @catch_up())
    if tasks.sleep(pause) is not :woke { fail io.error(slot.output_path(attempt.id), :canceled) }
  }

  wait_while_stranded(slot, started, attempt)
  slot.read().entries.get(started.entries.size)?.event
}

// Waits for an attempt to have an outcome or no processes, once its runner is done with it.
fn wait_while_stranded(slot: Slot, started: History, attempt: Attempt) {
  deadline = Clock.monotonic() + patience
  var pause = shortest_pause, survivor: Int? = none
  loop {
    is_locked = slot.is_locked(attempt.id)
    if slot.has_moved_on(started) { return }
    if not is_locked { survivor = survivors.find(attempt.id, survivor) else return }

    time_left = deadline - Clock.monotonic()
    if time_left <= 0s {
      // The lock shows that it's stranded, even to a caller who can't read /proc.
      fail Problem.stranded(survivors.find(attempt.id, survivor) catch _ { none })
    }

    pause = min(next_pause(pause, false), time_left)
    if tasks.sleep(pause) is not :woke { fail io.error(slot.lock_path(attempt.id), :canceled) }
  }
}

// Prints all that `record` records, as it arrives. A failure to print doesn't interrupt `record`.
pub fn Playback.print_during<R: Owned>(edit self, record: fn() -> R) -> R {
  recorded = tasks.cancel_when_with(
    edit self,
    () => tasks.uncanceled(forever, record),
    (edit live) => live.print_until_canceled(),
  )
  if @failure is some(failure) { fail failure }
  _ = @catch_up()
  recorded
}

fn Playback.print_until_canceled(edit self) {
  var pause = shortest_pause
  while tasks.sleep(pause) is :woke {
    had_output = tasks.uncanceled(forever, () => @catch_up()) catch e {
      // Damage needn't be kept, since the next read meets it again.
      if e is io.Error(failure) { @failure = failure }
      return
    }

    pause = next_pause(pause, had_output)
  }
}

// Prints the rest of a completed attempt's output, and returns its exit status.
pub fn Playback.finish(edit self, completion: Completion) -> u8 {
  claim if succeeds { result == completion.exit_status }
  claim if succeeds { Player.verify(seal: completion.seal) returned _ }

  // Both streams are printed from where they had got to, up to the sealed end.
  claim never uses files except [files.read]
  claim if succeeds {
    @has_kept_up(old self) and @has_played_whole(completion.seal)
  }

  @player.verify(completion.seal)
  _ = @catch_up()
  @check_end(completion.seal)
  proof @player.keeps_every_byte()
  completion.exit_status
}

pub fn Playback.check_end(self, seal: Seal) { @player.check_end(seal) }

spec fn Playback.has_played_whole(self, seal: Seal) -> Bool {
  sealing.is_seal_of(seal, @player.sealer.contents) and every stream: recording.Stream {
    @player.played(stream) == stream_in(@player.sealer.contents, stream)
  }
}

// What has been printed is both streams of a recording with this seal, from their first byte to
// their last. That supposes nothing about the file.
pub spec fn has_printed_whole(seal: Seal) -> Bool {
  last Playback.check_end(finished, _) returned _
    and sealing.is_seal_of(seal, finished.player.sealer.contents)
    and io.printed() == stream_in(finished.player.sealer.contents, :output)
    and finished.printed_errors == stream_in(finished.player.sealer.contents, :error)
}

// Prints all of a completed attempt's output, and returns its exit status.
pub fn replay(slot: Slot, attempt: Attempt, completion: Completion) -> u8 {
  claim if succeeds {
    result == completion.exit_status and has_printed_whole(completion.seal)
  }

  // It prints nothing until the whole recording has been verified.
  claim before Playback.catch_up(_) { Player.verify(seal: completion.seal) returned _ }

  var whole = Playback.open(slot, attempt)
  status = whole.finish(completion)
  prove io.printed() == whole.player.played(:output)
  prove whole.has_printed_errors()
  prove io.printed() == stream_in(whole.player.sealer.contents, :output)
  prove whole.printed_errors == stream_in(whole.player.sealer.contents, :error)
  status
}
