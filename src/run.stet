// Answers one request: runs it, follows whoever is running it, or replays its result.
import io
import ./command
import ./descriptors
import ./ending { Ending, Terms }
import ./history { Attempt, Completion, Event, History, Request, SavedCheck, Seal }
import ./input { Input }
import ./playback { Playback }
import ./problem { Problem, Status }
import ./recording { Player, Recorder }
import ./settle
import ./store { AttemptFiles, Slot }
import ./survivors

// Returns the exit status for the caller.
pub fn answer(slot: Slot, request: Request, given: Input, check: Text?, terms: Terms) -> u8 {
  proved require slot.name == store.name_of(request.key)
  proved require request.input_digest == given.digest

  // A start goes in the key's own folder, straight after the history that was last seen there.
  claim before Slot.append(target, known, event) {
    if event is :started(_) {
      target.name == slot.name and last Slot.look returned seen and identical(seen.history, known)
    }
  }

  // An attempt that this call starts runs on this call's terms.
  claim before command.execute(terms: used) { identical(used, terms) }

  // It's saved with this call's check, and no earlier attempt's.
  claim before Slot.append(_, _, event) {
    if event is :started(attempt) { attempt.check?.line == check }
  }

  // A check only runs when the key was last seen to be unknown, and not running or stranded.
  claim before settle.by_check(_, checked, _, _) {
    last Slot.look returned seen and seen.state is :unknown and identical(seen.history, checked)
  }

  // The check is this call's own, and never a saved one.
  claim before settle.by_check(_, _, used, limit) {
    used is :given(line) and check == line and limit == terms.timeout
  }

  // Nothing is run, checked or printed for a request that differs from the key's first.
  claim before Playback.open(_, _) {
    last Slot.look returned seen and seen.history.is_for(request)
  }

  claim before settle.by_check(_, checked, _, _) { checked.is_for(request) }
  claim if succeeds {
    last Slot.look returned seen and seen.history.is_for(request)
  }

  // A duplicate of a completed request gets the saved status, from a recording that's intact.
  claim if succeeds {
    last Slot.look returned seen
      and if seen.history.latest() is some(:completed(completion)) {
        result == completion.exit_status and Player.verify(seal: completion.seal) returned _
      }
  }

  // It gets all of that recording, and no other output.
  claim if succeeds {
    last Slot.look returned seen
      and if seen.history.latest() is some(:completed(completion)) {
        playback.has_printed_whole(completion.seal)
      }
  }

  // After "happened", it gets what the settlement supplied.
  claim if succeeds {
    last Slot.look returned seen
      and if seen.history.latest() is some(:happened(_, substitute)) {
        result == substitute.exit_status and io.printed() == substitute.output
      }
  }

  // An attempt with no outcome only gives a status to its follower, and a retired key gives none.
  claim if succeeds {
    last Slot.look returned seen and match seen.history.latest() {
      some(:started(_)) => last follow returned some(status) and result == status
      latest => latest is not some(:retired)
    }
  }

  // It only goes round again when the history has moved on.
  loop {
    invariant playback.is_silent()

    view = slot.look()
    known = view.history
    if known.request() is some(first) and first != request {
      fail if first.command == request.command {
        Problem.different_input
      } else {
        Problem.different_arguments
      }
    }

    match known.latest() {
      none | some(:no_effect(_)) => if try_to_run(slot, known, request, given, check, terms)
          is some(status) {
        return status
      }
      some(:started(attempt)) => if view.state is :unknown {
        _ = settle.by_check(slot, known, :given(check else fail Problem.unknown), terms.timeout)
      } else if survivors.is_within(attempt.id) {
        fail Problem.own_attempt
      } else if follow(slot, known, attempt) is some(status) {
        return status
      }
      some(:completed(completion)) => {
        attempt = known.latest_attempt() else panic("a completion follows a start")
        return playback.replay(slot, attempt, completion)
      }
      some(:happened(_, substitute)) => {
        io.write_stdout(substitute.output)
        return problem.report(
          substitute.exit_status,
          "an interrupted attempt was settled as having happened",
        )
      }
      some(:retired) => fail Problem.retired
    }
  }
}

// Follows another caller's attempt. Returns none if it ended without completing, and this caller
// has printed none of it, and so is free to start over.
fn follow(slot: Slot, started: History, attempt: Attempt) -> u8? {
  claim if succeeds and result is none { playback.is_silent() }

  // A follower's status is from the entry straight after the start that it followed.
  claim if succeeds and result is some(status) {
    last Slot.read returned later
      and later.entries.get(started.entries.size)?.event is some(:completed(completion))
      and status == completion.exit_status
      and Playback.finish(_, completion) returned _
      and playback.has_printed_whole(completion.seal)
  }

  var live = Playback.open(slot, attempt)
  outcome = live.follow(slot, started, attempt)
  if outcome is some(:completed(completion)) {
    status = live.finish(completion)
    prove io.printed() == live.player.played(:output)
    prove live.has_printed_errors()
    prove io.printed() == recording.stream_in(live.player.sealer.contents, :output)
    prove live.player.played(:error) == recording.stream_in(live.player.sealer.contents, :error)
    return status
  }

  if not live.has_printed() { return none }
  fail if outcome is some(:no_effect(:exit_status(_))) {
    Problem.had_no_effect
  } else {
    Problem.interrupted
  }
}

// Returns none if another caller took the key first.
fn try_to_run(
  slot: Slot,
  known: History,
  request: Request,
  given: Input,
  check: Text?,
  terms: Terms,
) -> u8? {
  proved require known.latest() is none | some(:no_effect(_)) and known.is_for(request)
  proved require request.input_digest == given.digest

  // The folder that's saved with a check is this call's working folder.
  claim before Slot.append(_, _, event) {
    if event is :started(attempt) and attempt.check?.folder is some(folder) {
      last io.real_path(path) returned found and path == working_folder() and found == folder
    }
  }

  if descriptors.named_in(request.command) is some(path) { fail Problem.names_descriptor(path) }

  files = slot.prepare_attempt()
  attempt = Attempt { request, id: files.id, check: check.map(line => check_here(line)) }
  var live = Playback.open(slot, attempt)
  started = slot.append(known, :started(attempt)) else {
    slot.abandon_attempt(files)
    return none
  }

  // The runner's caller follows the recording as any duplicate does. So if it stops reading or goes
  // away, that affects neither the command nor the duplicates.
  var held = some(files)  // The hold goes when the recording ends, however long the printing takes.
  (ending, recorded) = live.print_during(() => {
    record(slot, started, request, given, terms, held.take() else panic("this is called once"))
  })

  match ending {
    :exited(status) => {
      live.check_end(recorded)
      status
    }
    :no_effect(status, reason) => {
      live.check_end(recorded)
      problem.report(status, "the attempt had no effect: {reason}")
    }
    :not_started(status, reason) => problem.report(status, "can't run the command: {reason}")
    :doubtful(_, reason) | :cut_off(reason) =>
      problem.report(Status.unknown.code, "the outcome is unknown: {reason}")
  }
}

fn working_folder() -> Path { "." }

// A working folder that has no path, as when it's been removed, is no reason not to run the
// command.
fn check_here(line: Str) -> SavedCheck {
  SavedCheck { line, folder: some(io.real_path(working_folder())) catch _ { none } }
}

// Runs the command, and adds its outcome to the history if that's known. Also returns the seal of
// the recording.
fn record(
  slot: Slot,
  started: History,
  request: Request,
  given: Input,
  terms: Terms,
  take files: AttemptFiles,
) -> (Ending, Seal) {
  proved require started.latest() is some(:started(_))
  proved require request.input_digest == given.digest

  // What's saved is the command's own exit status, or "no effect" only if it never started or that
  // status says so.
  claim before Slot.append(_, _, saved) {
    last command.execute returned ended and match saved {
      :completed(completion) => ended == :exited(completion.exit_status)
        and last Recorder.seal returned seal
        and seal == completion.seal
      :no_effect(:exit_status(status)) => ended is :no_effect(code, _) and code == status
      :no_effect(_) => ended is :not_started(_, _)
      :started(_) | :happened(_, _) | :retired => false
    }
  }

  var recorder = Recorder.new(files.output)
  var ending =
    command.execute(request, given, terms, slot, files.id, take files.lock, edit recorder)
  save_ending(slot, started, files.id, ending, recorder) catch e {
    ending = :cut_off(match ending {
      :doubtful(_, reason) | :no_effect(_, reason) => "{reason}, but that couldn't be saved: {e}"
      else => "the command's end couldn't be saved: {e}"
    })
  }

  (ending, recorder.written())
}

fn save_ending(slot: Slot, started: History, attempt_id: Str, ending: Ending, recorder: Recorder) {
  proved require started.latest() is some(:started(_))

  outcome: Event = match ending {
    :exited(exit_status) => :completed(Completion { exit_status, seal: recorder.seal() })
    :no_effect(status, _) => :no_effect(:exit_status(status))
    :not_started(_, _) => :no_effect(:runner)
    :doubtful(doubt, _) => return slot.save_doubt(attempt_id, doubt)
    :cut_off(_) => return
  }

  // Nobody else adds an entry while this process holds the attempt.
  _ = slot.append(started, outcome)
    else fail io.error(slot.entry_path(started.entries.size + 1), :exists)
}
