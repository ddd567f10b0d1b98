// Starts the caller's command, and watches it to its end. ending.stet says what that end means.
import exec
import io
import net
import system
import tasks
import ./capture
import ./ending { Ending, Observations, Terms }
import ./history { Request }
import ./input { Input }
import ./leftovers { Leftovers }
import ./problem { Status }
import ./recording { Recorder }
import ./store { Slot }
import ./survivors
import ./time_limit

// The command inherits the attempt's lock as this descriptor, above those that scripts use.
const lock_descriptor = 100

// Runs the command until it has exited and its streams have closed, or it has been stopped.
pub fn execute(
  request: Request,
  given: Input,
  terms: Terms,
  slot: Slot,
  attempt_id: Str,
  take lock: io.File,
  edit recorder: Recorder,
) -> Ending {
  proved require request.input_digest == given.digest

  // Its input is the file that the digest was taken of, from its first byte.
  claim before exec.start(_, options) {
    match given.file {
      none => options.input is :discard
      some(file) => any Exec.from_file(handle, at) returned :ok(stdin) {
        identical(handle, file.handle) and at == 0 and options.input == :conn(stdin.id())
      }
    }
  }

  // It's started once, as it was asked for, and after that it's never said not to have run.
  claim exec.start.calls.size <= 1
  claim before exec.start(words, _) {
    identical(words, exec.any_program(request.command[0], request.command[1..]))
  }

  claim if result is :not_started(_, _) { exec.start never returned :started(_) }

  // Nor is it after a start that may have got that far, unless the system said that it refused it.
  claim if result is :not_started(_, _) {
    exec.start never returned :failed(:busy | :canceled | :other)
      or last FileInfo.take_cause returned some(error) and is_refusal_to_start(error.number)
  }

  claim before exec.start { FileInfo.forget_causes called }

  // It only completes with its own exit status, and if none of its output failed to be recorded.
  claim if result is :exited(status) {
    last exec.wait_for_end returned :exited(code) and code == status and Recorder.add never failed
  }

  // A listed status never completes it, and no other status is put in doubt.
  claim if result is :exited(status) {
    every list in terms.unknown_on { not list.has(status) }
  }

  claim if result is :doubtful(:exited(status), _) {
    last exec.wait_for_end returned :exited(code)
      and code == status
      and ((any list in terms.unknown_on { list.has(status) })
        or any list in terms.no_effect_on { list.has(status) })
  }

  // A status that's listed as meaning no effect never completes it, is only put in doubt by what
  // the command left, and no other status means that.
  claim if result is :exited(status) {
    every list in terms.no_effect_on { not list.has(status) }
  }

  claim if result is :doubtful(:exited(status), _) {
    (every list in terms.no_effect_on { not list.has(status) }) or ending.objection returned some(_)
  }

  claim if result is :no_effect(status, _) {
    last exec.wait_for_end returned :exited(code)
      and code == status
      and any list in terms.no_effect_on { list.has(status) }
  }

  // That also takes a search which found the lock free and no process left.
  claim if result is :no_effect(_, _) {
    last Slot.is_locked(_, attempt_id) returned false
      and last survivors.find(attempt_id, _) returned none
  }

  // It found that in time, or else the command left nothing at all.
  claim if result is :no_effect(_, _) {
    last leftovers.search(_, attempt_id, since) returned left
      and last leftovers.last_seen_running returned running_at
      and since == running_at
      and (left is :ended_in_time or leftovers.watch_orphans returned :none_at_all)
  }

  // No status counts once any of its processes has been told to stop.
  claim if result is :exited(_) | :no_effect(_, _) {
    Exec.signal never called and ProcessControl.signal never called
  }

  if not terms.no_effect_on.is_empty() { leftovers.adopt() }

  // This comes first, or a runner that's held up as the command starts would give it longer.
  began = Clock.monotonic()
  started = start(request, given, attempt_id, lock) catch e {
    return :not_started(Status.broken.code, "{e}")
  }

  child = match take started {
    :started(running) => running
    :not_runnable => return :not_started(126, "it isn't a program")
    :failed(cause) => return after_failed_start(cause)
  }

  // From now on the lock shows whether anything else has it. The runner's hold keeps others off.
  _ = take lock

  ending.decide(terms, observe(child, terms, slot, attempt_id, began, edit recorder))
}

fn start(request: Request, given: Input, attempt_id: Str, lock: io.File) -> exec.StartResult {
  shared_lock = descriptor_of(lock)
  stdin = if given.file is some(file) { some(descriptor_of(file)) } else { none }
  options = exec.Start {
    input: if stdin is some(file) { :conn(file.id()) } else { :discard },
    output: :pipe,
    error: :pipe,
    env: [
      exec.Variable { name: "ONCE_KEY", value: request.key },
      survivors.marking_variable(attempt_id),
    ],
    limits: survivors.marking_limits(attempt_id),
    // If this process dies, the command's whole tree is stopped, and keeps the lock until it's
    // gone. So no check can report "no effect" while the effect may still come.
    group: :tree_until_exit,
    parent_death_signal: :term,
    ends_group: :after(time_limit.grace),
    extra_fds: [shared_lock.id()],
    first_extra_fd: lock_descriptor,
  }

  // A lock that was busy earlier gave EAGAIN too, which mustn't pass for this start's error.
  FileInfo.forget_causes()
  exec.start(exec.any_program(request.command[0], request.command[1..]), options)
}

fn descriptor_of(file: io.File) -> net.Conn {
  match Exec.from_file(file.handle, 0) {
    :ok(descriptor) => descriptor
    :failed(reason) => fail file.error(reason)
  }
}

fn after_failed_start(cause: system.FsError) -> Ending {
  match cause {
    :missing => :not_started(127, "no such program")
    // After these three it may have begun, unless the system's own error rules that out.
    :busy | :canceled | :other => if FileInfo.take_cause(cause) is some(error)
        and is_refusal_to_start(error.number) {
      :not_started(126, "{error}")
    } else {
      :cut_off("its start failed midway: {cause}")
    }
    else => :not_started(126, "{cause}")
  }
}

// The errors of Linux's that only come before a program begins.
table is_refusal_to_start(errno: Int) -> Bool {
  11   => true  // EAGAIN: there's no room for another process.
  26   => true  // ETXTBSY: its file is open for writing.
  80   => true  // ELIBBAD: its loader is damaged.
  else => false
}

// Records the command to its end, while other tasks keep its time limit and reap its orphans.
fn observe(
  take child: exec.Child,
  terms: Terms,
  slot: Slot,
  attempt_id: Str,
  began: MonotonicTime,
  edit recorder: Recorder,
) -> Observations {
  deadline = began + terms.timeout
  output = Exec.stream(child, :output) else panic("the output is a pipe")
  errors = Exec.stream(child, :error) else panic("the errors are a pipe")
  (finish, was_stopped, orphans) = tasks.race(
    () => {
      (lost_output, exit) = tasks.all(
        () => capture.record_streams(output, errors, edit recorder),
        () => wait_for_exit(child, terms, slot, attempt_id, began),
      )

      // Returning would cancel `stop_at`, which may still have processes to kill.
      is_in_time = time_limit.is_before(deadline)
      if not is_in_time { time_limit.wait_until_stopped(attempt_id) }
      Finish { exit, lost_output, is_in_time }
    },
    () => time_limit.stop_at(deadline, child, attempt_id),
    () => leftovers.watch_orphans(child),
  )

  Observations {
    end: finish.exit.end,
    has_timed_out: was_stopped or not finish.is_in_time,
    lost_output: finish.lost_output,
    leftovers: finish.exit.leftovers,
    orphans,
  }
}

// The command has ended, and its streams have closed.
data Finish { exit: Exit, lost_output: Text?, is_in_time: Bool }

data Exit { end: exec.StopResult, leftovers: Leftovers? }

// What a command left is timed from its exit, however long its output stays open. So the search is
// made here, for the statuses that need one.
fn wait_for_exit(
  child: exec.Child,
  terms: Terms,
  slot: Slot,
  attempt_id: Str,
  began: MonotonicTime,
) -> Exit {
  claim (result.leftovers is not none)
    == (result.end is :exited(code) and terms.no_effect_on.any(list => list.has(u8(code))))

  if terms.no_effect_on.is_empty() {
    return Exit { end: exec.wait_for_end(child), leftovers: none }
  }

  running_at = leftovers.last_seen_running(child, began)
  end = exec.wait_for_end(child)
  needs_search = end is :exited(code) and terms.lists_as_no_effect(u8(code))
  if not needs_search { return Exit { end, leftovers: none } }

  left = leftovers.search(slot, attempt_id, running_at) catch e {
    Leftovers.may_be_running("the search for its processes failed: {e}")
  }

  Exit { end, leftovers: left }
}
