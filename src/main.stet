// The command line of `once`.
import cli
import io
import settings
import system
import ./checks
import ./command
import ./descriptors
import ./ending { Terms }
import ./history { Request, Substitute }
import ./input
import ./inspect
import ./playback
import ./problem { Problem, Status }
import ./retire
import ./run
import ./settle
import ./statuses { Statuses }
import ./store
import ./survivors

// The command is only executed by the process that has just created its start entry, and for the
// request that the entry names.
claim before command.execute(request, attempt_id: id) {
  last store.Slot.append(_, _, event) returned some(_)
    and event is :started(attempt)
    and attempt.request == request
    and attempt.id == id
}

claim before command.execute { not command.execute called }
claim never uses programs except [command.execute, settle.ask, playback.Playback.write_errors]

// No attempt is started, and so no key is tied, for a command that names a descriptor.
claim before store.Slot.append(_, _, event) {
  if event is :started(attempt) { descriptors.named_in(attempt.request.command) is none }
}

// An exit status only frees the attempt that this very call ran, and only once it has found that
// attempt's lock free, and none of its processes.
claim before store.Slot.append(_, known, event) {
  if event is :no_effect(:exit_status(_)) {
    known.latest() is some(:started(attempt))
      and last command.execute(attempt_id: id) returned :no_effect(_, _)
      and id == attempt.id
      and last store.Slot.is_locked(_, attempt.id) returned false
      and last survivors.find(attempt.id, _) returned none
  }
}

// If a check or an operator settles an attempt, the call has just seen that attempt as unknown, and
// so neither running nor stranded.
claim before store.Slot.append(_, known, event) {
  if event is :happened(_, _) | :no_effect(:check(_) | :operator) {
    last store.Slot.look returned seen and seen.state is :unknown and identical(seen.history, known)
  }
}

// Entries are only made by `append`, and a key's files are only discarded by retiring it.
claim never uses io.save_new except [store.Slot.append]

claim never uses io.remove except [
  store.Slot.abandon_attempt,
  retire.retire_key,
  retire.retire_if_due,
]

claim never uses io.rename except [store.Slot.forget]
claim never uses io.remove_tree except [store.Slot.forget]
claim never uses store.Slot.forget except [retire.retire_key, retire.retire_if_due]
claim never uses store.Slot.set_aside except [retire.set_aside_if_damaged]

// Only these keep everyone out of a key, and they print nothing, so no reader can prolong that.
claim never uses store.open_alone except [
  retire.retire_key,
  retire.retire_if_due,
  retire.set_aside_if_damaged,
]

// Runs a command at most once for each request key.
data Once {
  dir: cli.File?,  // where to keep the records, in place of $ONCE_DIR or ~/.local/state/once
  action: Action,
}

Once is cli.Cli { dir as "--dir DIR", action as "COMMAND" }

type Action =
  | run(key: Key, command: cli.Rest, Run)  // run a command, or replay its result to a duplicate
  | list(Listing)  // print each request's key, state, attempt number, time and command
  | show(key: Key, Show)  // print a request's history
  // settle an unknown request with a check, or else its saved one, and print the verdict
  | check(key: Key?, line: Text?, Checking)
  | settle(key: Key, Settle)  // settle an unknown request by hand, as "happened" or "no-effect"
  // discard a finished request's output, and refuse its key from now on
  | retire(key: Key?, Retire)

// An unset shell variable would otherwise give unrelated requests one key.
type Key = Text where not it.is_empty(), "can't be empty"

data Run {
  check: Text?,  // a shell line that prints "happened" or "no-effect" for an interrupted attempt
  no_input: Bool,  // leave standard input unread, and give the command none
  unknown_on: List<Statuses>,  // exit statuses that leave the outcome unknown, such as 7,22-28
  no_effect_on: List<Statuses>,  // exit statuses that mean the command sent nothing, such as 6,7
  timeout: TimeLimit?,  // stop the command or a check after this long, as having no outcome
}

Run is cli.Cli {
  check as "--check LINE",
  no_input as "-n --no-input",
  unknown_on as "--unknown-on LIST",
  no_effect_on as "--no-effect-on LIST"
}

type TimeLimit = Duration where it > 0s, "has to be above zero"

data Listing {
  unknown: Bool,  // only those that are unknown or stranded
}

data Show {
  output: Bool,  // print what its latest attempt recorded instead, even if that's incomplete
}

data Checking {
  all: Bool,            // in place of one key, run the saved check of each unknown request
  timeout: TimeLimit?,  // stop a check after this long, as having no verdict
}

data Settle {
  finding: Finding,
  attempt: Int?,      // the attempt that you looked into, if there has been more than one
  status: u8?,        // the exit status for duplicates, in place of 0
  output: cli.File?,  // a file with the output for duplicates, in place of none
}
  where finding is :happened or status is none and output is none,
    "--status and --output are only for an effect that happened"

Settle is cli.Cli { finding as "FINDING" }

type Finding = happened | no_effect

data Retire {
  older_than: Age?,  // in place of one key, all that finished at least this long ago, such as 720h
  forget: Bool,      // free the key too, so that a late retry would run the command again
  damaged: Bool,     // in place of those, set aside every damaged key, and refuse it from now on
}

type Age = Duration where it >= 0s, "can't be negative"

fn records_folder(dir: cli.File?) -> Path {
  // Only --dir can make the records depend on the working folder.
  claim if succeeds and dir is none { result.display().starts_with("/") }

  dir?.path()
    else absolute("ONCE_DIR", settings.path("ONCE_DIR"))
    else absolute("XDG_STATE_HOME", settings.path("XDG_STATE_HOME/once"))
    else absolute("HOME", settings.path("HOME/.local/state/once"))
    else fail cli.invalid("once", "--dir is needed, since neither ONCE_DIR nor HOME is set")
}

// Refuses a relative folder, since a retry from elsewhere would find no records, and run again.
fn absolute(variable: Literal, take folder: Path?) -> Path? {
  if folder is some(path) and not path.display().starts_with("/") {
    fail settings.invalid(variable, "it has to be an absolute path")
  }

  folder
}

// Returns the program and its arguments. A misplaced option is refused here, before the key is tied
// to it.
fn command_words(rest: cli.Rest) -> List<Text> {
  var words = rest.texts()
  if words.first() == "--" { _ = words.remove(0) }
  program = words.first() else ""
  if program.is_empty() {
    fail cli.invalid("once", "a command is needed after the key")
  }

  if program.starts_with("-") {
    fail cli.invalid("once", "options have to come before the key")
  }

  words
}

fn run_request(root: Path, key: Str, words: List<Text>, options: Run) -> u8 {
  // The request is the caller's own, with all of standard input unless they left that out.
  claim before run.answer(_, request, given, _, _) {
    request.key == key
      and request.command == words
      and if options.no_input {
        given.file is none
      } else {
        any input.from_stdin returned received { received.digest == request.input_digest }
      }
  }

  claim before run.answer(_, _, _, check, terms) {
    check == options.check
      and identical(terms.unknown_on, options.unknown_on)
      and identical(terms.no_effect_on, options.no_effect_on)
      and terms.timeout == (options.timeout else forever)
  }

  // Its slot is from `open_or_create`, which only opens a key that isn't set aside.
  claim before run.answer(slot, _, _, _, _) {
    any store.open_or_create(folder, named) returned opened {
      identical(opened, slot) and folder == root and named == key
    }
  }

  io.make_folders(root)
  given = if options.no_input { input.empty() } else { input.from_stdin(root) }
  request = Request { key, command: words, input_digest: given.digest }
  terms = Terms {
    unknown_on: options.unknown_on,
    no_effect_on: options.no_effect_on,
    timeout: options.timeout else forever,
  }

  run.answer(store.open_or_create(root, key), request, given, options.check, terms)
}

fn open_key(root: Path, key: Str) -> store.Slot {
  store.open(root, store.name_of(key)) else fail Problem.no_such_key
}

fn settle_request(slot: store.Slot, options: Settle) {
  claim before settle.by_hand(_, attempt, given) {
    attempt == options.attempt and (given is none) == (options.finding is :no_effect)
  }

  substitute: Substitute? = match options.finding {
    :happened => Substitute {
      exit_status: options.status else 0,
      output: if options.output is some(file) { io.read(file.path()) } else { [] },
    }
    :no_effect => none
  }

  settle.by_hand(slot, options.attempt, substitute)
}

fn dispatch() -> u8 {
  once = cli.read<Once>("once")
  root = records_folder(once.dir)
  match once.action {
    :run(key, rest, options) => return run_request(root, key, command_words(rest), options)
    :list(options) => inspect.list(root, options.unknown)
    :show(key, options) => {
      slot = open_key(root, key)
      if options.output { inspect.show_output(slot) } else { inspect.show(slot) }
    }
    :check(key, line, options) => match (key, options.all) {
      (some(named), false) => checks.one(open_key(root, named), line, options.timeout else forever)
      (none, true) => checks.all(root, options.timeout else forever)
      else => fail cli.invalid("once", "check needs either a key or --all")
    }
    :settle(key, options) => settle_request(open_key(root, key), options)
    :retire(key, options) if options.damaged => {
      if key is not none or options.older_than is not none or options.forget {
        fail cli.invalid("once", "--damaged can't go with a key, --older-than or --forget")
      }

      retire.set_aside_damaged(root)
    }
    :retire(key, options) => match (key, options.older_than) {
      (some(named), none) => retire.by_key(root, named, options.forget)
      (none, some(age)) => retire.by_age(root, age, options.forget)
      else =>
        fail cli.invalid("once", "retire needs either a key or --older-than, or else --damaged")
    }
  }

  0
}

fn main() -> u8 {
  // Commands and their output may hold secrets.
  system.private_file_modes()

  dispatch() catch e {
    match e {
      cli.Error(usage) => cli.report(usage)
      settings.Invalid(setting) => problem.report(Status.misused.code, "{setting}")
      Problem(reason) if reason is :some_failed => reason.status.code
      Problem(reason) => problem.report(reason.status.code, "{reason}")
      io.Error(failure) => if failure.reason is :closed {
        Status.reader_gone.code  // As after `| head`.
      } else {
        problem.report(Status.broken.code, failure.unquoted())
      }
    }
  }
}
