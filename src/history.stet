// What has happened to one key, and what may happen next. This module uses no ports.
import json { Json }

// What a caller asks for. Two calls are duplicates if these are equal.
pub data Request { key: Text, command: List<Text>, input_digest: Text }

// The check of the call that started an attempt, and that call's working folder, if it had a path.
pub data SavedCheck { line: Text, folder: Text? }

// One try at running the command. `id` names its files.
pub data Attempt { request: Request, id: Text, check: SavedCheck? = none }

// Identifies the exact bytes of a recording.
pub data Seal { size: Size, digest: Text }

pub data Completion { exit_status: u8, seal: Seal }

// Why a runner left its attempt without an outcome, at its caller's request.
pub type Doubt = exited(u8) | timed_out

pub fn Doubt.description(self) -> Text {
  match self {
    :exited(status) => "exited with {status}"
    :timed_out => "timed out"
  }
}

// Who found out whether an attempt had its effect. The runner knows when a command didn't start,
// and an exit status tells if the attempt's caller listed it as meaning no effect.
pub type Witness = check(Text) | operator | runner | exit_status(u8)

// What duplicates get in place of the result that an interrupted attempt never recorded.
pub data Substitute { exit_status: u8, output: List<u8> }

pub type Event =
  | started(Attempt)
  | completed(Completion)
  | happened(Witness, Substitute)
  | no_effect(Witness)
  | retired

pub data Entry { at: Moment, event: Event }

pub Entry is Json

// A key's entries, oldest first. The claims state the harm that `allows` has to prevent.
pub type History { pub readonly entries: List<Entry> = [] }
  claim @entries.is_empty() or @entries[0].event is :started(_)
  // The command is only started again straight after evidence that it had no effect.
  claim every i in 1..@entries.size {
    if @entries[i].event is :started(_) { @entries[i - 1].event is :no_effect(_) }
  }
  // An attempt gets one outcome, so no evidence can overturn another outcome.
  claim every i in 1..@entries.size {
    if @entries[i].event is :completed(_) | :happened(_, _) | :no_effect(_) {
      @entries[i - 1].event is :started(_)
    }
  }
  // Every attempt is for the same arguments and input as the first.
  claim every i in 0..@entries.size {
    if @entries[i].event is :started(attempt) and @entries[0].event is :started(first) {
      attempt.request == first.request
    }
  }
  // An attempt with no outcome is never retired.
  claim every i in 1..@entries.size {
    if @entries[i].event is :retired { @entries[i - 1].event is not :started(_) }
  }
  // Once the effect has happened, all that can follow is retirement.
  claim every i in 0..@entries.size {
    if @entries[i].event is :completed(_) | :happened(_, _) | :retired {
      every j in i + 1..@entries.size { @entries[j].event is :retired }
    }
  }

pub fn History.new() -> History { History {} }

pub fn History.latest(self) -> Event? { @entries.last()?.event }

// Returns the request that the key was first used for.
pub fn History.request(self) -> Request? {
  if @entries.first()?.event is some(:started(first)) { first.request } else { none }
}

pub fn History.latest_attempt(self) -> Attempt? {
  for entry in reverse @entries {
    if entry.event is :started(attempt) { return attempt }
  }

  none
}

pub fn History.attempt_count(self) -> Int { @entries.count(entry => entry.event is :started(_)) }

// Whether the key is unused, or was used for this very request.
pub fn History.is_for(self, request: Request) -> Bool {
  if @request() is some(first) { first == request } else { true }
}

pub fn History.allows(self, next: Event) -> Bool {
  latest = @latest()
  match next {
    :started(attempt) => latest is none | some(:no_effect(_)) and @is_for(attempt.request)
    :completed(_) | :happened(_, _) | :no_effect(_) => latest is some(:started(_))
    :retired => latest is some(:completed(_) | :happened(_, _) | :no_effect(_))
  }
}

// Adds the entry, or returns false if the rules don't allow it.
pub fn History.add(edit self, take entry: Entry) -> Bool {
  claim result == (old self).allows((old entry).event)
  claim @entries == if result { old @entries + [old entry] } else { old @entries }

  if not @allows(entry.event) { return false }
  @entries.push(entry)
  true
}
