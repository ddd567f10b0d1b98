// These tests run the real main on a simulated machine, where `send` is the command with an effect.
import exec { Script }
import sim
import tasks
import server/scenarios {
  CommandResult, main_host, power_loss, read_file, remove_file, run_command, start_command, wait,
  write_file,
}

with scenarios

// Plays a scene on a new machine. `send` takes a second, and the checks are named for what they do.
pub fn with_once(scene: fn()) {
  scenarios.run(main, autostart: false, settings: ["ONCE_DIR=/keys"], () => {
    write_file("/proc/self/stat", "1 (once) R")
    Exec.register("send", Script {
      steps: [:stdout("sending\n"), :stderr("low stock\n"), :sleep(1s), :stdout("receipt 7\n")],
      code: 3,
    })

    Exec.register("/bin/sh", Script { steps: [:stdout("happened\nreceipt 7\n")] }, ["found"])
    Exec.register("/bin/sh", Script { steps: [:stdout("no-effect\n")] }, ["absent"])
    Exec.register("/bin/sh", Script { steps: [:sleep(1m), :stdout("no-effect\n")] }, ["slow"])
    Exec.register("/bin/sh", Script { code: 1 }, ["broken"])
    scene()
  })
}

pub fn times_sent() -> Int { Exec.calls.count(words => words[0] == "send") }

// Leaves the key with an attempt whose runner was killed halfway.
pub fn interrupt(key: Str, options: Str = "") {
  runner = start_command("run -n {options} {key} send")
  wait(500ms)
  runner.signal(:kill)
  wait(10s)
}

// Leaves a process of the latest attempt in /proc, with the variables that its command was given.
pub fn leave_survivor() {
  given = Exec.start_settings.last() else panic("nothing was started")
  variables = given.env.map(variable => "{variable.name}={variable.value}\u{0}")
  write_file("/proc/77/environ", variables.join(""))
  write_file("/proc/77/limits", "")
  write_file("/proc/77/stat", "77 (sh) S")
}

pub fn end_survivor() { remove_file("/proc/77/stat") }

pub fn folder_of(key: Str) -> Text { "/keys/{store.name_of(key)}" }

pub fn entry_path(key: Str, number: Int) -> Text { "{folder_of(key)}/{number}.json" }

// Returns what `list` prints, without its column of times.
pub fn listed(options: Str = "") -> List<Text> {
  run_command("list {options}").stdout.lines().map(line => {
    var cells = line.split('\t').list()
    _ = cells.remove(3)
    cells.join(" | ")
  })
}

// Returns the history that `show` prints, without its times.
pub fn shown(key: Str) -> List<Text> {
  lines = run_command("show {key}").stdout.lines()
  lines[5..].map(line => "{line.cut_text("  ").1 else ""}")
}

pub fn refusal(exit_code: Int, message: Str) -> CommandResult {
  CommandResult { exit_code, stderr: "once: {message}\n" }
}

pub fn damage_at(path: Str) -> CommandResult { refusal(125, "\"{path}\" is damaged") }

pub const done = CommandResult {}

pub const unknown = refusal(122, Problem.unknown.message)

pub const sent = CommandResult {
  exit_code: 3,
  stdout: "sending\nreceipt 7\n",
  stderr: "low stock\n",
}

// What the runner gets from `send` if 3 is a doubtful status.
pub const doubted = CommandResult {
  exit_code: 122,
  stdout: sent.stdout,
  stderr: sent.stderr + "once: the outcome is unknown: the command exited with 3\n",
}

// What the runner gets from `send` if 3 means that it sent nothing.
pub const unsent = CommandResult {
  ..sent,
  stderr: sent.stderr + "once: the attempt had no effect: the command exited with 3\n",
}

pub const settled_note = "once: an interrupted attempt was settled as having happened\n"

pub const timed_out_note = "once: the outcome is unknown: the command timed out\n"

// Whether a caller got the command's own result. A simulation may make the command exit with 1.
pub fn is_completed(result: CommandResult) -> Bool { result.exit_code is 1 | 3 }

test "a damaged request is reported, hides no other and isn't run again" {
  with_once(() => {
    for key in ["a", "b"] { interrupt(key) }
    path = entry_path("b", 1)
    write_file(path, "")
    expect run_command("list").exit_code == 125 and listed() == ["a | unknown | 1 | send"]
    damaged = run_command("run --check absent b send")
    expect damaged.exit_code == 125 and damaged.stderr.contains("{path}\" is damaged")
    expect times_sent() == 2
  })
}

test "an entry that was changed is neither replayed nor a reason to run" {
  (key, number, was, now) = each(
    ("completed", 2, `"exit_status":3`, `"exit_status":0`),
    ("completed", 1, `["send"]`, `["post"]`),
    ("settled", 1, `"line":"found"`, `"line":"absent"`),
    ("settled", 1, `"folder":"/here"`, `"folder":"/there"`),
    ("settled", 2, `"exit_status":4`, `"exit_status":0`),
    ("settled", 2, "YnkgcGhvbmU=", "YnkgcGhvbmE="),  // "by phone", in base64
  )

  with_once(() => {
    _ = run_command("run completed send")
    interrupt("settled", "--check found")
    write_file("receipt", "by phone")
    _ = run_command("settle settled happened --status 4 --output receipt")

    path = entry_path(key, number)
    saved = read_file(path) else panic("the entry was saved")
    expect saved.contains(was)
    write_file(path, saved.replace(was, now))
    expect run_command("run --check absent {key} send") == damage_at(path)
    expect times_sent() == 2
  })
}

test "a status that was changed isn't replayed, even with the checksums stripped" {
  with_once(() => {
    _ = run_command("run s send")
    for path in [entry_path("s", 1), entry_path("s", 2)] {
      saved = read_file(path) else panic("the entry was saved")
      (rest, _) = saved.cut_text(`,"checksum"`)
      write_file(path, rest.replace(`"exit_status":3`, `"exit_status":0`) + "}\n")
    }

    expect run_command("run s send") == damage_at(entry_path("s", 1))
    expect run_command("retire --damaged") == setting_aside(["s"])
    expect run_command("run s send") == set_aside_refusal("s") and times_sent() == 1
  })
}

test "a finding of no effect can't be copied to another key or attempt" {
  with_once(() => {
    for key in ["a", "b"] { interrupt(key) }
    interrupt("a", "--check absent")
    finding = read_file(entry_path("a", 2)) else panic("the finding was saved")
    for (key, number) in [("b", 2), ("a", 4)] {
      write_file(entry_path(key, number), finding)
      expect run_command("run {key} send") == damage_at(entry_path(key, number))
    }

    expect times_sent() == 3
  })
}

test "a history that has lost its last entries is damaged, whatever they were" {
  lines: List<Text> = each(
    [],
    ["settle a happened"],
    ["run --check absent a send"],
    ["settle a no-effect", "retire a"],
  )

  with_once(() => {
    interrupt("a")
    for line in lines { _ = run_command(line) }
    call_count = Exec.calls.size
    for number in reverse 1..=4 {
      path = entry_path("a", number)
      if read_file(path) is none { continue }
      remove_file(path)
      for line in ["run --check absent a send", "settle a no-effect", "retire --forget a"] {
        expect run_command(line) == damage_at(path)
      }

      expect run_command("list").exit_code == 125
    }

    expect Exec.calls.size == call_count
  })
}

test "whatever fails, losing the start of a command that ran doesn't run it again" {
  set_time_limit(120s)
  with_once(() => {
    _ = simulate(() => run_command("run -n a send"))
    wait(10s)
    power_loss()
    for path in [entry_path("a", 1), entry_path("a", 2)] {
      if read_file(path) is not none { remove_file(path) }
    }

    _ = run_command("run -n a send")
    expect times_sent() <= 1
  })
}

fn set_aside_refusal(key: Str) -> CommandResult {
  refusal(121, "refused: the key was set aside as damaged, in \"{folder_of(key)}\"")
}

// What `retire --damaged` gives when it sets these keys aside.
fn setting_aside(keys: [Str]) -> CommandResult {
  CommandResult { stdout: keys.map(key => "{store.name_of(key)}\n").sorted().join("") }
}

test "housekeeping works again once a damaged key is set aside, and that key stays refused" {
  with_once(() => {
    for key in ["a", "b"] { _ = run_command("run {key} send") }
    write_file(entry_path("a", 2), "junk")
    expect run_command("retire --damaged") == setting_aside(["a"])
    expect run_command("list").exit_code == 0 and listed() == ["b | completed | 1 | send"]
    expect run_command("retire --forget a") == set_aside_refusal("a")
    expect run_command("retire --damaged") == done
    expect run_command("retire --forget --older-than 0s") == CommandResult { stdout: "b\n" }
    expect run_command("run a send") == set_aside_refusal("a") and times_sent() == 2
  })
}

// A stale settlement names the attempt before the latest.
type Step =
  | call
  | call_and_kill(leaves_process: Bool)
  | call_in_doubt(times_out: Bool, has_check: Bool)
  | call_without_effect(is_also_doubtful: Bool, has_check: Bool)
  | check_saved(is_all: Bool)
  | end_process
  | call_with_check
  | call_with_other_input
  | settle(has_happened: Bool, is_stale: Bool)
  | retire(forgets: Bool)
  | lose_power

type Steps = List<Step> where it.size <= 16

// One key, as README.md describes it.
type Phase = unused | stranded | unknown | cleared | completed | happened | retired

data Model {
  phase: Phase = :unused,
  attempt: Int = 0,
  times_sent: Int = 0,
  has_check: Bool = false,
}

fn Model.send(edit self, ending: Phase) {
  self = Model { phase: ending, attempt: @attempt + 1, times_sent: @times_sent + 1 }
}

const stranded =
  refusal(122, "the attempt is stranded: its runner has gone, but process 77 is still running")

table answer_in(phase: Phase) -> CommandResult {
  :unused or :cleared or :completed => sent
  :stranded                         => stranded
  :unknown                          => unknown
  :happened                         => CommandResult { exit_code: 4, stderr: settled_note }
  :retired                          => refusal(121, "refused: the key is retired")
}

table answer_to_check(is_all: Bool, phase: Phase, has_check: Bool) -> (Int, Str) {
  false | :unknown  | true  => (0, "no-effect\n")
  false | _         | _     => (121, "")
  true  | :unknown  | true  => (0, "a\tno-effect\n")
  true  | :unknown  | false => (122, "a\tno-check\n")
  true  | :stranded | _     => (122, "a\tstranded\n")
  true  | _         | _     => (0, "")
}

// Takes the step in both the program and the model.
fn Model.step(edit self, step: Step) {
  is_free = @phase is :unused | :cleared
  match step {
    :call => {
      if is_free { @send(:completed) }
      expect run_command("run a send") == answer_in(@phase)
    }
    :call_with_check => {
      if is_free or @phase is :unknown { @send(:completed) }
      expect run_command("run --check absent a send") == answer_in(@phase)
    }
    :call_and_kill(leaves_process) => if is_free {
      @send(if leaves_process { :stranded } else { :unknown })
      interrupt("a")
      if leaves_process { leave_survivor() }
    }
    :call_in_doubt(times_out, has_check) => {
      doubt = if times_out { "--timeout 500ms" } else { "--unknown-on 3" }
      result = run_command("run {doubt} {if has_check { "--check absent" } else { "" }} a send")
      if is_free or has_check and @phase is :unknown {
        @send(:unknown)
        @has_check = has_check
        expect result.exit_code == 122
        expect result.stderr.contains(if times_out { "timed out" } else { "exited with 3" })
      } else {
        expect result == answer_in(@phase)
      }
    }
    :call_without_effect(is_also_doubtful, has_check) => {
      doubt = if is_also_doubtful { "--unknown-on 1-255" } else { "" }
      check = if has_check { "--check absent" } else { "" }
      runs = is_free or has_check and @phase is :unknown
      if runs { @send(:cleared) }
      expect run_command("run --no-effect-on 3 {doubt} {check} a send")
        == if runs { unsent } else { answer_in(@phase) }
    }
    :check_saved(is_all) => {
      settles = @phase is :unknown and @has_check
      result = run_command(if is_all { "check --all" } else { "check a" })
      expect (result.exit_code, result.stdout[..]) == answer_to_check(is_all, @phase, @has_check)
      if settles { @phase = :cleared }
    }
    :end_process => if @phase is :stranded {
      @phase = :unknown
      end_survivor()
    }
    :call_with_other_input => if @phase is not :unused {
      expect run_command("run --check absent a send", input: "x")
        == refusal(121, "refused: the key was used with different input")
    }
    :settle(has_happened, is_stale) => {
      finding = if has_happened { "happened --status 4" } else { "no-effect" }
      named = if is_stale { max(@attempt - 1, 0) } else { @attempt }
      is_allowed = @phase is :unknown and not is_stale
      if is_allowed {
        @phase = if has_happened { :happened } else { :cleared }
      }

      expect run_command("settle a {finding} --attempt {named}").exit_code
        == if is_allowed { 0 } else { 121 }
    }
    :retire(forgets) => {
      is_allowed = @phase is not :unused | :stranded | :unknown
      if is_allowed {
        self = if forgets {
          Model { times_sent: @times_sent }
        } else {
          Model { ..self, phase: :retired }
        }
      }

      line = if forgets { "retire --forget a" } else { "retire a" }
      expect run_command(line).exit_code == if is_allowed { 0 } else { 121 }
    }
    :lose_power => power_loss()
  }

  expect times_sent() == @times_sent

  // A request that can't complete by itself never hides from the operator.
  needs_operator = @phase is :stranded | :unknown
  expect listed("--unknown")
    == if needs_operator { ["a | {@phase.name} | {@attempt} | send"] } else { [] }
}

test "any series of calls, kills, settlements and retirements agrees with a model" (steps: Steps) {
  set_time_limit(120s)
  with_once(() => {
    var model = Model {}
    for step in steps { model.step(step) }
  })
}

// The files in a key's folder.
fn files_of(key: Str) -> Map<Text, List<u8>> {
  folder = "{folder_of(key)}/"
  main_host().edit_disk(disk => {
    var files = copy disk.files
    files.retain((path, _) => path.starts_with(folder))
    files
  })
}

// Removes or overwrites each of a key's files whose name has this ending.
data Accident { ending: FileEnding, removes: Bool }

table FileEnding | suffix: Str {
  first_entry    | "/1.json"
  second_entry   | "/2.json"
  third_entry    | "/3.json"
  entries        | ".json"
  stubs          | ".saved"
  locks          | ".lock"
  recordings     | ".output"
}

// Returns whether that leaves the key damaged, as README.md defines it.
fn Accident.befall(self, key: Str, phase: Phase) -> Bool {
  paths = files_of(key).keys().filter(path => path.ends_with(@ending.suffix))
  for path in paths {
    if @removes { remove_file(path) } else { write_file(path, "junk") }
  }

  match @ending {
    :first_entry | :second_entry | :third_entry | :entries => not paths.is_empty()
    :locks => @removes and phase is :stranded | :unknown
    :stubs | :recordings => false
  }
}

const lines_naming_a: List<Text> = [
  "run --check absent a send",
  "run a send other words",
  "show a",
  "show --output a",
  "check a absent",
  "check a",
  "settle a no-effect",
  "settle a happened",
  "retire a",
  "retire --forget a",
]

fn expect_housekeeping_recovers(steps: [Step], accident: Accident) {
  with_once(() => {
    var model = Model {}
    for step in steps { model.step(step) }

    // What was never synced goes now, so that the files can be compared after another.
    power_loss()
    is_damaged = accident.befall("a", model.phase)
    files = files_of("a")
    if model.phase is :stranded {
      expect run_command("retire --damaged") == done
      end_survivor()
    }

    expect run_command("retire --damaged") == if is_damaged { setting_aside(["a"]) } else { done }
    expect files_of("a") == files
    power_loss()
    expect run_command("list").exit_code == 0
    expect listed().is_empty() == (is_damaged or model.phase is :unused)
    expect run_command("retire --forget --older-than 0s").exit_code == 0
    if is_damaged {
      call_count = Exec.calls.size
      for line in lines_naming_a { expect run_command(line) == set_aside_refusal("a") }
      expect files_of("a") == files and Exec.calls.size == call_count
    }
  })
}

test "after any history and accident, housekeeping recovers, and only damage is set aside" (
  steps: Steps,
  accident: Accident,
) {
  set_time_limit(120s)
  expect_housekeeping_recovers(steps, accident)
}

test "an attempt with no outcome is set aside after any damage, but not while it's stranded" {
  accident = Accident { ending: each(FileEnding.all), removes: each(false, true) }
  expect_housekeeping_recovers([:call_and_kill(each(false, true))], accident)
}

test "whatever fails, a key that's set aside never runs again, and a sound one isn't set aside" {
  set_time_limit(120s)
  with_once(() => {
    _ = run_command("run a send")
    interrupt("b")
    power_loss()  // As above.
    write_file(entry_path("a", 2), "junk")
    files = files_of("a")
    first = simulate(() => run_command("retire --damaged"))
    before = run_command("run --check absent a send")
    expect before == set_aside_refusal("a")
      or first.stdout.is_empty() and before == damage_at(entry_path("a", 2))
    power_loss()
    expect run_command("run --check absent a send") == before
    expect run_command("retire --damaged").exit_code == 0
    expect run_command("run --check absent a send") == set_aside_refusal("a")
    expect listed() == ["b | unknown | 1 | send"] and files_of("a") == files and times_sent() == 2
  })
}

test "--damaged goes with no key, age or --forget" {
  with_once(() => {
    expect run_command("retire --damaged") == done
    interrupt("a")
    write_file(entry_path("a", 1), "junk")
    expect run_command("retire --damaged {each("a", "--older-than 0s", "--forget")}").exit_code == 2
    expect run_command("show a") == damage_at(entry_path("a", 1))
  })
}

test "a key that's in use or can't be read is left, and the others are set aside in order" {
  with_once(() => {
    for key in ["a", "b", "c", "denied"] { _ = run_command("run {key} send") }
    runner = start_command("run -n busy send")
    wait(100ms)
    runner.signal(:stop)
    for key in ["a", "b", "c", "busy"] { write_file(entry_path(key, 1), "junk") }
    main_host().edit_disk(disk => disk.denied.push(entry_path("denied", 2)))
    result = run_command("retire --damaged")
    expect result.exit_code == 125 and result.stdout == setting_aside(["a", "b", "c"]).stdout

    main_host().edit_disk(disk => disk.denied.clear())
    expect run_command("run denied send") == sent
    expect run_command("show busy") == damage_at(entry_path("busy", 1))
  })
}

test "a daemon only keeps a damaged key in use if its attempt had no outcome" {
  with_once(() => {
    _ = run_command("run a send")
    leave_survivor()
    write_file(entry_path("a", 2), "junk")
    expect run_command("retire --damaged") == setting_aside(["a"])

    for key in ["b", "c"] {
      interrupt(key)
      leave_survivor()
      if key == "b" {
        write_file(entry_path(key, 2), "junk")
      } else {
        for ending in [FileEnding.locks, :recordings] {
          _ = Accident { ending, removes: true }.befall(key, :stranded)
        }
      }

      expect run_command("retire --damaged") == done
      end_survivor()
      expect run_command("retire --damaged") == setting_aside([key])
    }
  })
}

test "a key that's set aside stays refused when its files are mended or removed" {
  with_once(() => {
    interrupt("a")
    start = read_file(entry_path("a", 1)) else panic("the start was saved")
    write_file(entry_path("a", 1), "junk")
    expect run_command("retire --damaged") == setting_aside(["a"])
    write_file(entry_path("a", 1), start)
    expect run_command("run --check absent a send") == set_aside_refusal("a")
    for path in files_of("a").keys() { remove_file(path) }
    for line in lines_naming_a { expect run_command(line) == set_aside_refusal("a") }
    expect times_sent() == 1
  })
}

test "among operators and callers at once, a damaged key is set aside once, and no other is" {
  set_time_limit(120s)
  with_once(() => {
    _ = run_command("run a send")
    write_file(entry_path("a", 2), "junk")
    sim.set_max_delay(10ms)  // A caller that stalls for a second has the key in use.
    lines = ["retire --damaged", "retire --damaged", "run a send", "run b send"]
    results = simulate(only: [], () => tasks.map(lines, line => run_command(line)))
    expect results[0].exit_code == 0 and results[1].exit_code == 0
    expect results[0].stdout + results[1].stdout == setting_aside(["a"]).stdout
    expect [set_aside_refusal("a"), damage_at(entry_path("a", 2))].has(results[2])
    expect results[3] == sent and listed() == ["b | completed | 1 | send"] and times_sent() == 2
  })
}
