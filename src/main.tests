// What the tests in scenes/ share. Those have a file for each subject, and run the real main on a
// simulated machine, where `send` is the command with an effect.
import exec { Script }
import server/scenarios { CommandResult, remove_file, run_command, start_command, wait, write_file }

with scenarios

// Plays a scene on a new machine. `send` takes a second, and the checks are named for what they do.
pub fn with_once(scene: fn()) {
  scenarios.run(main, autostart: false, settings: ["ONCE_DIR=/keys"], () => {
    write_file("/proc/self/stat", "1 (once) R")
    Exec.register("send", Script {
      steps: [:stdout("sending\n"), :stderr("low stock\n"), :sleep(1s), :stdout("receipt 7\n")],
      code: 3,
    })

    Exec.register("/bin/sh", Script { steps: [:stdout("happened\nreceipt 7\n")] }, ["found"])
    Exec.register("/bin/sh", Script { steps: [:stdout("no-effect\n")] }, ["absent"])
    Exec.register("/bin/sh", Script { steps: [:sleep(1m), :stdout("no-effect\n")] }, ["slow"])
    Exec.register("/bin/sh", Script { code: 1 }, ["broken"])
    scene()
  })
}

pub fn times_sent() -> Int { Exec.calls.count(words => words[0] == "send") }

// Leaves the key with an attempt whose runner was killed halfway.
pub fn interrupt(key: Str, options: Str = "") {
  runner = start_command("run -n {options} {key} send")
  wait(500ms)
  runner.signal(:kill)
  wait(10s)
}

// Leaves a process of the latest attempt in /proc, with the variables that its command was given.
pub fn leave_survivor() {
  given = Exec.start_settings.last() else panic("nothing was started")
  variables = given.env.map(variable => "{variable.name}={variable.value}\u{0}")
  write_file("/proc/77/environ", variables.join(""))
  write_file("/proc/77/limits", "")
  write_file("/proc/77/stat", "77 (sh) S")
}

pub fn end_survivor() { remove_file("/proc/77/stat") }

pub fn folder_of(key: Str) -> Text { "/keys/{store.name_of(key)}" }

pub fn entry_path(key: Str, number: Int) -> Text { "{folder_of(key)}/{number}.json" }

// Returns what `list` prints, without its column of times.
pub fn listed(options: Str = "") -> List<Text> {
  run_command("list {options}").stdout.lines().map(line => {
    var cells = line.split('\t').list()
    _ = cells.remove(3)
    cells.join(" | ")
  })
}

// Returns the history that `show` prints, without its times.
pub fn shown(key: Str) -> List<Text> {
  lines = run_command("show {key}").stdout.lines()
  lines[5..].map(line => "{line.cut_text("  ").1 else ""}")
}

pub fn refusal(exit_code: Int, message: Str) -> CommandResult {
  CommandResult { exit_code, stderr: "once: {message}\n" }
}

pub fn damage_at(path: Str) -> CommandResult { refusal(125, "\"{path}\" is damaged") }

pub const done = CommandResult {}

pub const unknown = refusal(122, Problem.unknown.message)

pub const sent = CommandResult {
  exit_code: 3,
  stdout: "sending\nreceipt 7\n",
  stderr: "low stock\n",
}

// What the runner gets from `send` if 3 is a doubtful status.
pub const doubted = CommandResult {
  exit_code: 122,
  stdout: sent.stdout,
  stderr: sent.stderr + "once: the outcome is unknown: the command exited with 3\n",
}

// What the runner gets from `send` if 3 means that it sent nothing.
pub const unsent = CommandResult {
  ..sent,
  stderr: sent.stderr + "once: the attempt had no effect: the command exited with 3\n",
}

pub const settled_note = "once: an interrupted attempt was settled as having happened\n"

pub const timed_out_note = "once: the outcome is unknown: the command timed out\n"

// Whether a caller got the command's own result. A simulation may make the command exit with 1.
pub fn is_completed(result: CommandResult) -> Bool { result.exit_code is 1 | 3 }
