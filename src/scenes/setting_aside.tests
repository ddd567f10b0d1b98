// Putting damaged keys out of use, with `retire --damaged`.
import sim
import tasks
import server/scenarios {
  CommandResult, main_host, power_loss, read_file, remove_file, run_command, start_command, wait,
  write_file,
}
import ../main {
  damage_at, done, end_survivor, entry_path, folder_of, interrupt, leave_survivor, listed, refusal,
  sent, times_sent, with_once,
}
import ../store
import ./model { Model, Phase, Step, Steps }

with scenarios

fn set_aside_refusal(key: Str) -> CommandResult {
  refusal(121, "refused: the key was set aside as damaged, in \"{folder_of(key)}\"")
}

// What `retire --damaged` gives when it sets these keys aside.
fn setting_aside(keys: [Str]) -> CommandResult {
  CommandResult { stdout: keys.map(key => "{store.name_of(key)}\n").sorted().join("") }
}

const lines_naming_a: List<Text> = [
  "run --check absent a send",
  "run a send other words",
  "show a",
  "show --output a",
  "check a absent",
  "check a",
  "settle a no-effect",
  "settle a happened",
  "retire a",
  "retire --forget a",
]

// The files in a key's folder.
fn files_of(key: Str) -> Map<Text, List<u8>> {
  folder = "{folder_of(key)}/"
  main_host().edit_disk(disk => {
    var files = copy disk.files
    files.retain((path, _) => path.starts_with(folder))
    files
  })
}

// Removes or overwrites each of a key's files whose name has this ending.
data Accident { ending: FileEnding, removes: Bool }

table FileEnding | suffix: Str {
  first_entry    | "/1.json"
  second_entry   | "/2.json"
  third_entry    | "/3.json"
  entries        | ".json"
  stubs          | ".saved"
  locks          | ".lock"
  recordings     | ".output"
}

// Returns whether that leaves the key damaged, as README.md defines it.
fn Accident.befall(self, key: Str, phase: Phase) -> Bool {
  paths = files_of(key).keys().filter(path => path.ends_with(@ending.suffix))
  for path in paths {
    if @removes { remove_file(path) } else { write_file(path, "junk") }
  }

  match @ending {
    :first_entry | :second_entry | :third_entry | :entries => not paths.is_empty()
    :locks => @removes and phase is :stranded | :unknown
    :stubs | :recordings => false
  }
}

test "housekeeping works again once a damaged key is set aside, and that key stays refused" {
  with_once(() => {
    for key in ["a", "b"] { _ = run_command("run {key} send") }
    write_file(entry_path("a", 2), "junk")
    expect run_command("retire --damaged") == setting_aside(["a"])
    expect run_command("list").exit_code == 0 and listed() == ["b | completed | 1 | send"]
    expect run_command("retire --forget a") == set_aside_refusal("a")
    expect run_command("retire --damaged") == done
    expect run_command("retire --forget --older-than 0s") == CommandResult { stdout: "b\n" }
    expect run_command("run a send") == set_aside_refusal("a") and times_sent() == 2
  })
}

test "a status that was changed isn't replayed, even with the checksums stripped" {
  with_once(() => {
    _ = run_command("run s send")
    for path in [entry_path("s", 1), entry_path("s", 2)] {
      saved = read_file(path) else panic("the entry was saved")
      (rest, _) = saved.cut_text(`,"checksum"`)
      write_file(path, rest.replace(`"exit_status":3`, `"exit_status":0`) + "}\n")
    }

    expect run_command("run s send") == damage_at(entry_path("s", 1))
    expect run_command("retire --damaged") == setting_aside(["s"])
    expect run_command("run s send") == set_aside_refusal("s") and times_sent() == 1
  })
}

test "--damaged goes with no key, age or --forget" {
  with_once(() => {
    expect run_command("retire --damaged") == done
    interrupt("a")
    write_file(entry_path("a", 1), "junk")
    expect run_command("retire --damaged {each("a", "--older-than 0s", "--forget")}").exit_code == 2
    expect run_command("show a") == damage_at(entry_path("a", 1))
  })
}

test "a key that's in use or can't be read is left, and the others are set aside in order" {
  with_once(() => {
    for key in ["a", "b", "c", "denied"] { _ = run_command("run {key} send") }
    runner = start_command("run -n busy send")
    wait(100ms)
    runner.signal(:stop)
    for key in ["a", "b", "c", "busy"] { write_file(entry_path(key, 1), "junk") }
    main_host().edit_disk(disk => disk.denied.push(entry_path("denied", 2)))
    result = run_command("retire --damaged")
    expect result.exit_code == 125 and result.stdout == setting_aside(["a", "b", "c"]).stdout

    main_host().edit_disk(disk => disk.denied.clear())
    expect run_command("run denied send") == sent
    expect run_command("show busy") == damage_at(entry_path("busy", 1))
  })
}

test "a daemon only keeps a damaged key in use if its attempt had no outcome" {
  with_once(() => {
    _ = run_command("run a send")
    leave_survivor()
    write_file(entry_path("a", 2), "junk")
    expect run_command("retire --damaged") == setting_aside(["a"])

    for key in ["b", "c"] {
      interrupt(key)
      leave_survivor()
      if key == "b" {
        write_file(entry_path(key, 2), "junk")
      } else {
        for ending in [FileEnding.locks, :recordings] {
          _ = Accident { ending, removes: true }.befall(key, :stranded)
        }
      }

      expect run_command("retire --damaged") == done
      end_survivor()
      expect run_command("retire --damaged") == setting_aside([key])
    }
  })
}

test "a key that's set aside stays refused when its files are mended or removed" {
  with_once(() => {
    interrupt("a")
    start = read_file(entry_path("a", 1)) else panic("the start was saved")
    write_file(entry_path("a", 1), "junk")
    expect run_command("retire --damaged") == setting_aside(["a"])
    write_file(entry_path("a", 1), start)
    expect run_command("run --check absent a send") == set_aside_refusal("a")
    for path in files_of("a").keys() { remove_file(path) }
    for line in lines_naming_a { expect run_command(line) == set_aside_refusal("a") }
    expect times_sent() == 1
  })
}

test "among operators and callers at once, a damaged key is set aside once, and no other is" {
  set_time_limit(120s)
  with_once(() => {
    _ = run_command("run a send")
    write_file(entry_path("a", 2), "junk")
    sim.set_max_delay(10ms)  // A caller that stalls for a second has the key in use.
    lines = ["retire --damaged", "retire --damaged", "run a send", "run b send"]
    results = simulate(only: [], () => tasks.map(lines, line => run_command(line)))
    expect results[0].exit_code == 0 and results[1].exit_code == 0
    expect results[0].stdout + results[1].stdout == setting_aside(["a"]).stdout
    expect [set_aside_refusal("a"), damage_at(entry_path("a", 2))].has(results[2])
    expect results[3] == sent and listed() == ["b | completed | 1 | send"] and times_sent() == 2
  })
}

test "whatever fails, a key that's set aside never runs again, and a sound one isn't set aside" {
  set_time_limit(120s)
  with_once(() => {
    _ = run_command("run a send")
    interrupt("b")
    power_loss()  // What was never synced goes now, so that the files can be compared later.
    write_file(entry_path("a", 2), "junk")
    files = files_of("a")
    first = simulate(() => run_command("retire --damaged"))
    before = run_command("run --check absent a send")
    expect before == set_aside_refusal("a")
      or first.stdout.is_empty() and before == damage_at(entry_path("a", 2))
    power_loss()
    expect run_command("run --check absent a send") == before
    expect run_command("retire --damaged").exit_code == 0
    expect run_command("run --check absent a send") == set_aside_refusal("a")
    expect listed() == ["b | unknown | 1 | send"] and files_of("a") == files and times_sent() == 2
  })
}

fn expect_housekeeping_recovers(steps: [Step], accident: Accident) {
  with_once(() => {
    var model = Model {}
    for step in steps { model.step(step) }

    // What was never synced goes now, so that the files can be compared after another.
    power_loss()
    is_damaged = accident.befall("a", model.phase)
    files = files_of("a")
    if model.phase is :stranded {
      expect run_command("retire --damaged") == done
      end_survivor()
    }

    expect run_command("retire --damaged") == if is_damaged { setting_aside(["a"]) } else { done }
    expect files_of("a") == files
    power_loss()
    expect run_command("list").exit_code == 0
    expect listed().is_empty() == (is_damaged or model.phase is :unused)
    expect run_command("retire --forget --older-than 0s").exit_code == 0
    if is_damaged {
      call_count = Exec.calls.size
      for line in lines_naming_a { expect run_command(line) == set_aside_refusal("a") }
      expect files_of("a") == files and Exec.calls.size == call_count
    }
  })
}

test "after any history and accident, housekeeping recovers, and only damage is set aside" (
  steps: Steps,
  accident: Accident,
) {
  set_time_limit(120s)
  expect_housekeeping_recovers(steps, accident)
}

test "an attempt with no outcome is set aside after any damage, but not while it's stranded" {
  accident = Accident { ending: each(FileEnding.all), removes: each(false, true) }
  expect_housekeeping_recovers([:call_and_kill(each(false, true))], accident)
}
