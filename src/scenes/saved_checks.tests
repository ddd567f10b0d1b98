// The check that an attempt is saved with, and `check --all`.
import tasks
import server/scenarios { CommandResult, power_loss, run_command, start_command, wait, write_file }
import ../main {
  damage_at, done, entry_path, folder_of, interrupt, leave_survivor, listed, refusal, settled_note,
  shown, times_sent, unknown, with_once,
}
import ../problem { Problem }

with scenarios

test "an attempt keeps the check of the call that started it, and no other" {
  with_once(() => {
    runner = start_command("run -n --unknown-on 3 --check found a send")
    wait(200ms)
    _ = run_command("run --check broken a send")
    _ = runner.wait_for_exit(1m)
    _ = run_command("settle a no-effect")
    interrupt("a")
    expect shown("a") == [
      "started",
      "check   found",
      "folder  /here",
      "exited with 3",
      "had no effect, says an operator",
      "started",
    ]
  })
}

test "check with no line runs the saved one, which run never does" {
  with_once(() => {
    interrupt("a", "--check found")
    expect run_command("run a send") == unknown and Exec.calls == [["send"]]
    expect run_command("check a broken") == refusal(122, Problem.no_verdict.message)
    expect run_command("check a") == CommandResult { stdout: "happened\n" }
    expect run_command("run a send")
      == CommandResult { stdout: "receipt 7\n", stderr: settled_note }
    expect run_command("check a") == refusal(121, Problem.not_unknown.message) and times_sent() == 1
  })
}

test "a saved check isn't used for a later attempt" {
  with_once(() => {
    interrupt("a", "--check absent")
    expect run_command("check a") == CommandResult { stdout: "no-effect\n" }
    interrupt("a")
    expect run_command("check a") == refusal(121, Problem.no_saved_check.message)
    expect listed() == ["a | unknown | 2 | send"] and Exec.calls.size == 3
  })
}

test "a slow saved check's verdict isn't applied to a later attempt" {
  with_once(() => {
    interrupt("a", "--check slow")
    slow = start_command("check a")
    wait(1s)
    interrupt("a", "--check absent")
    expect slow.wait_for_exit(2m) == 121 and listed() == ["a | unknown | 2 | send"]
  })
}

// As the release before saved checks wrote it, for `run -n --check found a sh -c 'kill -9 $$'`.
const earlier_start =
  `{"at":"2027-01-07T07:01:07.519541Z","event":{"started":{"request":{"key":"a",`
    + `"command":["sh","-c","kill -9 $$"],`
    + `"input_digest":"e3b0c44298fc1c149afbf4c8996fb92427ae41e4649b934ca495991b7852b855"},`
    + `"id":"a448581ddc95dd99d5c5d7fbfbb00c31"}},`
    + `"checksum":"7b29586fd37e6c77969a843aa0022306003a889214ce8f64713df513193c962f"}`

test "an earlier release's attempt still opens, and has no saved check" {
  with_once(() => {
    write_file(entry_path("a", 1), earlier_start)
    write_file("{folder_of("a")}/a448581ddc95dd99d5c5d7fbfbb00c31.lock", "")
    expect run_command("check a") == refusal(121, Problem.no_saved_check.message)
    expect run_command("check a found") == CommandResult { stdout: "happened\n" }
    expect shown("a") == ["started", "happened, with exit status 0, says the check: found"]
  })
}

const some_unknown = refusal(122, Problem.some_unknown.message)

test "check --all reports on each unknown or stranded request, in the order of the list" {
  with_once(() => {
    expect run_command("check --all") == done
    _ = run_command("run --check absent completed send")
    interrupt("'z\t'", "--check found")
    interrupt("y", "--check broken")
    interrupt("x")
    interrupt("w", "--check absent")
    interrupt("v", "--check absent")
    leave_survivor()
    runner = start_command("run -n --check absent busy send")
    wait(100ms)
    runner.signal(:stop)
    checker = start_command("check --all")
    expect checker.wait_for_exit(1s) == 122 and checker.stderr() == some_unknown.stderr
    expect checker.stdout()
      == "$'z\\011'\thappened\ny\tno-verdict\nx\tno-check\nw\tno-effect\nv\tstranded\n"
    expect Exec.calls.count(words => words[0] == "/bin/sh") == 3
    expect listed("--unknown")
      == ["y | unknown | 1 | send", "x | unknown | 1 | send", "v | stranded | 1 | send"]
  })
}

test "check takes either a key or --all" {
  with_once(() => {
    interrupt("a", "--check absent")
    expect run_command("check {each("", "--all a", "a absent --all", "--timeout 1s")}").exit_code
      == 2
    expect run_command("check --all") == CommandResult { stdout: "a\tno-effect\n" }
  })
}

test "check --all gives each check the time limit to itself" {
  with_once(() => {
    interrupt("a", "--check slow")
    interrupt("b", "--check absent")
    checker = start_command("check --all --timeout 1s")
    expect checker.wait_for_exit(1500ms) == 122
    expect checker.stdout() == "a\tno-verdict\nb\tno-effect\n"
  })
}

test "check --all passes over what others settle meanwhile, whatever follows that" {
  options = each("", "--timeout 50s")  // With the limit, the first check gives no verdict.
  with_once(() => {
    interrupt("checking", "--check slow")
    for key in ["settled", "again", "forgotten", "left"] { interrupt(key, "--check found") }
    checker = start_command("check --all {options}")
    wait(1s)
    for key in ["checking", "settled", "again", "forgotten"] {
      expect run_command("settle {key} no-effect") == done
    }

    interrupt("again", "--check found")
    _ = run_command("retire --forget forgotten")
    expect checker.wait_for_exit(2m) == 0 and checker.stdout() == "left\thappened\n"
    expect listed("--unknown") == ["again | unknown | 2 | send"]
  })
}

test "check --all does the others after a damaged key, and fails" {
  is_damaged_first = each(false, true)
  with_once(() => {
    interrupt("a", "--check slow")
    interrupt("b", "--check absent")
    interrupt("c")
    if is_damaged_first { write_file(entry_path("b", 1), "junk") }
    checker = start_command("check --all")
    wait(1s)
    write_file(entry_path("b", 1), "junk")
    expect checker.wait_for_exit(2m) == 125 and checker.stdout() == "a\tno-effect\nc\tno-check\n"
    expect checker.stderr() == damage_at(entry_path("b", 1)).stderr
  })
}

test "among checkers at once, each request is settled and reported once" {
  set_time_limit(120s)
  with_once(() => {
    interrupt("a", "--check found")
    interrupt("b", "--check absent")
    results = simulate(only: [], () => tasks.map_index(3, _ => run_command("check --all")))
    expect results.all(result => result.exit_code == 0) and times_sent() == 2
    expect results.map(result => result.stdout).join("").lines().sorted()
      == ["a\thappened", "b\tno-effect"]
  })
}

test "whatever fails, check --all sends nothing, and a verdict that it printed lasts" {
  set_time_limit(120s)
  with_once(() => {
    interrupt("a", "--check found")
    result = simulate(() => run_command("check --all"))
    power_loss()
    if result.exit_code == 0 or result.stdout == "a\thappened\n" {
      expect listed() == ["a | happened | 1 | send"]
    }

    expect run_command("check --all").exit_code == 0
    expect listed() == ["a | happened | 1 | send"] and times_sent() == 1
  })
}
