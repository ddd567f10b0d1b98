// Settling an unknown request with a check that the caller gives.
import exec { Script }
import tasks
import server/scenarios { CommandResult, power_loss, run_command, start_command, wait }
import ../main {
  interrupt, is_completed, listed, refusal, sent, settled_note, times_sent, unknown, with_once,
}
import ../problem { Problem }

with scenarios

test "a check that finds the effect settles the request for good" {
  with_once(() => {
    interrupt("a")
    settled = CommandResult { stdout: "receipt 7\n", stderr: settled_note }
    expect run_command("run --check found a send") == settled
    expect run_command("run --check absent a send") == settled
    expect times_sent() == 1
  })
}

test "a check that finds no effect allows one more attempt, among any number of callers" {
  with_once(() => {
    interrupt("a")
    results = simulate(only: [], () => {
      tasks.map_index(3, _ => run_command("run --check absent a send"))
    })

    expect results == [sent, sent, sent] and times_sent() == 2
  })
}

test "a check that fails settles nothing" {
  with_once(() => {
    interrupt("a")
    expect run_command("run --check broken a send") == refusal(122, Problem.no_verdict.message)
    expect run_command("run a send") == unknown and times_sent() == 1
  })
}

test "a slow check's verdict isn't applied to a later attempt" {
  with_once(() => {
    interrupt("a")
    slow = start_command("run -n --check slow a send")
    wait(1s)
    interrupt("a", "--check absent")
    Exec.register("/bin/sh", Script { code: 1 }, ["slow"])  // Its next check will fail.
    expect slow.wait_for_exit(2m) == 122
    expect run_command("run a send") == unknown and times_sent() == 2
  })
}

test "the check isn't run for a request that's new, completed or different" {
  with_once(() => {
    for _ in 0..2 { expect run_command("run --check absent a send") == sent }
    interrupt("b")
    expect run_command("run --check absent b send more").exit_code == 121
    expect Exec.calls == [["send"], ["send"]]
  })
}

test "an operator can run a check without running the command" {
  with_once(() => {
    for key in ["a", "b"] { interrupt(key) }
    expect run_command("check a broken") == refusal(122, Problem.no_verdict.message)
    expect run_command("check a absent") == CommandResult { stdout: "no-effect\n" }
    expect run_command("check b found") == CommandResult { stdout: "happened\n" }
    expect listed() == ["a | no-effect | 1 | send", "b | happened | 1 | send"]
    expect times_sent() == 2
  })
}

test "whatever fails, each repeat follows a check of its own" {
  set_time_limit(120s)
  with_once(() => {
    interrupt("a")
    _ = simulate(() => run_command("run --check absent a send"))
    wait(10s)
    power_loss()
    expect is_completed(run_command("run --check absent a send"))
    for at, words in Exec.calls {
      if at > 0 and words[0] == "send" { expect Exec.calls[at - 1][0] == "/bin/sh" }
    }
  })
}
