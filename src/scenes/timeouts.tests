// The limit that --timeout puts on a command or a check.
import exec { Script }
import server/scenarios { CommandResult, power_loss, run_command, start_command, wait }
import ../main { interrupt, listed, sent, shown, timed_out_note, times_sent, unknown, with_once }

with scenarios

test "a command is stopped at its time limit, and its runner doesn't check it" {
  with_once(() => {
    expect run_command("run --timeout 500ms --check absent a send") == CommandResult {
      exit_code: 122,
      stdout: "sending\n",
      stderr: "low stock\n" + timed_out_note,
    }

    expect Exec.signals == [:term] and Exec.calls == [["send"]]
    expect run_command("run a send") == unknown
    expect run_command("run --timeout 2s --check absent a send") == sent
    expect shown("a").has("timed out")
  })
}

test "what's printed after the limit is kept, but a success then doesn't count" {
  with_once(() => {
    Exec.register_once("send", Script {
      steps: [:sleep(3s), :stdout("late\n")],
      ignores_signals: true,
    })

    expect run_command("run --timeout 1s a send")
      == CommandResult { exit_code: 122, stdout: "late\n", stderr: timed_out_note }
    expect run_command("show --output a").stdout == "late\n"
    expect run_command("run a send") == unknown
  })
}

test "a command that ignores SIGTERM is killed 5 seconds later" {
  with_once(() => {
    Exec.register_once("send", Script { steps: [:sleep(1h)], ignores_signals: true })
    runner = start_command("run -n --timeout 1s a send")
    wait(5900ms)
    expect Exec.signals == [:term] and listed() == ["a | running | 1 | send"]
    expect runner.wait_for_exit(200ms) == 122 and Exec.signals == [:term, :kill]
    expect shown("a") == ["started", "timed out"]
  })
}

test "a duplicate's time limit doesn't cut short the attempt that it follows" {
  with_once(() => {
    _ = start_command("run -n a send")
    wait(100ms)
    expect run_command("run --timeout 1ms a send") == sent and Exec.signals == []
  })
}

test "a time limit has to be above zero" {
  limit = each("0s", "-1s", "soon")
  with_once(() => {
    expect run_command("run --timeout={limit} a send").exit_code == 2
    expect run_command("check --timeout={limit} a absent").exit_code == 2
    expect Exec.calls == []
  })
}

test "whatever fails, a command that outlasts its limit never completes" {
  set_time_limit(120s)
  with_once(() => {
    Exec.register("post", Script { steps: [:sleep(3s), :stdout("late\n")], ignores_signals: true })
    _ = simulate(() => run_command("run -n --timeout 1s a post"))
    wait(10s)
    power_loss()
    if not Exec.calls.is_empty() { expect run_command("run a post") == unknown }
  })
}

test "a check that outlasts its limit is stopped, and gives no verdict" {
  line = each("check --timeout 1s a slow", "run -n --timeout 1s --check slow a send")
  with_once(() => {
    interrupt("a")
    caller = start_command(line)
    expect caller.wait_for_exit(1500ms) == 122 and caller.stdout() == ""
    wait(2m)
    expect run_command("run a send") == unknown and times_sent() == 1
  })
}

test "a check and the attempt that follows it each get the whole time limit" {
  with_once(() => {
    interrupt("a")
    expect start_command("run -n --timeout 60500ms --check slow a send").wait_for_exit(2m) == 3
  })
}
