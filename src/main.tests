// These tests run the real main on a simulated machine, where `send` is the command with an effect.
import exec { Script }
import tasks
import server/scenarios { CommandResult, run_command, start_command, wait }

with scenarios

const sent = CommandResult { exit_code: 3, stdout: "sending\nreceipt 7\n", stderr: "low stock\n" }

fn with_once(scene: fn()) {
  scenarios.run(main, autostart: false, settings: ["ONCE_DIR=keys"], () => {
    Exec.register("send", Script {
      steps: [:stdout("sending\n"), :stderr("low stock\n"), :sleep(1s), :stdout("receipt 7\n")],
      code: 3,
    })

    scene()
  })
}

fn times_sent() -> Int { Exec.calls.count(words => words[0] == "send") }

fn refusal(exit_code: Int, message: Str) -> CommandResult {
  CommandResult { exit_code, stderr: "once: {message}\n" }
}

const unknown = refusal(122, Problem.unknown.message)

// Leaves the key with an attempt whose runner was killed halfway.
fn interrupt(key: Str) {
  runner = start_command("run -n {key} send")
  wait(500ms)
  runner.signal(:kill)
  wait(10s)
}

test "a duplicate gets the original result, and another key runs again" {
  with_once(() => {
    expect run_command("run a send pens", input: "3") == sent
    expect run_command("run a -- send pens", input: "3") == sent
    expect Exec.calls == [["send", "pens"]]
    expect run_command("run b send pens", input: "3") == sent
    expect times_sent() == 2
  })
}

test "different arguments or input are refused" {
  with_once(() => {
    _ = run_command("run a send red pens", input: "3")
    for words in ["send", "send 'red pens'", "send red pens ''", "post red pens"] {
      expect run_command("run a {words}", input: "3")
        == refusal(121, "refused: the key was used with different arguments")
    }

    for other in ["", "4", "3\n"] {
      expect run_command("run a send red pens", input: other)
        == refusal(121, "refused: the key was used with different input")
    }

    expect Exec.calls.size == 1
  })
}

test "a duplicate follows the output live" {
  with_once(() => {
    _ = start_command("run -n a send")
    wait(200ms)
    follower = start_command("run -n a send")
    wait(200ms)
    expect follower.stdout() == "sending\n" and follower.exit_code() is none
    expect follower.wait_for_exit(2s) == 3 and follower.stdout() == sent.stdout
    expect times_sent() == 1
  })
}

test "callers that arrive together share one run" {
  with_once(() => {
    results = simulate(only: [], () => tasks.map_index(3, _ => run_command("run a send")))
    expect results == [sent, sent, sent] and times_sent() == 1
  })
}

test "an interrupted attempt is unknown, and isn't repeated" {
  with_once(() => {
    interrupt("a")
    expect run_command("run a send") == unknown
    expect times_sent() == 1
  })
}

test "a runner whose reader has gone still completes the request" {
  with_once(() => {
    runner = start_command("run -n a send")
    runner.close_output()
    expect runner.wait_for_exit(1m) == 141
    expect run_command("run a send") == sent and times_sent() == 1
  })
}

test "a command that couldn't start had no effect, so it may be tried again" {
  with_once(() => {
    Exec.register_once("send", Script { runnable: false })
    expect run_command("run a send") == refusal(126, "can't run the command: it isn't a program")
    expect run_command("run a send") == sent
  })
}

test "a mistake in the command line doesn't use up the key" {
  with_once(() => {
    for line in ["run a", "run a --", "run a ''", "run a -n send", "run '' send"] {
      expect run_command(line).exit_code == 2
    }

    expect run_command("run a send") == sent
  })
}
