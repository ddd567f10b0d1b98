// Duplicates get the first result, and a request that differs is refused.
import tasks
import server/scenarios { power_loss, run_command, set_disk_fault, start_command, wait }
import ../main { interrupt, is_completed, refusal, sent, times_sent, unknown, with_once }

with scenarios

test "a duplicate gets the original result, and another key runs again" {
  with_once(() => {
    expect run_command("run a send pens", input: "3") == sent
    expect run_command("run a -- send pens", input: "3") == sent
    expect Exec.calls == [["send", "pens"]]
    expect run_command("run b send pens", input: "3") == sent
    expect times_sent() == 2
  })
}

test "different arguments or input are refused" {
  with_once(() => {
    _ = run_command("run a send red pens", input: "3")
    for words in ["send", "send 'red pens'", "send red pens ''", "post red pens"] {
      expect run_command("run a {words}", input: "3")
        == refusal(121, "refused: the key was used with different arguments")
    }

    for other in ["", "4", "3\n"] {
      expect run_command("run a send red pens", input: other)
        == refusal(121, "refused: the key was used with different input")
    }

    expect Exec.calls.size == 1
  })
}

test "a duplicate follows the output live" {
  with_once(() => {
    _ = start_command("run -n a send")
    wait(200ms)
    follower = start_command("run -n a send")
    wait(200ms)
    expect follower.stdout() == "sending\n" and follower.exit_code() is none
    expect follower.wait_for_exit(2s) == 3 and follower.stdout() == sent.stdout
    expect times_sent() == 1
  })
}

test "callers that arrive together share one run" {
  with_once(() => {
    results = simulate(only: [], () => tasks.map_index(3, _ => run_command("run a send")))
    expect results == [sent, sent, sent] and times_sent() == 1
  })
}

test "a terminal isn't waited on, and counts as no input" {
  with_once(() => {
    expect start_command("run a send", has_terminal: true).wait_for_exit(1m) == 3
    expect run_command("run a send") == sent and times_sent() == 1
  })
}

test "a mistake in the command line doesn't use up the key" {
  with_once(() => {
    for line in ["run a", "run a --", "run a ''", "run a -n send", "run '' send"] {
      expect run_command(line).exit_code == 2
    }

    expect run_command("run a send") == sent
  })
}

test "a runner whose reader has gone still completes the request" {
  with_once(() => {
    runner = start_command("run -n a send")
    runner.close_output()
    expect runner.wait_for_exit(1m) == 141
    expect run_command("run a send") == sent and times_sent() == 1
  })
}

test "an interrupted attempt is unknown, and isn't repeated" {
  with_once(() => {
    interrupt("a")
    expect run_command("run a send") == unknown
    expect times_sent() == 1
  })
}

test "a disk that fills lets the command finish, and leaves its outcome unknown" {
  with_once(() => {
    runner = start_command("run -n a send")
    wait(500ms)
    set_disk_fault(:full)
    expect runner.wait_for_exit(1m) == 122
    expect runner.stderr().contains("it exited with 3, but its output wasn't recorded")
    set_disk_fault(:ok)
    expect run_command("run a send") == unknown and Exec.signals == []
  })
}

test "whatever fails, a request is sent at most once, and a result that was given lasts" {
  set_time_limit(120s)
  with_once(() => {
    results = simulate(() => tasks.map_index(2, _ => run_command("run a send", input: "3")))
    wait(10s)
    power_loss()
    retry = run_command("run a send", input: "3")
    expect times_sent() <= 1
    expect is_completed(retry) or retry == unknown
    for result in results {
      if is_completed(result) { expect retry == result }
    }
  })
}
