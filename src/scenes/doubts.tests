// Exit statuses that --unknown-on lists.
import exec { Script }
import server/scenarios { power_loss, run_command, set_disk_fault, start_command, wait }
import ../main {
  doubted, interrupt, is_completed, listed, sent, shown, times_sent, unknown, with_once,
}
import ../problem { Problem }

with scenarios

test "a listed status leaves the request unknown, and its runner doesn't check it" {
  list = each("3", "7,2-4", "1-255", "3 --unknown-on 7")
  with_once(() => {
    expect run_command("run --unknown-on {list} --check absent a send") == doubted
    expect listed("--unknown") == ["a | unknown | 1 | send"]
    expect run_command("run a send") == unknown and Exec.calls == [["send"]]
    expect run_command("run --check absent a send") == sent and times_sent() == 2
  })
}

test "any other status completes the request, whatever a duplicate lists" {
  with_once(() => {
    runner = start_command("run -n --unknown-on 1-2,4-255 a send")
    wait(200ms)
    for _ in 0..2 { expect run_command("run --unknown-on 3 a send") == sent }
    expect runner.wait_for_exit(1m) == 3 and times_sent() == 1
  })
}

test "a follower takes a doubtful exit for an interruption" {
  with_once(() => {
    _ = start_command("run -n --unknown-on 3 a send")
    wait(200ms)
    followed = run_command("run --check absent a send")
    expect followed.exit_code == 122 and followed.stderr.contains(Problem.interrupted.message)
    expect Exec.calls == [["send"]]
  })
}

test "a list of statuses that isn't one is a mistake in the command line" {
  option = each("--unknown-on", "--no-effect-on")
  with_once(() => {
    refused = run_command("run -n {option} {each("0,7", "9-3", "''")} d send")
    expect refused.exit_code == 2 and refused.stdout == ""
    expect refused.stderr.contains(option) and listed() == []
  })
}

test "show keeps each attempt's doubtful exit, even once the key is retired" {
  with_once(() => {
    _ = run_command("run --unknown-on 3 a send")
    power_loss()
    expect shown("a") == ["started", "exited with 3"]
    _ = run_command("settle a no-effect")
    interrupt("a", "--unknown-on 3")
    _ = run_command("settle a no-effect --attempt 2")
    Exec.register_once("send", Script { code: 28 })
    _ = run_command("run --unknown-on 28 a send")
    _ = run_command("settle a happened --attempt 3")
    _ = run_command("retire a")
    expect shown("a") == [
      "started",
      "exited with 3",
      "had no effect, says an operator",
      "started",
      "had no effect, says an operator",
      "started",
      "exited with 28",
      "happened, with exit status 0, says an operator",
      "retired",
    ]
  })
}

test "a doubtful exit is reported even if the disk has filled" {
  with_once(() => {
    runner = start_command("run -n --unknown-on 3 a send")
    wait(500ms)
    set_disk_fault(:full)
    expect runner.wait_for_exit(1m) == 122
    expect runner.stderr().contains("exited with 3, and its output wasn't recorded")
    set_disk_fault(:ok)
    expect run_command("run a send") == unknown
  })
}

test "whatever fails, a listed status is never a result, and the command isn't repeated" {
  set_time_limit(120s)
  with_once(() => {
    result = simulate(() => run_command("run -n --unknown-on 1,3 a send"))
    wait(10s)
    power_loss()
    expect not is_completed(result)
    if times_sent() > 0 {
      expect run_command("run a send") == unknown and times_sent() == 1
    }
  })
}
