// Settling an unknown request by hand.
import tasks
import server/scenarios { CommandResult, power_loss, run_command, start_command, wait, write_file }
import ../main {
  done, interrupt, listed, refusal, sent, settled_note, times_sent, unknown, with_once,
}
import ../problem { Problem }

with scenarios

test "an operator can say that the effect happened, and what duplicates get" {
  with_once(() => {
    interrupt("a")
    write_file("receipt", "by phone")
    expect run_command("settle a happened --status 4 --output receipt") == done
    expect run_command("run a send")
      == CommandResult { exit_code: 4, stdout: "by phone", stderr: settled_note }
    expect run_command("settle a no-effect") == refusal(121, Problem.not_unknown.message)
    expect times_sent() == 1
  })
}

test "an operator's finding of no effect covers just the attempt that it's about" {
  with_once(() => {
    interrupt("a")
    expect run_command("settle a no-effect --status 1").exit_code == 2
    expect run_command("settle a no-effect") == done
    interrupt("a")
    expect run_command("settle a no-effect") == refusal(121, Problem.which_attempt.message)
    expect run_command("settle a no-effect --attempt 1")
      == refusal(121, Problem.stale_attempt.message)
    expect run_command("settle a no-effect --attempt 2") == done
    expect run_command("run a send") == sent and times_sent() == 3
  })
}

test "only an unknown request can be settled" {
  line = each("settle a no-effect", "settle a happened", "check a absent")
  with_once(() => {
    expect run_command(line) == refusal(121, Problem.no_such_key.message)
    runner = start_command("run -n a send")
    wait(200ms)
    expect run_command(line) == refusal(121, Problem.still_running.message)
    expect runner.wait_for_exit(1m) == 3
    expect run_command(line) == refusal(121, Problem.not_unknown.message)
    expect Exec.calls == [["send"]]
  })
}

test "of two operators who disagree, one is refused" {
  with_once(() => {
    interrupt("a")
    (yes, no) = simulate(only: [], () => {
      tasks.all(() => run_command("settle a happened"), () => run_command("settle a no-effect"))
    })

    (winner, loser) = if yes == done { ("happened", no) } else { ("no-effect", yes) }
    expect loser == refusal(121, Problem.not_unknown.message)
    expect listed() == ["a | {winner} | 1 | send"]
  })
}

test "whatever fails, settling happens completely or not at all" {
  set_time_limit(120s)
  with_once(() => {
    interrupt("a")
    _ = simulate(() => run_command("settle a happened --status 4"))
    before = run_command("run a send")
    expect before == unknown or before == CommandResult { exit_code: 4, stderr: settled_note }
    power_loss()
    expect run_command("run a send") == before and times_sent() == 1
  })
}
