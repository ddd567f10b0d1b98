// Retiring and forgetting keys.
import tasks
import server/scenarios {
  CommandResult, count_files_containing, move_clock, power_loss, run_command, start_command, wait,
}
import ../main { done, interrupt, listed, refusal, sent, times_sent, with_once }
import ../problem { Problem }

with scenarios

test "a retired key loses its output and is refused, until it's forgotten" {
  with_once(() => {
    _ = run_command("run a send")
    expect count_files_containing("receipt 7") == 1
    expect run_command("retire a") == CommandResult { stdout: "a\n" }
    expect count_files_containing("receipt 7") == 0
    expect run_command("retire a") == done
    expect run_command("run a send") == refusal(121, Problem.retired.message)
    expect times_sent() == 1

    expect run_command("retire --forget a") == CommandResult { stdout: "a\n" }
    expect listed() == []
    expect run_command("run a send more") == sent
  })
}

test "a running or unknown request is never retired" {
  options = each("", "--forget")
  with_once(() => {
    interrupt("lost")
    runner = start_command("run -n busy send")
    wait(100ms)
    runner.signal(:stop)
    expect run_command("retire {options} --older-than 0s") == done
    expect run_command("retire {options} lost") == refusal(121, Problem.unsettled.message)
    expect run_command("retire {options} busy") == refusal(121, Problem.in_use.message)
    expect run_command("retire {options} other") == refusal(121, Problem.no_such_key.message)
    expect listed() == ["lost | unknown | 1 | send", "busy | running | 1 | send"]
  })
}

test "a key's age counts from its outcome" {
  with_once(() => {
    _ = run_command("run old send")
    interrupt("late")
    move_clock(48h)
    _ = run_command("settle late happened")
    expect run_command("retire").exit_code == 2
    expect run_command("retire old --older-than 1h").exit_code == 2
    expect run_command("retire --older-than 49h") == done
    expect run_command("retire --older-than 24h") == CommandResult { stdout: "old\n" }
    expect run_command("retire --older-than 24h --forget") == CommandResult { stdout: "old\n" }

    move_clock(0s - 100h)  // An outcome that seems to be in the future isn't old.
    expect run_command("retire --older-than 0s") == done
    expect listed() == ["late | happened | 1 | send"]
  })
}

test "callers that arrive while a key is being forgotten run it at most once more" {
  with_once(() => {
    _ = run_command("run a send")
    lines = ["retire --forget a", "run a send", "run a send"]
    results = simulate(only: [], () => tasks.map(lines, line => run_command(line)))
    expect results[1..] == [sent, sent]
    expect times_sent() <= if results[0].exit_code == 0 { 2 } else { 1 }
  })
}

test "whatever fails, a retirement leaves the result or a refusal, and can be finished" {
  set_time_limit(120s)
  with_once(() => {
    _ = run_command("run a send")
    _ = simulate(() => run_command("retire a"))
    expect [sent, refusal(121, Problem.retired.message)].has(run_command("run a send"))
    expect run_command("retire a").exit_code == 0
    power_loss()
    expect listed() == ["a | retired | 1 | send"] and times_sent() == 1
  })
}

test "whatever fails, forgetting leaves no part of a history" {
  set_time_limit(120s)
  with_once(() => {
    _ = run_command("run a send")
    _ = simulate(() => run_command("retire --forget a"))
    expect listed() is [] | ["a | completed | 1 | send"] | ["a | retired | 1 | send"]
    expect run_command("retire --forget --older-than 0s").exit_code == 0
    expect run_command("run a send more") == sent
  })
}
