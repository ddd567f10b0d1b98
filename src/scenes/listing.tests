// What `list` and `show` print.
import server/scenarios { CommandResult, run_command, start_command, wait }
import ../main { interrupt, listed, refusal, shown, with_once }
import ../problem { Problem }

with scenarios

test "list gives each request's state, oldest first" {
  with_once(() => {
    expect run_command("list") == CommandResult {}
    _ = run_command("run 'tab\tbed' send 'red pens'")
    interrupt("lost")
    interrupt("lost", "--check absent")
    _ = start_command("run -n busy send")
    wait(200ms)
    expect listed() == [
      "$'tab\\011bed' | completed | 1 | send 'red pens'",
      "lost | unknown | 2 | send",
      "busy | running | 1 | send",
    ]
    expect listed("--unknown") == ["lost | unknown | 2 | send"]
  })
}

test "list tells apart keys that differ in a character that can't be printed" {
  with_once(() => {
    for key in ["'a\r'", "'a\t'"] { interrupt(key) }
    expect Set.of(listed("--unknown")).size == 2
  })
}

test "show gives the evidence, and the output that an interrupted attempt left" {
  with_once(() => {
    expect run_command("show a") == refusal(121, Problem.no_such_key.message)
    interrupt("a")
    expect run_command("show --output a")
      == CommandResult { stdout: "sending\n", stderr: "low stock\n" }

    _ = run_command("run --check absent a send")
    lines =
      run_command("show a").stdout.lines().map(line => "{line.cut_text("  ").1?.trim() else ""}")
    expect lines[..4] == ["a", "completed", "2", "send"]
    expect shown("a") == [
      "started",
      "had no effect, says the check: absent",
      "started",
      "check   absent",
      "folder  /here",
      "completed with exit status 3",
    ]
  })
}
