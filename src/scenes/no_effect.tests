// Exit statuses that --no-effect-on lists, and what keeps one from freeing a request.
import exec { Orphan, Script }
import tasks
import server/scenarios {
  CommandResult, power_loss, remove_file, run_command, set_disk_fault, start_command, wait,
  write_file,
}
import ../main {
  doubted, end_survivor, leave_survivor, listed, refusal, sent, shown, timed_out_note, times_sent,
  unknown, unsent, with_once,
}
import ../problem { Problem }

with scenarios

test "a status that means no effect lets the next call run the same request, with no check" {
  list = each("3", "7,2-4", "3 --no-effect-on 7", "7 --no-effect-on 3", "3 --unknown-on 1-255")
  with_once(() => {
    expect run_command("run --no-effect-on {list} --check found a send") == unsent
    power_loss()
    expect listed() == ["a | no-effect | 1 | send"] and Exec.calls == [["send"]]
    expect run_command("run a send more") == refusal(121, Problem.different_arguments.message)
    expect run_command("run a send", input: "x") == refusal(121, Problem.different_input.message)
    expect run_command("run --check found a send") == sent and Exec.calls == [["send"], ["send"]]
  })
}

test "show keeps the status that meant no effect, even once the key is retired" {
  with_once(() => {
    _ = run_command("run --no-effect-on 3 a send")
    expect run_command("show --output a") == CommandResult { ..sent, exit_code: 0 }
    _ = run_command("retire a")
    expect shown("a")
      == ["started", "had no effect, says its runner, since it exited with 3", "retired"]
  })
}

test "a duplicate's --no-effect-on changes no result, and frees no earlier attempt" {
  with_once(() => {
    _ = start_command("run -n --no-effect-on 1-2,4-255 a send")
    wait(200ms)
    for _ in 0..2 { expect run_command("run --no-effect-on 3 a send") == sent }
    expect run_command("run --unknown-on 3 --no-effect-on 7 b send") == doubted
    expect run_command("run --no-effect-on 3 b send") == unknown and times_sent() == 2
  })
}

test "no status means no effect after the time limit" {
  with_once(() => {
    Exec.register_once("send", Script { steps: [:sleep(3s)], ignores_signals: true, code: 7 })
    expect run_command("run --timeout 1s --no-effect-on 1-255 a send")
      == CommandResult { exit_code: 122, stderr: timed_out_note }
    expect run_command("run a send") == unknown
  })
}

test "a status that means no effect only counts once that's saved, even if output was lost" {
  has_room_again = each(false, true)
  with_once(() => {
    Exec.register_once("send", Script { steps: [:sleep(1s), :stdout("lost"), :sleep(1s)], code: 7 })
    runner = start_command("run -n --no-effect-on 7 a send")
    wait(500ms)
    set_disk_fault(:full)
    wait(1s)
    if has_room_again { set_disk_fault(:ok) }
    expect runner.wait_for_exit(1m) == if has_room_again { 7 } else { 122 }
    expect runner.stderr().contains("exited with 7, and its output wasn't recorded")
    set_disk_fault(:ok)
    expect run_command("run a send") == if has_room_again { sent } else { unknown }
  })
}

test "a status doesn't mean no effect if the command left a process, which may still send" {
  with_once(() => {
    runner = start_command("run -n --no-effect-on 3 a send")
    wait(200ms)
    leave_survivor()
    expect runner.wait_for_exit(1m) == 122 and runner.stdout() == sent.stdout
    expect runner.stderr().ends_with("exited with 3, but it left process 77 running\n")
    expect start_command("run -n --no-effect-on 3 a send").wait_for_exit(1m) == 122
    expect listed() == ["a | stranded | 1 | send"]
    end_survivor()
    expect run_command("run --no-effect-on 3 a send") == unknown and times_sent() == 1
    expect shown("a") == ["started", "exited with 3"]
  })
}

test "a process that's only finishing is waited for, while the runner keeps the attempt" {
  with_once(() => {
    runner = start_command("run -n --no-effect-on 3 a send")
    wait(200ms)
    leave_survivor()
    wait(900ms)
    expect runner.stdout() == sent.stdout and listed() == ["a | running | 1 | send"]
    end_survivor()
    expect runner.wait_for_exit(50ms) == 3 and listed() == ["a | no-effect | 1 | send"]
  })
}

test "a runner that's paused as its command exits only frees the request if nothing was left" {
  has_helper = each(false, true)
  with_once(() => {
    runner = start_command("run -n --no-effect-on 3 a send")
    wait(900ms)
    runner.signal(:stop)
    wait(1s)
    if has_helper { Exec.orphans.push(Orphan { pid: 77 }) }
    runner.signal(:cont)
    expect runner.wait_for_exit(1m) == if has_helper { 122 } else { 3 }
    expect listed() == ["a | {if has_helper { "unknown" } else { "no-effect" }} | 1 | send"]
  })
}

test "a slow search only frees the request if its helper had ended before the search began" {
  is_running = each(false, true)
  with_once(() => {
    runner = start_command("run -n --no-effect-on 3 a send")
    wait(900ms)
    Exec.orphans.push(Orphan { pid: 77, is_running })
    set_disk_fault(:stalled("/proc/self/stat"))
    wait(2s)
    expect runner.exit_code() is none
    Exec.orphans[0].is_running = false
    set_disk_fault(:ok)
    expect runner.wait_for_exit(1m) == if is_running { 122 } else { 3 }
  })
}

test "no status means no effect where /proc is only an empty folder" {
  with_once(() => {
    remove_file("/proc/self/stat")
    result = run_command("run --no-effect-on 3 a send")
    expect result.exit_code == 122 and result.stderr.contains("the search for its processes failed")
    write_file("/proc/self/stat", "1 (once) R")
    expect run_command("run a send") == unknown
  })
}

test "a follower that has printed part of an attempt with no effect is told to call again" {
  with_once(() => {
    _ = start_command("run -n --no-effect-on 3 a send")
    wait(200ms)
    followed = run_command("run --check absent a send")
    expect followed.exit_code == 122 and followed.stderr.contains(Problem.had_no_effect.message)
    expect listed() == ["a | no-effect | 1 | send"] and Exec.calls == [["send"]]
  })
}

test "followers that have printed none of it share the next attempt, on their own terms" {
  set_time_limit(120s)
  with_once(() => {
    Exec.register_once("send", Script { steps: [:sleep(1s)], code: 7 })
    runner = start_command("run -n --no-effect-on 3,7 a send")
    wait(200ms)
    results = simulate(only: [], () => tasks.map_index(3, _ => run_command("run a send")))
    expect results == [sent, sent, sent] and times_sent() == 2 and runner.wait_for_exit(1m) == 7
  })
}

test "among callers at once, each attempt with no effect is one caller's, and none is repeated" {
  set_time_limit(120s)
  with_once(() => {
    Exec.register("post", Script { steps: [:sleep(100ms)], code: 7 })
    results = simulate(only: [], () => {
      tasks.map_index(3, _ => run_command("run --no-effect-on 7 a post"))
    })

    for result in results {
      expect result == refusal(7, "the attempt had no effect: the command exited with 7")
    }

    expect listed() == ["a | no-effect | 3 | post"] and Exec.calls.size == 3
  })
}

test "whatever fails, a status that means no effect never completes, and that finding lasts" {
  set_time_limit(120s)
  with_once(() => {
    result = simulate(() => run_command("run -n --no-effect-on 1,3 a send"))
    wait(10s)
    power_loss()
    expect times_sent() <= 1
    expect listed() is [] | ["a | no-effect | 1 | send"] | ["a | unknown | 1 | send"]
    if result.exit_code is 1 | 3 { expect listed() == ["a | no-effect | 1 | send"] }
  })
}
