// Attempts whose runner has gone, while one of their processes is left.
import server/scenarios { remove_file, run_command, start_command, wait, write_file }
import ../main {
  done, end_survivor, entry_path, interrupt, leave_survivor, listed, refusal, sent, times_sent,
  with_once,
}
import ../problem { Problem }

with scenarios

test "an attempt is stranded for as long as one of its processes is, even without the lock" {
  with_once(() => {
    for key in ["b", "a"] { interrupt(key) }
    leave_survivor()
    for line in ["settle a no-effect", "settle a happened", "check a absent"] {
      expect run_command(line) == refusal(121, Problem.still_running.message)
    }

    expect listed(each("", "--unknown")) == ["b | unknown | 1 | send", "a | stranded | 1 | send"]
    expect run_command("show a").stdout.contains("\nprocess  77\n")

    retry = start_command("run -n --check absent a send")
    wait(5s)
    expect retry.exit_code() is none
    end_survivor()
    expect Exec.calls.size == 2
    expect retry.wait_for_exit(2s) == 3 and retry.stdout() == sent.stdout and times_sent() == 3
  })
}

test "a duplicate's 10 seconds count from when it finds the attempt stranded" {
  ends_in_time = each(false, true)
  with_once(() => {
    runner = start_command("run -n a send")
    wait(200ms)
    runner.signal(:stop)
    leave_survivor()
    follower = start_command("run -n --check absent a send")
    wait(1m)
    runner.signal(:kill)
    wait(9900ms)
    expect follower.exit_code() is none
    if ends_in_time { end_survivor() }
    expect follower.wait_for_exit(200ms) == 122 and follower.stdout() == "sending\n"
    expect follower.stderr().contains(if ends_in_time { "interrupted" } else { "stranded" })
    expect Exec.calls.size == 1
  })
}

test "an attempt isn't settled where /proc is only an empty folder" {
  with_once(() => {
    interrupt("a")
    remove_file("/proc/self/stat")
    for line in ["run --check absent a send", "settle a no-effect", "check a absent", "list"] {
      expect run_command(line).exit_code == 125
    }

    expect Exec.calls == [["send"]]
  })
}

test "a doubtful exit with a process left is stranded, and isn't set aside if it's damaged" {
  with_once(() => {
    _ = run_command("run --unknown-on 3 a send")
    leave_survivor()
    expect listed("--unknown") == ["a | stranded | 1 | send"]
    write_file(entry_path("a", 1), "junk")
    expect run_command("retire --damaged") == done
  })
}
