// Damaged records are reported, and are never a reason to run or replay.
import server/scenarios { power_loss, read_file, remove_file, run_command, wait, write_file }
import ../main { damage_at, entry_path, interrupt, listed, times_sent, with_once }

with scenarios

test "a damaged request is reported, hides no other and isn't run again" {
  with_once(() => {
    for key in ["a", "b"] { interrupt(key) }
    path = entry_path("b", 1)
    write_file(path, "")
    expect run_command("list").exit_code == 125 and listed() == ["a | unknown | 1 | send"]
    damaged = run_command("run --check absent b send")
    expect damaged.exit_code == 125 and damaged.stderr.contains("{path}\" is damaged")
    expect times_sent() == 2
  })
}

test "an entry that was changed is neither replayed nor a reason to run" {
  (key, number, was, now) = each(
    ("completed", 2, `"exit_status":3`, `"exit_status":0`),
    ("completed", 1, `["send"]`, `["post"]`),
    ("settled", 1, `"line":"found"`, `"line":"absent"`),
    ("settled", 1, `"folder":"/here"`, `"folder":"/there"`),
    ("settled", 2, `"exit_status":4`, `"exit_status":0`),
    ("settled", 2, "YnkgcGhvbmU=", "YnkgcGhvbmE="),  // "by phone", in base64
  )

  with_once(() => {
    _ = run_command("run completed send")
    interrupt("settled", "--check found")
    write_file("receipt", "by phone")
    _ = run_command("settle settled happened --status 4 --output receipt")

    path = entry_path(key, number)
    saved = read_file(path) else panic("the entry was saved")
    expect saved.contains(was)
    write_file(path, saved.replace(was, now))
    expect run_command("run --check absent {key} send") == damage_at(path)
    expect times_sent() == 2
  })
}

test "a finding of no effect can't be copied to another key or attempt" {
  with_once(() => {
    for key in ["a", "b"] { interrupt(key) }
    interrupt("a", "--check absent")
    finding = read_file(entry_path("a", 2)) else panic("the finding was saved")
    for (key, number) in [("b", 2), ("a", 4)] {
      write_file(entry_path(key, number), finding)
      expect run_command("run {key} send") == damage_at(entry_path(key, number))
    }

    expect times_sent() == 3
  })
}

test "a history that has lost its last entries is damaged, whatever they were" {
  lines: List<Text> = each(
    [],
    ["settle a happened"],
    ["run --check absent a send"],
    ["settle a no-effect", "retire a"],
  )

  with_once(() => {
    interrupt("a")
    for line in lines { _ = run_command(line) }
    call_count = Exec.calls.size
    for number in reverse 1..=4 {
      path = entry_path("a", number)
      if read_file(path) is none { continue }
      remove_file(path)
      for line in ["run --check absent a send", "settle a no-effect", "retire --forget a"] {
        expect run_command(line) == damage_at(path)
      }

      expect run_command("list").exit_code == 125
    }

    expect Exec.calls.size == call_count
  })
}

test "whatever fails, losing the start of a command that ran doesn't run it again" {
  set_time_limit(120s)
  with_once(() => {
    _ = simulate(() => run_command("run -n a send"))
    wait(10s)
    power_loss()
    for path in [entry_path("a", 1), entry_path("a", 2)] {
      if read_file(path) is not none { remove_file(path) }
    }

    _ = run_command("run -n a send")
    expect times_sent() <= 1
  })
}
