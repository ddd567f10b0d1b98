#!/usr/bin/env python3
"""Attempts whose processes outlive their runner or watcher, with the built program, $PROGRAM."""
import os
import resource
import signal
import subprocess
import sys
import time
from pathlib import Path
from threading import Lock

from calls import (
    PROGRAM, finish, folder_of, in_parallel, once, run_tests, start, states, wait_for, wait_until,
)
from helpers import python_command


def test_no_check_runs_while_a_dead_runners_command_may_still_act():
    # The effect comes late, from a process that ignores SIGTERM and has left the session.
    for key, kills_watcher in (("orphan", False), ("unwatched", True)):
        late = f"trap '' TERM; touch {key}-began; sleep 1; echo ran >> {key}"
        line = f'echo $PPID > watcher; setsid sh -c "{late}" > /dev/null 2>&1 & wait'
        check = "if [ -e $ONCE_KEY ]; then echo happened; else echo no-effect; fi"
        words = ["run", "--check", check, key, "sh", "-c", line]
        runner = start(*words)
        wait_until(Path(f"{key}-began").exists)
        if kills_watcher:
            os.kill(int(Path("watcher").read_text()), signal.SIGKILL)
        runner.kill()
        assert once(*words)[:2] == (0, b"")
        assert Path(key).read_text() == "ran\n"
        finish(runner)


CHECK = 'grep -qxF -- "$ONCE_KEY" orders; case $? in 0) echo happened;; 1) echo no-effect;; esac'


def expect_helper_is_waited_for(key, kills_runner, options="", setup=":", wrapper=()):
    """Kills the watcher of a Python command, whose helper gets no lock and sends the order late."""
    Path("orders").touch()
    script = f"{setup}; touch {key}-began; {wait_for(key + '-go')}; echo {key} >> orders"
    command = (
        "import os, subprocess\n"
        f"with open('{key}-watcher', 'w') as file: file.write(str(os.getppid()))\n"
        f"subprocess.run({[*wrapper, 'sh', '-c', script]!r}, {options})"
    )
    words = ["run", "--check", CHECK, key, sys.executable, "-c", command]
    runner = start(*words)
    wait_until(Path(f"{key}-began").exists)
    if kills_runner:
        runner.send_signal(signal.SIGSTOP)  # Or it may see its watcher die, and exit before it's killed.
    os.kill(int(Path(f"{key}-watcher").read_text()), signal.SIGKILL)
    if kills_runner:
        runner.kill()
    retry = start(*words)
    try:
        time.sleep(0.3)
        refusal = (121, b"", b"once: refused: the request is still running\n")
        assert once("settle", key, "no-effect") == refusal, key
        assert b"\nattempt  1\n" in once("show", key)[1], key
    finally:
        Path(f"{key}-go").touch()
    assert finish(retry)[:2] == (0, b""), key
    assert Path("orders").read_text().split().count(key) == 1, key
    assert finish(runner)[0] == (-signal.SIGKILL if kills_runner else 122), key


def test_no_check_runs_while_a_helper_without_the_lock_may_still_act():
    captured = "capture_output=True"
    for both in (False, True):
        expect_helper_is_waited_for(f"captured-{both}", both, captured)
        expect_helper_is_waited_for(f"plain-{both}", both)
    # This one has only the second mark, which isn't given under a real limit.
    if resource.getrlimit(resource.RLIMIT_FSIZE)[0] == resource.RLIM_INFINITY:
        expect_helper_is_waited_for("cleared", True, captured + ", env={}, start_new_session=True")
    expect_helper_is_waited_for("limited", True, captured, setup="ulimit -f 9999")
    inner = [PROGRAM, "run", "-n", "inner"]
    expect_helper_is_waited_for("nested", True, captured, wrapper=inner)


def test_no_process_of_an_attempt_waits_for_that_attempt():
    marks = {"both": "", "variable": "ulimit -f 9999;"}
    if resource.getrlimit(resource.RLIMIT_FSIZE)[0] == resource.RLIM_INFINITY:
        marks["limit"] = "unset ONCE_ATTEMPTS;"
    for mark, setup in marks.items():
        for kills_runner in (False, True):
            key = f"own-{mark}-{kills_runner}"
            retry = f'timeout 20 "$PROGRAM" run --check "echo no-effect" {key} sh {key}'
            # The helper goes on once the command has exited, so the runner's death spares it.
            Path(key).write_text(
                f"(while kill -0 $$; do sleep 0.02; done 2> /dev/null; touch {key}-began\n"
                f"{wait_for(key + '-go')}; {setup} {retry} > /dev/null 2>&1\n"
                f"echo $? > {key}-new; mv {key}-new {key}-status) &"
            )
            runner = start("run", key, "sh", key)
            wait_until(Path(f"{key}-began").exists)
            if kills_runner:
                runner.kill()
                runner.wait()
            Path(f"{key}-go").touch()
            wait_until(Path(f"{key}-status").exists)
            assert Path(f"{key}-status").read_text() == "121\n", key
            assert finish(runner)[0] == (-signal.SIGKILL if kills_runner else 0), key


def test_a_helper_that_keeps_moving_to_a_new_process_is_waited_for():
    Path("orders").touch()
    command = """
import os, time
watcher = os.getppid()
if os.fork(): time.sleep(60)
os.closerange(0, 200)
os.kill(watcher, 9)
for _ in range(300):
    if os.fork(): os._exit(0)
with open("orders", "a") as orders: orders.write("moving\\n")
"""
    words = ["run", "--check", CHECK, "moving", sys.executable, "-c", command]
    assert once(*words)[0] == 122
    assert once(*words)[:2] == (0, b"")
    assert Path("orders").read_text().split().count("moving") == 1


def time_out(key, line):
    """Has `timeout` kill a runner whose command has exited, but left its output open."""
    words = ["timeout", "1", PROGRAM, "run", "-n", key, "sh", "-c", line]
    assert subprocess.run(words, capture_output=True).returncode == 124


def test_a_stranded_attempt_is_listed_and_its_retry_gives_up():
    line = "sleep 60 & echo $! > sleeper; echo sent"
    time_out("d", line)
    sleeper = int(Path("sleeper").read_text())
    try:
        assert states("--unknown").get("d") == ("stranded", "1")
        assert once("settle", "d", "no-effect")[0] == 121
        began = time.monotonic()
        check = "touch asked; echo no-effect"
        code, output, errors = once("run", "-n", "--check", check, "d", "sh", "-c", line)
        assert (code, output) == (122, b"") and 10 <= time.monotonic() - began < 20
        assert b"stranded" in errors and b" %d " % sleeper in errors, errors
        assert not Path("asked").exists()
    finally:
        os.kill(sleeper, signal.SIGKILL)
    wait_until(lambda: states()["d"] == ("unknown", "1"))


def test_a_retry_that_outlasts_a_stranded_attempt_prints_only_what_its_check_found():
    line = "sleep 4 & echo sent"
    time_out("brief", line)
    words = ["run", "-n", "--check", "echo happened; echo receipt", "brief", "sh", "-c", line]
    assert once(*words)[:2] == (0, b"receipt\n")


# Prints a line, and leaves a helper. That keeps the lock, the marks or both, as its key says.
LEAVES_HELPER = python_command("""
print("sent", flush=True)
helpers.leave_sleeper(key, keeps=key if "gives-up" in key else f"{key} output errors")
with open(f"{key}-pids", "w") as file: file.write(f"{os.getpid()} {os.getppid()}")
if "gives-up" in key: time.sleep(60)
""")

# The cases share a folder, and one mustn't end its helper while another has just read its junk.
ONE_DAMAGED_KEY = Lock()


def expect_wait_is_bounded(key):
    words = ["run", "--check", f"touch {key}-asked", key, *LEAVES_HELPER]
    runner = start(*words)
    wait_until(Path(f"{key}-helper").exists)
    helper = int(Path(f"{key}-helper").read_text())
    try:
        follower = start(*words)
        assert follower.stdout.readline() == b"sent\n", key
        time.sleep(1)
        assert states()[key] == ("running", "1") and key not in states("--unknown"), key
        command, watcher = map(int, Path(f"{key}-pids").read_text().split())
        if "gives-up" in key:
            os.kill(watcher, signal.SIGKILL)
        else:
            wait_until(lambda: not Path(f"/proc/{command}").exists())
            runner.kill()
        began = time.monotonic()
        assert finish(runner)[0] == (122 if "gives-up" in key else -signal.SIGKILL), key

        retry = start(*words)
        assert states()[key] == states("--unknown").get(key) == ("stranded", "1"), key
        shown = once("show", key)[1]
        assert b"\nstate    stranded\n" in shown, key
        assert (b"\nprocess  %d\n" % helper in shown) == ("marks" in key), key
        for refused in (["settle", key, "no-effect"], ["check", key, ":"], ["retire", key]):
            assert once(*refused)[0] == 121, (key, refused)
        for caller in (follower, retry):
            code, output, errors = finish(caller)
            assert (code, output) == (122, b"") and 9 < time.monotonic() - began < 20, key
            assert b"stranded" in errors and (b" %d " % helper in errors) == ("marks" in key), key
        assert not Path(f"{key}-asked").exists(), key

        # It's in use even if its history can't be read.
        entry = folder_of(key) / "1.json"
        saved = entry.read_bytes()
        with ONE_DAMAGED_KEY:
            entry.write_text("junk")
            assert once("retire", "--damaged") == (0, b"", b""), key
            entry.write_bytes(saved)
    finally:
        os.kill(helper, signal.SIGKILL)
    wait_until(lambda: states()[key] == ("unknown", "1"))


def expect_paused_runner_is_followed(key):
    words = ["run", key, "sh", "-c", f"echo first; {wait_for(key + '-go')}; echo last; exit 4"]
    runner = start(*words)
    assert runner.stdout.readline() == b"first\n"
    runner.send_signal(signal.SIGSTOP)
    try:
        Path(f"{key}-go").touch()
        follower = start(*words)
        time.sleep(12)
        assert follower.poll() is None and states()[key] == ("running", "1")
    finally:
        runner.send_signal(signal.SIGCONT)
    assert finish(follower) == (4, b"first\nlast\n", b"") and finish(runner)[0] == 4


def test_a_duplicate_only_waits_without_limit_for_an_attempt_that_its_runner_holds():
    keys = ["dies-lock-marks", "dies-lock", "dies-marks"]
    keys += ["gives-up-lock-marks", "gives-up-lock", "gives-up-marks"]
    cases = [(expect_wait_is_bounded, key) for key in keys]
    in_parallel([*cases, (expect_paused_runner_is_followed, "paused")])


run_tests(globals())
