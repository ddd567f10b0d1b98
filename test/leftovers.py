#!/usr/bin/env python3
"""What a command leaves running when it exits, with the built program, $PROGRAM."""
import os
import signal
import time
from itertools import product
from pathlib import Path

from calls import (
    expect_answers, finish, in_parallel, once, run_tests, start, states, wait_for, wait_until,
)
from helpers import python_command

RUN = ["run", "-n", "--no-effect-on", "7"]


def test_a_helper_that_holds_the_output_sends_its_order_once():
    a = ["a", "sh", "-c", "(sleep 1; echo sent >> orders; echo late) & exit 7"]
    expect_answers([
        ([*RUN, *a], 122, b"late\n", b"unknown"),
        ([*RUN, *a], 122, b"", b"unknown"),
        (["run", "-n", "--check", "echo happened; grep -c sent orders", *a], 0, b"1\n", b"happened"),
        ([*RUN, "b", "sh", "-c", "(sleep 1; echo late) & wait; exit 7"], 7, b"late\n", b"effect"),
        ([*RUN, "c", "sh", "-c", "(sleep 1; echo late) & exit 3"], 3, b"late\n", b""),
    ])


def test_a_duplicate_that_calls_while_the_helper_runs_sends_nothing():
    words = [*RUN, "k", "sh", "-c", "(touch began; sleep 1; echo sent >> taken) & exit 7"]
    runner = start(*words)
    wait_until(Path("began").exists)
    assert once(*words)[0] == 122 and finish(runner)[0] == 122
    assert Path("taken").read_text() == "sent\n"
    assert states()["k"] == ("unknown", "1") and b"exited with 7" in once("show", "k")[1]


def test_a_helper_that_floods_the_output_is_noticed():
    code, _, errors = once(*RUN, "flood", "sh", "-c", "timeout 0.5 yes & exit 7")
    assert code == 122 and b"exited with 7, but" in errors, errors


def test_one_helper_can_wait_for_another_to_go():
    line = "sleep 0.3 & timeout 20 tail -s 0.05 --pid=$! -f /dev/null && echo gone & exit 3"
    assert once(*RUN, "waits", "sh", "-c", line) == (3, b"gone\n", b"")


# Prints, and exits with 7 when it's told to. Unless its key says that it leaves nothing, a helper
# sends the order 0.3 s after that, and until then keeps whatever the key names.
SENDS_LATE = python_command("""
sys.stdout.buffer.write(bytes(5000000))
sys.stdout.flush()
open(f"{key}-began", "w")
while not os.path.exists(f"{key}-go"): time.sleep(0.02)
if "nothing" not in key: helpers.leave(f"sleep 0.3; touch {key}-sent", keeps=key, after_exit=True)
os._exit(7)
""")


def expect_only_an_unsent_order_is_freed(left, mishap):
    key = f"{left}-{mishap}"
    sends = left != "nothing"
    runner = start(*RUN, key, *SENDS_LATE)
    if mishap != "unread":
        assert runner.stdout.read(5000000) == bytes(5000000), key
    wait_until(Path(f"{key}-began").exists)
    if mishap == "paused":
        runner.send_signal(signal.SIGSTOP)
    try:
        Path(f"{key}-go").touch()
        wait_until(lambda: not sends or Path(f"{key}-sent").exists())
        time.sleep(1)
    finally:
        runner.send_signal(signal.SIGCONT)
    code, output, errors = finish(runner)
    assert code == (122 if sends else 7) and b"exited with 7" in errors, (key, code, errors)
    assert output == (bytes(5000000) if mishap == "unread" else b""), key
    assert states()[key] == ("unknown" if sends else "no-effect", "1"), key


def test_a_request_is_freed_just_if_nothing_was_left_to_send_it():
    helpers = product(["lock", "marks"], ["output", "errors", "quiet"])
    cases = product(["nothing", *map("-".join, helpers)], ["watching", "unread", "paused"])
    in_parallel([(expect_only_an_unsent_order_is_freed, *case) for case in cases], at_once=7)


def test_a_server_that_the_command_leaves_behind_runs_on():
    line = f"({wait_for('stop')}; touch stopped) > /dev/null 2>&1 & echo up"
    for _ in range(2):
        assert once("run", "server", "sh", "-c", line) == (0, b"up\n", b"")
    Path("stop").touch()
    wait_until(Path("stopped").exists)


# Exits with 7 once its helper is asleep. That keeps the lock, the marks or both, as its key says.
LEAVES_SLEEPER = python_command("""
helpers.leave_sleeper(key, keeps=key)
while not os.path.exists(f"{key}-helper"): time.sleep(0.02)
sys.exit(7)
""")


def test_no_status_frees_a_request_while_one_of_its_processes_is_left():
    for key in ("left-lock-marks", "left-lock", "left-marks"):
        words = ["run", "--no-effect-on", "7", key, *LEAVES_SLEEPER]
        code, _, errors = once(*words)
        pid = int(Path(f"{key}-helper").read_text())
        try:
            assert code == 122 and b"exited with 7, but it left" in errors, (key, errors)
            assert (b" %d " % pid in errors) == ("marks" in key), (key, errors)
            assert states()[key] == ("stranded", "1"), key
        finally:
            os.kill(pid, signal.SIGKILL)
        wait_until(lambda: states()[key] == ("unknown", "1"))
        assert once(*words)[0] == 122 and states()[key] == ("unknown", "1"), key


def test_a_helper_that_ends_with_its_output_leaves_no_doubt():
    line = "exec > >(tee /dev/null); echo refused; exit 7"
    for _ in range(40):
        assert once("run", "--no-effect-on", "7", "teed", "bash", "-c", line)[:2] == (7, b"refused\n")
    assert states()["teed"] == ("no-effect", "40")


run_tests(globals())
