#!/usr/bin/env python3
"""Many callers of one key, some of them killed, with the built program, $PROGRAM."""
import random
import time
from pathlib import Path

from calls import finish, once, run_tests, start


def test_a_crowd_shares_one_run():
    line = "echo $$ >> crowd; echo $$; sleep 0.2; head -c 99999 /dev/urandom; echo e >&2; exit 9"
    callers = [start("run", "crowd", "sh", "-c", line) for _ in range(40)]
    results = [finish(caller) for caller in callers]
    pid = Path("crowd").read_bytes()
    assert pid.count(b"\n") == 1
    assert set(results) == {(9, pid + results[0][1][-99999:], b"e\n")}


def test_a_follower_sees_output_live_and_learns_of_a_kill():
    words = ["run", "live", "sh", "-c", "echo first; sleep 60; echo ran > late"]
    runner = start(*words)
    assert runner.stdout.readline() == b"first\n"
    follower = start(*words)
    assert follower.stdout.readline() == b"first\n"
    runner.kill()
    finish(runner)
    assert finish(follower)[:2] == (122, b"")
    assert once(*words)[:2] == (122, b"")
    assert not Path("late").exists()


def test_killing_runners_at_random_never_repeats_an_effect():
    line = "sleep 0.01; echo $ONCE_KEY >> ledger; sleep 0.01"
    check = "if grep -qx $ONCE_KEY ledger; then echo happened; else echo no-effect; fi"
    Path("ledger").touch()
    keys = [f"storm-{number}" for number in range(60)]
    for key in keys:
        words = ["run", "--check", check, key, "sh", "-c", line]
        callers = [start(*words) for _ in range(3)]
        for caller in callers:
            time.sleep(random.uniform(0, 0.02))
            caller.kill()
            finish(caller)
        assert once(*words)[0] == 0
    assert Path("ledger").read_text().split() == keys


run_tests(globals())
