#!/usr/bin/env python3
"""Time limits, with real processes of the built program, $PROGRAM."""
import sys
import time
from pathlib import Path

from calls import finish, in_parallel, once, run_tests, start, states, wait_until

# Prints its name for each SIGTERM, and carries on.
STUBBORN = """
import os, signal, sys, time
signal.signal(signal.SIGTERM, lambda *_: os.write(1, sys.argv[1].encode() + b"\\n"))
time.sleep(60)
"""


def expect_timeout(key, line, output, seconds):
    """The call has a limit of 2 s, and takes about this many seconds."""
    began = time.monotonic()
    code, printed, errors = once("run", "--timeout", "2s", key, "sh", "-c", line)
    assert seconds <= time.monotonic() - began < seconds + 3, key
    assert (code, sorted(printed.split())) == (122, output) and b"timed out" in errors, key
    assert states()[key] == ("unknown", "1") and b"timed out" in once("show", key)[1], key


def expect_timeout_with_output_held_open(key):
    line = f"echo $$ > {key}-new; mv {key}-new {key}-pid; sleep 60"
    runner = start("run", "--timeout", "2s", key, "sh", "-c", line)
    wait_until(Path(f"{key}-pid").exists)
    with open(f"/proc/{int(Path(f'{key}-pid').read_text())}/fd/1", "w"):
        assert runner.wait(12) == 122 and states()[key] == ("unknown", "1")


def expect_timeout_with_stalled_reader(key, stream):
    line = f"trap '' TERM; touch {key}; head -c 3000000 /dev/zero >&{stream}; sleep 60"
    runner = start("run", "--timeout", "2s", key, "sh", "-c", line)
    wait_until(Path(key).exists)
    began = time.monotonic()
    wait_until(lambda: states()[key] == ("unknown", "1"))
    assert time.monotonic() - began < 12 and b"timed out" in once("show", key)[1], key
    result = finish(runner)
    assert result[0] == 122 and result[stream].startswith(bytes(3000000)), key


def test_a_time_limit_stops_all_of_an_attempts_processes():
    Path("stubborn.py").write_text(STUBBORN)
    helpers = f"{sys.executable} stubborn.py near & setsid {sys.executable} stubborn.py far &"
    quiet = "(trap '' TERM; exec sleep 60) > /dev/null 2>&1 &"
    cases = [
        ("obeys", "trap 'echo stopping; exit 0' TERM; sleep 60 & wait", [b"stopping"], 2),
        ("ignores", 'trap "" TERM; sleep 60', [], 7),
        ("closes", "exec >&- 2>&-; sleep 60", [], 2),
        ("is-paused", "trap : TERM; kill -STOP $$", [], 7),
        ("has-helpers", f"{helpers} wait", [b"far", b"near"], 7),
        ("leaves-helpers", helpers, [b"far", b"near"], 7),
        ("leaves-one", "sleep 60 &", [], 2),
        ("leaves-quiet-one", f"{quiet} sleep 60 &", [], 7),
    ]
    in_parallel([
        *[(expect_timeout, *case) for case in cases],
        (expect_timeout_with_output_held_open, "held"),
        *[(expect_timeout_with_stalled_reader, f"unread-{stream}", stream) for stream in (1, 2)],
    ])


def test_a_check_that_runs_out_of_time_is_stopped_and_gives_no_verdict():
    assert once("run", "--unknown-on", "7", "slow-check", "sh", "-c", "exit 7")[0] == 122
    for line in (
        "trap 'echo no-effect; exit 0' TERM; sleep 60 & wait",
        "trap '' TERM; echo no-effect; sleep 60",
        "setsid sleep 60 & echo no-effect",
    ):
        # This also waits for the errors to close, which all of the check's processes have open.
        began = time.monotonic()
        assert once("check", "--timeout", "0.5s", "slow-check", line)[:2] == (122, b""), line
        assert time.monotonic() - began < 10 and states()["slow-check"] == ("unknown", "1"), line


run_tests(globals())
