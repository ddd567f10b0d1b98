#!/usr/bin/env python3
"""Standard input that can't be read, with the built program, $PROGRAM."""
import os
import pty
import subprocess
from pathlib import Path

from calls import run_tests


def shell(line, **options):
    call = subprocess.run(["sh", "-c", line], capture_output=True, timeout=20, **options)
    return call.returncode, call.stdout


def test_a_batch_runs_under_nohup_from_a_terminal():
    Path("batch").write_text('"$PROGRAM" run batch echo sent')
    _, terminal = pty.openpty()
    assert shell("nohup sh batch", stdin=terminal) == (0, b"sent\n")


def test_an_unreadable_dev_null_and_a_closed_input_are_the_same_request_as_none():
    first = shell(""" "$PROGRAM" run k sh -c 'echo $$' 0>/dev/null""")
    assert first[0] == 0 and first[1].strip().isdigit(), first
    assert shell(""" "$PROGRAM" run k sh -c 'echo $$' <&-""") == first
    assert shell(""" "$PROGRAM" run -n k sh -c 'echo $$'""") == first


run_tests(globals())
