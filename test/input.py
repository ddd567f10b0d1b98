#!/usr/bin/env python3
"""Standard input that can't be read, with the built program, $PROGRAM."""
import os
import pty
import socket
import subprocess
from pathlib import Path

from calls import PROGRAM, once, run_tests


def shell(line, **options):
    call = subprocess.run(["sh", "-c", line], capture_output=True, timeout=20, **options)
    return call.returncode, call.stdout


def test_a_batch_runs_under_nohup_from_a_terminal():
    Path("batch").write_text('"$PROGRAM" run batch echo sent')
    _, terminal = pty.openpty()
    assert shell("nohup sh batch", stdin=terminal) == (0, b"sent\n")


def test_an_unreadable_dev_null_and_a_closed_input_are_the_same_request_as_none():
    first = shell(""" "$PROGRAM" run k sh -c 'echo $$' 0>/dev/null""")
    assert first[0] == 0 and first[1].strip().isdigit(), first
    assert shell(""" "$PROGRAM" run k sh -c 'echo $$' <&-""") == first
    assert shell(""" "$PROGRAM" run -n k sh -c 'echo $$'""") == first


def answer_to(key, descriptor):
    words = [PROGRAM, "run", key, "sh", "-c", "echo $ONCE_KEY; cat"]
    try:
        call = subprocess.run(words, stdin=descriptor, capture_output=True, timeout=20)
    except subprocess.TimeoutExpired:
        return "it hangs"
    # This is refused if the call tied the key to any input, and finds the key free if it ran nothing.
    was_free = once("show", key)[0] == 121
    return call.returncode, call.stdout, was_free, once("run", "-n", *words[2:])[0]


def test_unreadable_input_counts_as_none_just_if_it_is_dev_null():
    Path("file").write_text("order")
    Path("null").touch()
    os.symlink("/dev/null", "link")
    modes = {"write": os.O_WRONLY, "append": os.O_WRONLY | os.O_APPEND, "path": os.O_PATH}
    readable = {"read": os.O_RDONLY, "both": os.O_RDWR}

    def opened(paths, ways):
        return {f"{path}-{way}": os.open(path, ways[way]) for path in paths for way in ways}

    nothing = opened(["/dev/null", "link"], modes | readable)
    unreadable = opened(["file", "null", "/dev/zero", "/dev/full"], modes)
    unreadable |= opened(["."], {"read": os.O_RDONLY})
    unreadable |= {"pipe": os.pipe()[1], "socket": socket.socket().detach()}
    expected = {key: (0, f"{key}\n".encode(), False, 0) for key in nothing}
    expected |= {key: (125, b"", True, 0) for key in unreadable}
    answers = {key: answer_to(key, descriptor) for key, descriptor in (nothing | unreadable).items()}
    wrong = {key: answer for key, answer in answers.items() if answer != expected[key]}
    assert not wrong, wrong


run_tests(globals())
