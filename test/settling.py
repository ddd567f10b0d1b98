#!/usr/bin/env python3
"""Settling unknown requests by hand, with the built program, $PROGRAM."""
import random
import subprocess
from pathlib import Path

from calls import expect_answers, once, run_tests


def test_an_order_that_is_killed_twice_is_settled_one_attempt_at_a_time():
    Path("send.sh").write_text('echo x >> tries\necho "try $(grep -c x tries): $(cat)"\nkill -9 $$\n')
    Path("receipt").write_text("receipt 7, by phone\n")
    run = ["run", "k", "sh", "send.sh"]
    happened = ["settle", "k", "happened", "--status", "4", "--output", "receipt"]
    expect_answers([
        (run, 122, b"try 1: 3 pens\n", b"signal", b"3 pens\n"),
        (["settle", "k", "no-effect"], 0, b"", b""),
        (run, 121, b"", b"input", b"4 pens\n"),
        (run, 122, b"try 2: 3 pens\n", b"unknown", b"3 pens\n"),
        (happened, 121, b"", b"--attempt"),
        ([*happened, "--attempt", "2"], 0, b"", b""),
        (run, 4, b"receipt 7, by phone\n", b"happened", b"3 pens\n"),
        (["show", "k", "--output"], 0, b"try 2: 3 pens\n", b""),
    ])


def test_any_unknown_request_can_be_settled_by_the_key_that_is_listed():
    pieces = [bytes([byte]) for byte in range(1, 256)]
    odd = [b"$'", b"'", b"\\", b"7", b"\n", b"\xff", *(c.encode() for c in "é\u202e\ufffd\U0010feff")]
    keys = {b"".join(pieces), b"$'a'", *odd}
    keys |= {b"".join(random.choices(odd, k=4)) for _ in range(30)}
    folder = ["--dir", "odd-keys"]
    for key in keys:
        assert once(*folder, "run", "--", key, "sh", "-c", "kill -9 $$")[0] == 122, key
    listed = []
    for line in once(*folder, "list", "--unknown")[1].splitlines():
        key = line.split(b"\t")[0]
        if key.startswith(b"$'"):
            key = subprocess.run(["bash", "-c", b"printf %s " + key], capture_output=True).stdout
        assert once(*folder, "settle", "--", key, "no-effect")[0] == 0, line
        listed.append(key)
    assert sorted(listed) == sorted(keys)


run_tests(globals())
