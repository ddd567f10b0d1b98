#!/usr/bin/env python3
"""Settling unknown requests by hand, with the built program, $PROGRAM."""
import random
import subprocess

from calls import once, run_tests


def test_any_unknown_request_can_be_settled_by_the_key_that_is_listed():
    pieces = [bytes([byte]) for byte in range(1, 256)]
    odd = [b"$'", b"'", b"\\", b"7", b"\n", b"\xff", *(c.encode() for c in "é\u202e\ufffd\U0010feff")]
    keys = {b"".join(pieces), b"$'a'", *odd}
    keys |= {b"".join(random.choices(odd, k=4)) for _ in range(30)}
    folder = ["--dir", "odd-keys"]
    for key in keys:
        assert once(*folder, "run", "--", key, "sh", "-c", "kill -9 $$")[0] == 122, key
    listed = []
    for line in once(*folder, "list", "--unknown")[1].splitlines():
        key = line.split(b"\t")[0]
        if key.startswith(b"$'"):
            key = subprocess.run(["bash", "-c", b"printf %s " + key], capture_output=True).stdout
        assert once(*folder, "settle", "--", key, "no-effect")[0] == 0, line
        listed.append(key)
    assert sorted(listed) == sorted(keys)


run_tests(globals())
