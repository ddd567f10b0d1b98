#!/usr/bin/env python3
"""Operators whose readers are behind, with the built program, $PROGRAM."""
import fcntl
import os
import subprocess
import time
from concurrent.futures import ThreadPoolExecutor

from calls import PIPE, finish, once, run_tests, start

PROGRAM = os.environ["PROGRAM"]


def complete(folder, keys):
    with ThreadPoolExecutor(4) as pool:
        assert set(pool.map(lambda key: once(*folder, "run", key, "true")[0], keys)) == {0}


def test_a_loop_that_reads_retired_keys_can_list():
    # Long keys fill the pipe as thousands of short ones do.
    keys = [f"{number}-{'k' * 4000}" for number in range(40)]
    complete(["--dir", "loop"], keys)
    line = """
        "$PROGRAM" --dir loop retire --older-than 0s |
        while read -r key; do "$PROGRAM" --dir loop list --unknown; echo "$key"; done
    """
    loop = subprocess.run(["timeout", "30", "sh", "-c", line], stdout=PIPE, text=True)
    assert loop.returncode == 0 and sorted(loop.stdout.split()) == sorted(keys)


def test_others_go_on_while_retiring_2500_keys_is_stalled():
    folder = ["--dir", "many"]
    keys = [f"order-2027-01-07-customer-0000-{number}" for number in range(1, 2501)]
    complete(folder, keys)
    retirer = start(*folder, "retire", "--older-than", "0s")
    fcntl.fcntl(retirer.stdout, fcntl.F_SETPIPE_SZ, 65536)

    def retired():
        code, listing, _ = once(*folder, "list")
        assert code == 0
        return [line.split(b"\t")[0] for line in listing.splitlines() if b"\tretired\t" in line]

    try:
        before, now = None, []
        while len(now) < 1000 or now != before:
            time.sleep(0.5)
            before, now = now, retired()
        assert once(*folder, "check", "--all") == (0, b"", b"")
        assert once(*folder, "run", now[-1], "true") == (121, b"", b"once: refused: the key is retired\n")
        assert retirer.poll() is None
    finally:
        code, output, _ = finish(retirer)
    assert code == 0 and sorted(output.decode().split()) == sorted(keys)


run_tests(globals())
