#!/usr/bin/env python3
"""What a command leaves running after a --no-effect-on status, with the built program, $PROGRAM."""
from pathlib import Path

from calls import finish, once, run_tests, start, states, wait_until

RUN = ["run", "-n", "--no-effect-on", "7"]


def test_a_helper_that_holds_the_output_sends_its_order_once():
    a = ["a", "sh", "-c", "(sleep 1; echo sent >> orders; echo late) & exit 7"]
    for words, code, output, error in [
        ([*RUN, *a], 122, b"late\n", b"unknown"),
        ([*RUN, *a], 122, b"", b"unknown"),
        (["run", "-n", "--check", "echo happened; grep -c sent orders", *a], 0, b"1\n", b"happened"),
        ([*RUN, "b", "sh", "-c", "(sleep 1; echo late) & wait; exit 7"], 7, b"late\n", b"effect"),
        ([*RUN, "c", "sh", "-c", "(sleep 1; echo late) & exit 3"], 3, b"late\n", b""),
    ]:
        result = once(*words)
        assert result[:2] == (code, output) and error in result[2], (words, result)


def test_a_duplicate_that_calls_while_the_helper_runs_sends_nothing():
    words = [*RUN, "k", "sh", "-c", "(touch began; sleep 1; echo sent >> taken) & exit 7"]
    runner = start(*words)
    wait_until(Path("began").exists)
    assert once(*words)[0] == 122 and finish(runner)[0] == 122
    assert Path("taken").read_text() == "sent\n"
    assert states()["k"] == ("unknown", "1") and b"exited with 7" in once("show", "k")[1]


run_tests(globals())
