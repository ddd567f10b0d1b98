#!/usr/bin/env python3
"""Doubtful orders that are checked in one go, with the built program, $PROGRAM."""
import os
import signal
import time
from pathlib import Path

from calls import expect_answers, in_parallel, once, run_tests, states, wait_until

Path("orders").touch()
Path("check.sh").write_text(
    'if grep -qxF "$ONCE_KEY" orders; then echo happened; echo "receipt $ONCE_KEY"\n'
    "else echo no-effect; fi\n"
)
Path("lost-reply.sh").write_text('echo "$ONCE_KEY" >> orders; echo sending; exit 28\n')
Path("slow.sh").write_text(
    "if [ -e tried ]; then echo declined; exit 3; fi\n"
    "touch tried\n"
    'trap "echo stopping; exit 0" TERM\n'
    "echo waiting\n"
    "while :; do sleep 0.1; done\n"
)


def test_doubtful_orders_are_settled_by_their_saved_checks():
    doubts, limit, check = ["--unknown-on", "7,22-28"], ["--timeout", "1s"], ["--check", "sh check.sh"]
    run, a, b = ["run", "-n"], ["a", "sh", "lost-reply.sh"], ["b", "sh", "slow.sh"]
    expect_answers([
        ([*run, *doubts, *check, *a], 122, b"sending\n", b"exited with 28"),
        ([*run, *limit, *check, *b], 122, b"waiting\nstopping\n", b"timed out"),
        ([*run, "--unknown-on", "1-255", "c", "sh", "-c", "exit 7"], 122, b"", b"exited with 7"),
        (["check", "--all"], 122, b"a\thappened\nb\tno-effect\nc\tno-check\n", b""),
        ([*run, *a], 0, b"receipt a\n", b""),
        ([*run, *doubts, *b], 3, b"declined\n", b""),
        ([*run, "--unknown-on", "3", *limit, *b], 3, b"declined\n", b""),
        ([*run, "--unknown-on", "0,7", "d", "echo", "sent"], 2, b"", b"--unknown-on"),
    ], folder="shop")
    assert Path("orders").read_text() == "a\n"


def test_a_stranded_request_is_neither_waited_for_nor_checked():
    line = "sleep 60 >/dev/null 2>&1 & echo $! > sleeper; exit 7"
    check = "touch asked; echo no-effect"
    assert once("run", "-n", "--unknown-on", "7", "--check", check, "g", "sh", "-c", line)[0] == 122
    try:
        began = time.monotonic()
        assert once("check", "--all")[:2] == (122, b"g\tstranded\n")
        assert time.monotonic() - began < 5 and not Path("asked").exists()
    finally:
        os.kill(int(Path("sleeper").read_text()), signal.SIGKILL)
    wait_until(lambda: states()["g"] == ("unknown", "1"))
    assert once("check", "--all") == (0, b"g\tno-effect\n", b"")


def test_a_check_that_hangs_does_not_hold_up_the_others():
    folder = ["--dir", "hanging"]
    for key, check in (("i", "sleep 60"), ("j", "echo no-effect")):
        assert once(*folder, "run", "--unknown-on", "1", "--check", check, key, "false")[0] == 122
    began = time.monotonic()
    result = once(*folder, "check", "--all", "--timeout", "1s")
    assert result[:2] == (122, b"i\tno-verdict\nj\tno-effect\n") and 1 <= time.monotonic() - began < 5


def test_a_flaky_shop_gets_each_of_60_orders_once():
    # On its first try, a third of the orders never arrive, and a third lose their reply.
    Path("flaky.sh").write_text(
        'if [ -e "tried-$ONCE_KEY" ]; then fault=0; else fault=$(($ONCE_KEY % 3)); fi\n'
        'touch "tried-$ONCE_KEY"\n'
        "[ $fault = 1 ] && exit 7\n"
        'echo "$ONCE_KEY" >> orders\n'
        "[ $fault = 2 ] && exit 28\n"
        'echo "receipt $ONCE_KEY"\n'
    )
    Path("orders").write_text("")
    run = ["--dir", "flaky", "run", "--unknown-on", "7,22-28", "--check", "sh check.sh"]
    assert [once(*run, str(n), "sh", "flaky.sh")[0] for n in range(60)] == [0, 122, 122] * 20
    lines = [b"%d\t%s\n" % (n, b"no-effect" if n % 3 == 1 else b"happened") for n in range(60) if n % 3]
    assert once("--dir", "flaky", "check", "--all") == (0, b"".join(lines), b"")
    for n in range(60):
        assert once(*run, str(n), "sh", "flaky.sh")[:2] == (0, b"receipt %d\n" % n)
    assert sorted(map(int, Path("orders").read_text().split())) == list(range(60))


def test_a_refused_connection_is_tried_again_without_a_check():
    Path("refused.sh").write_text(
        'echo x >> "tries-$ONCE_KEY"\n'
        'n=$(grep -c x "tries-$ONCE_KEY")\n'
        'if [ "$n" -le 2 ]; then echo "try $n: no connection"; exit 7; fi\n'
        'echo "receipt after $n tries"\n'
    )
    run, on, doubts = ["run", "-n"], "--no-effect-on", ["--unknown-on", "1-255"]
    a, b = ["a", "sh", "refused.sh"], ["b", "sh", "refused.sh"]
    first, second = b"try 1: no connection\n", b"try 2: no connection\n"
    expect_answers([
        ([*run, on, "6,7", *a], 7, first, b"effect"),
        ([*run, *doubts, on, "5-7", on, "35", "--check", "echo happened", *a], 7, second, b"effect"),
        (["list", "--unknown"], 0, b"", b""),
        ([*run, *a], 0, b"receipt after 3 tries\n", b""),
        ([*run, on, "6", *b], 7, first, b""),
        ([*run, on, "7", *b], 7, first, b""),
        ([*run, *doubts, on, "6,7", "c", "sh", "-c", "echo sending; exit 28"], 122, b"sending\n", b"28"),
        ([*run, on, "0,7", "d", "echo", "sent"], 2, b"", b"--no-effect-on"),
    ], folder="refusing")


def test_a_shop_that_was_down_gets_each_of_60_orders_once():
    line = '[ -e open ] || exit 7; echo "$ONCE_KEY" >> taken'
    run = ["--dir", "down", "run", "--unknown-on", "1-255", "--no-effect-on", "6,7"]

    def send_each_twice():
        calls = [(once, *run, str(n // 2), "sh", "-c", line) for n in range(120)]
        return [code for code, _, _ in in_parallel(calls, at_once=8)]

    assert send_each_twice() == [7] * 120
    Path("open").touch()
    assert send_each_twice() == [0] * 120
    assert sorted(map(int, Path("taken").read_text().split())) == list(range(60))


run_tests(globals())
