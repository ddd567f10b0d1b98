#!/usr/bin/env python3
"""README.md's opening example, just as it's shown, with the built program, $PROGRAM."""
import os
import re
import subprocess
from pathlib import Path

from calls import PROGRAM, in_parallel, once, run_tests

README = (Path(__file__).parent.parent / "README.md").read_text()
EXAMPLE = re.search(r"```sh\n(.*?)```", README, re.DOTALL)[1]


def expect_example_runs(shell):
    Path(shell, "bin").mkdir(parents=True)
    Path(shell, "bin/once").symlink_to(PROGRAM)
    variables = os.environ | {"PATH": f"{Path(shell, 'bin').absolute()}:{os.environ['PATH']}"}
    call = subprocess.run(
        [shell], input=EXAMPLE, cwd=shell, env=variables, capture_output=True, text=True, timeout=60
    )
    assert re.fullmatch(r"(receipt \d+\n)\1(2\n)", call.stdout), call
    unknown, settled = call.stderr.splitlines()
    assert "the outcome is unknown" in unknown and "having happened" in settled, call


def test_the_example_sends_each_order_once():
    in_parallel([(expect_example_runs, shell) for shell in ("sh", "bash")])


def value_of(variable):
    return re.search(f"^{variable}='(.*?)'", EXAMPLE, re.DOTALL | re.MULTILINE)[1]


def expect_check_is_right(key):
    """The first attempt dies before it sends the order, and the second after."""
    line = f'[ -n "$SENDS" ] && {{ {value_of("order")}; }}; kill -9 $$'
    run = ["run", "--check", value_of("check"), "--", key, "sh", "-c", line]
    assert once(*run)[0] == 122, key
    assert once("check", "--", key) == (0, b"no-effect\n", b""), key
    sending = subprocess.run(["env", "SENDS=1", PROGRAM, *run], input=b"", capture_output=True, timeout=60)
    assert sending.returncode == 122 and sending.stdout.startswith(b"receipt"), (key, sending)
    assert once(*run)[:2] == (0, b""), key


def test_its_check_finds_an_order_just_if_it_was_sent_whatever_its_key():
    Path("orders").touch()
    expect_check_is_right("order-42")
    keys = ["-17", r"ACME\tom-43", "order-42\norder-50", "order-42\n", "order-4", "order-.*", "%s", b"\xff"]
    in_parallel([(expect_check_is_right, key) for key in keys])
    assert len(Path("orders").read_text().splitlines()) == len(keys) + 1


run_tests(globals())
