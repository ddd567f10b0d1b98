#!/usr/bin/env python3
"""Where the records are kept, with the built program, $PROGRAM."""
import os
import subprocess
from itertools import product
from pathlib import Path

from calls import PROGRAM, run_tests


def test_no_variables_let_a_change_of_folder_run_a_request_again():
    names = ["ONCE_DIR", "XDG_STATE_HOME", "HOME"]
    others = {name: value for name, value in os.environ.items() if name not in names}
    for number, values in enumerate(product([None, "", "keys", "~/keys", "/"], repeat=3)):
        top = Path(f"places-{number}").absolute()
        given = {n: str(top / n) if v == "/" else v for n, v in zip(names, values) if v is not None}
        words = [PROGRAM, "run", "-n", "k", "sh", "-c", "echo sent >> ../orders"]
        calls = []
        for folder in (top / "a", top / "b"):
            folder.mkdir(parents=True)
            calls.append(subprocess.run(words, cwd=folder, env=others | given, capture_output=True))
        source = next((name for name in names if given.get(name)), None)
        if source and given[source].startswith("/"):
            assert [call.returncode for call in calls] == [0, 0], given
            assert (top / "orders").read_text() == "sent\n" and (top / source).is_dir(), given
        else:
            assert sorted(top.rglob("*")) == [top / "a", top / "b"], given
            for call in calls:
                assert call.returncode == 2 and f" {source or 'HOME'}".encode() in call.stderr, given


run_tests(globals())
