"""What the Python scripts share: calling the built program, $PROGRAM."""
import hashlib
import os
import subprocess
import time
import traceback
from concurrent.futures import ThreadPoolExecutor
from pathlib import Path

os.environ["ONCE_DIR"] = os.path.abspath("keys")
PIPE = subprocess.PIPE
PROGRAM = os.environ["PROGRAM"]


def start(*words):
    return subprocess.Popen([PROGRAM, *words], stdin=subprocess.DEVNULL, stdout=PIPE, stderr=PIPE)


def finish(process):
    output, errors = process.communicate(timeout=60)
    return process.returncode, output, errors


def once(*words):
    return finish(start(*words))


def expect_answers(calls, folder="keys"):
    """Makes each call in turn.

    Each has its words, exit status, output and a part of its errors, and then any input for it.
    """
    for words, code, output, error, *given in calls:
        stdin = {"input": given[0]} if given else {"stdin": subprocess.DEVNULL}
        call = subprocess.run([PROGRAM, "--dir", folder, *words], capture_output=True, timeout=60, **stdin)
        assert (call.returncode, call.stdout) == (code, output) and error in call.stderr, call


def in_parallel(cases, at_once=None):
    """Each case is a function and its arguments. Returns their results, or shows every failure."""
    with ThreadPoolExecutor(at_once or len(cases)) as pool:
        runs = [pool.submit(*case) for case in cases]
    failures = [run.exception() for run in runs if run.exception()]
    for failure in failures:
        traceback.print_exception(type(failure), failure, failure.__traceback__)
    assert not failures, failures
    return [run.result() for run in runs]


def wait_until(condition, seconds=60, what=""):
    deadline = time.monotonic() + seconds
    while not condition():
        assert time.monotonic() < deadline, f"timed out: {what}"
        time.sleep(0.02)


def wait_for(name):
    """Returns shell code that waits up to a minute for a file."""
    return f"for _ in $(seq 1200); do [ -e {name} ] && break; sleep 0.05; done"


def folder_of(key, root="keys"):
    return Path(root, hashlib.sha256(key.encode()).hexdigest())


def states(*options):
    """Returns each listed key's state and attempt number."""
    rows = [line.split("\t") for line in once("list", *options)[1].decode().splitlines()]
    return {row[0]: (row[1], row[2]) for row in rows}


def run_tests(names):
    for name, test in list(names.items()):
        if name.startswith("test_"):
            print(name, flush=True)
            test()
