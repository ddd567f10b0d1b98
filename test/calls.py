"""What the Python scripts share: calling the built program, $PROGRAM."""
import os
import subprocess
import time

os.environ["ONCE_DIR"] = os.path.abspath("keys")
PIPE = subprocess.PIPE


def start(*words):
    return subprocess.Popen(
        [os.environ["PROGRAM"], *words], stdin=subprocess.DEVNULL, stdout=PIPE, stderr=PIPE
    )


def finish(process):
    output, errors = process.communicate(timeout=60)
    return process.returncode, output, errors


def once(*words):
    return finish(start(*words))


def wait_until(condition, seconds=60, what=""):
    deadline = time.monotonic() + seconds
    while not condition():
        assert time.monotonic() < deadline, f"timed out: {what}"
        time.sleep(0.02)


def states(*options):
    """Returns each listed key's state and attempt number."""
    rows = [line.split("\t") for line in once("list", *options)[1].decode().splitlines()]
    return {row[0]: (row[1], row[2]) for row in rows}


def run_tests(names):
    for name, test in list(names.items()):
        if name.startswith("test_"):
            print(name, flush=True)
            test()
