#!/usr/bin/env python3
"""Readers that are behind, or have gone, with the built program, $PROGRAM."""
import fcntl
import os
import socket
import subprocess
import time
from pathlib import Path

from calls import PIPE, PROGRAM, finish, folder_of, in_parallel, once, run_tests, start, wait_until


def test_a_runner_whose_reader_stalls_or_leaves_holds_nobody_up():
    for stream in (1, 2):
        for leaves in (False, True):
            key = f"reader-{stream}-{leaves}"
            line = f"touch {key}; head -c 3000000 /dev/zero >&{stream}; exit 5"
            words = ["run", key, "sh", "-c", line]
            expected = (5, bytes(3000000), b"") if stream == 1 else (5, b"", bytes(3000000))
            runner = start(*words)
            if leaves:
                (runner.stdout if stream == 1 else runner.stderr).close()
            wait_until(Path(key).exists)
            assert once(*words) == expected, key
            if leaves:
                assert runner.wait(60) == 141, key
            else:
                assert finish(runner) == expected, key


def test_lost_output_gives_141_if_its_reader_has_gone_and_otherwise_125():
    def without_reader(ends):
        os.close(ends[0])
        return ends[1]

    sinks = [
        ("pipe", without_reader(os.pipe()), 141),
        ("socket", without_reader([end.detach() for end in socket.socketpair()]), 141),
        ("full", os.open("/dev/full", os.O_WRONLY), 125),
    ]
    wrong = []
    for name, sink, expected in sinks:
        for stream in ("stdout", "stderr"):
            folder = ["--dir", f"{name}-{stream}"]
            once(*folder, "run", "killed", "sh", "-c", "kill -9 $$")
            once(*folder, "run", "--unknown-on", "1", "doubtful", "false")
            run = ["run", "both", "sh", "-c", "echo out; echo error >&2"]
            calls = [run, run, ["show", "--output", "both"]]
            if stream == "stdout":
                calls += [
                    ["list"],
                    ["show", "both"],
                    ["check", "killed", "echo happened; echo receipt"],
                    ["check", "--all"],
                    ["run", "killed", "sh", "-c", "kill -9 $$"],
                    ["retire", "both"],
                    ["retire", "--older-than", "0s"],
                ]
            for words in calls:
                streams = {"stdin": subprocess.DEVNULL, "stdout": PIPE, "stderr": PIPE, stream: sink}
                call = subprocess.run([PROGRAM, *folder, *words], timeout=60, **streams)
                if call.returncode != expected:
                    wrong.append((name, stream, words[:2], call.returncode))
        os.close(sink)
    assert not wrong, wrong


def test_a_stalled_runner_gives_up_its_attempt_once_the_command_is_killed():
    words = ["run", "stalled", "sh", "-c", "touch stalled; head -c 3000000 /dev/zero; kill -9 $$"]
    runner = start(*words)
    wait_until(Path("stalled").exists)
    assert once(*words)[0] == 122
    assert finish(runner)[:2] == (122, bytes(3000000))


def expect_damage_while_printing_is_noticed(key, damage):
    words = ["run", key, "head", "-c", "3000000", "/dev/zero"]
    runner = start(*words)
    wait_until(lambda: b"\nstate    completed\n" in once("show", key)[1])
    readers = [start(*words), start("show", "--output", key)]
    for reader in readers:
        assert reader.stdout.read(1) == b"\0"  # It has verified the recording, and now stalls.
    [recording] = folder_of(key).glob("*.output")
    with open(recording, "r+b") as file:
        file.seek(-1, os.SEEK_END)
        damage(file)
    for caller in (*readers, runner):
        code, _, errors = finish(caller)
        assert code == 125 and errors.endswith(b" is damaged\n"), (key, code, errors)


def test_a_recording_that_is_damaged_while_it_is_printed_fails_the_call():
    expect_damage_while_printing_is_noticed("cut", lambda file: file.truncate(2000000))
    expect_damage_while_printing_is_noticed("overwritten", lambda file: file.write(b"X"))


def complete(folder, keys):
    results = in_parallel([(once, *folder, "run", key, "true") for key in keys], at_once=4)
    assert {code for code, _, _ in results} == {0}


def test_a_loop_that_reads_retired_keys_can_list():
    # Long keys fill the pipe as thousands of short ones do.
    keys = [f"{number}-{'k' * 4000}" for number in range(40)]
    complete(["--dir", "loop"], keys)
    line = """
        "$PROGRAM" --dir loop retire --older-than 0s |
        while read -r key; do "$PROGRAM" --dir loop list --unknown; echo "$key"; done
    """
    loop = subprocess.run(["timeout", "30", "sh", "-c", line], stdout=PIPE, text=True)
    assert loop.returncode == 0 and sorted(loop.stdout.split()) == sorted(keys)


def test_others_go_on_while_retiring_2500_keys_is_stalled():
    folder = ["--dir", "many"]
    keys = [f"order-2027-01-07-customer-0000-{number}" for number in range(1, 2501)]
    complete(folder, keys)
    retirer = start(*folder, "retire", "--older-than", "0s")
    fcntl.fcntl(retirer.stdout, fcntl.F_SETPIPE_SZ, 65536)

    def retired():
        code, listing, _ = once(*folder, "list")
        assert code == 0
        return [line.split(b"\t")[0] for line in listing.splitlines() if b"\tretired\t" in line]

    try:
        before, now = None, []
        while len(now) < 1000 or now != before:
            time.sleep(0.5)
            before, now = now, retired()
        assert once(*folder, "check", "--all") == (0, b"", b"")
        assert once(*folder, "run", now[-1], "true") == (121, b"", b"once: refused: the key is retired\n")
        assert retirer.poll() is None
    finally:
        code, output, _ = finish(retirer)
    assert code == 0 and sorted(output.decode().split()) == sorted(keys)


def test_a_recording_that_is_retired_while_it_is_shown_is_printed_whole():
    once("run", "shown", "head", "-c", "3000000", "/dev/zero")
    shower = start("show", "--output", "shown")
    assert os.read(shower.stdout.fileno(), 1) == b"\0"
    assert once("retire", "--forget", "shown") == (0, b"shown\n", b"")
    assert finish(shower) == (0, bytes(2999999), b"")


def full_pipe():
    reader, writer = os.pipe()
    os.write(writer, bytes(fcntl.fcntl(writer, fcntl.F_GETPIPE_SZ)))
    return reader, writer


def is_unlocked(folder):
    descriptor = os.open(folder, os.O_RDONLY)
    try:
        fcntl.flock(descriptor, fcntl.LOCK_EX | fcntl.LOCK_NB)
        return True
    except BlockingIOError:
        return False
    finally:
        os.close(descriptor)


def expect_nothing_is_locked_while_stalled(number, line):
    """Nobody waits for anything but a folder's lock, which this takes as the strictest call would."""
    root = Path(f"stalled-{number}")
    folder = ["--dir", root]
    once(*folder, "run", "done", "sh", "-c", "echo out; echo error >&2")
    once(*folder, "run", "loud", "sh", "-c", "echo error >&2")
    once(*folder, "run", "--check", "echo happened", "--unknown-on", "1", "lost", "false")
    if "damaged" in line:
        once(*folder, "run", "damaged", "true")
        (folder_of("damaged", root) / "1.json").write_text("junk")

    reader, writer = full_pipe()
    words = [PROGRAM, *folder, *line.split("#")[0].split()]
    operator = subprocess.Popen(words, stdin=subprocess.DEVNULL, stdout=writer, stderr=writer)
    os.close(writer)
    with open(reader, "rb") as stream:
        try:
            time.sleep(1)
            wait_until(lambda: all(map(is_unlocked, [root, *root.glob("?" * 64)])), 10, line)
            assert operator.poll() is None, line
        finally:
            stream.read()
            operator.wait(60)


def test_no_operators_command_keeps_a_lock_while_it_waits_for_its_reader():
    lines = [
        "list",
        "list --unknown",
        "list # damaged",
        "show done",
        "show damaged",
        "show --output done",
        "show --output loud",
        "check lost",
        "check done",
        "check --all",
        "settle done happened",
        "retire done",
        "retire lost",
        "retire --forget done",
        "retire --older-than 0s",
        "retire --older-than 0s --forget",
        "retire --older-than 1h # damaged",
        "retire --damaged",
    ]
    in_parallel([(expect_nothing_is_locked_while_stalled, *case) for case in enumerate(lines)])


run_tests(globals())
