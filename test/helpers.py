"""Commands that leave a helper behind, which has shed some of what ties it to its attempt."""
import os
import resource
import sys

DESCRIPTORS = {"output": 1, "errors": 2, "lock": 100}


def python_command(code):
    """Returns the words of a command that runs this code, with os, sys, time, `key` and `helpers`."""
    here = os.path.dirname(os.path.abspath(__file__))
    setup = f"import os, sys, time; sys.path.insert(0, {here!r}); import helpers"
    return [sys.executable, "-B", "-c", f"{setup}; key = os.environ['ONCE_KEY']\n{code}"]


def leave(line, keeps, after_exit=False):
    """Has a helper run a shell line, at once or after this process exits.

    Of "output", "errors", "lock" and "marks", it only keeps those that are in the text `keeps`.
    """
    exited, alive = os.pipe()
    if os.fork():
        return
    for name, descriptor in DESCRIPTORS.items():
        if name not in keeps:
            os.close(descriptor)
    if "marks" not in keeps:
        resource.setrlimit(resource.RLIMIT_FSIZE, (9999, 9999))
        del os.environ["ONCE_ATTEMPTS"]
    if after_exit:
        os.close(alive)
        os.read(exited, 1)
    os.execvp("sh", ["sh", "-c", line])


def leave_sleeper(key, keeps):
    """Leaves a helper that puts its pid in the file KEY-helper, and sleeps for a minute."""
    leave(f"echo $$ > {key}-new; mv {key}-new {key}-helper; exec sleep 60", keeps)
