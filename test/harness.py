"""Runs the built program, for the scripts beside this file."""
import os
import subprocess
import time
from contextlib import contextmanager


def run(source, *options):
    return subprocess.run(
        [os.environ["PROGRAM"], *options], input=source, capture_output=True, text=True, timeout=120
    )


def timed(name, study, *options, limit=None):
    """Runs the study, and prints how many seconds that took. They're counted by the clock, as a
    user would count them, so a limit has to leave room for the scripts that run beside this one."""
    start = time.monotonic()
    result = run(study.source, *options)
    seconds = time.monotonic() - start
    print(name, *options, f"({len(study.texts)} lines), {seconds:.2f} s: {result.stdout[:32]}", flush=True)
    assert limit is None or seconds < limit, f"it should take under {limit} s"
    return result


@contextmanager
def shown_on_failure(seed, study, result):
    """Prints a random study and its report if a check of them fails."""
    try:
        yield
    except Exception:
        print(f"seed {seed}:\n{study.source}\n\n{result.stdout}{result.stderr}")
        raise
