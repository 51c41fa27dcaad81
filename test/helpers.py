# What the scripts share. With no #! line, this isn't run as a test.
import json
import os
import subprocess
import threading
from contextlib import contextmanager

PROGRAM = os.environ["PROGRAM"]


def start(*arguments, **options):
    """Starts the built program, and doesn't wait for it."""
    return subprocess.Popen([PROGRAM, *arguments], **options)


def run(*arguments, timeout=120, **options):
    """Runs the built program. Returns its exit code, its output as bytes and its errors as text."""
    done = subprocess.run([PROGRAM, *arguments], capture_output=True, timeout=timeout, **options)
    return done.returncode, done.stdout, done.stderr.decode()


def read_report(code, output, error=""):
    """Parses what a run printed, and checks that its exit code says the same."""
    assert code in (0, 1), error
    report = json.loads(output)
    assert code == (0 if report["all_settled"] else 1), error
    return report


def run_for_report(*arguments, **options):
    return read_report(*run(*arguments, **options))


def make_files(folder, names):
    os.makedirs(folder)
    for name in names:
        open(f"{folder}/{name}", "w").close()


@contextmanager
def writers(*functions):
    """Runs each function in a thread for the whole block. It's given an event that says to stop."""
    stop = threading.Event()
    threads = [threading.Thread(target=function, args=(stop,)) for function in functions]
    for thread in threads:
        thread.start()
    try:
        yield
        assert all(thread.is_alive() for thread in threads), "a writer ended early"
    finally:
        stop.set()
        for thread in threads:
            thread.join()
