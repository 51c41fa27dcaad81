#!/usr/bin/env python3
# Runs the built program while a writer deletes entries and makes new ones with their inode numbers.
import ctypes
import fcntl
import os
import signal
import struct
import subprocess
import tempfile
import time

from helpers import read_report, start

IN_CLOSE_NOWRITE = 0x10
libc = ctypes.CDLL(None)


def watch(folder, mask):
    """Returns an endless iterator over the names of the entries that have these inotify events."""
    events = open(libc.inotify_init(), "rb")
    assert libc.inotify_add_watch(events.fileno(), folder.encode(), mask) >= 0

    def next_name():
        *_, size = struct.unpack("iIII", events.read(16))
        return events.read(size).rstrip(b"\0").decode()

    return iter(next_name, None)


class NotReused(Exception):
    """The disk didn't give out the inode number again, or another program got it first."""


def append(path):
    with open(path, "a") as file:
        file.write("line\n")


def make_with_inode(path, old, make=append):
    # The disk gives out its lowest free number, so any below the old one have to be used up.
    for spare in range(1000):
        make(path)
        if os.lstat(path).st_ino == old.st_ino:
            return
        os.rename(path, f"../spare{spare}")
    raise NotReused


def run_beside(writer, passes, setup):
    """Runs the program on a new tree. The generator `writer` takes one turn in each pause."""
    os.chdir(tempfile.mkdtemp(dir=home))
    for folder in ["a", "b", "logs"]:
        os.makedirs(f"tree/{folder}")
    os.chdir("tree")
    append("a/x")
    append("logs/app")
    setup()

    closed = watch(".", IN_CLOSE_NOWRITE)
    arguments = [".", "--passes", str(passes), "--pause", "1s"]
    run = start(*arguments, stdout=subprocess.PIPE, stderr=subprocess.DEVNULL)
    try:
        turns = writer()
        for _ in range(passes - 1):
            # A pass ends by closing its last folder, and then the top.
            assert "logs" in closed and "" in closed
            run.send_signal(signal.SIGSTOP)
            next(turns, None)
            run.send_signal(signal.SIGCONT)
        output = run.communicate(timeout=20)[0]
    finally:
        run.kill()

    report = read_report(run.returncode, output)
    return {
        "agreed": report["agreed_passes"],
        "settled": ", ".join(line["path"] for line in report["settled"]),
        "flagged": ", ".join(f"{line['path']} {line['why']}" for line in report["churn"]["flagged"]),
        "moves": report["churn"]["moves"],
    }


def check(writer, passes, setup=lambda: None, **expected):
    for _ in range(1 if skipped else 15):
        try:
            got = run_beside(writer, passes, setup)
        except NotReused:
            # A script that runs beside this one takes every free number for a few seconds.
            time.sleep(2)
            continue
        assert got == {"agreed": [1, 2], "moves": []} | expected, f"{writer.__name__}: {got}"
        return

    # The cases that need no reused number still run.
    skipped.append(writer.__name__)
    with open(os.environ["SKIP_FILE"], "w") as skip:
        skip.write(f"this disk didn't reuse an inode number for {', '.join(skipped)}")


def new_file_after_the_best_pair():
    append("logs/app")
    yield
    append("logs/app")
    old = os.stat("a/x")
    os.remove("a/x")
    make_with_inode("b/y", old)


def new_file_with_the_same_size_and_time():
    old = os.stat("a/x")
    os.remove("a/x")
    make_with_inode("b/y", old)
    os.utime("b/y", ns=(old.st_atime_ns, old.st_mtime_ns))
    yield


def moved_and_written():
    os.rename("a/x", "b/y")
    append("b/y")
    yield


def new_file_a_pass_later():
    old = os.stat("a/x")
    os.rename("a/x", "../away")  # This keeps the number from other programs until it's needed.
    yield
    os.remove("../away")
    make_with_inode("b/y", old)


def new_folder():
    old = os.stat("a/d")
    os.rmdir("a/d")
    make_with_inode("a/e", old, os.mkdir)
    yield


def new_pipe():
    old = os.stat("a/x")
    os.remove("a/x")
    make_with_inode("b/y", old, os.mkfifo)
    os.utime("b/y", ns=(0, 0))
    yield


def new_link():
    old = os.lstat("a/link")
    os.remove("a/link")
    make_with_inode("b/y", old, lambda path: os.symlink("new", path))
    yield


def moved_under_a_lease():
    """The lease outlasts the run, which times out if it waits."""
    os.rename("a/x", "b/y")
    append("b/y")
    with open("b/y", "a") as file:
        fcntl.fcntl(file, fcntl.F_SETLEASE, fcntl.F_WRLCK)
        yield


def written_under_a_lease():
    with open("a/x", "ab", buffering=0) as file:
        fcntl.fcntl(file, fcntl.F_SETLEASE, fcntl.F_WRLCK)
        file.write(b"line\n")
        yield
        assert fcntl.fcntl(file, fcntl.F_GETLEASE) == fcntl.F_WRLCK, "the lease was broken"


def leased_with_a_folders_number():
    old = os.stat("a/d")
    os.rmdir("a/d")
    make_with_inode("a/y", old)
    with open("a/y", "a") as file:
        fcntl.fcntl(file, fcntl.F_SETLEASE, fcntl.F_WRLCK)
        yield
        assert fcntl.fcntl(file, fcntl.F_GETLEASE) == fcntl.F_WRLCK, "the lease was broken"


home = os.getcwd()
skipped = []
signal.alarm(300)  # The wait for the end of a pass has no limit of its own.
signal.signal(signal.SIGIO, signal.SIG_IGN)  # This asks for a lease back.
MOVED = {
    "settled": "logs, logs/app",
    "flagged": ". unsettled_inside, a changed, a/x moved, b changed, b/y moved",
    "moves": [{"pass": 2, "was_at": ["a/x"], "now_at": ["b/y"], "intact": False}],
}

check(moved_and_written, 2, **MOVED)
check(
    new_file_after_the_best_pair,
    3,
    settled="a, a/x, b",
    flagged=". unsettled_inside, b/y in_other_passes, logs unsettled_inside, logs/app changed",
)
check(
    new_file_with_the_same_size_and_time,
    2,
    settled="logs, logs/app",
    flagged=". unsettled_inside, a changed, a/x vanished, b changed, b/y appeared",
)
check(
    new_file_a_pass_later,
    3,
    agreed=[2, 3],
    settled="a, logs, logs/app",
    flagged=". unsettled_inside, a/x in_other_passes, b changed, b/y appeared",
)
check(
    new_folder,
    2,
    setup=lambda: os.mkdir("a/d"),
    settled="a/x, b, logs, logs/app",
    flagged=". unsettled_inside, a changed, a/d vanished, a/e appeared",
)
check(
    new_link,
    2,
    setup=lambda: os.symlink("old", "a/link"),
    settled="a/x, logs, logs/app",
    flagged=". unsettled_inside, a changed, a/link vanished, b changed, b/y appeared",
)

# A pipe is never opened, so there's no telling that it's new.
check(new_pipe, 2, setup=lambda: (os.remove("a/x"), os.mkfifo("a/x")), **MOVED)
check(moved_under_a_lease, 2, **MOVED)
check(
    written_under_a_lease,
    3,
    agreed=[2, 3],
    settled="., a, a/x, b, logs, logs/app",
    flagged="",
)
check(
    leased_with_a_folders_number,
    3,
    setup=lambda: os.mkdir("a/d"),
    agreed=[2, 3],
    settled="., a, a/x, a/y, b, logs, logs/app",
    flagged="a/d in_other_passes",
)
