#!/usr/bin/env python3
# Tries the built program's exclusions on a real disk: odd names, hard patterns and a busy writer.
import ctypes
import os
import select

from helpers import make_files, run_for_report, writers


def settle(top, *patterns):
    """Returns the report of a run with these patterns, in which the whole tree has to settle."""
    options = [word for pattern in patterns for word in ["--exclude", pattern]]
    report = run_for_report(top, "--one-file-system", *options, timeout=60)
    assert report["all_settled"], report["churn"]
    return report


def excluded(report):
    assert all(line["why"] == "excluded" for line in report["churn"]["flagged"])
    return {line["path"] for line in report["churn"]["flagged"]}


# Each name, and how the report spells it.
ONE_CHARACTER = {
    b"\xff": "\U0010feff",
    b"\xf4": "\U0010fef4",
    b"\n": "\n",
    "é".encode(): "é",
    "\U0010feff".encode(): "\U0010fef4\U0010fe8f\U0010febb\U0010febf",
}
os.mkdir("odd")
for name in [*ONE_CHARACTER, b"\xf4\x8f"]:
    open(b"odd/" + name, "w").close()
assert excluded(settle("odd", "?")) == set(ONE_CHARACTER.values())
assert excluded(settle("odd", "*??")) == {"\U0010fef4\U0010fe8f"}
for name, spelled in ONE_CHARACTER.items():
    report = settle("odd", name)
    assert excluded(report) == {spelled} and report["exclude"] == [spelled]

# The longest of these are nearly as long as Linux lets an argument be.
bottom = "hard/" + "a/" * 500
make_files(bottom, ["a" * size for size in range(1, 256)])
hard = ["*a" * 100 + "b", "*a" * 65_000, "*" * 130_000 + "b", "*" + "?" * 128 + "b"]
hard += ["**/a/" * 100 + "b/*", "**/" * 43_000 + "b/*", "**/" + "a/" * 250 + "b/*"]
report = settle("hard", *hard)
assert not excluded(report) and len(report["settled"]) == 1 + 500 + 255

os.makedirs("busy/cache")
open("busy/app.log", "w").close()
open("busy/data", "w").close()

IN_OPEN = 0x20
libc = ctypes.CDLL(None)
watcher = libc.inotify_init()
for path in [b"busy/cache", b"busy/app.log"]:
    assert libc.inotify_add_watch(watcher, path, IN_OPEN) >= 0
settle("busy", "*.log", "cache/")
assert not select.select([watcher], [], [], 0)[0], "something excluded was opened"
settle("busy")
assert select.select([watcher], [], [], 0)[0], "the watcher doesn't see an open"


def write(stop):
    while not stop.is_set():
        with open("busy/app.log", "w") as log:
            log.write("line\n")
        open("busy/cache/draft", "w").close()
        os.rename("busy/cache/draft", "busy/cache/x")


with writers(write):
    for _ in range(10):
        report = settle("busy", "*.log", "cache/")
        assert report["passes"] == 2 and report["churn"]["restless"] == []
        assert excluded(report) == {"app.log", "cache"}

# On a large tree, thousands of plain patterns take about as long as one.
for folder in range(20):
    make_files(f"many/d/{folder}", [f"file-number-{file}.dat" for file in range(1000)])


def timed(patterns):
    """Returns the processor time of a run, which a busy machine hardly changes, and its report."""
    start = os.times()
    report = settle("many", *patterns)
    end = os.times()
    return end.children_user + end.children_system - start.children_user - start.children_system, report


one = timed(["/d/0/file-number-0.dat"])[0]
for patterns, count in [
    ([f"/d/{n % 20}/file-number-{n // 20}.dat" for n in range(3000)], 3000),
    ([f"file-number-{n}.dat" for n in range(990, 3990)], 200),
]:
    seconds, report = timed(patterns)
    assert len(excluded(report)) == count, patterns[0]
    assert seconds < 3 * one + 0.2, f"{patterns[0]} and the like took {seconds:.2f} s, and one {one:.2f} s"
