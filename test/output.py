#!/usr/bin/env python3
# Tries --output on a real disk, under the program's limits: odd files, kills and runs side by side.
import os
import resource
import signal
import time
from pathlib import Path

from helpers import make_files, run, start

LAST_GOOD = b"last good\n"
REPORT = Path("out/report.json")


def snapshot():
    stats = {path: path.lstat() for path in [Path("."), *Path(".").rglob("*")]}
    return {path: (s.st_ino, s.st_mode, s.st_size, s.st_ctime_ns) for path, s in stats.items()}


os.makedirs("tree/a")
os.mkdir("out")
Path("tree/a/x").write_text("old\n")
os.symlink("../latest.json", "tree/way_out")
os.symlink("out/report.json", "latest.json")
printed = run("tree")[1]

for file in ["out/report.json", "latest.json", "tree/way_out", REPORT.absolute()]:
    REPORT.write_bytes(LAST_GOOD)
    REPORT.chmod(0o640)
    assert run("tree", "-o", file) == (0, b"", ""), file
    assert REPORT.read_bytes() == printed and REPORT.stat().st_mode & 0o7777 == 0o640
    assert os.listdir("out") == ["report.json"] and os.readlink("latest.json") == str(REPORT)

for file in [b"tree.json", b"n" * 255, b"\xff\n"]:
    assert run("tree", "--output", file, umask=0o027) == (0, b"", ""), file
    assert open(file, "rb").read() == printed and os.stat(file).st_mode & 0o7777 == 0o640

# With this pause, a run that made its passes wouldn't end in time.
REPORT.write_bytes(LAST_GOOD)
os.mkfifo("pipe")
os.symlink("missing/report.json", "astray")
os.symlink("tree/new", "way_in")
before = snapshot()
for file, reason in [
    ("", "empty"),
    ("out", "it's a folder"),
    ("new/", "invalid"),
    ("n" * 256, ""),
    ("pipe", "a pipe"),
    ("/dev/null", "a device"),
    ("/dev/stdout", "a pipe"),
    ("missing/report.json", "no such file or folder"),
    ("missing/../report.json", "no such file or folder"),
    ("astray", "missing folder"),
    ("tree/a/x", "inside DIR"),
    ("way_in", "inside DIR"),
]:
    code, out, error = run("tree", "--pause", "1h", "-o", file)
    assert (code, out, error.count("\n")) == (2, b"", 1), error
    assert "--output" in error and file in error and reason in error, error
for top in ["nowhere", "no/where", "tree/a/x"]:
    assert run(top, "-o", REPORT) == run(top) and run(top)[0] == 2, top
assert snapshot() == before

# A file that the tree also has is left as it is.
os.mkdir("linked")
os.link(REPORT, "linked/twin")
before = snapshot()
for file in [REPORT, "latest.json"]:
    code, out, error = run("linked", "-o", file)
    assert (code, out) == (3, b"") and f"--output '{file}': it has another name in DIR" in error, error
assert {path for path, stat in snapshot().items() if stat != before[path]} <= {Path("out")}
os.remove("linked/twin")

for folder in range(40):
    make_files(f"large/{folder}", range(500))
large = run("large")[1]


# Writing fails partway through the report.
def limit_file_size():
    resource.setrlimit(resource.RLIMIT_FSIZE, (len(large) // 2, len(large) // 2))


code, out, error = run("large", "-o", REPORT, preexec_fn=limit_file_size)
assert (code, out) == (3, b"") and str(REPORT) in error, error
assert REPORT.read_bytes() == LAST_GOOD and os.listdir("out") == ["report.json"]


def is_writing():
    try:
        return any(path != REPORT and path.stat().st_size > 0 for path in Path("out").iterdir())
    except FileNotFoundError:
        return False


# The signal comes as soon as the report is seen being written, unless the run ends first.
for stop in [signal.SIGKILL, signal.SIGTERM, signal.SIGINT]:
    REPORT.write_bytes(LAST_GOOD)
    process = start("large", "-o", REPORT)
    while process.poll() is None and not is_writing():
        pass
    process.send_signal(stop)
    assert (process.wait(120), REPORT.read_bytes()) in [(-stop, LAST_GOOD), (-stop, large), (0, large)]

    assert run("tree", "-o", REPORT) == (0, b"", "") and os.listdir("out") == ["report.json"]

# A reader looks all the while that several runs save to one file.
runs = [start(top, "-o", REPORT) for top in ["large", "tree"] * 3]
deadline = time.monotonic() + 120
while any(process.poll() is None for process in runs) and time.monotonic() < deadline:
    assert REPORT.read_bytes() in [printed, large]
assert [process.wait(1) for process in runs] == [0] * 6
assert REPORT.read_bytes() in [printed, large] and os.listdir("out") == ["report.json"]
