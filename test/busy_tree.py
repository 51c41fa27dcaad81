#!/usr/bin/env python3
# Runs the built program many times while real writers move files and folders under it.
import os
import random
import time

from helpers import make_files, run_for_report, writers

FILES = 40
RUNS = 60

make_files("tree/quiet", range(FILES))
make_files("tree/queue/a", range(FILES))
make_files("tree/queue/z", [])
make_files("tree/flip/a/box", range(FILES))
make_files("tree/flip/z", [])
make_files("tree/logs", [])
# These keep a pass busy between the two ends of each move.
make_files("tree/queue/m", range(1000))
make_files("tree/flip/m", range(1000))


def hop(stop, top, names):
    """Moves entries between a/ and z/ in bursts, with rests in which they can settle."""
    sides = {name: "a" for name in names}
    while not stop.wait(random.random() * 0.15):
        end = time.monotonic() + random.random() * 0.1
        while time.monotonic() < end:
            name = random.choice(names)
            other = "z" if sides[name] == "a" else "a"
            os.rename(f"{top}/{sides[name]}/{name}", f"{top}/{other}/{name}")
            sides[name] = other


def write_logs(stop):
    while not stop.wait(0.001):
        with open("tree/logs/next", "w") as log:
            log.write("line\n")
        os.rename("tree/logs/next", "tree/logs/current")


def check(report):
    assert 2 <= report["passes"] <= 3

    settled = {line["path"] for line in report["settled"]}
    flagged = {line["path"]: line["why"] for line in report["churn"]["flagged"]}
    assert not settled & flagged.keys()
    assert len({line["id"] for line in report["settled"]}) == len(settled), "listed twice"

    def settled_in(top):
        return sum(path == top or path.startswith(top + "/") for path in settled)

    assert settled_in("quiet") == 1 + FILES
    assert settled_in("queue/m") == settled_in("flip/m") == 1001
    if "queue" in settled:
        assert settled_in("queue") == 4 + 1000 + FILES, "a file is missing from a settled branch"
    if "flip" in settled:
        assert settled_in("flip") == 5 + 1000 + FILES, "a file is missing from a settled branch"

    for path, why in flagged.items():
        if why != "in_other_passes" and path != ".":
            assert (os.path.dirname(path) or ".") in flagged, path
    for move in report["churn"]["moves"]:
        if move["pass"] >= report["agreed_passes"][1]:
            for path in move["was_at"] + move["now_at"]:
                assert path in flagged and os.path.dirname(path) in flagged, move

    return "queue" in settled, "flip" in settled


with writers(
    lambda stop: hop(stop, "tree/queue", [str(n) for n in range(FILES)]),
    lambda stop: hop(stop, "tree/flip", ["box"]),
    write_logs,
):
    arguments = ["tree", "--passes", "3", "--pause", "0s"]
    outcomes = [check(run_for_report(*arguments, timeout=60)) for _ in range(RUNS)]

queue, flip = map(sum, zip(*outcomes))
print(f"of {RUNS} runs, queue settled in {queue} and flip in {flip}")
assert queue < RUNS and flip < RUNS, "the writers were never noticed"
