#!/usr/bin/env python3
# Compares the built program's manifest with the system's own answers, on odd, deep and large trees.
import itertools
import os
import resource
import stat
import subprocess

from helpers import make_files, run_for_report, writers

KINDS = {stat.S_IFREG: "file", stat.S_IFDIR: "folder", stat.S_IFLNK: "link", stat.S_IFIFO: "pipe"}


def manifest(top):
    report = run_for_report(top)
    assert report["all_settled"], report["churn"]
    assert report["churn"] == {"flagged": [], "moves": [], "restless": []}
    return report["settled"]


def raw(text):
    """Undoes the escapes for bytes that aren't UTF-8, as README.md describes them."""
    return b"".join(
        bytes([ord(c) - 0x10FE00]) if 0x10FE80 <= ord(c) <= 0x10FEFF else c.encode() for c in text
    )


def spelled(name):
    """Escapes a name as README.md says that the report does."""

    def spell(char):
        if 0xDC80 <= ord(char) <= 0xDCFF or 0x10FE80 <= ord(char) <= 0x10FEFF:
            return "".join(chr(0x10FE00 + byte) for byte in char.encode(errors="surrogateescape"))
        return char

    return "".join(map(spell, name.decode(errors="surrogateescape")))


def snapshot(top):
    paths = [top]
    for folder, folders, files in os.walk(top):
        paths += [os.path.join(folder, name) for name in folders + files]

    entries = {}
    for path in paths:
        s = os.lstat(path)
        entries[os.path.relpath(path, top)] = {
            "kind": KINDS[stat.S_IFMT(s.st_mode)],
            "id": f"{s.st_dev}:{s.st_ino}",
            "size": s.st_size,
            "mode": f"{stat.S_IMODE(s.st_mode):04o}",
            "user": s.st_uid,
            "group": s.st_gid,
            "links": s.st_nlink,
            "modified_ns": str(s.st_mtime_ns),
            "changed_ns": str(s.st_ctime_ns),
        } | ({"target": os.readlink(path)} if stat.S_ISLNK(s.st_mode) else {})
    return entries


def check_exactly(top):
    before = snapshot(top)
    lines = manifest(top)
    assert len(lines) == len(before)
    for line in lines:
        if "target" in line:
            line["target"] = raw(line["target"])
    assert {raw(line.pop("path")): line for line in lines} == before
    assert snapshot(top) == before, "the tree was changed"


os.mkdir("empty")
check_exactly(b"empty")

os.mkdir("odd")
for name in [b"new\nline", b'"\\', b"\x1b[2J", b"\xff\xfe", "é\U0010feff".encode(), b"-", b"n" * 255]:
    os.mkdir(b"odd/" + name)
    open(b"odd/" + name + b"/" + name, "w").close()
os.link("odd/-/-", "odd/hard link")
os.chmod("odd/hard link", 0o4755)
os.utime("odd/hard link", ns=(0, -1_500_000_001))
os.utime("odd/-", ns=(0, 13_000_000_000 * 10**9))
os.mkfifo("odd/pipe")
for name, target in [(b"loop", b"loop"), (b"up", b".."), (b"out", b"/"), (b"broken", b"\xff")]:
    os.symlink(target, b"odd/" + name)
check_exactly(b"odd")

# Names that could be taken for each other: bad bytes, the characters that stand for them, the ones
# on each side of those, the replacement character, and the halves of a character.
PIECES = [b"\x80", b"\xff", b"\xf4\x8f", b"\xbb\xbf", b"\xed\xa0\x80", b"\xc0\xaf", b"\\", b"x"]
PIECES += [char.encode() for char in "\U0010fe7f\U0010fe80\U0010feff\U0010ff00\ufffd"]
names = {b"".join(parts) for size in (1, 2, 3) for parts in itertools.product(PIECES, repeat=size)}
names |= {spelled(piece).encode() for piece in PIECES + [spelled(b"\xff").encode()]}
os.mkdir("alike")
for name in names:
    os.symlink(name, b"alike/" + name)
check_exactly(b"alike")
lines = manifest("alike")
assert [line["path"] for line in lines] == sorted(["."] + [spelled(name) for name in names])
assert all(line["target"] == line["path"] for line in lines[1:])

for folder in range(200):
    make_files(f"large/{folder}", range(500))
check_exactly(b"large")

# This is deeper than a path may be long, and than the number of files that may be open.
DEPTH = 3000
os.mkdir("deep")
folder = os.open("deep", os.O_RDONLY)
for _ in range(DEPTH):
    os.mkdir("d", dir_fd=folder)
    below = os.open("d", os.O_RDONLY, dir_fd=folder)
    os.close(folder)
    folder = below
resource.setrlimit(resource.RLIMIT_NOFILE, (256, 256))
try:
    assert len(manifest("deep")) == DEPTH + 1
finally:
    subprocess.run(["rm", "-rf", "deep"], check=True)

# A folder that's busy while the pass is far below it doesn't cost the quiet part of the tree.
os.makedirs("comb/" + "d/" * 200)
for depth in range(200):
    open("comb/" + "d/" * depth + "z", "w").close()


def churn(stop):
    while not stop.is_set():
        open("comb/d/draft", "w").close()
        os.remove("comb/d/draft")


with writers(churn):
    report = run_for_report("comb")
flagged = {line["path"] for line in report["churn"]["flagged"]}
assert flagged <= {".", "d", "d/draft"}, sorted(flagged)[:9]
assert len(report["settled"]) >= 399
