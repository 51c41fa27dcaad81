#!/usr/bin/env python3
# Tries --output on files that Linux won't let be replaced. Setting those up takes root, and a disk
# that has chattr's flags.
import ctypes
import itertools
import os
import shutil
import subprocess
import sys
from contextlib import contextmanager, nullcontext
from pathlib import Path

from helpers import run

LAST_GOOD = b"last good\n"
OUT, REPORT = Path("out"), Path("out/report.json")
OTHER_USER = 4321
PR_CAPBSET_DROP, CAP_CHOWN, CAP_DAC_OVERRIDE, CAP_DAC_READ_SEARCH, CAP_FOWNER = 24, 0, 1, 2, 3
libc = ctypes.CDLL(None)


# The program stays the same user, but has to go by modes and owners as any other would.
def give_up_rights():
    for right in [CAP_CHOWN, CAP_DAC_OVERRIDE, CAP_DAC_READ_SEARCH, CAP_FOWNER]:
        assert libc.prctl(PR_CAPBSET_DROP, right, 0, 0, 0) == 0


def run_on_tree(*arguments, **options):
    return run("tree", *arguments, timeout=20, **options)


@contextmanager
def flagged(path, flag):
    subprocess.run(["chattr", f"+{flag}", path], check=True, capture_output=True)
    try:
        yield
    finally:
        subprocess.run(["chattr", f"-{flag}", path], check=True)


def own(path, user, mode):
    os.chown(path, user, os.getgid())
    path.chmod(mode)


def expect_refusal(file=REPORT, leads_to="", **options):
    before = REPORT.stat().st_ctime_ns
    answer = run_on_tree("-o", file, **options)
    assert answer == (2, b"", f"held-still: --output '{file}': {leads_to}access is denied\n"), answer
    assert os.listdir(OUT) == [REPORT.name] and REPORT.read_bytes() == LAST_GOOD
    assert REPORT.stat().st_ctime_ns == before


os.makedirs("tree/a")
OUT.mkdir()
REPORT.write_bytes(LAST_GOOD)
os.symlink(REPORT, "latest.json")
try:
    with flagged(REPORT, "i"):
        run_on_tree(preexec_fn=give_up_rights)
    own(REPORT, OTHER_USER, 0o644)
except (OSError, subprocess.SubprocessError) as problem:
    print(f"skipped, since this user or disk can't lock a file: {problem}")
    sys.exit()

for path, flag in [(REPORT, "i"), (REPORT, "a"), (OUT, "a")]:
    with flagged(path, flag):
        expect_refusal()
        expect_refusal("latest.json", f'"{REPORT}": ')

# With no FILE to ask about, it takes a hidden file to find out that none can be removed.
with flagged(OUT, "a"):
    answer = run_on_tree("-o", "out/new.json")
    assert answer == (2, b"", "held-still: --output 'out/new.json': access is denied\n"), answer
[hidden] = set(OUT.iterdir()) - {REPORT}
assert hidden.match(".new.json.*.saving~") and hidden.stat().st_size == 0
hidden.unlink()

own(OUT, OTHER_USER, 0o1770)
own(REPORT, OTHER_USER, 0o666)
expect_refusal(preexec_fn=give_up_rights)

# Linux itself says which of these can be written and replaced, and the program has to agree at once.
REPLACE = 'test -w "$0" && : > out/new && mv -fT out/new "$0"'
FLAGS = [None, (REPORT, "i"), (REPORT, "a"), (OUT, "i"), (OUT, "a")]
USERS = [os.getuid(), OTHER_USER]
for flag, folder_user, folder_mode, file_user, file_mode, rights in itertools.product(
    FLAGS, USERS, [0o770, 0o1770, 0o330, 0o550], USERS, [0o666, 0o220, 0o444], [None, give_up_rights]
):
    case = (flag, folder_user, oct(folder_mode), file_user, oct(file_mode), rights)
    shutil.rmtree(OUT)
    OUT.mkdir()
    REPORT.write_bytes(LAST_GOOD)
    own(OUT, folder_user, folder_mode)
    own(REPORT, file_user, file_mode)
    with flagged(*flag) if flag else nullcontext():
        code, _, error = run_on_tree("-o", REPORT, "--pause", "0s", preexec_fn=rights)
        assert os.listdir(OUT) == [REPORT.name], case
        assert (REPORT.read_bytes() == LAST_GOOD) == (code != 0), case

        if code == 0:
            own(REPORT, file_user, file_mode)
        linux = subprocess.run(["sh", "-c", REPLACE, REPORT], capture_output=True, preexec_fn=rights)
        assert code == (0 if linux.returncode == 0 else 2), (case, code, error)
