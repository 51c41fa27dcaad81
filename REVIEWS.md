# Reviews

## 2027-01-07, of fa69b3c
I found three bugs, all small. None gave a wrong manifest, or left FILE with half a report.

Tried with the built program, as root, on ext4 and tmpfs:
- 600 random trees, changed between passes, with and without exclusions. The manifest, `seen_in` and the
  moves all matched an independent model that knew which inode numbers were reused.
- `--output` through links, `..` and odd names, with FILE, its folder or DIR swapped or removed mid-run;
  6,000 runs saving to one FILE beside a reader; and 1,340 runs with one system call failed or killed.
- Odd patterns and options, extreme sizes and times, 1.5 million files in one folder, 200,000 hard
  links to a moving file, and renaming a folder of a million files.

Not tried: other users, mounts, network disks and real power cuts.

### Bugs
1. **A long list of exclusions takes minutes.**
   - Input: a quiet tree of a million files, `d/I/file-number-J.dat` for I and J from 0 to 999, and
     3,000 exact paths, such as `--exclude /d/12/file-number-7.dat`, for each I and J from 7 to 9.
   - Right: a few seconds more than the 6 s that it takes with no patterns. Each pattern names one
     file, and README.md gives no limit or cost for their number.
   - It took 218 s. With 100 such paths it took 13 s, with 1,000 it took 75 s, and with 1,000 patterns
     such as `*.ext12` it took 101 s.
2. **A run that ends by itself can leave hidden files, which pile up.**
   - Input: `out/report.json` exists, then `chattr +a out`, then `held-still tree -o out/report.json`.
   - Right: exit code 2 before any pass, since FILE can't be replaced. The ticket also says "A run
     that ends by itself leaves no other file behind", and README.md excuses only a kill or a crash.
   - It made its passes, exited with 3, and left two `.report.json.*.saving~` files: an empty one, and
     one with the whole report. A second run left two more.
   - In an ordinary folder, it also left a hidden file, with exit code 2 or 3, when `strace -e inject`
     gave EIO to the `fstatfs` or either of the first two stats of that file, or to the `close` of the
     old FILE.
3. **A FILE that can't be written or replaced isn't always refused before the passes.**
   - Input: `chattr +i out/report.json`, or `+a`, then `held-still tree -o out/report.json`.
   - Right: exit code 2 before any pass, as the ticket says of a FILE that won't do, and README.md of
     "one that you may not write or replace". A folder with `+i` is refused like that.
   - It made all its passes, and then exited with 3 and "access is denied". FILE was unchanged.

### For the owner to decide
These could hurt a user, though the rules allow them or name them as gaps. I saw each one happen.
- **A tree that goes away costs you the last good manifest.** Remove DIR after pass 1, with `-o`. FILE is
  replaced by a report with nothing settled, and the exit code is 1, as for one busy log.
- **One busy log can make the manifest out of date.** With `log` always being written, I made `done/batch`
  and deleted `spool/1` to `spool/4` after pass 2. Passes 1 and 2 won, so `spool` and its four deleted
  files were settled, and so was `done`, without `batch`. Passes 3 to 5 all saw otherwise.
- **A `chmod` during the save is undone.** FILE had mode 644, and I set 600 while the hidden file was
  being written. The run exited with 0, and FILE had 644 again.
- **A FILE with a hard link in the tree changes the tree** (open question 2). The run exited with 0, and
  the manifest gave that file 2 links and its old change time, both made false by the save.
- **A pattern with DIR's own path in front silently excludes nothing,** as in
  `held-still /srv/data --exclude /srv/data/cache`. The example in `--help`, `/data/tmp`, looks like one.
- **In a sticky folder that anyone can write, such as /tmp, more is refused than README.md says.** A FILE
  that has a second hard link or another owner gives 2, even for root. So a `cp -al` of last night's
  report there stops tonight's run.
- **Reading a birth time can kill a writer.** One held a write lease on a file with two hard links in
  the tree, and didn't handle SIGIO. It died of that signal.
- **A file that's being written through a memory mapping settles,** with exit code 0.
- **A deleted symbolic link "moves"** to a new one with its inode number and target.

## 2027-01-07, a second look, of 0255f5e
I looked where the review above didn't, and found two more small bugs. Neither put a wrong entry in the
manifest, or left one out of a settled branch. The code hasn't changed, so the three above still stand.

Tried with the built program, on ext4 and tmpfs:
- 9,500 random trees, some over 130 folders deep, with a writer acting between any two system calls of a
  pass. It moved, swapped, linked, replaced and locked entries. Each settled branch was just what the
  real one had been before the second pass, but for the first gap below.
- Real permission errors, by dropping root's right to ignore modes: in the tree, on FILE and on its folder.
- 600 runs with a failed system call in a pass or at the start, including no `openat2` or `statx`.
- 5,000 random patterns against an independent matcher, and `--one-file-system` on the mounts in /dev.
- DIR repointed, or the current folder renamed, mid-run; closed, full and non-blocking outputs; signals.
- FILE with an ACL, another owner, locks or leases; odd things at its hidden file's name; names in the
  tree that look like that file; and 100,000 files replaced at once by new ones.

Not tried: other users, new mounts, network disks and real power cuts.

### Bugs
4. **A hard link that can't be read is reported as a move, though nothing moved.**
   - Input: `a/x` and `z/x` are hard links to one file. After pass 1, `chmod 000 z`, in a run that can't
     ignore modes. One failed read of `z`, such as EIO, does it too.
   - Right: no move. The file kept both names, its link count and its change time. A folder that can't be
     read doesn't show that anything left it, and README.md doesn't list this among the false moves.
   - It gave `{"pass":2,"was_at":["a/x","z/x"],"now_at":["a/x"],"intact":true}`.
   - That can also shrink the manifest. With a busy `log`, `--passes 3` and the `chmod` after pass 2,
     passes 1 and 2 won, but `z/x` was flagged `moved` and `z` wasn't settled. With two separate files,
     both were settled.
5. **A long run with many moves takes minutes to give its report after the last pass.**
   - Input: a folder of 1,000 files that's renamed from `a` to `b`, or back, after each pass, with
     `--passes 4000 --pause 0s`. That's only 2,003 paths.
   - Right: a wait that grows in step with the passes. README.md says that each pass costs time for every
     path, and a million files give a report of a similar size in about 3 s.
   - The passes took 130 s, and then it took 247 s more. Doubling the passes about quadruples that wait:
     5 s for 500, 18 s for 1,000 and 67 s for 2,000.

### For the owner to decide
The rules allow these or name them as gaps. I saw each one happen.
- **The manifest can have a file at a path that it didn't have just before the second pass.** Pass 1 saw
  `c/z`, then `c` was moved away, and it came back during pass 2. `c` was flagged, but `c/z` was settled,
  and no flag on it tells a reader of `settled` alone. About 1 in 1,000 of the random trees showed it.
- **A move to an excluded place leaves a stale entry, where another move wouldn't.** With a busy `log`,
  `--passes 3` and `--exclude trash/`, I moved `in/x` to `trash/x` after pass 2. `in` and `in/x` were
  settled, though pass 3 saw that the file had gone.
- **An ordinary spool on ext4 gets false moves.** Two writers made and deleted files, and never renamed
  or linked one. Two of 60 runs reported moves, three in all.
- **A write lease on FILE holds the run up for 45 s.** Its holder was signaled and didn't let go. The run
  waited until Linux broke the lease, and then saved. README.md's limits don't mention it.
