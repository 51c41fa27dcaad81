# Notes

## Open questions
- **Does a quiet file in a restless folder belong in the manifest?** Taken as yes, since the spec
  asks for the largest part that agreed. The folder itself is flagged, and so is each one above it.
- **Which two passes, if none agreed on everything?** Taken as the one consecutive pair that settles
  the most paths. Branches from different pairs are never mixed, since a file that moved between
  those pairs could then be listed twice or not at all.
- **Should the last two passes win if they agreed on all that's readable?** Taken as no, since the
  spec asks for the largest part. So in a tree that shrank and has an unreadable folder, such as
  lost+found, the manifest may come from an earlier pair and list files that have since been deleted.
- **Has a file been seen moving if two passes in a row missed it on the way?** Taken as no, so the
  folders can settle in those two passes. It shows only as having vanished and appeared. Looking
  further back would give more false moves on a disk that keeps no birth times.
- **How long does a move unsettle its folders?** Taken as until two passes that both come after
  the move agree on them. So it also counts against every earlier pair.
- **May it open a file on which a writer holds a lease?** Stet reads a birth time only from an open
  file, and any open signals the holder of a write lease, such as Samba, to give it up. Taken as yes,
  since the writer isn't blocked, but only for a changed file whose device and inode number were seen
  on a file at another path. That includes one with two hard links in the tree that's only written to.

## Rules that must always hold
1. A branch is called settled only if every entry in it matched in the same two consecutive passes.
2. A file that's seen moving unsettles both the folder that it left and the one that it entered.
3. Every path that any pass saw is either settled or flagged, and never both.
4. Nothing is flagged without a cause, and I get the whole tree or else the most that any two
   consecutive passes settled.
5. It never makes more passes than I allowed.
6. A file that moves during the listing is never in the manifest twice, and never missing from a
   branch that's called settled.
7. It never changes my tree, and never makes my writers wait.
8. A deleted file is never said to have moved to one whose birth time can be read and shows it to be
   new, nor a symbolic link to one with another target. A file that really moved still counts under
   rule 2, even if it was also written to.
9. It reads no file's contents.

## Other rules
- A pair of passes that settles the whole tree wins over a larger part from another pair. Of pairs
  that are as good, the latest wins.
- A pause is at least 20 ms, so that it outlasts a tick of the clock that stamps files. It's at least
  2.01 s if any change time in the last pass is a whole second, which suggests a coarse disk.
- An entry that two passes fail to read in the same way is flagged, but causes no more retries.
- If the top folder goes away or is swapped after the first pass, that's churn and not an error.
  A top that's a link, and is repointed just as the first pass opens it, can end the run with 2.
- A file is in the manifest once for each of its hard links, and for each place where it's mounted.
- Gaining or losing a hard link within the tree counts as a move. So does a change to a folder that's
  mounted at two places in the tree, or to a file in it, since it's then seen twice.
- A move lists all of a file's hard links, even those that stayed and are settled.
- A move into or out of the tree shows only as `appeared` or `vanished`.
- A new file that takes both the name and the inode number of a deleted one is `changed`.
- Each entry of a moved folder is listed as a move of its own.
- Other disks that are mounted in the tree are listed too.
- `settled` and `flagged` are sorted by path.
- Listing a folder or reading a link may update its access time, as `ls` does.
