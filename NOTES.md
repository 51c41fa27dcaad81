# Notes

## Open questions
- **Has a file moved if it both loses paths that the later pass couldn't read and gains paths that the
  earlier one couldn't?** The ticket excuses only one or the other, but two changes of mode are enough
  to cause both, against rule 18. Taken as no if the file is wholly unchanged and has a hard link for
  each of those paths, and otherwise as yes, since a rename looks like that too.

## Rules that must always hold
1. A branch is called settled only if every entry in it matched in the same two consecutive passes.
2. A file that's seen moving unsettles both the folder that it left and the one that it entered.
3. Every path that any pass saw is either settled or flagged, and never both.
4. Nothing is flagged without a cause. If the last two passes agreed on all that could be read, my
   manifest comes from those two, and has every path that they saw, except what's excluded, what's
   unreadable and the folders above what's unreadable. Otherwise I get the most that any two
   consecutive passes settled.
5. It never makes more passes than I allowed.
6. A file that moves during the listing is never in the manifest twice, and never missing from a
   branch that's called settled.
7. It never changes my tree, and never makes my writers wait.
8. A deleted file is never said to have moved to one whose birth time can be read and shows it to be
   new, nor a symbolic link to one with another target. A file that really moved still counts under
   rule 2, even if it was also written to.
9. It reads no file's contents.
10. What either of the manifest's two passes couldn't read is never called settled, and nor is any
    folder above it.
11. Nothing that I excluded, or that's below it, is ever in my manifest, and nothing is excluded
    unless I asked.
12. Every entry that a settled folder had is either in my manifest or flagged `excluded`.
13. A change that alters no kept file or folder never adds a pass, unsettles a path or makes a folder
    restless.
14. However a run ends, and whenever I look, `--output`'s FILE is either as it was before or one whole
    report.
15. With `--output`, exit code 0 or 1 means that this run's whole report was saved.
16. FILE is replaced only if both of the manifest's passes could list the top of my tree.
17. Saving the report never changes a file or folder that the last pass kept.
18. A path's becoming readable or unreadable is never, by itself, reported as a move.

## Other rules
- The manifest comes from one pair of passes. Pairs are never mixed, since a file that moved between
  them could then be listed twice or not at all.
- A quiet file in a restless folder is in the manifest. The folder is flagged, as is each one above.
- A move unsettles its folders until two passes that both come after it agree on them. So it also
  counts against every earlier pair.
- A file that two passes in a row missed hasn't been seen moving, so the folders can settle in those
  two passes. It shows only as having vanished and appeared.
- A leased file may be opened for its birth time, but only if it has changed, and its device and inode
  number were seen on a file at another path. That includes one with two hard links in the tree
  that's only written to.
- A pause is at least 20 ms, so that it outlasts a tick of the clock that stamps files. It's at least
  2.01 s if any change time in the last pass is a whole second, which suggests a coarse disk.
- An entry that two passes fail to read in the same way is flagged, but causes no more retries.
- A folder that can't be searched, as with mode 444, is `unreadable`, even if it's empty, and shows
  no names.
- If the last two passes fail to read the top folder in the same way, they agree, and the manifest is
  empty. Two passes that find it gone don't agree.
- If the top folder goes away or is swapped after the first pass, that's churn, and only rule 16 can
  make it an error.
  A top that's a link, and is repointed just as the first pass opens it, can end the run with 2.
- A file is in the manifest once for each of its hard links, and for each place where it's mounted.
- Gaining or losing a hard link within the tree counts as a move. So does a change to a folder that's
  mounted at two places in the tree, or to a file in it, since it's then seen twice.
- A file that keeps its link count hasn't moved if it only loses paths that the later pass couldn't
  read, or only gains paths that the last pass to see it couldn't. That includes paths below an
  unreadable folder. But rule 2 outranks this if a pass saw the file at more paths than it has names,
  and it didn't look the same each time.
- A move lists all of a file's hard links, even those that stayed and are settled.
- A move into or out of the tree, or an excluded place, shows only as `appeared` or `vanished`. So it
  doesn't count against an earlier pair.
- A new file that takes both the name and the inode number of a deleted one is `changed`.
- Each entry of a moved folder is listed as a move of its own.
- Other disks that are mounted in the tree are listed too, unless `--one-file-system` is given. Even
  then, a single file that's mounted from another disk is kept.
- A path that any pass excluded is `excluded`, and not `in_other_passes`, even if neither of the
  manifest's passes saw it. If one of those two kept it, or it's `moved`, it's judged as if the passes
  that excluded it had found nothing there.
- Rule 6 outranks `excluded` in one race. If a pass missed a name as it was being made, and the next
  finds a folder there that `cache/` or `--one-file-system` excludes, just as its parent changes again,
  the path has `appeared`. A file that I wanted may have had that name a moment before.
- An entry that can't even be examined, such as a dead mount, is `unreadable` under `cache/` or
  `--one-file-system`. A pattern with no `/` at its end does exclude it.
- The argument after `--exclude` is its pattern, even if it begins with a dash.
- In a pattern, `]`, `{`, `!` and spaces are plain, and a part of three or more stars is `*`. The
  parts `\.` and `\.\.` aren't refused, and match nothing.
- The line on standard error that counts the paths includes the excluded ones in its total.
- `settled` and `flagged` are sorted by path.
- Listing a folder or reading a link may update its access time, as `ls` does.
- FILE is checked again just before it's saved, and a link is followed to where it leads then. If it
  won't do any more, the run exits with 3.
- A FILE that's inside DIR is refused, even if its place is excluded or on another disk.
- Only FILE's nine permission bits are kept, since the new file may have another owner.
- `--help` beside `--output` isn't a run under rule 15. It prints the help, saves nothing and exits
  with 0.
- A link in the tree that leads out of it will do as FILE, since the link isn't changed.
- If `--output` is given twice, the last one counts. If both DIR and FILE won't do, the message is about
  DIR, unless FILE is empty or `-`.
- A FILE whose folder is missing is refused as that, even if its path is inside DIR.
