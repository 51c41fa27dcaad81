# Notes

## Rules that must always hold
1. A branch is called settled only if every entry in it matched in the same two consecutive passes.
   What either of them couldn't read is never settled, and nor is any folder above it.
2. A file that's seen moving unsettles both the folder that it left and the one that it entered, even
   if it was also written to.
3. Every path that any pass saw is either settled or flagged, and never both.
4. Nothing is flagged without a cause. If the last two passes agreed on all that could be read, my
   manifest comes from those two, and has every path that they saw, except what's excluded, what's
   unreadable and the folders above what's unreadable. Otherwise I get the most that any two
   consecutive passes settled.
5. It never makes more passes than I allowed.
6. Every entry that a settled folder had is either in my manifest or flagged `excluded`, even if it
   moves during the listing. A file that moves is never in the manifest twice.
7. It never changes my tree, reads a file's contents or makes my writers wait. Saving the report never
   changes a file or folder that the last pass kept, by whatever name.
8. None of these is, by itself, reported as a move: a path's becoming readable or unreadable, a deleted
   file's inode number going to one whose birth time can be read and shows it to be new, or a symbolic
   link's going to one with another target.
9. Nothing that I excluded, or that's below it, is ever in my manifest, and nothing is excluded unless I
   asked. A change that alters no kept file or folder never adds a pass, unsettles a path or makes a
   folder restless.
10. However a run ends, and whenever I look, `--output`'s FILE is either as it was before or one whole
    report. It's replaced only if both of the manifest's passes could list the top of my tree, and exit
    code 0 or 1 means that this run's whole report was saved.

## Other rules
README.md and SPEC.md give the rest.

### Passes
- If the top folder goes away or is swapped after the first pass, that's churn, and only rule 10 can
  make it an error. A top that's a link, and is repointed just as the first pass opens it, can end the
  run with 2.
- A folder that can't be searched, as with mode 444, shows no names, and is `unreadable` even if it's
  empty.
- Listing a folder or reading a link may update its access time, as `ls` does.

### Moves
- A file that both loses paths that the later pass couldn't read, and gains paths that the earlier one
  couldn't, hasn't moved if it's wholly unchanged and has a hard link for each of those paths. Otherwise
  it has, since a rename looks like that too.
- In judging a move, a path below an unreadable folder counts as one that couldn't be read, and the
  earlier pass is the last one that saw the file.
- A file that two passes in a row missed hasn't been seen moving, so the folders can settle in those
  two passes. It shows only as having vanished and appeared.
- Gaining or losing a hard link within the tree counts as a move. So does a change to a folder that's
  mounted at two places in the tree, or to a file in it, since it's then seen twice.
- A move into or out of the tree shows only as `appeared` or `vanished`, so it doesn't count against an
  earlier pair.
- A new file that takes both the name and the inode number of a deleted one is `changed`.
- A file with two hard links in the tree is opened for its birth time, even if it's only written to.

### The report
- `settled` and `flagged` are sorted by path.
- A file is in the manifest once for each of its hard links, and for each place where it's mounted.
- A move lists all of a file's hard links, even those that stayed and are settled.
- Each entry of a moved folder is listed as a move of its own.
- The line on standard error that counts the paths includes the excluded ones in its total.

### Exclusions
- `--one-file-system` keeps a single file that's mounted from another disk.
- Rule 6 outranks `excluded` in one race. If a pass missed a name as it was being made, and the next
  finds a folder there that `cache/` or `--one-file-system` excludes, just as its parent changes again,
  the path has `appeared`. A file that I wanted may have had that name a moment before.
- The argument after `--exclude` is its pattern, even if it begins with a dash.
- In a pattern, `]`, `{`, `!` and spaces are plain, and a part of three or more stars is `*`. The
  parts `\.` and `\.\.` aren't refused, and match nothing.

### Saving
- FILE is checked again just before it's saved, and a link is followed to where it leads then. If it
  won't do any more, the run exits with 3.
- A link in the tree that leads out of it will do as FILE, since the link isn't changed.
- A FILE whose path is inside DIR is refused even if it's on another disk. If its folder is missing,
  that's the reason given.
- If `--output` is given twice, the last one counts. If both DIR and FILE won't do, the message is about
  DIR, unless FILE is empty or `-`.
- `--help` beside `--output` isn't a run under rule 10. It prints the help, saves nothing and exits
  with 0.
