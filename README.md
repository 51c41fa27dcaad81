# held-still

held-still makes a manifest of a tree of files on Linux while other programs keep writing to it. A
single listing of a busy tree can show a moving file twice, or miss it. So held-still lists the tree
again and again, until two passes in a row agree. It calls what held still *settled*, and *flags*
everything else with a reason.

## Try it
Run these commands in the project's folder. They build the program, make a small tree with a log
that's written to for a few seconds, and list the tree meanwhile.

    stet build -o held-still
    mkdir -p tmp/demo/docs tmp/demo/logs
    echo hello > tmp/demo/docs/a.txt
    for n in $(seq 300); do echo $n; sleep 0.01; done > tmp/demo/logs/app.log &
    sleep 0.5; ./held-still tmp/demo

It prints this report, though your IDs, times, owners and modes will differ:

    {"all_settled":false,"passes":5,"agreed_passes":[4,5],
    "settled":[
    {"path":"docs","kind":"folder","id":"2049:14","size":4096,"mode":"0755","user":1000,"group":1000,"links":2,"modified_ns":"1799314762875468588","changed_ns":"1799314762875468588"},
    {"path":"docs/a.txt","kind":"file","id":"2049:16","size":6,"mode":"0644","user":1000,"group":1000,"links":1,"modified_ns":"1799314762875468588","changed_ns":"1799314762875468588"}
    ],
    "churn":{
    "flagged":[
    {"path":".","why":"unsettled_inside","seen_in":[1,2,3,4,5]},
    {"path":"logs","why":"unsettled_inside","seen_in":[1,2,3,4,5]},
    {"path":"logs/app.log","why":"changed","seen_in":[1,2,3,4,5]}
    ],
    "moves":[
    ],
    "restless":[
    {"folder":"logs","changed_in":[2,3,4,5],"never_still":true}
    ]}}
    held-still: 2 of 5 paths settled in 5 passes

The list named `settled` is the manifest. It has `docs` and its file, which were the same in passes 4
and 5. The log changed between every two passes, so it's flagged, and so are the folders above it. The
last line goes to standard error, and the exit code is 1, since only part of the tree settled.

Once the writer has finished, the whole tree settles, and the exit code is 0:

    wait; ./held-still tmp/demo | jq -r '.settled[].path'

That prints `.`, `docs`, `docs/a.txt`, `logs` and `logs/app.log`, each on a line of its own.

## Running it
    ./held-still DIR [--passes N] [--pause TIME] [--exclude PATTERN]... [--one-file-system] [-o FILE]

`--passes`, or `-n`, is the most passes that it makes, which is 5 by default. `--pause` is the wait
between them, which is 100ms by default. A short pause is likelier to fit between two writes, and a long
one lets a burst finish. It always waits at least 20 ms, so that the clock that stamps files has
ticked. It waits at least 2.01 s if any change time in the last pass is a whole second, since that
suggests a disk with a coarse clock. The other options are for [saving the report](#saving-the-report)
and [leaving things out](#leaving-things-out).

It stops as soon as two passes in a row agree on all that can be read. The manifest comes from those
two, even if an earlier pair settled more paths. What's unreadable is flagged, and so are the folders
above it. In the tree it reads only names and metadata, takes no locks and follows no link below the
top.

If the passes never agree, it gives the largest part on which two consecutive passes did, and flags the
rest. Pairs are never mixed, and of pairs that tie, the latest wins. So **beside a file that never
rests, an earlier pair can win,** and the manifest can then list files that later passes saw deleted, or
moved to an excluded place.

It exits with 0 if the whole tree settled, 1 if only part did, 2 for a bad command line or a tree
that it can't list, and 3 if the output was lost or wasn't saved. If its reader closes the pipe, it
exits with 141.

A million files take 4 to 6 seconds and 350 MB for two passes. Each pass also costs time for every
path that any pass saw: 800 passes that each find 1,000 new names take about 40 seconds and 320 MB.
With many moves in every pass, the wait after the last pass grows with the square of the passes. For
1,000 files that move each time, it's about 5 seconds after 500 passes, and a minute after 2,000.

## The report
The report is one JSON object, with a line for each item. Passes are numbered from 1, and the top is `.`.

| Field | What it has |
|-|-|
| `all_settled`, `passes` | Whether the whole tree settled, and how many passes were made |
| `agreed_passes` | The two passes that the manifest comes from |
| `exclude`, `one_file_system` | The patterns as given, and true or false. Both are there only if either option was given |
| `settled` | The manifest: `path`, `kind`, `id` (device:inode), `size`, `mode`, `user`, `group`, `links`, `modified_ns`, `changed_ns` and a link's `target` |
| `churn.flagged` | Every other path that any pass saw: `path`, `why`, the passes that it was `seen_in`, and any `error` |
| `churn.moves` | Each move: the `pass` that saw it, and the paths that it `was_at` and is `now_at`. `intact` is false if its size or modification time differs, as when it was also written to |
| `churn.restless` | Each `folder` whose own entries changed, the passes that it `changed_in`, and whether it was `never_still`, with the most restless first |

A settled folder is a complete branch, but for what's excluded, as it stood just before the second of
the two passes. A flagged folder may still have settled entries, but they may not be all that it
holds, and it may have been moved away and back between the passes.

| `why` | In the two passes |
|-|-|
| `changed`, `replaced` | Its change time or other metadata differed, even as it was being read, or another file had its name |
| `appeared`, `vanished` | Only one of them saw it and kept it |
| `moved` | A file was seen leaving it or arriving at it, then or later |
| `in_moved_folder` | It matched, but a folder above it was moved or replaced |
| `unsettled_inside` | Something below it is unsettled |
| `unreadable` | It couldn't be listed or examined, or it's a folder that can't be searched |
| `excluded` | Neither kept it, and some pass excluded it. This alone doesn't unsettle its folder |
| `in_other_passes` | Neither saw it. This alone doesn't unsettle its folder |

A path's becoming readable or unreadable isn't a move. So a hard link that's renamed while its folder
can't be read may show only as `vanished` or `appeared`. What's mounted twice does seem to move if one
of its paths becomes unreadable as the other becomes readable.

In a name or a link's target that isn't UTF-8, each bad byte `b` is written as the character
U+10FE00 + `b`. So is each of the four bytes of a valid character in U+10FE80..U+10FEFF, which keeps
two different names from ever having the same path. To get the bytes back, replace each character in
that range with its low byte.

## Saving the report
    ./held-still /srv/data --output /var/backups/manifest.json

`--output FILE`, or `-o FILE`, saves what would have been printed, even if it's only partly settled.
The report goes to a hidden file beside FILE, which is synced and then renamed over it. So whenever
you look, and however the run ends, FILE is as it was or one whole report. Exit code 0 or 1 means that
this run's was saved. FILE keeps its mode. If it's a symbolic link, the file that it leads to is saved,
and the link stays.

If either of the manifest's two passes couldn't list DIR, as when it was renamed or made unreadable,
nothing is saved, and the exit code is 3. Any other report is saved, even if nothing in it settled.

A FILE that won't do is refused before any pass, with exit code 2: an empty name or `-`, a folder, a
pipe, a device, a file whose folder is missing, or one that you may not write or replace. That
includes one that's immutable or append-only, one in an append-only folder, and another user's in their
sticky folder. Trouble that shows only later, such as a full disk, gives 3. There are some limits:
- **FILE can't be inside DIR,** or lead there, since saving it would change the tree. That goes for an
  excluded place too, and so for any FILE if DIR is `/`. That's judged by paths, with links resolved.
- **Nor can it be in the tree by another name.** If the last pass kept the file that would be replaced,
  as through a hard link, or its folder, as through a second mount, nothing is saved, and the exit code
  is 3. That goes by device and inode number, so:
  - The check before the passes can't know yet. It makes and removes a hidden file beside FILE, which
    moves that folder's modification and change times, even if it turns out to be in the tree.
  - It misses a name that the last pass excluded, couldn't read or didn't see, as when it was made
    afterward or the top had gone. It also misses a FILE or folder that's swapped during the save.
  - It misses what has other numbers at its other path, as through an overlay, FUSE or a network share.
  - It refuses a FILE or folder that has just been given the number of one that the last pass kept.
- In a sticky folder that anyone can write, such as /tmp, a FILE that has a second hard link or another
  owner is refused, even for root.
- A write lease on FILE can hold the run up for 45 s, until Linux breaks the lease.
- A `chmod` of FILE during the save is undone.
- FILE's folder has to be writable, and have room for the old report and the new one.
- **If FILE doesn't exist yet and its folder is append-only,** the run is refused in time, but leaves an
  empty `.FILE.*.saving~` each time, since it finds out by failing to remove that. If the folder gets
  that flag during the run, it exits with 3, and may leave the report under such a name.
- To ask whether FILE may be replaced, it tries `rmdir` on it, which never removes a file. An empty
  folder that took FILE's place at that very moment would be removed. A disk whose server makes the
  rules, such as NFS, may refuse only the save itself, which gives 3.
- FILE becomes a new file. Its other hard links keep the old report, and it loses any set-ID or sticky
  bit. A colleague's file becomes yours, unless you're root.
- A file that's mounted by itself, as with `docker run -v FILE`, can't be replaced, which gives 3.
  Mount its folder instead.
- After exit code 3, FILE may have the new report, whole, as when the last sync failed or the disk
  refused to set the mode.
- A run that's killed or crashes as it saves may leave its hidden file, `.FILE.*.saving~`. The next
  run removes it, unless it was written while another run was saving too.
- If several runs save to one FILE, the last to finish wins.
- On a disk with no journal, such as FAT, a power cut during the rename can lose both reports.

## Leaving things out
    ./held-still /srv --exclude '*.log' --exclude cache/ --exclude /lost+found --one-file-system

That leaves out every log, each folder named `cache`, the top's `lost+found`, and each folder whose
device differs from the top's in that pass. They're flagged `excluded`, and the rest of the tree can
settle without them, with exit code 0. The top is never excluded.

| In a pattern | Matches |
|-|-|
| `/` at the end | Only folders, and not links to them |
| No other `/` | A whole name, at any depth |
| Any other `/` | The whole path from the top. It may begin with `/` or `./` |
| `*` | Any characters but `/`, even none or a leading dot |
| `?` | One character but `/`. A byte that isn't UTF-8 is one character |
| `**` as a whole part | Any number of folders, even none, or as the last part, everything below. Elsewhere it's `*` |
| `\` | The next character, as a plain one |

**A pattern's path starts at DIR,** so one with DIR's own path in front silently excludes nothing. To
leave out /srv/data/cache when DIR is /srv/data, write `--exclude /cache`.

Case matters. A pattern is refused, with exit code 2, if it has a `[` without a `\`, or a part that's
empty, is `.` or `..`, or ends in a lone `\`.

Patterns with no wildcard are looked up, so thousands take about as long as one. Each pattern that has a
`*` or a `?` is tried on every entry in every pass. One like `*.log` takes about 50 ns a time, so 100 of
them add 10 seconds to two passes over a million files. At worst a try takes time in proportion to the
pattern's length times the path's.

A pass treats what it excludes as outside the tree. It doesn't open or list it, and reports nothing
below it. There are some limits:
- Making, deleting or renaming an excluded entry still changes the folder that it's in, which is
  flagged, since that could hide a missed file. So if logs are often rotated, exclude their folder.
- A kept file that's written through an excluded hard link is `changed`.
- A move to or from an excluded place shows only as `vanished` or `appeared`, and unsettles the folder
  that's kept.
- If one of the manifest's two passes kept an entry at an excluded path, or the path is `moved`, it's
  judged by the passes that kept it. Its `seen_in` still has those that excluded it.
- `cache/` and `--one-file-system` have to examine an entry to know what it is. So if even that fails,
  as on a dead mount, it's `unreadable`. A pattern with no `/` at its end doesn't examine it.
- A folder that's mounted or swapped in just after a kept entry was examined at its path may be opened
  and listed in that pass, though nothing in it is reported.

## Reused inode numbers
A disk such as ext4 gives a deleted file's inode number to a new one, which looks like a move. So if
a file or folder has changed during the run, and one of its kind was seen with its `id` at another
path, the program opens it to read its birth time. If it was born after the old one's last change
that a pass saw, it's a new one, and nothing moved. No other file is opened. A symbolic link can't be
opened, but it's a new one if its target differs.

A writer that holds a write lease on such a file is signaled to give it up, as by any open, and the
program doesn't wait for that. **If that writer doesn't handle SIGIO, the signal kills it.**

Sometimes it can't tell, and then **it reports a move that may not have happened**:
- The disk keeps no birth times, or Linux is older than 5.8.
- The new entry can't be opened, as when it's unreadable, leased or gone already. That alone doesn't
  flag it as `unreadable`.
- The entry is a pipe, a socket, a device, or a symbolic link with the old one's target.
- It was born in the same tick of the disk's clock as that last change, or its birth time is before
  the run began or after its own change time, as when a file server's clock is behind.

## What's proved, and what's tested
These things are proved, whatever the passes saw:
- A path is settled only if it was the same in two passes in a row, and so was all that they kept
  below it. Any path that was seen and isn't settled is flagged.
- A file that's seen moving, in the second of those passes or a later one, unsettles the folder that it
  left and the one that it entered.
- Nothing that those two passes excluded or couldn't read is settled. A readable tree that held still
  for the last two passes is settled in full.
- A run makes no more passes than you allow, and reads no file's contents. It changes no file, except
  in checking and saving FILE.

It's also proved that a file is in the manifest twice only if it really had two hard links, and that
nothing is missing from a settled folder unless it's flagged `excluded`. Those two assume that the disk
keeps its change times up to date, that nothing is mounted twice, and that a pass records what's there.

These things are only tested: that a pass does record what's there, that the report's text says what
the run decided, that your patterns are read as described above, and that FILE is never left half
written. The rest of this section gives the exact terms.

### Proved of the manifest
The proofs are about what a run decides. That the report's text says just that, whether it's printed or
saved, is only tested. Nor do they rule out a crash, as when memory runs out.

These hold for any passes that were recorded. "The two passes" are those that it comes
from, and a pass hasn't "seen" what it excluded:
- A path is settled only if it matched in the two passes, and all that they saw below it is settled.
- A move is reported for each file that's seen moving, and for nothing else. A file is seen moving if
  two consecutive passes differ at one of its paths, and one of these holds:
  - It's at other paths than when it was last seen, up to two passes back. That doesn't count if it
    kept its link count, and only lost paths that the later pass couldn't read, or only gained paths
    that the earlier one couldn't. Nor does doing both, if it's unchanged and has a link for each path.
  - It's seen, then or now, at more paths than it has names. That doesn't count if it's unchanged, and
    its paths in the two consecutive passes differ only where one of them couldn't read.
- What's only ever seen at one path is in no move, however much it's written to.
- If the second of the two passes or a later one saw a move, neither end of it is settled, nor anything
  above or below them. A hard link that stayed isn't an end, unless a pass saw the file differ between
  its paths, or at more paths than it has names.
- Nothing below a folder that was replaced is settled.
- Every other branch that matched throughout is settled. A readable tree that held still for the last
  two passes is settled in full.
- What either of the two passes couldn't read isn't settled, and nor is any folder above it.
- What either of them excluded isn't settled, and nor is anything below it. In a settled branch, it's
  flagged `excluded`. A path has that flag just if some pass excluded it, neither of the two kept it,
  and it isn't `moved`.
- If the last two passes agree, the manifest comes from those two. It has every path that they saw,
  except what's unreadable and the folders above it. That needs each pass to have recorded the folder of
  each entry that it saw, which is only tested.
- If they don't agree, it's the whole tree if any pair of consecutive passes settles that, and
  otherwise no pair settles more paths.
- A reused inode number isn't taken for a move if a birth time that the run read and believed shows
  the file to be new, or if it's a symbolic link with another target. Otherwise one number, on one disk
  and of one kind, is always taken for one file.
- Each recorded path is either settled or flagged, and no two paths have the same text.

### Proved of a run
These hold whatever the disk answers:
- It stops as soon as two passes in a row agree, and otherwise makes exactly `--passes` of them,
  unless the first can't list the top. They agree if the top was there, and each path that either
  kept matched or was unreadable in the same way.
- Before each pass but the first, it asks to sleep for at least `--pause` and at least 20 ms, or
  2.01 s if the last pass kept an entry whose change time is a whole second.
- It tries to read the birth time of each file or folder that differs from the pass before, changed
  during the run, and has an `id` and kind that were already seen at another path. It believes a birth
  time only if it's between the start of the run and that entry's change time.
- It reads a folder's change time after its names.
- Each pass excludes only what the given options match, and never the top. It keeps nothing that
  they match, and records nothing in such a folder.
- Matching a pattern always ends, and succeeds just if some choice for each `*` and `**` fits. Parsing
  the patterns, comparing two characters, and splitting a path into its names and characters are only
  tested.
- A pattern with no wildcard is never tried on an entry, and looking it up gives the same answer.
- It reads no file's contents. Apart from checking and saving FILE, it changes no file and takes no lock.
- Once the passes are made, it exits with 3 if printing or saving the report failed, or if it has
  `--output` and one of the two passes didn't find the top. Otherwise it exits with 0 if the whole tree
  settled, and 1 if it didn't. A closed pipe ends it before that, with 141, which is only tested.

### Proved of saving
With `--output`, FILE is always as it was or one whole report, and exit code 0 or 1 means that this
run's whole report was saved. Only a part of that is proved:
- Exit code 0 or 1 means that a save succeeded and was synced, unless you asked for `--help`.
- The report isn't printed, and no pass is made until FILE has passed its check.
- Nothing is saved unless both of the manifest's passes recorded the top as found. That a pass does so
  only if it could list the top is only tested.
- It saves only to where FILE leads, and only after finding that path to be outside DIR, or failing to
  find a folder at DIR any more. Stet's library follows the link and compares the paths.
- It saves only after examining the file at that path and a folder, and finding that the last pass
  recorded neither, by device, inode number and kind. That this is the folder that it saves in, and
  that hard links outside the tree don't stop it, are only tested.

The rest is only tested: that the save holds the whole report, that FILE is never seen half written and
keeps its mode, that no other file is left, and which files the check refuses. The tests try kills, power
cuts and a failing disk, and a reader and a second run at each moment of a save. What Linux won't let be
replaced is tested on a real disk, but only if the tests run as root and `chattr` works there.

### Proved of the real tree
These hold however files and folders move or are linked, as src/real_tree.stet proves:
- Each entry that a settled folder had just before the second pass is in the manifest, or that pass
  excluded its path and it's flagged so. That it was this entry that the options matched, and not one
  that took its name during the pass, is only tested.
- A file is in the manifest twice only as two hard links that it had at that moment.

Those two rest on assumptions:
- Making, removing or renaming an entry gives it and its folder a new change time. After the pause,
  that's never one that the first pass saw.
- For the second, no file or folder is mounted twice, and the top isn't met below itself.
- A pass records what's there, and misses no name that stays put. That's only tested, with a writer
  that acts between any two operations on a simulated disk, and beside real writers.

### Checked as it runs
The program can write only FILE and its hidden file, and read nothing else outside the tree but the
metadata of FILE's folder. It also checks that no name in a listing is `.` or has a slash, which is what
keeps two paths from having the same text.

### Only tested
Besides those named above, these are only tested:
- In the report: the escapes in names, `intact`, `seen_in`, most values of `why`, the restless folders,
  and which pair wins a tie.
- In a run: that a sleep lasts as long as it asked, that it doesn't wait for a lease, that a birth time
  is read from the right entry, that nothing excluded is opened, which errors count as churn, and the
  exit code of a run that can't start.
- The memory that a pass needs, and the time that a pattern takes.

What a run decides is also compared with a slow model, with and without exclusions, beside generated
writers that move files and folders, make hard links and make entries unreadable. Unreadable trees and
other disks are tested only on a simulated disk, and a rename there stands in for a second mount. That
reused inode numbers change neither the moves nor the manifest is tested with generated writers on a
simulated disk, and with set cases on a real one.

### What all of it relies on
All of it relies on the file system to keep inode numbers and to update the change time at each
write and rename, as ext4, XFS, Btrfs and tmpfs do. A write through a memory mapping, or one that a
network client's cache hides, may go unnoticed. It also relies on a file to keep its birth time, and
on the clock not being set back during a run. A file that an overlay copies up as it's moved is born
again, so it may show as `vanished` and `appeared`.
