import file_details
import io
import sim
import system { FakeDisk }
import unix { FileInfo }
import ./patterns { Pattern }
import ./restless { find_restless }
import ./samples { is_at_or_below }

with Fs, Disk, FileInfo, FileControl = FakeDisk.new()

// Surveys a tree with passes a second apart, while `write` acts in each of the first pauses.
fn survey_beside(
  limit: PassLimit,
  busy_pauses: Int,
  exclusions: Exclusions = Exclusions.new(),
  write: concurrent fn(Int) fails io.Error,
) -> History {
  // The clock starts on a whole second, which would look like a coarse disk.
  _ = tasks.sleep(100ms)
  io.make_folders("tree/quiet")
  (history, _) = tasks.all(
    () => survey("tree", limit, 1s, exclusions),
    () => {
      _ = tasks.sleep(500ms)
      for turn in 0..busy_pauses {
        write(turn)
        _ = tasks.sleep(1s)
      }
    },
  )

  history
}

test "the passes stop as soon as two agree" {
  busy_pauses = each(0..3)
  history = survey_beside(9, busy_pauses, turn => io.save("tree/log", "{turn}"))
  expect history.passes.size == busy_pauses + 2
  expect history.conclude().verdicts.all(verdict => verdict is :settled)
}

test "the passes stop at the limit if the writer doesn't" {
  limit = each(2, 5)
  history = survey_beside(limit, 9, turn => io.save("tree/log", "{turn}"))
  expect history.passes.size == limit
  expect history.conclude().verdicts[root] is not :settled
}

test "a top folder that's away for a while is waited for" {
  history = survey_beside(9, 3, turn => {
    if turn == 0 { io.rename("tree", "away") }
    if turn == 2 { io.rename("away", "tree") }
  })

  expect history.passes.size == 5
  expect history.conclude().verdicts == [:settled, :settled]
}

test "the pause outlasts a tick of the disk's clock, however short a one is asked for" {
  (nanos, expected) = each((123_456_789, 20ms), (0, 2010ms))
  Fs.time = 1_700_000_000_000_000_000 + nanos
  Fs.files["tree/file"] = []
  start = Clock.monotonic()
  expect survey("tree", 2, 0s).passes.size == 2
  expect expected <= Clock.monotonic() - start <= expected + 5ms
}

test "the times of what's excluded don't lengthen the pause" {
  sim.set_max_delay(0ms)
  (pattern, expected) = each(("coarse", 20ms), ("coarse/", 20ms), ("other", 2010ms))
  io.make_folders("tree/coarse")
  _ = tasks.sleep(100ms)
  io.save("tree/fine", "")
  start = Clock.monotonic()
  expect survey("tree", 2, 0s, Exclusions.new([Pattern.parse(pattern)])).passes.size == 2
  expect Clock.monotonic() - start == expected
}

test "a top folder that can no longer be read is flagged as unreadable" {
  history = survey_beside(9, 1, _ => file_details.chmod("tree", 0))
  expect history.passes.size == 3
  expect history.conclude().verdicts == [:unreadable, :in_other_passes]
}

test "two last passes agree on a top that's unreadable, but not on one that's gone" {
  is_gone = each(false, true)
  history = survey_beside(4, 2, turn => {
    if turn == 0 {
      io.save("tree/log", "")
    } else if is_gone {
      io.rename("tree", "away")
    } else {
      file_details.chmod("tree", 0)
    }
  })

  expect history.passes.size == 4
  expect history.conclude().later == if is_gone { 1 } else { 3 }
}

test "an entry that the disk keeps refusing as busy is unreadable, and isn't retried" {
  io.make_folders("tree/quiet")
  for _ in 0..2 { FileInfo.stat.answer_next(:failed(:busy)) }
  history = survey("tree", 5, 0s)
  expect history.passes.size == 2
  expect history.conclude().verdicts == [:unsettled_inside, :unreadable]
}

table Folder | path: Str {
  outer      | "a"
  inner      | "a/b"
  other      | "c"
}

table Access | mode: Int {
  full       | 0o755
  names_only | 0o444
  denied     | 0
}

type Name = x | y
type Change = save(Folder, Name) | remove(Folder, Name) | allow(Folder, Access)
type Changes = List<Change> where it.size <= 5

fn in_tree(path: Str) -> Path {
  top: Path = "tree"
  top.inside(path) else panic("the path is below the top")
}

fn apply(change: Change) {
  Fs.ignores_modes = true  // The writer may do what the listing may not.
  match change {
    :save(folder, name) => io.save(in_tree("{folder.path}/{name.name}"), "")
    :remove(folder, name) => io.remove(in_tree("{folder.path}/{name.name}"))
    :allow(folder, access) => file_details.chmod(in_tree(folder.path), access.mode)
  }

  Fs.ignores_modes = false
}

// The branches that can be read in full after these changes. A folder has to allow searching too.
fn readable_branches(changes: [Change]) -> List<Text> {
  var paths: List<Text> = [".", "a", "a/b", "c", "log", "quiet"], allowed = Map<Text, Access>()
  for change in changes {
    match change {
      :save(folder, name) => paths.push_unique("{folder.path}/{name.name}")
      :remove(folder, name) => paths.retain(path => path != "{folder.path}/{name.name}")
      :allow(folder, access) => allowed[folder.path] = access
    }
  }

  unreadable = paths.filter(path => {
    allowed.any((folder, access) => access is not :full and is_at_or_below(path, folder))
  })

  paths.filter(top => not unreadable.any(path => is_at_or_below(path, top))).sorted()
}

test "once the writers stop, the manifest is all that's readable as they left it" (
  changes: Changes,
) {
  for folder in Folder.all { io.make_folders(in_tree(folder.path)) }
  io.save("tree/log", "")
  start = Folder.all.map(folder => Change.save(folder, :x))
  for change in start { apply(change) }

  history = survey_beside(changes.size + 2, changes.size, turn => {
    io.save("tree/log", "{turn}")
    apply(changes[turn])
  })

  texts = history.paths.texts()
  var settled = List<Text>()
  for id, verdict in history.conclude().verdicts {
    if verdict is :settled { settled.push(texts[id]) }
  }

  expect history.passes.size == changes.size + 2
  expect settled.sorted() == readable_branches(start + changes)
}

test "changes to what's excluded add no pass, and unsettle nothing" (changes: Changes) {
  for folder in Folder.all { io.make_folders(in_tree(folder.path)) }
  Fs.mount("tree/c")
  exclusions = Exclusions.new([Pattern.parse(each("a", "a/"))], one_file_system: true)
  history = survey_beside(5, 1, exclusions, _ => for change in changes { apply(change) })
  expect history.passes.size == 2
  expect history.conclude().verdicts == [:settled, :excluded, :excluded, :settled]
  expect find_restless(history) == []
}
