// Tests what real_tree.stet assumes of the walk: the real one reads a disk on which a writer acts
// between any two of its operations, and the manifest has to be true of that disk in the pause.
import file_details
import io
import system { At, FakeDisk, FileKind, OpenFile }
import unix { FileControl, FileInfo }
import ./exclusions { Exclusions }
import ./patterns { Pattern }
import ./suspects { Suspects }
import ./walk

with Fs, Disk, FileInfo, FileControl = FakeDisk.new()

// A folder keeps its case wherever it's moved to.
table Folder | first_path: Path {
  top        | "tree"
  a          | "tree/a"
  b          | "tree/b"
  inner      | "tree/a/in"
}

table Spot | folder: Folder | leaf: Str {
  top_a    | :top           | "a"
  top_b    | :top           | "b"
  a_in     | :a             | "in"
  a_x      | :a             | "x"
  a_y      | :a             | "y"
  b_in     | :b             | "in"
  b_x      | :b             | "x"
  inner_x  | :inner         | "x"
}

// A write that the disk refuses, such as a move of a folder into itself, changes nothing.
type Write = make(Spot) | delete(Spot) | move(Spot, Spot) | swap(Spot, Spot) | link(Spot, Spot)

// The write comes when the pass has made this many operations.
data Step { operation: Operation, write: Write }
type Operation = Int where 0 <= it <= last_operation
type Steps = List<Step> where it.size <= 4

const last_operation = 28

// Lets the writer take its steps between the operations of a pass.
type RacingDisk { folders: List<io.Folder>, steps: Steps = [], operations: Int = 0 }

RacingDisk is FileInfo {
  fn stat(edit self, at: At, follow: Bool) -> FileInfo.stat {
    @let_writer_act()
    answer = FileInfo.stat(at, follow)
    @let_writer_act()  // A folder is opened next.
    answer
  }

  fn stat_of(edit self, file: OpenFile) -> FileInfo.stat_of {
    @let_writer_act()
    FileInfo.stat_of(file)
  }

  forward id_of, open_parent, read_folder, read_link_in, disk_space, get_attribute
  forward read_attributes, check_access, has_writer_in, real_path_of, take_cause, forget_causes
  forward are_new_files_private, read_names
}

RacingDisk is Fs {
  fn list(edit self, at: At) -> Fs.list {
    @let_writer_act()  // The folder has just been opened.
    Fs.list(at)
  }

  forward begin, read, write, list_with_stat, stat_path, prefetch, mkdir, mkdir_above, rename
  forward remove
}

fn RacingDisk.new() -> RacingDisk {
  for folder in Folder.all { io.make_folders(folder.first_path) }
  io.save("tree/a/x", "")
  io.save("tree/a/in/x", "")
  io.save("tree/b/x", "")
  RacingDisk { folders: Folder.all.map(folder => io.Folder.open_to_edit(folder.first_path)) }
}

fn RacingDisk.let_writer_act(edit self) {
  for step in @steps {
    if step.operation == @operations { @apply(step.write) }
  }

  @operations += 1
}

fn RacingDisk.handle(self, spot: Spot) -> read OpenFile { @folders[Int(spot.folder)].handle }

// This calls the ports where io's functions may wait, since `stat` can't.
fn RacingDisk.apply(self, write: Write) {
  Fs.time += 1000
  match write {
    :make(spot) => _ = FileControl.make_pipe_in(@handle(spot), spot.leaf, 0o644)
    :delete(spot) => _ = FileControl.remove_in(@handle(spot), spot.leaf)
    :move(from, to) => _ = FileControl.rename_new_in(@handle(from), from.leaf, @handle(to), to.leaf)
    :swap(from, to) => _ = FileControl.swap_in(@handle(from), from.leaf, @handle(to), to.leaf)
    :link(from, to) => _ = FileControl.link_in(@handle(from), from.leaf, @handle(to), to.leaf)
  }
}

data Entry { folder: Int, name: Text, inode: Int, kind: FileKind, changed: FileTime }

// The patterns here are plain names, with or without a slash at the end.
fn Entry.is_unwanted(self, patterns: [Str]) -> Bool {
  patterns.has(@name) or (@kind is :folder and patterns.has("{@name}/"))
}

fn RacingDisk.entries(self) -> List<Entry> {
  var entries = List<Entry>()
  for open in @folders {
    // It was removed.
    names = open.list_names() catch io.Error { reason: :missing, .. } { continue }
    folder = file_details.metadata_of(open).inode
    for name in names {
      found = file_details.metadata_in(open, name) else panic("nothing is writing")
      entries.push(Entry {
        folder,
        name,
        inode: found.inode,
        kind: found.kind,
        changed: found.changed,
      })
    }
  }

  entries
}

// Makes two passes, and returns how many operations the second one made.
fn check_beside(first: Steps, second: Steps, patterns: [Str] = []) -> Int {
  exclusions = Exclusions.new(patterns.map(text => Pattern.parse(text)))
  var disk = RacingDisk(), history = History.new(), suspects = Suspects.new(FileTime.from_nanos(0))
  var truth = List<Entry>()
  for steps in [first, second] {
    truth = disk.entries()
    (disk.steps, disk.operations) = (steps, 0)
    with Fs, FileInfo = edit disk {
      history.add_pass((edit paths, edit births, previous) => {
        walk.read_pass("tree", edit paths, edit births, edit suspects, previous, exclusions)
      })
    }
  }

  var listed = List<Entry>(), whole_folders = List<Int>(), left_out = List<(Int, Text)>()
  verdicts = history.conclude().verdicts
  for id, verdict in verdicts {
    parent = history.paths.parents[id]
    if verdict is :excluded and verdicts[parent] is :settled {
      left_out.push((stamp_at(history, parent).identity.inode, history.paths.names[id]))
    }

    if verdict is not :settled { continue }

    whole_folders.push(stamp_at(history, id).identity.inode)
    if id != root { listed.push(entry_at(history, id)) }
  }

  expect Set.of(listed).size == listed.size
  for entry in listed { expect truth.has(entry) and not entry.is_unwanted(patterns) }
  for entry in truth {
    is_left_out = entry.is_unwanted(patterns) and left_out.has((entry.folder, entry.name))
    expect listed.has(entry) or is_left_out or not whole_folders.has(entry.folder)
  }

  disk.operations
}

fn stamp_at(history: History, id: PathId) -> Stamp {
  :found(stamp) = history.passes[1].at(id) else panic("it's settled, or holds something that is")
  stamp
}

fn entry_at(history: History, id: PathId) -> Entry {
  stamp = stamp_at(history, id)
  Entry {
    folder: stamp_at(history, history.paths.parents[id]).identity.inode,
    name: history.paths.names[id],
    inode: stamp.identity.inode,
    kind: stamp.identity.kind,
    changed: stamp.changed,
  }
}

test "the steps reach every operation of a pass" { expect check_beside([], []) <= last_operation }

test "the writer acts between a folder's opening and its listing" {
  var disk = RacingDisk()
  disk.steps = [Step { operation: 0, write: :make(:a_y) }]
  with Fs, FileInfo = edit disk {
    folder = io.Folder.open_to_read("tree").subfolder("a")
    expect FileControl.make_pipe_in never called
    expect folder.list_names() == ["in", "x", "y"]
  }
}

test "no file is listed twice or lost, whatever a writer does" (first: Steps, second: Steps) {
  _ = check_beside(first, second)
}

test "no file is listed twice or lost by a single write at any operation" {
  write = each(
    Write.make(:b_in),
    :delete(:inner_x),
    :move(:a_x, :b_in),
    :move(:a_in, :b_in),
    :swap(:top_b, :a_x),
    :swap(:top_a, :top_b),
    :link(:inner_x, :b_in),
  )

  steps: Steps = [Step { operation: each(0..=last_operation), write }]
  _ = if each(true, false) { check_beside(steps, []) } else { check_beside([], steps) }
}

test "no file is listed twice or lost when both passes meet the same move" {
  (from, to) = each((Spot.a_in, Spot.b_in), (:a_x, :b_in), (:b_x, :a_y), (:top_a, :b_in))
  steps: Steps = [
    Step { operation: 0, write: :move(to, from) },
    Step { operation: each(0..=last_operation), write: :move(from, to) },
  ]

  _ = check_beside(steps, steps)
}

test "no kept file is listed twice or lost when others are excluded" (first: Steps, second: Steps) {
  _ = check_beside(first, second, [each("x", "x/", "in", "in/")])
}

test "a file isn't lost if the first pass misses it, and it trades places with an excluded folder" {
  make = Step { operation: each(0..=last_operation), write: :make(:b_in) }
  trade = Step { operation: each(0..=last_operation), write: :swap(:a_in, :b_in) }
  _ = check_beside([make], [trade], ["in/"])
}
