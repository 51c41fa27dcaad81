// Surveys a disk that reuses inode numbers, while a writer acts between and during the passes. The
// conclusion has to be the one that's drawn where every file has a number of its own.
import file_details
import io
import system { At, FakeDisk, OpenFile }
import tasks
import unix { FileControl, FileIdentity, FileInfo, Metadata }
import ./history { History }
import ./passes { Identity, Pass, Stamp }
import ./survey { survey }
import ./verdicts { Verdict }

with Fs, Disk, FileInfo, FileControl = FakeDisk.new()

table Spot | folder: Str | leaf: Str {
  a_x      | "a"         | "x"
  a_y      | "a"         | "y"
  b_x      | "b"         | "x"
  c_x      | "c"         | "x"
}

// Whatever is at the spot that a write fills is deleted first.
type Write =
  | make(Spot)
  | make_folder(Spot)
  | make_symlink(Spot)  // each leads to a place of its own
  | touch(Spot)
  | delete(Spot)
  | move(Spot, Spot)
  | link(Spot, Spot)

// Each list of writes comes just before a pass turns to the next of the folders a, b and c.
type Writes = List<Write> where it.size <= 3
type Turns = List<Writes> where it.size <= 12

data Making { serial: Int, time: Int }

// Adds birth times to the fake disk, which reuses numbers as ext4 does. So that the test can tell
// the entries apart, each has a group of its own.
type ReusingDisk {
  turns_left: List<Writes>,        // with the next one last
  made: Map<Int, Making> = Map(),  // by inode number
  next_serial: Int = 1000,         // above every inode number
  id_answer: FileInfo.id_of?,      // given in place of every true birth time
}

ReusingDisk is FileInfo {
  fn stat(edit self, at: At, follow: Bool) -> FileInfo.stat {
    if at is :below(_, name) and "abc".contains(name.utf8_lossy()) {
      for write in @turns_left.pop() else [] {
        @apply(write) catch e { panic("{e}") }
      }
    }

    answer = FileInfo.stat(at, follow)
    if answer is :ok(metadata) { :ok(@mark(metadata)) } else { answer }
  }

  fn stat_of(self, file: OpenFile) -> FileInfo.stat_of {
    answer = FileInfo.stat_of(file)
    if answer is :ok(metadata) { :ok(@mark(metadata)) } else { answer }
  }

  fn id_of(self, file: OpenFile) -> FileInfo.id_of {
    _ = FileInfo.id_of(file)  // A test sees only the calls that are passed on.
    if @id_answer is some(answer) { return answer }
    :ok(metadata) = FileInfo.stat_of(file) else panic("an open file can be examined")
    :ok(FileIdentity { mount: 1, created: @made.get(metadata.inode)?.time })
  }

  forward open_parent, read_folder, read_names, read_link_in, disk_space, get_attribute
  forward read_attributes, check_access, has_writer_in, real_path_of, take_cause, forget_causes
  forward are_new_files_private
}

fn ReusingDisk.mark(self, metadata: Metadata) -> Metadata {
  Metadata { ..metadata, group: @made.get(metadata.inode)?.serial else metadata.inode }
}

fn Spot.path(self) -> Path { "tree/{@folder}/{@leaf}" }
fn Spot.open(self) -> io.Folder { io.Folder.open_to_edit("tree/{@folder}") }
fn Spot.look(self) -> Metadata? { file_details.metadata(@path(), follow: false) }

fn Spot.clear(self) {
  if @look() is not none { expect FileControl.remove_in(@open().handle, @leaf) is :done }
}

// This calls the ports where io's functions may wait, since `stat` can't.
fn ReusingDisk.apply(edit self, write: Write) fails io.Error {
  Fs.time += 1000
  match write {
    :make(spot) => {
      spot.clear()
      _ = io.create_new(spot.path(), none)
      @note_making(spot)
    }
    :make_folder(spot) => {
      spot.clear()
      expect Fs.mkdir(:path(spot.path()), :default) is :done
      @note_making(spot)
    }
    :make_symlink(spot) => {
      spot.clear()
      expect FileControl.any_link_in("{@next_serial}", spot.open().handle, spot.leaf) is :done
      @note_making(spot)
    }
    :touch(spot) => if spot.look()?.kind is some(:file | :folder) {
      file_details.chmod(spot.path(), 0o700)
    }
    :delete(spot) => spot.clear()
    :move(from, to) => if from != to and from.look() is not none {
      to.clear()
      expect FileControl.rename_new_in(from.open().handle, from.leaf, to.open().handle, to.leaf)
        is :done
    }
    :link(from, to) => if from != to and from.look()?.kind == :file {
      to.clear()
      expect FileControl.link_in(from.open().handle, from.leaf, to.open().handle, to.leaf) is :done
    }
  }
}

fn ReusingDisk.note_making(edit self, spot: Spot) {
  entry = spot.look() else panic("it was just made")
  time = entry.changed.to_nanos() else panic("it's recent")
  @made[entry.inode] = Making { serial: @next_serial, time }
  @next_serial += 1
}

fn survey_with_reuse(turns: Turns, id_answer: FileInfo.id_of? = none) -> History {
  for name in ["a", "b", "c"] { io.make_folders("tree/{name}") }
  var disk = ReusingDisk { turns_left: turns.reversed(), id_answer }
  for write in [Write.make(:a_x), :make_folder(:a_y), :make(:b_x)] { disk.apply(write) }

  _ = tasks.sleep(1500ms)
  with FileInfo = edit disk { survey("tree", 4, 1s) }
}

// The same passes, as they'd have been if no number were reused.
fn without_reuse(reused: History) -> History {
  var history = History.new()
  for seen in reused.passes {
    history.add_pass((edit paths, edit _births, previous) => {
      paths = reused.paths
      var pass = Pass.empty()
      for id in 0..paths.count() {
        :found(stamp) = seen.at(id) else continue
        identity = Identity { ..stamp.identity, inode: stamp.group }
        pass.record(id, :found(Stamp { ..stamp, identity }), previous)
      }

      pass
    })
  }

  history
}

// A new file that takes the old one's name and number may be called either.
fn blur(verdict: Verdict) -> Verdict {
  if verdict is :replaced { :changed } else { verdict }
}

fn check_against_no_reuse(turns: Turns) {
  history = survey_with_reuse(turns)
  (got, expected) = (history.conclude(), without_reuse(history).conclude())
  expect got.moves == expected.moves
  expect got.later == expected.later
  expect got.verdicts.map(blur) == expected.verdicts.map(blur)
}

test "reusing inode numbers changes no conclusion" (turns: Turns) { check_against_no_reuse(turns) }

// Drawn turns seldom pass a number from one entry of a rare kind to another.
test "no conclusion changes when any kind of entry takes the number of any other, at any turn" {
  first = each(Write.make(:a_x), :make_folder(:a_x), :make_symlink(:a_x))
  second = each(Write.make(:c_x), :make_folder(:c_x), :make_symlink(:c_x))
  var turns: List<Writes> = [[first]]
  turns.grow_by(each(0..4), [])
  turns.push([:delete(:a_x), second])
  turns.grow_by(2, [])
  turns.push([:move(:c_x, :b_x)])
  check_against_no_reuse(turns)
}

fn in_first_pause(writes: Writes) -> Turns { [[], [], [], writes] }

fn moves_of(history: History) -> List<Text> {
  texts = history.paths.texts()
  history.conclude().moves.map(move => {
    "{move.was_at.map(id => texts[id]).join(" ")} to {move.now_at.map(id => texts[id]).join(" ")}"
  })
}

test "a number that's reused within the first pass is no move" {
  expect moves_of(survey_with_reuse([[], [:delete(:a_x), :make(:c_x)]])) == []
}

test "a new file is no move, though it has the name of one of the old one's links" {
  turns: Turns = [[:link(:a_x, :c_x)], [], [], [:delete(:c_x), :make(:a_x)]]
  expect moves_of(survey_with_reuse(turns)) == []
}

fn born_at(created: Int?) -> FileInfo.id_of { :ok(FileIdentity { mount: 1, created }) }

test "without a birth time, a reused number is a move, and nothing is unreadable" {
  answer = each(born_at(none), :unsupported, :failed(:other))
  history = survey_with_reuse(in_first_pause([:delete(:a_x), :make(:c_x)]), answer)
  expect moves_of(history) == ["a/x to c/x"]
  expect history.passes.size == 3 and history.conclude().verdicts[0] is :settled
}

test "a birth time from a clock that was set back doesn't hide a move" {
  // a/x was last changed at the start of the test, which is 1.5 s before the run.
  answer = born_at(Fs.time + each(1_000_000_000, 3_600_000_000_000))
  expect moves_of(survey_with_reuse(in_first_pause([:move(:a_x, :c_x)]), answer)) == ["a/x to c/x"]
}

test "a birth time is read only where a number is seen at two paths" {
  (write, count) =
    each((Write.touch(:b_x), 0), (:make(:b_x), 0), (:make(:c_x), 0), (:move(:b_x, :c_x), 1))
  _ = survey_with_reuse(in_first_pause([write]))
  expect FileInfo.id_of.calls.size == count
}
