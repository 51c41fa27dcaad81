import system { FakeDisk, FileTime }
import tasks
import unix { FileInfo }
import ./passes { compare }
import ./patterns { Pattern }

with Fs, Disk, FileInfo, FileControl = FakeDisk.new()

fn make_tree() {
  io.make_folders("tree/a/empty")
  io.make_folders("outside")
  io.save("tree/a/x", "hello")
  io.save("outside/secret", "")
  file_details.make_symlink("../outside", "tree/link")
}

// Makes one pass, with no births or suspects from any other.
pub fn read_tree(
  top: Path,
  edit paths: Paths,
  previous: Pass,
  exclusions: Exclusions = Exclusions.new(),
) -> Pass {
  var births = Births.new(), suspects = Suspects.new(FileTime.from_nanos(0))
  read_pass(top, edit paths, edit births, edit suspects, previous, exclusions)
}

fn describe(sighting: Sighting) -> Text {
  match sighting {
    :found(stamp) => stamp.identity.kind.name
    :unreadable(reason) => reason.name
    :in_flux => "in flux"
    :absent => "absent"
    :excluded => "excluded"
  }
}

fn excluding(pattern: Str) -> Exclusions { Exclusions.new([Pattern.parse(pattern)]) }

fn list_tree(exclusions: Exclusions = Exclusions.new()) -> List<Text> {
  var paths = Paths.new()
  pass = read_tree("tree", edit paths, Pass.empty(), exclusions)
  texts = paths.texts()
  List.filled_by(texts.size, id => "{texts[id]}: {describe(pass.at(id))}")
}

test "a pass finds every entry, and follows no link" {
  make_tree()
  expect list_tree() == [".: folder", "a: folder", "a/empty: folder", "a/x: file", "link: link"]
}

test "a pass goes on past a folder that it can't list" {
  make_tree()
  file_details.chmod("tree/a", 0)
  expect list_tree() == [".: folder", "a: denied", "link: link"]
}

test "a folder that can't be searched is unreadable, even if it's empty" {
  make_tree()
  file_details.chmod("tree/a/empty", 0o444)
  expect list_tree() == [".: folder", "a: folder", "a/empty: denied", "a/x: file", "link: link"]
}

test "a pass fails if the top isn't a folder" {
  make_tree()
  var paths = Paths.new()
  expect read_tree("nowhere", edit paths, Pass.empty()) fails io.Error { reason: :missing, .. }
  expect read_tree("tree/a/x", edit paths, Pass.empty()) fails io.Error { reason: :not_folder, .. }
}

test "a change that keeps the size and puts the time back is still noticed" {
  make_tree()
  var paths = Paths.new()
  first = read_tree("tree", edit paths, Pass.empty())
  x = paths.texts().find("a/x") else panic("the pass saw a/x")
  before = file_details.metadata("tree/a/x", follow: false) else panic("a/x was just made")

  _ = tasks.sleep(1s)
  io.open_to_write("tree/a/x").write_at(0, "HELLO")
  file_details.set_times("tree/a/x", before.modified, before.accessed)
  second = read_tree("tree", edit paths, first)

  for id in 0..paths.count() {
    expect compare(first.at(id), second.at(id)) == if id == x { :changed } else { :matched }
  }
}

test "a file that can't be opened for its birth time is still found" {
  make_tree()
  file_details.make_hard_link("tree/a/x", "tree/twin")
  file_details.chmod("tree/twin", 0)
  expect list_tree().last() == "twin: file"
  expect io.open("tree/twin") fails io.Error { reason: :denied, .. }
}

test "an entry that can't be examined is recorded, and the pass goes on" {
  make_tree()
  (reason, expected) = each((FsError.missing, "a: in flux"), (:other, "a: other"))
  FileInfo.stat.answer_next(:failed(reason))
  expect list_tree() == [".: folder", expected, "link: link"]
}

test "any error is recorded as it is, unless it says that the entry is gone or is another" {
  make_tree()
  reason = each(FsError.all)
  FileInfo.stat.answer_next(:failed(reason))
  is_gone = reason is :missing | :not_folder | :link | :changed
  expect list_tree()[1] == if is_gone { "a: in flux" } else { "a: {reason.name}" }
}

test "an entry that's swapped as it's read is in flux, whatever error that causes" {
  make_tree()
  (was, now) = each(("a", "link"), ("a", "file"), ("a", "locked"), ("link", "a"), ("link", "file"))
  io.save("tree/file", "")
  file_details.make_folder("tree/locked", 0)
  stale = file_details.metadata("tree/{was}", follow: false) else panic("it was just made")
  io.rename("tree/{now}", "tree/0")
  FileInfo.stat.answer_next(:ok(stale))
  expect list_tree()[1] == "0: in flux"
}

test after_failure {
  :missing    => :in_flux
  :not_folder => :in_flux
  :link       => :in_flux
  :changed    => :in_flux
  :invalid    => :unreadable(:invalid)
  :busy       => :unreadable(:busy)
  :denied     => :unreadable(:denied)
  :other      => :unreadable(:other)
}

test "a folder that was closed in a deep walk isn't taken for another that has its name" {
  make_tree()
  top = io.Folder.open_to_read("tree")
  closed = Level { ..enter(top.subfolder("a"), 1, "a"), folder: none }
  var trail: List<Level> = [enter(top, root, "."), closed]
  expect visit(edit trail, 2, "x", :nothing, Pass.empty()) is :found(_)

  trail[1].folder = none
  io.rename("tree/a", "away")
  io.make_folders("tree/a")
  io.save("tree/a/x", "")
  file_details.chmod("tree/a", each(0o755, 0))
  expect visit(edit trail, 2, "x", :nothing, Pass.empty()) fails io.Error { reason: :changed, .. }
}

test "a pattern for folders keeps a link to one, and no excluded folder is listed" {
  make_tree()
  expect list_tree(excluding("*/")) == [".: folder", "a: excluded", "link: link"]
  expect Fs.list.calls.size == 1
}

test "an entry that can't be examined is excluded only if its kind doesn't matter" {
  make_tree()
  Fs.denied = ["tree/a"]
  expect list_tree(excluding("a")) == [".: folder", "a: excluded", "link: link"]
  expect list_tree(excluding("a/")) == [".: folder", "a: denied", "link: link"]
}

test "a disk that's mounted just as its folder is opened is excluded too" {
  make_tree()
  stale = file_details.metadata("tree/a", follow: false) else panic("a was just made")
  Fs.mount("tree/a")
  FileInfo.stat.answer_next(:ok(stale))
  expect list_tree(Exclusions.new(one_file_system: true))
    == [".: folder", "a: excluded", "link: link"]
}

test "each pass goes by the disk that the top is on by then" {
  make_tree()
  var paths = Paths.new()
  first = read_tree("tree", edit paths, Pass.empty(), Exclusions.new(one_file_system: true))
  Fs.mount("tree")
  second = read_tree("tree", edit paths, first, Exclusions.new(one_file_system: true))
  for id in 0..paths.count() { expect compare(first.at(id), second.at(id)) == :replaced }
}

test "a folder that the pass before missed is excluded if its parent holds still" {
  make_tree()
  var paths = Paths.new()
  var first = read_tree("tree", edit paths, Pass.empty(), excluding("a/"))
  a = paths.add(root, "a")
  first.record(a, :absent, Pass.empty())
  expect read_tree("tree", edit paths, first, excluding("a/")).at(a) == :excluded
}
