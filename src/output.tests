import system { FakeDisk, FileTime }
import unix { FileInfo }
import ./births { Births }
import ./paths { Paths }
import ./suspects { Suspects }
import ./walk

with Fs, Disk, FileInfo, FileControl = FakeDisk.new()

fn read_tree() -> Pass {
  var paths = Paths.new(), births = Births.new(), suspects = Suspects.new(FileTime.from_nanos(0))
  walk.read_pass("tree", edit paths, edit births, edit suspects, Pass.empty())
}

// This disk can't mount a folder twice, but a rename also gives it a path that the pass didn't see.
test "nothing is saved in a folder that the pass kept, whatever its path is now" {
  kept: Path = each("tree", "tree/a")
  file: Path = each("bind/report.json", "latest.json")
  io.make_folders("tree/a")
  file_details.make_symlink("bind/report.json", "latest.json")
  pass = read_tree()
  io.rename(kept, "bind")
  before = file_details.metadata("bind", false)
  expect save(file, "tree", pass, add => add("report")) fails :with_file(_, :folder_kept)
  expect file_details.metadata("bind", false) == before

  // The folder above the tree wasn't kept.
  save("report.json", "tree", pass, add => add("report"))
  expect io.read_text("report.json") == "report"
}
