import system { FakeDisk }
import unix { FileInfo }
import ./paths { Paths }
import ./walk { read_tree }

with Fs, Disk, FileInfo, FileControl = FakeDisk.new()

// This disk can't mount a folder twice, but a rename also gives it a path that the pass didn't see.
test "nothing is saved in a folder that the pass kept, whatever its path is now" {
  kept: Path = each("tree", "tree/a")
  file: Path = each("bind/report.json", "latest.json")
  io.make_folders("tree/a")
  file_details.make_symlink("bind/report.json", "latest.json")
  var paths = Paths.new()
  pass = read_tree("tree", edit paths, Pass.empty())
  io.rename(kept, "bind")
  before = file_details.metadata("bind", false)
  expect save(file, "tree", pass, add => add("report")) fails :with_file(_, :folder_kept)
  expect file_details.metadata("bind", false) == before

  // The folder above the tree wasn't kept.
  save("report.json", "tree", pass, add => add("report"))
  expect io.read_text("report.json") == "report"
}
