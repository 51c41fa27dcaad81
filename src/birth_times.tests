import system { FakeDisk }

with Fs, Disk, FileInfo, FileControl = FakeDisk.new()

test "a file isn't given the birth time of another that took its name" {
  io.make_folders("tree/a")
  io.save("tree/a/x", "hello")
  moved = file_details.metadata("tree/a/x", follow: false) else panic("a/x was just made")
  io.save("tree/y", "")
  expect birth_of_file(io.Folder.open_to_read("tree"), "y", identity_of(moved)) is none
  expect FileInfo.id_of never called
}
