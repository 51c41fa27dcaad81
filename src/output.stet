// Prints the report, or saves it to the file that --output names: whole or not at all, and never in
// the tree.
import file_details
import io
import system { Disk, OpenFile }
import unix { FileControl, FileInfo }
import ./history { Conclusion, History }
import ./passes { Pass, identity_of }

pub type Destination = stdout | file(Path)

// Fails as `deliver` would, as far as that can be told before the passes.
pub fn Destination.check(self, top: Path) {
  if self is :file(file) { check_file(file, top) }
}

// Prints or saves the report, which `fill` writes.
pub fn Destination.deliver(
  self,
  top: Path,
  history: History,
  conclusion: Conclusion,
  fill: fn(fn([u8]) fails io.Error) fails io.Error,
) {
  match self {
    :stdout => io.with_stdout(fill) catch e { fail Failure.not_printed(e) }
    :file(file) => {
      // The last report isn't given up for one that isn't of the tree.
      if not history.listed_top(conclusion) {
        fail Failure.with_file(file, :top_unlisted(top.display()))
      }

      save(file, top, history.passes[history.passes.size - 1], fill)
    }
  }
}

// The one way in which `check` and `deliver` fail.
pub type Failure =
  | no_top(io.Error)  // as the first pass would have found
  | not_printed(io.Error)
  | with_file(Path, Problem)

// What went wrong with the file.
pub type Problem =
  | top_unlisted(Text)
  | in_tree
  | file_kept
  | folder_kept
  | bad_link
  | mode_lost         // the report was saved all the same
  | failed(io.Error)  // it may have been saved, as when only the last sync failed

pub fn Failure.message(self) -> LogLine {
  match self {
    :no_top(e) => "{e}"
    :not_printed(e) => "the output is incomplete: {e}"
    // Quoting the name as data would double its backslashes, and cut a long one short.
    :with_file(file, problem) =>
      "--output '{system.unquoted_line(file.display())}': {problem.message(file)}"
  }
}

fn Problem.message(self, file: Path) -> LogLine {
  match self {
    :top_unlisted(top) => "nothing was saved, as a pass couldn't list '{system.unquoted_line(top)}'"
    :in_tree => "it's inside DIR, which is never changed"
    :file_kept => "it has another name in DIR, which is never changed"
    :folder_kept => "its folder is also in DIR, which is never changed"
    :bad_link => "it's a link that leads into a missing folder, or that may not be followed"
    :mode_lost => "the report was saved, but the file's mode couldn't be kept"
    :failed(e) if e.path == file.display() => "{e.reason}"
    :failed(e) => "{e}"  // This says more, such as where a link leads.
  }
}

spec fn leads_to(file: Path, target: Path) -> Bool {
  any file_details.resolve_link(link) returned found { link == file and found == target }
}

spec fn is_outside(target: Path, top: Path) -> Bool { io.is_within(target, top) returned false }

// The pass found neither the file that's at the target nor the folder that holds it, at any path.
spec fn is_apart_from(target: Path, pass: Pass) -> Bool {
  (any file_details.metadata(examined) returned answer {
    examined == target and not (answer is some(replaced) and pass.has(identity_of(replaced)))
  })
    and (open_folder(target) returned _)
    and any file_details.metadata_of returned folder { not pass.has(identity_of(folder)) }
}

type CalledOff {}

// Fails as `save` would, as far as that can be told without changing the file.
fn check_file(file: Path, top: Path) {
  claim before io.save_with(path) { leads_to(file, path) and is_outside(path, top) }
  claim before check_removal(path) { leads_to(file, path) and is_outside(path, top) }

  // The trial never replaces the file.
  claim io.save_with never returned _

  _ = io.Folder.open_to_read(top) catch e { fail Failure.no_top(e) }
  {
    target = find_target(file)
    folder = open_folder(target)
    if io.is_within(target, top) { fail Failure.with_file(file, :in_tree) }
    check_removal(target, folder)
    try_saving(target)
  } catch io.Error(e) {
    fail Failure.with_file(file, :failed(e))
  }
}

fn save(file: Path, top: Path, last_pass: Pass, fill: fn(fn([u8]) fails io.Error) fails io.Error) {
  claim before io.save_with(path, durable) {
    durable and leads_to(file, path) and (is_outside(path, top) or is_folder(top) returned false)
  }

  claim before io.save_with(path) { is_apart_from(path, last_pass) }
  claim before check_removal(path) { leads_to(file, path) and is_apart_from(path, last_pass) }
  claim if succeeds { io.save_with returned _ }

  {
    // A link may have been repointed since the check. A top that has gone since then holds nothing.
    target = find_target(file)
    folder = open_folder(target)
    if is_folder(top) and io.is_within(target, top) { fail Failure.with_file(file, :in_tree) }

    // A hard link or a mount can put either of these in the tree, whatever their paths say.
    if file_details.metadata(target, false) is some(replaced)
        and last_pass.has(identity_of(replaced)) {
      fail Failure.with_file(file, :file_kept)
    }

    if last_pass.has(identity_of(file_details.metadata_of(folder))) {
      fail Failure.with_file(file, :folder_kept)
    }

    check_removal(target, folder)

    // A save that fails to set the mode goes on, and leaves a file that only its owner can read.
    wanted = permissions(target)
    io.save_with(target, fill)
    if wanted is not none and permissions(target) != wanted {
      fail Failure.with_file(file, :mode_lost)
    }
  } catch io.Error(e) {
    fail Failure.with_file(file, :failed(e))
  }
}

// Returns the path that a save would replace or create.
fn find_target(file: Path) -> Path {
  // A save would take /dev/null, and keep nothing.
  if io.stat(file) is some(found) and found.kind is not :file {
    fail io.error(file, if found.kind is :folder { :is_folder } else { :not_file })
  }

  // `is_within` doesn't follow a link to a file that's yet to be made.
  file_details.resolve_link(file) catch io.Error { reason: :denied, .. } {
    fail Failure.with_file(file, :bad_link)
  }
}

// Opens the folder that holds the target. It needn't be readable, and is good for that name alone.
fn open_folder(target: Path) -> OpenFile {
  claim before Disk.open_to_change(at) { at is :path(path) and path == target }

  match Disk.open_to_change(:path(target)) {
    :ok(folder) => folder
    :failed(reason) => fail io.error(target, reason)
  }
}

// Makes a hidden file beside the target, and removes it. If there's no file yet, only the failure
// to remove that one shows that the folder is append-only.
fn try_saving(target: Path) {
  claim io.save_with never returned _

  io.save_with(target, _ => {
    // The hidden file is removed next. `was_forbidden` has to be about that, and not about an
    // earlier call that was denied and did no harm.
    FileInfo.forget_causes()
    fail CalledOff {}
  }) catch CalledOff(_) {}

  if was_forbidden() { fail io.error(target, :denied) }
}

// Fails if Linux forbids replacing the file that's there: if it's immutable or append-only, or its
// folder is, or it's another user's in a sticky folder. Other trouble is left for the save to meet.
fn check_removal(target: Path, folder: OpenFile) {
  name = target.name() else return
  if file_details.metadata(target, false)?.kind != :file { return }

  // This can't remove a file, but Linux checks that it may before it finds that it's no folder.
  if FileControl.remove_folder_in(folder, name.bytes) is :failed(:denied) and was_forbidden() {
    fail io.error(target, :denied)
  }
}

// Whether that's why the last call was denied. A sandbox that bars removing folders gives EACCES.
fn was_forbidden() -> Bool { FileInfo.take_cause(:denied)?.name() == "EPERM" }

// This leaves out the set-ID and sticky bits, which a save always drops.
fn permissions(file: Path) -> Int? {
  found = try file_details.metadata(file, false)
  found.mode & 0o777
}

// A top that can't be examined is for the passes to report, and doesn't stop the save.
fn is_folder(top: Path) -> Bool {
  claim io.stat(top) called
  claim result == any io.stat returned answer { answer is some(found) and found.kind is :folder }

  (io.stat(top)?.kind == :folder) catch _ { false }
}
