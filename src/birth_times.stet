// Reads the birth times that a pass needs in order to tell a new file from one that moved. That
// takes opening the file, though none of it is read. suspects.stet chooses which, and births.stet
// keeps the answers.
import file_details
import io
import system { FileTime, OpenFile }
import tasks
import unix { FileInfo }
import ./births { Births }
import ./passes { Identity, Pass, Stamp, identity_of }
import ./paths { PathId }
import ./suspects { Suspects }

// Its birth time could rule out a move: it changed during the run, and its identity was seen at
// another path, by an earlier pass or by this one so far.
pub spec fn needs_birth(stamp: Stamp, id: PathId, earlier: Suspects, so_far: Pass) -> Bool {
  stamp.changed >= earlier.since
    and (earlier.saw_elsewhere(stamp.identity, id) or has_elsewhere(so_far, stamp.identity, id))
}

spec fn has_elsewhere(pass: Pass, identity: Identity, id: PathId) -> Bool {
  any other: PathId {
    other != id and pass.at(other) is :found(seen) and seen.identity == identity
  }
}

// The births are those that were known, and each that has been read since and can be believed.
pub spec fn has_births_read(births: Births, known: Births, since: FileTime) -> Bool {
  every identity: Identity, born: FileTime {
    births.has(identity, born)
      == (known.has(identity, born) or any read_birth(stamp: stamp) returned answer {
        answer == born and stamp.identity == identity and since <= born <= stamp.changed
      })
  }
}

// Reads a suspect's birth time at once, since it may soon be gone. `folder` is the entry itself if
// that's a folder, and otherwise the one that it's in.
pub fn note_birth(
  folder: io.Folder,
  id: PathId,
  name: Str,
  stamp: Stamp,
  edit births: Births,
  edit suspects: Suspects,
) {
  // Nothing else is opened.
  claim (read_birth called)
    == (stamp.changed >= suspects.since and (old suspects).saw_elsewhere(stamp.identity, id))

  if not suspects.note(id, stamp) { return }

  born = read_birth(folder, name, stamp)
  if born is some(time) and suspects.is_telling(time, stamp) { births.add(stamp.identity, time) }
}

fn read_birth(folder: io.Folder, name: Str, stamp: Stamp) -> FileTime? {
  // The disk is asked about any folder, and about any file that opens and is still the same one.
  claim if stamp.identity.kind is :folder { FileInfo.id_of called }
  claim if stamp.identity.kind is :file { io.Folder.open(path: name) called }
  claim if stamp.identity.kind is not :folder {
    (FileInfo.id_of called)
      == any file_details.metadata_of returned opened { identity_of(opened) == stamp.identity }
  }

  claim not (io.Folder.open returned _) or file_details.metadata_of called

  // The result is the disk's answer, and none only if it gave none.
  claim every born: FileTime {
    (result == born)
      == any FileInfo.id_of returned answer {
        answer is :ok(details)
          and details.created is some(nanos)
          and born == FileTime.from_nanos(nanos)
      }
  }

  match stamp.identity.kind {
    :folder => birth_of(folder.handle)
    // The entry has been examined, so a failure here only leaves its birth unknown.
    :file => birth_of_file(folder, name, stamp.identity) catch _ { none }
    else => none
  }
}

fn birth_of_file(folder: io.Folder, name: Str, identity: Identity) -> FileTime? {
  // Without the limit, this would wait for a writer to give up its lease on the file.
  file = tasks.limit_waits(0s, () => folder.open(name))

  // Another file may have taken the name meanwhile.
  if identity_of(file_details.metadata_of(file)) != identity { return none }
  birth_of(file.handle)
}

fn birth_of(handle: OpenFile) -> FileTime? {
  :ok(details) = FileInfo.id_of(handle) else return none
  FileTime.from_nanos(try details.created)
}
