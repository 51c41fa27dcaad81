// Makes one full pass over a tree. It reads only names and metadata, and follows no link below the
// top. Whatever goes wrong at an entry is recorded as its sighting, and the pass goes on.
//
// Each entry that's new or has changed goes to birth_times.stet, which opens a few of those files
// to ask when they were born.
//
// This doesn't use file_trees.walk, which gives up on the rest of a folder that changes while it's
// deep inside, and reads a folder's metadata before its names.
import file_details
import io
import system { FsError }
import tasks
import unix { FileInfo, Metadata }
import ./birth_times { has_births_read, needs_birth, note_birth }
import ./births { Births }
import ./exclusions { Ban, Exclusions }
import ./passes { Pass, Sighting, Stamp, identity_of }
import ./paths { PathId, Paths, root }
import ./suspects { Suspects }

// So that a deep tree doesn't run out of handles, only this many of the innermost folders stay
// open, and one in this many of the others.
const open_levels = 64

// A folder that the pass is inside.
type Level {
  id: PathId,
  name: Text,
  stamp: Stamp,
  folder: io.Folder?,      // none while it's closed
  names_left: List<Text>,  // with the next one last
}

fn innermost_folder(trail: [Level]) -> read io.Folder {
  trail[trail.size - 1].folder else panic("the innermost folder was just entered or reopened")
}

// Fails only if the top folder can't be listed.
pub fn read_pass(
  top: Path,
  edit paths: Paths,
  edit births: Births,
  edit suspects: Suspects,
  previous: Pass,
  exclusions: Exclusions = Exclusions.new(),
) -> Pass uses files.read, tasks {
  claim paths.count() >= (old paths).count()
  claim if succeeds {
    result.is_within(paths.count()) and result.at(root) is :found(_)
  }

  claim suspects.extends(old suspects)
  claim if succeeds and (old suspects).has_noted_all(previous) { suspects.has_noted_all(result) }

  // A birth is read wherever it could rule out a move, before anything new is recorded there.
  claim before Pass.record(so_far, id, sighting) {
    if (old suspects).has_noted_all(previous)
        and sighting is :found(stamp)
        and sighting != previous.at(id)
        and needs_birth(stamp, id, old suspects, so_far) {
      birth_times.read_birth(stamp: stamp) called
    }
  }

  claim has_births_read(births, old births, suspects.since)

  // Each entry is visited under the ban for its own path, and for the disk that the top is on.
  claim before visit(id: visited, ban: ban) {
    any Exclusions.ban_at(rules, _, path, _) returned answer {
      identical(rules, exclusions) and path == visited and answer == ban
    }
  }

  claim before Exclusions.ban_at(top_device: device) {
    any enter(id: entered) returned level {
      entered == root and level.stamp.identity.device == device
    }
  }

  // Below the top, only that visit decides that an entry is found, or excluded.
  claim before Pass.record(_, id, sighting) {
    if sighting is :excluded or (sighting is :found(_) and id != root) {
      any visit(id: visited) returned seen { visited == id and seen == sighting }
    }
  }

  var pass = Pass.empty(), trail = List<Level>()
  trail.push(enter(io.Folder.open_to_read(top), root, "."))
  note_birth(innermost_folder(trail), root, ".", trail[0].stamp, edit births, edit suspects)
  pass.record(root, :found(trail[0].stamp), previous)
  top_device = trail[0].stamp.identity.device

  while not trail.is_empty() {
    invariant suspects.extends(old suspects)
    invariant if (old suspects).has_noted_all(previous) { suspects.has_noted_all(pass) }

    innermost = trail.size - 1
    name = trail[innermost].names_left.pop() else {
      _ = trail.pop()
      continue
    }

    id = paths.add(trail[innermost].id, name)
    ban = exclusions.ban_at(paths, id, top_device)
    sighting = visit(edit trail, id, name, ban, previous) catch e { after_failure(e.reason) }
    if sighting is :found(stamp) and sighting != previous.at(id) {
      note_birth(innermost_folder(trail), id, name, stamp, edit births, edit suspects)
    }

    pass.record(id, sighting, previous)
  }

  pass
}

// The stamp is read after the names. So if it matches the pass before, the names are all that the
// folder has had since then.
fn enter(take folder: io.Folder, id: PathId, name: Str) -> Level {
  claim before file_details.metadata_of { io.Folder.list_names returned _ }
  claim if succeeds { file_details.metadata_of returned _ }

  var names_left = folder.list_names()
  names_left.reverse()
  stamp = stamp_of(file_details.metadata_of(folder))
  Level { id, name, stamp, folder, names_left }
}

// Looks at an entry of the innermost folder, and enters it if it's a folder that's kept.
fn visit(edit trail: List<Level>, id: PathId, name: Str, ban: Ban, previous: Pass) -> Sighting {
  // A folder's stamp is the one that was read after its names.
  claim if succeeds and result is :found(stamp) and stamp.identity.kind is :folder {
    any enter returned level { level.stamp == stamp }
  }

  // What's banned is never kept, nothing else is excluded, and the pass goes only into what's kept.
  claim if succeeds and result is :found(stamp) { not ban.covers(stamp.identity) }
  claim if succeeds and result is :excluded {
    ban is :anything
      or (any enter returned level { ban.covers(level.stamp.identity) })
      or any file_details.metadata_in(path: examined) returned answer {
        examined == name and answer is some(seen) and ban.covers(identity_of(seen))
      }
  }

  claim trail.size == old trail.size or (succeeds and result is :found(_))

  // A folder is listed only if it wasn't banned when it was examined.
  claim before enter {
    any file_details.metadata_in returned answer {
      answer is some(seen) and not ban.covers(identity_of(seen))
    }
  }

  // It isn't even examined, so it doesn't matter if it's gone, denied or on a disk that hangs.
  if ban is :anything { return :excluded }

  reopen_innermost(edit trail)
  folder = innermost_folder(trail)
  metadata = file_details.metadata_in(folder, name) else return :in_flux
  if ban.covers(identity_of(metadata)) {
    return exclude_folder(trail[trail.size - 1], id, previous)
  }

  match metadata.kind {
    :folder => {
      level = enter(folder.subfolder(name), id, name) catch e {
        fail true_cause(e, folder, name, stamp_of(metadata))
      }

      // Another disk may have been mounted here since it was examined, even by opening it.
      stamp = level.stamp
      if ban.covers(stamp.identity) { return exclude_folder(trail[trail.size - 1], id, previous) }

      trail.push(level)
      distant = trail.size - 1 - open_levels
      if distant > 0 and distant % open_levels != 0 { trail[distant].folder = none }
      :found(stamp)
    }
    :link => {
      target = file_details.link_target_in(folder, name) catch e {
        fail true_cause(e, folder, name, stamp_of(metadata))
      }

      :found(Stamp { ..stamp_of(metadata), target: system.decode_file_name(target) })
    }
    else => :found(stamp_of(metadata))
  }
}

// An entry is examined after its parent's stamp is read, so a file may have had this name until
// just now. If the pass before missed that file, and the parent matches, then nothing else would
// stop the parent from settling without it.
fn exclude_folder(parent: Level, id: PathId, previous: Pass) -> Sighting {
  if previous.at(id) is not :absent or previous.at(parent.id) != :found(parent.stamp) {
    return :excluded
  }

  folder = parent.folder else panic("its entry was just examined")
  if stamp_of(file_details.metadata_of(folder)) == parent.stamp { :excluded } else { :in_flux }
}

// Reading an entry that was just swapped can fail as denied or invalid, as a real fault does. The
// fault is real only if the entry is still as it was, or is the same one and Linux refused access.
// Taking away that access is itself a change.
fn true_cause(take failure: io.Error, folder: io.Folder, name: Str, before: Stamp) -> io.Error {
  is_refused = FileInfo.take_cause(failure.reason)?.name() == "EACCES"
  is_real = file_details.metadata_in(folder, name) is some(now)
    and (stamp_of(now) == before or (is_refused and identity_of(now) == before.identity))
  if is_real { failure } else { folder.error(name, :changed) }
}

// Goes down by name from the nearest open folder. Fails if one on the way was moved or replaced.
fn reopen_innermost(edit trail: List<Level>) {
  nearest =
    trail.find_last_where(level => level.folder is not none) else panic("the top stays open")
  for depth in nearest + 1..trail.size {
    above = trail[depth - 1].folder else panic("the folder above was just opened")
    folder = above.subfolder(trail[depth].name) catch e {
      fail true_cause(e, above, trail[depth].name, trail[depth].stamp)
    }

    if identity_of(file_details.metadata_of(folder)) != trail[depth].stamp.identity {
      fail folder.error("", :changed)
    }

    trail[depth].folder = folder
  }
}

// Some failures only mean that a writer removed or replaced the entry between two calls.
pub fn after_failure(reason: FsError) -> Sighting {
  if reason is :missing | :not_folder | :link | :changed { :in_flux } else { :unreadable(reason) }
}

fn stamp_of(metadata: Metadata) -> Stamp {
  Stamp {
    identity: identity_of(metadata),
    changed: metadata.changed,
    modified: metadata.modified,
    size: metadata.size,
    mode: metadata.mode,
    user: metadata.user,
    group: metadata.group,
    links: metadata.links,
    target: none,
  }
}
