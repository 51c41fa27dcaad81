// Makes one full pass over a tree. It reads only names and metadata, and follows no link below the
// top. Whatever goes wrong at an entry is recorded as its sighting, and the pass goes on.
import file_details
import file_trees { WalkAction, WalkEntry }
import io
import system { FileKind, FsError }
import unix { FileInfo, Metadata }
import ./passes { Identity, Pass, Sighting, Stamp }
import ./paths { PathId, Paths, root }

// Fails only if the top folder can't be listed.
pub fn read_pass(top: Path, edit paths: Paths, previous: Pass) -> Pass uses files.read {
  folder = io.Folder.open_to_read(top)
  on_entering = stamp_of(file_details.metadata_of(folder))
  var pass = Pass.empty(), trail: List<PathId> = [root]

  file_trees.walk_in(folder, entry => {
    trail.truncate(entry.depth)
    id = paths.add(trail[entry.depth - 1], system.decode_file_name(entry.name))
    trail.push(id)
    sighting = look_at(entry) catch e { after_failure(e.reason) }
    pass.record(id, sighting, previous)
    :enter
  })

  // This goes by the path, in case the top was swapped for another folder.
  sighting = on_leaving(on_entering, file_details.metadata(top, follow: true)) catch e {
    after_failure(e.reason)
  }

  pass.record(root, sighting, previous)
  pass
}

fn look_at(entry: WalkEntry) -> Sighting {
  match entry.event {
    :found(_) => {
      metadata = file_trees.metadata_of(entry) else return :in_flux(none)
      match metadata.kind {
        :folder => :in_flux(stamp_of(metadata))  // It isn't found until the walk leaves it.
        :link => {
          target = file_trees.link_target_of(entry)
          :found(Stamp { ..stamp_of(metadata), target: system.decode_file_name(target) })
        }
        else => :found(stamp_of(metadata))
      }
    }
    // The walk only has a folder's metadata from when it was entered, so this asks again.
    :leaving(on_entering) => match FileInfo.stat(:below(entry.folder, entry.name), follow: false) {
      :ok(now) => on_leaving(stamp_of(on_entering), now)
      :failed(:missing) => on_leaving(stamp_of(on_entering), none)
      :failed(reason) => after_failure(reason)
    }
    :failed(reason) => after_failure(reason)
  }
}

// A folder's stamp vouches for its list of names only if it was the same before and after them.
fn on_leaving(take on_entering: Stamp, now: Metadata?) -> Sighting {
  if now is some(metadata) and stamp_of(metadata) == on_entering {
    :found(on_entering)
  } else {
    :in_flux(on_entering)
  }
}

// Some failures only mean that a writer removed or replaced the entry between two calls.
pub fn after_failure(reason: FsError) -> Sighting {
  if reason is :missing | :not_folder | :link | :invalid | :busy | :changed {
    :in_flux(none)
  } else {
    :unreadable(reason)
  }
}

fn stamp_of(metadata: Metadata) -> Stamp {
  Stamp {
    identity: Identity { device: metadata.device, inode: metadata.inode, kind: metadata.kind },
    changed: metadata.changed,
    modified: metadata.modified,
    size: metadata.size,
    mode: metadata.mode,
    user: metadata.user,
    group: metadata.group,
    links: metadata.links,
    target: none,
  }
}
