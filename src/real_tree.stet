// Proves that the manifest is true of the real tree, however its files and folders move or are
// linked while it's being listed. Only proofs use this.
//
// It describes the disk from the end of the pause between the two passes, and what's assumed of it
// and of the second of those passes.
import system { FileTime }
import ./history { History }
import ./moving { is_at, is_doubled, is_seen_moving, is_stirring, paths_of }
import ./passes { Stamp, is_match }
import ./paths { PathId, is_in_branch, is_in_parents_branch, root }

// A real file or folder. Unlike an inode number, this is never reused.
type File = Int

// A name in a folder. A file has one for each of its hard links.
data Link { folder: File, name: Text }

data Instant { links: Map<Link, File>, changed: Map<File, FileTime> }

// The file that the second pass found at a path, and the instants when it looked up the name and
// when it read the stamp.
data Look { file: File, looked_up: Size, stamped: Size }

data Run {
  history: History,
  later: Size,          // the index of the second pass
  disk: List<Instant>,  // from the end of the pause, with any writes from one instant to the next
  looks: List<Look>,    // by the paths' numbers
} where 1 <= later < history.passes.size and disk.size > 0 and looks.size == history.paths.count()

spec fn Run.link_at(self, id: PathId) -> Link {
  require id < @looks.size

  Link { folder: @looks[@history.paths.parents[id]].file, name: @history.paths.names[id] }
}

spec fn Run.leads_to(self, instant: Size, link: Link, file: File) -> Bool {
  instant < @disk.size and @disk[instant].links.get(link) == file
}

spec fn Run.is_folder(self, id: PathId) -> Bool {
  @history.passes[@later].at(id) is :found(stamp) and stamp.identity.kind is :folder
}

// Assumed of the disk: making, removing or renaming a link stamps both its file and its folder with
// the time, and the pause makes that later than any change time that the first pass saw.
spec fn Run.stamps_changes(self) -> Bool {
  every id: PathId, now, instant in @disk, file: File {
    if @history.passes[@later - 1].at(id) is :found(stamp)
        and instant.changed.get(file) == stamp.changed {
      @is_untouched(file, now)
    }
  }
}

spec fn Run.is_untouched(self, file: File, until: Size) -> Bool {
  every instant in 0..=until, link: Link, target: File {
    if link.folder == file or target == file {
      @leads_to(instant, link, target) == @leads_to(0, link, target)
    }
  }
}

// Assumed of the walk: what it found was there when it looked, and it misses no name that stays in
// a folder until it has read that folder's stamp.
spec fn Run.is_read_faithfully(self) -> Bool {
  every id in 0..@looks.size { @was_there(id) and @was_listed(id) }
}

spec fn Run.was_there(self, id: PathId) -> Bool {
  require id < @looks.size

  :found(stamp) = @history.passes[@later].at(id) else return true
  look = @looks[id]
  look.looked_up <= look.stamped < @disk.size
    and @disk[look.stamped].changed.get(look.file) == stamp.changed
    and (id == root
      or (@is_folder(@history.paths.parents[id])
        and @leads_to(look.looked_up, @link_at(id), look.file)))
}

spec fn Run.was_listed(self, folder: PathId) -> Bool {
  require folder < @looks.size

  look = @looks[folder]
  not @is_folder(folder) or every link: Link, file: File {
    if link.folder == look.file
        and (every instant in 0..=look.stamped { @leads_to(instant, link, file) }) {
      any id in 1..@looks.size {
        @history.paths.parents[id] == folder
          and @history.paths.names[id] == link.name
          and @history.passes[@later].at(id) is not :absent
      }
    }
  }
}

// Assumed of the folders: none is mounted in two places or found below itself if it's the top, and
// each keeps its inode number and its birth time.
spec fn Run.has_plain_folders(self) -> Bool {
  births = @history.births
  pass = @history.passes[@later]
  every one in 0..@looks.size, other in 0..@looks.size {
    file = @looks[one].file
    if pass.at(one) is :found(stamp)
        and pass.at(other) is :found(_)
        and @looks[other].file == file {
      (one == root) == (other == root)
        and if stamp.identity.kind is :folder {
          is_at(births, pass, other, births.life_of(stamp)) and every link: Link, another: Link {
            if @leads_to(0, link, file) and @leads_to(0, another, file) { link == another }
          }
        }
    }
  }
}

spec fn Run.is_settled(self, id: PathId) -> Bool {
  id < @looks.size and @history.settles(@later, id)
}

// The second pass excluded this path, and it's flagged as that.
spec fn Run.is_excluded(self, id: PathId) -> Bool {
  @history.passes[@later].at(id) is :excluded and @history.leaves_out(@later, id)
}

// Each entry that a settled folder had at the end of the pause is in the manifest, as the same
// file, or is excluded. So that holds at every depth of a settled branch.
pub proof fn nothing_is_lost(run: Run, folder: PathId, name: Text, file: File) {
  require run.stamps_changes(), run.is_read_faithfully()
  require run.is_settled(folder), run.is_folder(folder)
  require run.leads_to(0, Link { folder: run.looks[folder].file, name }, file)
  claim any id in 1..run.looks.size {
    run.history.paths.parents[id] == folder
      and run.history.paths.names[id] == name
      and (run.is_excluded(id) or (run.is_settled(id) and run.looks[id].file == file))
  }

  // The folder matched, so it had this entry until it was listed.
  a_match_was_there(run, folder)

  paths = run.history.paths
  prove every id in 1..run.looks.size {
    if paths.parents[id] == folder
        and paths.names[id] == name
        and run.history.passes[run.later].at(id) is not :absent {
      run.is_excluded(id) or (run.is_settled(id) and run.looks[id].file == file)
    }
  } by {
    prove every below in 0..run.looks.size {
      if is_in_branch(paths.parents, below, id) { is_in_branch(paths.parents, below, folder) }
    } by {
      is_in_parents_branch(paths.parents, below, id)
    }

    if run.history.passes[run.later].at(id).is_kept() { a_match_was_there(run, id) }
  }
}

// A file is in the manifest twice only as two hard links, which it had at one and the same instant.
pub proof fn nothing_is_listed_twice(run: Run, one: PathId, other: PathId) {
  require run.stamps_changes(), run.is_read_faithfully(), run.has_plain_folders()
  require run.is_settled(one), run.is_settled(other), one != other
  require run.looks[one].file == run.looks[other].file
  claim not run.is_folder(one), run.link_at(one) != run.link_at(other)
  claim run.leads_to(0, run.link_at(one), run.looks[one].file)
  claim run.leads_to(0, run.link_at(other), run.looks[one].file)

  prove run.history.is_in_place(run.later, one) and run.history.is_in_place(run.later, other)

  a_match_was_there(run, one)
  a_match_was_there(run, other)
  parents = run.history.paths.parents
  if parents[one] != parents[other] { a_folder_has_one_path(run, parents[one], parents[other]) }
}

spec fn Run.has_matched(self, id: PathId) -> Bool {
  is_match(@history.passes[@later - 1].at(id), @history.passes[@later].at(id))
}

// What matched has been untouched since the pause, so it was already where it was found.
proof fn a_match_was_there(run: Run, id: PathId) {
  require run.stamps_changes(), run.is_read_faithfully(), id < run.looks.size, run.has_matched(id)
  claim run.is_untouched(run.looks[id].file, run.looks[id].stamped)
  claim id == root or run.leads_to(0, run.link_at(id), run.looks[id].file)
}

// If the second pass saw a folder twice, then either that counted as a move, or it matched at both
// paths. But then it didn't move, so the folder above it was seen twice too, and so on to the top.
proof fn a_folder_has_one_path(run: Run, one: PathId, other: PathId) {
  require run.stamps_changes(), run.is_read_faithfully(), run.has_plain_folders()
  require one < run.looks.size, other < run.looks.size, one != other, run.is_folder(one)
  require run.history.is_in_place(run.later, one), run.history.is_in_place(run.later, other)
  claim run.looks[one].file != run.looks[other].file
  decreases one

  parents = run.history.paths.parents
  prove is_in_branch(parents, one, one) and is_in_branch(parents, other, other)
  if run.looks[one].file == run.looks[other].file {
    seen_twice_is_a_match(run, one, other)
    a_match_was_there(run, one)
    a_match_was_there(run, other)
    a_folder_has_one_path(run, parents[one], parents[other])
  }
}

// A folder that's seen twice counts as moving, unless the passes agree at both of its paths.
proof fn seen_twice_is_a_match(run: Run, one: PathId, other: PathId) {
  require one < run.looks.size, other < run.looks.size, one != other
  require run.history.is_in_place(run.later, one), run.history.is_in_place(run.later, other)
  require run.history.passes[run.later].at(one) is :found(seen)
    and seen.identity.kind is :folder
    and is_at(
      run.history.births,
      run.history.passes[run.later],
      other,
      run.history.births.life_of(seen),
    )
  claim run.has_matched(one), run.has_matched(other)

  parents = run.history.paths.parents
  prove is_in_branch(parents, one, one) and is_in_branch(parents, other, other)
}

// The assumptions can all be met, as by a quiet folder that holds two links to one file.
pub proof fn the_assumptions_can_hold(run: Run, top: Stamp, file: Stamp) {
  require run.history.paths.parents == [root, root, root], run.disk.size == 1
  require top.identity.kind is :folder, file.identity.kind is :file
  require every pass in run.history.passes {
    pass.at(0) == :found(top) and pass.at(1) == :found(file) and pass.at(2) == :found(file)
  }

  require every id, look in run.looks {
    look == Look { file: min(id, 1), looked_up: 0, stamped: 0 }
  }

  require run.disk[0].changed.get(0) == top.changed, run.disk[0].changed.get(1) == file.changed
  require every link: Link {
    run.disk[0].links.get(link)
      == if link == run.link_at(1) or link == run.link_at(2) { some(1) } else { none }
  }

  claim run.stamps_changes(), run.is_read_faithfully(), run.has_plain_folders()
}
