// Chooses the entries whose birth times are worth reading. That takes opening them, which costs
// time and disturbs a writer that holds a lease, so it's done only where it could rule out a move.
import system { FileTime }
import ./passes { Stamp }
import ./paths { PathId }

type Place = only(PathId) | several

pub type Suspects {
  // The start of the run. Nothing older can have taken the number of a file that a pass saw.
  since: FileTime,
  places: Map<Int, Place>,  // where each inode number has been seen
  // These go into `places` only when it's needed, so a quiet tree doesn't pay for the map.
  pending: List<(Int, PathId)>,
}

pub fn Suspects.new(since: FileTime) -> Suspects { Suspects { since, places: Map(), pending: [] } }

// Whether a birth time can be believed, and could tell this file from another. One from before the
// run or after the file's own last change may come from a clock that has since been set back.
pub fn Suspects.is_telling(self, born: FileTime, stamp: Stamp) -> Bool {
  @since <= born <= stamp.changed
}

// Notes what a pass saw. Returns whether it changed during the run, and has an inode number that
// was also seen at another path.
pub fn Suspects.note(edit self, id: PathId, stamp: Stamp) -> Bool {
  @pending.push((stamp.identity.inode, id))
  if stamp.changed < @since { return false }

  for (inode, path) in @pending {
    edit place = @places.get_or_insert(inode, :only(path))
    if place != :only(path) { place = :several }
  }

  @pending.clear()
  @places[stamp.identity.inode] is :several
}
