// Chooses the entries whose birth times are worth reading. That takes opening them, which costs
// time and disturbs a writer that holds a lease, so it's done only where it could rule out a move.
import system { FileTime }
import ./passes { Pass, Sighting, Stamp }
import ./paths { PathId }

type Place = only(PathId) | several

pub type Suspects {
  // The start of the run. Nothing older can have taken the number of a file that a pass saw.
  pub readonly since: FileTime,
  places: Map<Int, Place>,  // where each inode number has been seen
  // These go into `places` only when it's needed, so a quiet tree doesn't pay for the map.
  pending: List<(Int, PathId)>,
}

pub fn Suspects.new(since: FileTime) -> Suspects { Suspects { since, places: Map(), pending: [] } }

// Whether a birth time can be believed, and could tell this file from another. One from before the
// run or after the file's own last change may come from a clock that has since been set back.
pub fn Suspects.is_telling(self, born: FileTime, stamp: Stamp) -> Bool {
  @since <= born <= stamp.changed
}

// Notes what a pass saw. Returns whether it changed during the run, and has an inode number that
// was also seen at another path.
pub fn Suspects.note(edit self, id: PathId, stamp: Stamp) -> Bool {
  claim @since == old @since
  claim result == (stamp.changed >= @since and (old self).saw_elsewhere(stamp.identity.inode, id))
  claim every inode: Int, path: PathId {
    @saw_elsewhere(inode, path)
      == ((old self).saw_elsewhere(inode, path) or (inode == stamp.identity.inode and path != id))
  }

  @pending.push((stamp.identity.inode, id))
  if stamp.changed < @since { return false }

  spec before = @places
  for at, (inode, path) in @pending {
    invariant every number: Int, other: PathId {
      is_elsewhere(@places, number, other)
        == (is_elsewhere(before, number, other)
          or any entry in @pending[..at] { entry.0 == number and entry.1 != other })
    }

    invariant every entry in @pending[..at] { @places.has(entry.0) }

    edit place = @places.get_or_insert(inode, :only(path))
    if place != :only(path) { place = :several }
  }

  @pending.clear()
  @places[stamp.identity.inode] is :several
}

// This inode number was noted at some path other than this one.
pub spec fn Suspects.saw_elsewhere(self, inode: Int, id: PathId) -> Bool {
  is_elsewhere(@places, inode, id) or any entry in @pending { entry.0 == inode and entry.1 != id }
}

spec fn is_elsewhere(places: Map<Int, Place>, inode: Int, id: PathId) -> Bool {
  places.get(inode) is some(place) and not (place is :only(path) and path == id)
}

// It's for the same run, and has forgotten nothing.
pub spec fn Suspects.extends(self, earlier: Suspects) -> Bool {
  @since == earlier.since and every inode: Int, id: PathId {
    if earlier.saw_elsewhere(inode, id) { @saw_elsewhere(inode, id) }
  }
}

spec fn Suspects.has_noted(self, id: PathId, sighting: Sighting) -> Bool {
  if sighting is :found(stamp) {
    every other: PathId { other == id or @saw_elsewhere(stamp.identity.inode, other) }
  } else {
    true
  }
}

pub spec fn Suspects.has_noted_all(self, pass: Pass) -> Bool {
  every id: PathId { @has_noted(id, pass.at(id)) }
}
