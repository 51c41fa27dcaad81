// Chooses the entries whose birth times are worth reading. That takes opening them, which costs
// time and disturbs a writer that holds a lease, so it's done only where it could rule out a move.
import system { FileTime }
import ./passes { Identity, Pass, Sighting, Stamp }
import ./paths { PathId }

type Place = only(PathId) | several

pub type Suspects {
  // The start of the run. Nothing older can have taken the number of a file that a pass saw.
  pub readonly since: FileTime,
  places: Map<Identity, Place>,  // where each identity has been seen
  // These go into `places` only when it's needed, so a quiet tree doesn't pay for the map.
  pending: List<(Identity, PathId)>,
}

pub fn Suspects.new(since: FileTime) -> Suspects { Suspects { since, places: Map(), pending: [] } }

// Whether a birth time can be believed, and could tell this file from another. One from before the
// run or after the file's own last change may come from a clock that has since been set back.
pub fn Suspects.is_telling(self, born: FileTime, stamp: Stamp) -> Bool {
  @since <= born <= stamp.changed
}

// Notes what a pass saw. Returns whether it changed during the run, and has an identity that was
// also seen at another path.
pub fn Suspects.note(edit self, id: PathId, stamp: Stamp) -> Bool {
  claim @since == old @since
  claim result == (stamp.changed >= @since and (old self).saw_elsewhere(stamp.identity, id))
  claim every identity: Identity, path: PathId {
    @saw_elsewhere(identity, path)
      == ((old self).saw_elsewhere(identity, path) or (identity == stamp.identity and path != id))
  }

  @pending.push((stamp.identity, id))
  if stamp.changed < @since { return false }

  spec before = @places
  for at, (identity, path) in @pending {
    invariant every each: Identity, other: PathId {
      is_elsewhere(@places, each, other)
        == (is_elsewhere(before, each, other)
          or any entry in @pending[..at] { entry.0 == each and entry.1 != other })
    }

    invariant every entry in @pending[..at] { @places.has(entry.0) }

    edit place = @places.get_or_insert(identity, :only(path))
    if place != :only(path) { place = :several }
  }

  @pending.clear()
  @places[stamp.identity] is :several
}

// This identity was noted at some path other than this one.
pub spec fn Suspects.saw_elsewhere(self, identity: Identity, id: PathId) -> Bool {
  is_elsewhere(@places, identity, id)
    or any entry in @pending { entry.0 == identity and entry.1 != id }
}

spec fn is_elsewhere(places: Map<Identity, Place>, identity: Identity, id: PathId) -> Bool {
  places.get(identity) is some(place) and not (place is :only(path) and path == id)
}

// It's for the same run, and has forgotten nothing.
pub spec fn Suspects.extends(self, earlier: Suspects) -> Bool {
  @since == earlier.since and every identity: Identity, id: PathId {
    if earlier.saw_elsewhere(identity, id) { @saw_elsewhere(identity, id) }
  }
}

spec fn Suspects.has_noted(self, id: PathId, sighting: Sighting) -> Bool {
  if sighting is :found(stamp) {
    every other: PathId { other == id or @saw_elsewhere(stamp.identity, other) }
  } else {
    true
  }
}

pub spec fn Suspects.has_noted_all(self, pass: Pass) -> Bool {
  every id: PathId { @has_noted(id, pass.at(id)) }
}
