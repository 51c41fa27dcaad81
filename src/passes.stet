// What one pass saw at each path, and how two passes differ there.
import system { FileKind, FileTime, FsError }
import unix { Metadata }
import ./paths { PathId }

// Which file this is, whatever its name. The kind is included because inode numbers are reused.
pub data Identity { device: Int, inode: Int, kind: FileKind }

pub fn identity_of(metadata: Metadata) -> Identity {
  Identity { device: metadata.device, inode: metadata.inode, kind: metadata.kind }
}

// All that two passes have to agree on. The access time is left out, since reading changes it.
pub data Stamp {
  identity: Identity,
  changed: FileTime,
  modified: FileTime,
  size: Int,
  mode: Int,
  user: Int,
  group: Int,
  links: Int,
  target: Text?,  // where a symbolic link leads
}

pub type Sighting =
  | absent
  | found(Stamp)
  | in_flux  // it was removed or replaced while the pass was reading it
  | unreadable(FsError)
  | excluded

// What a pass excludes is outside the tree, so to the comparisons it's the same as what's absent.
pub fn Sighting.is_kept(self) -> Bool { self is not (:absent | :excluded) }

pub fn Sighting.stamp(self) -> read Stamp? {
  claim if self is :found(seen) { result == seen } else { result is none }

  if self is :found(stamp) { stamp } else { none }
}

// The sightings of a run of paths, by their numbers. It ends at the last one that the pass saw.
type Page = List<Frozen<Sighting>?>

const page_size = 256

// The sightings are shared with the pass before wherever they're equal. They're kept in pages so
// that the paths that have come and gone, which may be most of them, cost a later pass very little.
pub type Pass { pages: List<Page> }

pub fn Pass.empty() -> Pass { Pass { pages: [] } }

fn Pass.slot(self, id: PathId) -> read Frozen<Sighting>? {
  (page, place) = (id / page_size, id % page_size)
  if page < @pages.size and place < @pages[page].size and @pages[page][place] is some(seen) {
    seen
  } else {
    none
  }
}

pub fn Pass.at(self, id: PathId) -> Sighting {
  if @slot(id) is some(seen) { seen.value } else { :absent }
}

pub fn Pass.record(edit self, id: PathId, take sighting: Sighting, previous: Pass) {
  claim @at(id) == old sighting
  claim every other: PathId { other == id or @at(other) == (old self).at(other) }

  (page, place) = (id / page_size, id % page_size)
  if page >= @pages.size { @pages.grow_to(page + 1, []) }
  if place >= @pages[page].size { @pages[page].grow_to(place + 1, none) }
  @pages[page][place] = if previous.slot(id) is some(seen) and seen.value == sighting {
    seen
  } else {
    Frozen.of(sighting)
  }
}

pub fn Pass.excluded(self) -> List<PathId> {
  claim every id: PathId { result.has(id) == (@at(id) is :excluded) }

  var ids = List<PathId>()
  for number, page in @pages {
    for id in number * page_size..number * page_size + page.size {
      if @at(id) is :excluded { ids.push(id) }
    }
  }

  ids
}

// Whether it found this file or folder, at any path.
pub fn Pass.has(self, identity: Identity) -> Bool {
  claim result == any id: PathId { @at(id) is :found(stamp) and stamp.identity == identity }

  for id in 0..@pages.size * page_size {
    if @at(id) is :found(stamp) and stamp.identity == identity { return true }
  }

  false
}

// The path was unreadable, or is below a folder that was. So the pass can't say what it held.
pub spec fn Pass.is_unread(self, parents: [PathId], id: PathId) -> Bool {
  decreases id

  @at(id) is :unreadable(_)
    or (@at(id) is :absent
      and id < parents.size
      and parents[id] < id
      and @is_unread(parents, parents[id]))
}

pub fn Pass.could_not_read(self, parents: [PathId], id: PathId) -> Bool {
  require id < parents.size
  claim result == @is_unread(parents, id)

  var nearest = id
  while @at(nearest) is :absent and parents[nearest] < nearest { nearest = parents[nearest] }

  @at(nearest) is :unreadable(_)
}

// The pass saw no path beyond the first `count`.
pub spec fn Pass.is_within(self, count: Size) -> Bool {
  every id: PathId { id < count or @at(id) is :absent }
}

pub type Comparison =
  | matched
  | unseen      // neither pass kept it
  | unreadable  // one of the passes couldn't read it, or both couldn't
  | appeared
  | vanished
  | replaced  // another file has its name
  | changed

// Both passes found the same file there, with the same change time and all else the same.
pub spec fn is_match(earlier: Sighting, later: Sighting) -> Bool {
  earlier is :found(before) and later is :found(after) and before == after
}

pub fn compare(earlier: Sighting, later: Sighting) -> Comparison {
  claim (result is :matched) == is_match(earlier, later)
  claim (result is :unseen) == (not earlier.is_kept() and not later.is_kept())

  match (earlier, later) {
    (:absent | :excluded, :absent | :excluded) => :unseen
    (:unreadable(_), _) | (_, :unreadable(_)) => :unreadable
    (:absent | :excluded, _) => :appeared
    (_, :absent | :excluded) => :vanished
    (:found(before), :found(after)) if before == after => :matched
    else => if is_replaced(earlier, later) { :replaced } else { :changed }
  }
}

fn is_replaced(earlier: Sighting, later: Sighting) -> Bool {
  earlier.stamp() is some(before)
    and later.stamp() is some(after)
    and before.identity != after.identity
}

// Whether a writer was at work. Failing twice in the same way isn't churn, and nor is it a match.
pub fn is_churn(earlier: Sighting, later: Sighting) -> Bool {
  claim result == not is_still(earlier, later)

  (earlier.is_kept() or later.is_kept()) and (earlier != later or later is :in_flux)
}

// It matched, or neither pass kept it, or both failed to read it in the same way.
pub spec fn is_still(earlier: Sighting, later: Sighting) -> Bool {
  is_match(earlier, later)
    or (earlier is :absent | :excluded and later is :absent | :excluded)
    or (earlier is :unreadable(first) and later is :unreadable(second) and first == second)
}

pub spec fn agree(earlier: Pass, later: Pass) -> Bool {
  every id: PathId { is_still(earlier.at(id), later.at(id)) }
}

pub fn has_churn(earlier: Pass, later: Pass) -> Bool {
  claim result == not agree(earlier, later)

  for id in 0..max(earlier.pages.size, later.pages.size) * page_size {
    if is_churn(earlier.at(id), later.at(id)) { return true }
  }

  false
}
