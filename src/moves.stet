// Finds the files and folders that moved, by following each from one pass to the next.
//
// moving.stet defines a move in terms of whole passes. A function here that has the name of one
// there works out the same answer from just the file's own places, which the lemmas prove.
part lemmas/moves

import ./births { Births, Life }
import ./moving { is_at, is_end, is_in, is_stirring, last_pass_with, paths_before, paths_of }
import ./passes { Pass, Sighting, Stamp, is_churn }
import ./paths { PathId }

// A list has several paths if the file has hard links, or if one pass saw it on both sides of its
// move. `was_at` is empty only if such a file is also new, and `now_at` only if it's also gone.
pub data Move {
  later: Size,  // the index of the pass that saw it at `now_at`
  was_at: List<PathId>,
  now_at: List<PathId>,
  ends: List<PathId>,  // the paths in those two, but for any hard links that stayed where they were
  // Whether its size and modification time were the same everywhere. If not, it was also written
  // to, or else it was deleted and a new file got its inode number, and no birth time showed it.
  is_intact: Bool,
}

// One pass saw a file at `from` and the next saw it at `to`. Two hard links that both stayed where
// they were don't count, and nor does a file that may only have been hidden or revealed.
pub spec fn went(
  births: Births,
  earlier: Pass,
  later: Pass,
  parents: [PathId],
  from: PathId,
  to: PathId,
) -> Bool {
  earlier.at(from).stamp() is some(stamp)
    and is_at(births, later, to, births.life_of(stamp))
    and not (is_at(births, later, from, births.life_of(stamp))
      and is_at(births, earlier, to, births.life_of(stamp)))
    and not moving.may_have_stayed(births, earlier, later, parents, births.life_of(stamp))
}

pub spec fn has_move(moves: [Move], later: Int, from: PathId, to: PathId) -> Bool {
  any move in moves {
    move.later == later and move.was_at.has(from) and move.now_at.has(to)
  }
}

// All of the move's paths held one and the same file, so a deleted file isn't paired with a new
// one.
pub spec fn is_of_one_file(births: Births, passes: [Pass], move: Move) -> Bool {
  later = move.later
  1 <= later < passes.size and any file: Life {
    move.now_at.all(id => is_at(births, passes[later], id, file))
      and (move.was_at.all(id => is_at(births, passes[later - 1], id, file))
        or (later >= 2 and move.was_at.all(id => is_at(births, passes[later - 2], id, file))))
  }
}

// The move has all the paths at which this file was last seen, and all at which it's seen now.
pub spec fn is_move_of(
  births: Births,
  passes: [Pass],
  parents: [PathId],
  move: Move,
  file: Life,
) -> Bool {
  moving.is_seen_moving(births, passes, move.later, parents, file)
    and move.was_at
      == paths_of(births, last_pass_with(births, passes, move.later, parents, file), parents, file)
    and move.now_at == paths_of(births, passes[move.later], parents, file)
    and every id: PathId {
      move.ends.has(id) == is_end(births, passes, move.later, parents, file, id)
    }
}

// Returns the moves that the pass at `later` brought to light.
pub fn find_moves(births: Births, passes: [Pass], later: Size, parents: [PathId]) -> List<Move> {
  require 1 <= later < passes.size
  claim every from in 0..parents.size, to in 0..parents.size {
    if went(births, passes[later - 1], passes[later], parents, from, to) {
      has_move(result, later, from, to)
    }
  }

  claim every move in result { is_of_one_file(births, passes, move) }

  // There's a move for each file that was seen moving, and for nothing else.
  claim every move in result {
    move.later == later and any file: Life { is_move_of(births, passes, parents, move, file) }
  }

  claim every file: Life {
    if moving.is_seen_moving(births, passes, later, parents, file) {
      any move in result { is_move_of(births, passes, parents, move, file) }
    }
  }

  files = stirring_files(births, passes[later - 1], passes[later], parents)
  now = locate(births, files, passes[later], parents)
  one_back = locate(births, files, passes[later - 1], parents)
  two_back = if later >= 2 { locate(births, files, passes[later - 2], parents) } else { Map() }

  var moves = List<Move>()
  for file in files {
    invariant every move in moves {
      move.later == later and any each: Life { is_move_of(births, passes, parents, move, each) }
    }

    invariant every done: Life {
      if moving.is_seen_moving(births, passes, later, parents, done) and not _rest.has(done) {
        any move in moves { is_move_of(births, passes, parents, move, done) }
      }
    }

    track = Track {
      now: now.get(file) else nowhere,
      one_back: one_back.get(file) else nowhere,
      two_back: two_back.get(file) else nowhere,
    }

    proof tells_a_move(births, passes, later, parents, file, track)
    if is_seen_moving(passes, later, parents, track) { moves.push(move_of(later, track)) }
  }

  proof moves_are_of_one_file(births, passes, parents, moves)
  proof what_went_has_a_move(births, passes, later, parents, moves)
  moves
}

// Where one pass saw one file, in the order of the paths' numbers, and what it saw there.
data Places { ids: List<PathId> = [], stamps: List<Stamp> = [] }

const nowhere = Places {}

// Where one pass and the two before it saw one file.
data Track { now: read Places, one_back: read Places, two_back: read Places }

// A pass misses a file that moves from a folder that it has yet to read to one that it has read.
// So a file that the pass before didn't see is looked for in the one before that.
fn Track.last_seen(self) -> read Places {
  if @one_back.ids.is_empty() { @two_back } else { @one_back }
}

// Decides whether the pass at `later` shows that a stirring file moved.
fn is_seen_moving(passes: [Pass], later: Size, parents: [PathId], track: Track) -> Bool {
  (was, now) = (track.last_seen(), track.now)
  passes_back = if track.one_back.ids.is_empty() and later >= 2 { 2 } else { 1 }
  has_gone = is_elsewhere(was, now)
    and not may_have_stayed(parents, passes[later - passes_back], passes[later], was, now)

  // What's in a folder that's mounted twice is also seen twice, so that alone shows no move if
  // the passes differ only in what they could read.
  is_caught = (is_doubled(was.stamps) or is_doubled(now.stamps))
    and not (is_unchanged(was, now)
      and differs_only_where_unread(parents, passes[later - 1], passes[later], track.one_back, now))

  has_gone or is_caught
}

fn move_of(later: Size, track: Track) -> Move {
  (was, now) = (track.last_seen(), track.now)
  Move {
    later,
    was_at: was.ids,
    now_at: now.ids,
    ends: ends_of(was, now),
    is_intact: is_intact(was.stamps + now.stamps),
  }
}

// The files at the paths that differ. Only these can have moved, and leaving out the rest keeps a
// quiet folder that's mounted in two places from looking like a move.
fn stirring_files(births: Births, earlier: Pass, later: Pass, parents: [PathId]) -> Set<Life> {
  claim every file: Life {
    result.has(file) == is_stirring(births, earlier, later, parents, file)
  }

  var files = Set<Life>()
  for id in 0..parents.size {
    before = earlier.at(id)
    after = later.at(id)
    if not is_churn(before, after) { continue }
    if before.stamp() is some(stamp) { files.add(births.life_of(stamp)) }
    if after.stamp() is some(stamp) { files.add(births.life_of(stamp)) }
  }

  files
}

spec fn are_places_of(
  places: Places,
  births: Births,
  pass: Pass,
  parents: [PathId],
  file: Life,
) -> Bool {
  places.ids == paths_of(births, pass, parents, file) and has_stamps_of(places, pass)
}

spec fn has_stamps_of(places: Places, pass: Pass) -> Bool {
  places.stamps.size == places.ids.size
    and every at, id in places.ids { pass.at(id).stamp() == places.stamps[at] }
}

fn locate(births: Births, files: Set<Life>, pass: Pass, parents: [PathId]) -> Map<Life, Places> {
  claim every file: Life {
    result.has(file) == (files.has(file) and is_in(births, pass, parents, file))
  }

  claim every file, places in result { are_places_of(places, births, pass, parents, file) }

  var found = Map<Life, Places>()
  for id in 0..parents.size {
    invariant every file: Life {
      found.has(file) == (files.has(file) and not paths_before(births, pass, id, file).is_empty())
    }

    invariant every _, places in found { has_stamps_of(places, pass) }
    invariant every file, places in found { places.ids == paths_before(births, pass, id, file) }

    prove every file: Life {
      paths_before(births, pass, id + 1, file)
        == if is_at(births, pass, id, file) {
          paths_before(births, pass, id, file) + [id]
        } else {
          paths_before(births, pass, id, file)
        }
    }

    sighting = pass.at(id)
    if sighting.stamp() is some(stamp) and files.has(births.life_of(stamp)) {
      edit places = found.get_or_insert(births.life_of(stamp), Places {})
      places.ids.push(id)
      places.stamps.push(stamp)
    }
  }

  found
}

fn is_elsewhere(was: Places, now: Places) -> Bool {
  not was.ids.is_empty() and not now.ids.is_empty() and was.ids != now.ids
}

fn may_have_stayed(
  parents: [PathId],
  earlier: Pass,
  later: Pass,
  was: Places,
  now: Places,
) -> Bool {
  differs_only_where_unread(parents, earlier, later, was, now) and keeps_its_links(was, now)
}

// Whether the stamps allow that the file had all of these paths all along.
fn keeps_its_links(was: Places, now: Places) -> Bool {
  first = was.stamps.first() else return false
  (lost, gained) = (without(was.ids, now.ids), without(now.ids, was.ids))
  if lost.is_empty() or gained.is_empty() {
    return was.stamps.all(stamp => stamp.links == first.links)
      and now.stamps.all(stamp => stamp.links == first.links)
  }

  // Losing one path and gaining another is also how a rename looks.
  is_unchanged(was, now)
    and first.identity.kind is not :folder
    and first.links >= was.ids.size + gained.size
}

// Whether each pass was unable to read the paths at which only the other saw the file.
fn differs_only_where_unread(
  parents: [PathId],
  earlier: Pass,
  later: Pass,
  was: Places,
  now: Places,
) -> Bool {
  claim result
    == ((every id in was.ids { now.ids.has(id) or later.is_unread(parents, id) })
      and every id in now.ids { was.ids.has(id) or earlier.is_unread(parents, id) })

  without(was.ids, now.ids).all(id => later.could_not_read(parents, id))
    and without(now.ids, was.ids).all(id => earlier.could_not_read(parents, id))
}

// A pass can see a file at a path just before it leaves. So being in both lists shows that a link
// stayed only if neither pass caught the file in the middle of a change.
fn ends_of(was: Places, now: Places) -> List<PathId> {
  if not (is_seen_at_rest(was.stamps) and is_seen_at_rest(now.stamps)) { return was.ids + now.ids }
  without(was.ids, now.ids) + without(now.ids, was.ids)
}

fn without(ids: [PathId], others: [PathId]) -> List<PathId> {
  claim result == ids.filter(id => not others.has(id))
  claim every id: PathId { result.has(id) == (ids.has(id) and not others.has(id)) }

  unwanted = Set.of(others)
  ids.filter(id => not unwanted.has(id))
}

fn is_seen_at_rest(stamps: [Stamp]) -> Bool {
  not is_doubled(stamps) and stamps.all(stamp => stamp == stamps[0])
}

fn is_unchanged(was: Places, now: Places) -> Bool {
  first = was.stamps.first() else now.stamps.first() else return true
  was.stamps.all(stamp => stamp == first) and now.stamps.all(stamp => stamp == first)
}

// Whether one pass saw a file under more names than it has. A folder only ever has one.
fn is_doubled(stamps: [Stamp]) -> Bool {
  stamps.size >= 2
    and stamps.all(stamp => stamp.identity.kind is :folder or stamp.links < stamps.size)
}

fn is_intact(stamps: [Stamp]) -> Bool {
  stamps.all(stamp => stamp.size == stamps[0].size and stamp.modified == stamps[0].modified)
}
