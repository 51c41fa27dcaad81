// Decides which paths two consecutive passes have settled, and why each of the others is flagged.
import ./passes { Pass, compare, is_match }
import ./paths { PathId, is_in_branch, is_in_parents_branch, is_tree, root }

pub type Verdict =
  | settled
  | in_other_passes  // neither of the two saw it
  | excluded         // some pass excluded it, and neither of the two kept it
  | unreadable
  | appeared
  | vanished
  | replaced
  | changed
  | moved             // a file was seen leaving this path, or arriving at it
  | in_moved_folder   // it matched, but a folder above it was moved or replaced
  | unsettled_inside  // the folder has something unsettled below it

// A path that neither pass kept is flagged, but says nothing against the branch that it's in.
pub fn Verdict.unsettles_folder(self) -> Bool {
  self is not (:settled | :in_other_passes | :excluded)
}

pub fn is_whole(verdicts: [Verdict]) -> Bool { verdicts.get(root) is some(:settled) }

pub fn count_settled(verdicts: [Verdict]) -> Int { verdicts.count(verdict => verdict is :settled) }

// At least one of the two passes kept an entry at this path.
pub spec fn either_kept(earlier: Pass, later: Pass, id: PathId) -> Bool {
  earlier.at(id) is not (:absent | :excluded) or later.at(id) is not (:absent | :excluded)
}

// Returns each path's verdict, by its number. `moved` has the paths at both ends of the moves.
// It takes what's excluded for absent, and leaves `:excluded` to History, which has every pass.
pub fn judge(parents: [PathId], earlier: Pass, later: Pass, moved: Set<PathId>) -> List<Verdict> {
  proved require is_tree(parents)
  claim result.size == parents.size

  // A path is settled only if it matched, and so did all that either pass kept below it.
  claim every id in 0..parents.size {
    if result[id] is :settled { is_match(earlier.at(id), later.at(id)) }
  }

  claim every top in 0..parents.size, id in 0..parents.size {
    if result[top] is :settled
        and is_in_branch(parents, id, top)
        and either_kept(earlier, later, id) {
      result[id] is :settled
    }
  }

  // A move unsettles each path that it touched, and so every folder above it.
  claim every top in 0..parents.size, id in 0..parents.size {
    if moved.has(id) and is_in_branch(parents, id, top) { result[top] is not :settled }
  }

  // Nothing is settled unless each folder above it stayed where it was.
  claim every id in 0..parents.size {
    if result[id] is :settled { is_anchored(parents, earlier, later, moved, id) }
  }

  // Otherwise a path that matched is flagged only for the sake of an unsettled entry in it.
  claim every id in 0..parents.size {
    if is_match(earlier.at(id), later.at(id)) and is_anchored(parents, earlier, later, moved, id) {
      result[id] is :settled or has_unsettled_entry(parents, result, id)
    }
  }

  claim every top in 0..parents.size {
    (result[top] is :settled) == is_calm_branch(parents, earlier, later, moved, top)
  }

  claim every id in 0..parents.size { (result[id] is :moved) == moved.has(id) }
  claim every verdict in result { verdict is not :excluded }

  anchored = find_anchored(parents, earlier, later, moved)
  own = List.filled_by(parents.size, id => {
    verdict = own_verdict(earlier, later, id)
    if moved.has(id) {
      :moved
    } else if verdict is :settled and not anchored[id] {
      :in_moved_folder
    } else {
      verdict
    }
  })

  unsettle_folders(parents, own)
}

pub spec fn is_calm_branch(
  parents: [PathId],
  earlier: Pass,
  later: Pass,
  moved: Set<PathId>,
  top: PathId,
) -> Bool {
  either_kept(earlier, later, top) and every id in 0..parents.size {
    if is_in_branch(parents, id, top) { is_calm(parents, earlier, later, moved, id) }
  }
}

// The path gives no cause to flag the branches that it's in.
spec fn is_calm(
  parents: [PathId],
  earlier: Pass,
  later: Pass,
  moved: Set<PathId>,
  id: PathId,
) -> Bool {
  not moved.has(id)
    and (not either_kept(earlier, later, id)
      or (is_match(earlier.at(id), later.at(id))
        and is_anchored(parents, earlier, later, moved, id)))
}

// The path and each folder above it held the same file in both passes, and no move touched them.
pub spec fn is_anchored(
  parents: [PathId],
  earlier: Pass,
  later: Pass,
  moved: Set<PathId>,
  id: PathId,
) -> Bool {
  decreases id

  if id >= parents.size or moved.has(id) { return false }
  some(before) = earlier.at(id).stamp() else return false
  some(after) = later.at(id).stamp() else return false
  before.identity == after.identity
    and (id == root
      or (parents[id] < id and is_anchored(parents, earlier, later, moved, parents[id])))
}

// Moving a folder doesn't touch the change times of what's in it. So if a folder goes back and
// forth, its files can match at both of its paths, and only the folder gives that away.
fn find_anchored(parents: [PathId], earlier: Pass, later: Pass, moved: Set<PathId>) -> List<Bool> {
  proved require is_tree(parents)
  claim result.size == parents.size
  claim every id in 0..parents.size {
    result[id] == is_anchored(parents, earlier, later, moved, id)
  }

  var anchored = List<Bool>()
  for id, parent in parents {
    is_same_file = earlier.at(id).stamp() is some(before)
      and later.at(id).stamp() is some(after)
      and before.identity == after.identity
    anchored.push(is_same_file and not moved.has(id) and (id == root or anchored[parent]))
  }

  anchored
}

spec fn has_unsettled_entry(parents: [PathId], verdicts: [Verdict], folder: Int) -> Bool {
  any id in folder + 1..parents.size { parents[id] == folder and verdicts[id].unsettles_folder() }
}

spec fn has_trouble(parents: [PathId], own: [Verdict], top: Int) -> Bool {
  any id, verdict in own {
    is_in_branch(parents, id, top) and verdict.unsettles_folder()
  }
}

// Flags each folder that has something unsettled at any depth below it.
fn unsettle_folders(parents: [PathId], own: [Verdict]) -> List<Verdict> {
  proved require is_tree(parents), own.size == parents.size
  claim result.size == parents.size
  claim every id in 0..parents.size {
    result[id] == own[id]
      or (result[id] is :unsettled_inside and has_unsettled_entry(parents, result, id))
  }

  claim every top in 0..parents.size, id in 0..parents.size {
    if is_in_branch(parents, id, top) and result[id].unsettles_folder() {
      result[top].unsettles_folder()
    }
  }

  claim every id in 0..parents.size {
    if own[id].unsettles_folder() { result[id] == own[id] }
  }

  claim every top in 0..parents.size {
    if result[top].unsettles_folder() { has_trouble(parents, own, top) }
  }

  // Going backward reaches a folder only after all that's in it.
  var verdicts = copy own
  for id in reverse 1..parents.size {
    // Each path that's done has passed its trouble up to its folder.
    invariant every done in id..parents.size {
      if verdicts[done].unsettles_folder() { verdicts[parents[done]].unsettles_folder() }
    }

    parent = parents[id]
    prove every below in 0..parents.size {
      if is_in_branch(parents, below, id) { is_in_branch(parents, below, parent) }
    } by {
      is_in_parents_branch(parents, below, id)
    }

    if verdicts[id].unsettles_folder() and not verdicts[parent].unsettles_folder() {
      verdicts[parent] = :unsettled_inside
    }
  }

  prove every top in 0..parents.size, id in 0..parents.size {
    if is_in_branch(parents, id, top) and verdicts[id].unsettles_folder() {
      verdicts[top].unsettles_folder()
    }
  } by {
    reaches_the_top(parents, verdicts, id, top)
  }

  verdicts
}

proof fn reaches_the_top(parents: [PathId], verdicts: [Verdict], id: Int, top: Int) {
  require is_tree(parents), verdicts.size == parents.size
  require 0 <= id < parents.size, 0 <= top < parents.size
  require every entry in 1..parents.size {
    if verdicts[entry].unsettles_folder() { verdicts[parents[entry]].unsettles_folder() }
  }

  claim if is_in_branch(parents, id, top) and verdicts[id].unsettles_folder() {
    verdicts[top].unsettles_folder()
  }

  decreases id

  if id != top and id != root { reaches_the_top(parents, verdicts, parents[id], top) }
}

fn own_verdict(earlier: Pass, later: Pass, id: PathId) -> Verdict {
  match compare(earlier.at(id), later.at(id)) {
    :matched => :settled
    :unseen => :in_other_passes
    :unreadable => :unreadable
    :appeared => :appeared
    :vanished => :vanished
    :replaced => :replaced
    :changed => :changed
  }
}
