// Decides which paths two consecutive passes have settled, and why each of the others is flagged.
import ./passes { Pass, compare, is_match }
import ./paths { PathId, is_in_branch, is_tree, root }

pub type Verdict =
  | settled
  | in_other_passes  // neither of the two saw it
  | unreadable
  | appeared
  | vanished
  | replaced
  | changed
  | unsettled_inside  // the folder has something unsettled below it

// A path that neither pass saw is flagged, but says nothing against the branch that it's in.
pub fn Verdict.unsettles_folder(self) -> Bool { self is not (:settled | :in_other_passes) }

pub spec fn is_seen(earlier: Pass, later: Pass, id: PathId) -> Bool {
  earlier.at(id) is not :absent or later.at(id) is not :absent
}

// Returns each path's verdict, by its number.
pub fn judge(parents: [PathId], earlier: Pass, later: Pass) -> List<Verdict> {
  proved require is_tree(parents)
  claim result.size == parents.size

  // A path is settled only if it matched, and so did all that either pass saw below it.
  claim every id in 0..parents.size {
    if result[id] is :settled { is_match(earlier.at(id), later.at(id)) }
  }

  claim every top in 0..parents.size, id in 0..parents.size {
    if result[top] is :settled and is_in_branch(parents, id, top) and is_seen(earlier, later, id) {
      result[id] is :settled
    }
  }

  // A path that matched is flagged only for the sake of an unsettled entry in it.
  claim every id in 0..parents.size {
    if is_match(earlier.at(id), later.at(id)) {
      result[id] is :settled or has_unsettled_entry(parents, result, id)
    }
  }

  own = List.filled_by(parents.size, id => own_verdict(earlier, later, id))
  unsettle_folders(parents, own)
}

spec fn has_unsettled_entry(parents: [PathId], verdicts: [Verdict], folder: Int) -> Bool {
  any id in folder + 1..parents.size { parents[id] == folder and verdicts[id].unsettles_folder() }
}

// Flags each folder that has something unsettled at any depth below it.
fn unsettle_folders(parents: [PathId], own: [Verdict]) -> List<Verdict> {
  proved require is_tree(parents), own.size == parents.size
  claim result.size == parents.size
  claim every id in 0..parents.size {
    result[id] == own[id]
      or (result[id] is :unsettled_inside and has_unsettled_entry(parents, result, id))
  }

  claim every top in 0..parents.size, id in 0..parents.size {
    if is_in_branch(parents, id, top) and result[id].unsettles_folder() {
      result[top].unsettles_folder()
    }
  }

  // Going backward reaches a folder only after all that's in it.
  var verdicts = copy own
  for id in reverse 1..parents.size {
    invariant verdicts.size == parents.size
    invariant every done in id..parents.size {
      if verdicts[done].unsettles_folder() { verdicts[parents[done]].unsettles_folder() }
    }

    invariant every other in 0..parents.size {
      verdicts[other] == own[other]
        or (verdicts[other] is :unsettled_inside and has_unsettled_entry(parents, verdicts, other))
    }

    parent = parents[id]
    if verdicts[id].unsettles_folder() and not verdicts[parent].unsettles_folder() {
      verdicts[parent] = :unsettled_inside
    }
  }

  prove every top in 0..parents.size, id in 0..parents.size {
    if is_in_branch(parents, id, top) and verdicts[id].unsettles_folder() {
      verdicts[top].unsettles_folder()
    }
  } by {
    reaches_the_top(parents, verdicts, id, top)
  }

  verdicts
}

proof fn reaches_the_top(parents: [PathId], verdicts: [Verdict], id: Int, top: Int) {
  require is_tree(parents), verdicts.size == parents.size
  require 0 <= id < parents.size, 0 <= top < parents.size
  require every entry in 1..parents.size {
    if verdicts[entry].unsettles_folder() { verdicts[parents[entry]].unsettles_folder() }
  }

  claim if is_in_branch(parents, id, top) and verdicts[id].unsettles_folder() {
    verdicts[top].unsettles_folder()
  }

  decreases id

  if id != top and id != root { reaches_the_top(parents, verdicts, parents[id], top) }
}

fn own_verdict(earlier: Pass, later: Pass, id: PathId) -> Verdict {
  match compare(earlier.at(id), later.at(id)) {
    :matched => :settled
    :unseen => :in_other_passes
    :unreadable => :unreadable
    :appeared => :appeared
    :vanished => :vanished
    :replaced => :replaced
    :changed => :changed
  }
}
