// What it means for passes to agree, and to settle a path. Only claims use this.
part of history

// Two passes agree if the second saw the top, and each path that either kept matched, or was
// unreadable in the same way. This is what ends a run. `later` is the index of the second.
pub spec fn History.agreed_at(self, later: Int) -> Bool {
  1 <= later < @passes.size
    and agree(@passes[later - 1], @passes[later])
    and @passes[later].at(root) is not :absent
}

spec fn History.last_two_agreed(self) -> Bool { @agreed_at(@passes.size - 1) }

// Unlike agreeing, this allows nothing to be unreadable, so it's enough for the whole tree to
// settle. The last two passes kept the top, and matched at all that they kept and at its folder.
spec fn History.last_two_matched(self) -> Bool {
  [.., first, second] = @passes else return false
  either_kept(first, second, root) and every id, parent in @paths.parents {
    if either_kept(first, second, id) {
      is_match(first.at(id), second.at(id)) and either_kept(first, second, parent)
    }
  }
}

// A settled path matched in the two passes, and all that either of them kept below it is settled.
spec fn History.settles_only_what_matched(self, conclusion: Conclusion) -> Bool {
  count = @paths.parents.size
  if not (1 <= conclusion.later < @passes.size and conclusion.verdicts.size == count) {
    return false
  }

  earlier = @passes[conclusion.later - 1]
  later = @passes[conclusion.later]
  every top in 0..count {
    if conclusion.verdicts[top] is :settled {
      is_match(earlier.at(top), later.at(top)) and every id in 0..count {
        if is_in_branch(@paths.parents, id, top) and either_kept(earlier, later, id) {
          conclusion.verdicts[id] is :settled
        }
      }
    }
  }
}

// If a file went from one path to another, in the two passes or after them, then no branch that has
// either path is settled, unless that path is a hard link that stayed.
spec fn History.unsettles_both_ends_of_moves(self, conclusion: Conclusion) -> Bool {
  parents = @paths.parents
  if conclusion.later < 1 or conclusion.verdicts.size != parents.size { return false }

  every later in conclusion.later..@passes.size, from in 0..parents.size, to in 0..parents.size {
    if went(@births, @passes[later - 1], @passes[later], @paths.parents, from, to) {
      every top in 0..parents.size {
        if (is_in_branch(parents, from, top) and not @is_link_that_stayed(later, from))
            or (is_in_branch(parents, to, top) and not @is_link_that_stayed(later, to)) {
          conclusion.verdicts[top] is not :settled
        }
      }
    }
  }
}

// The pass at `later` and the one before found the same file here, and both saw it at rest.
spec fn History.is_link_that_stayed(self, later: Int, id: PathId) -> Bool {
  if not (1 <= later < @passes.size) { return false }

  :found(stamp) = @passes[later].at(id) else return false
  file = @births.life_of(stamp)
  is_at(@births, @passes[later - 1], id, file)
    and is_seen_at_rest(@births, @passes[later - 1], @paths.parents, file)
    and is_seen_at_rest(@births, @passes[later], @paths.parents, file)
}

// There's a move for each file that a pass saw moving, and for nothing else.
spec fn History.are_the_moves(self, moves: [Move]) -> Bool {
  (every move in moves {
    any file: Life { is_move_of(@births, @passes, @paths.parents, move, file) }
  })
    and every later in 1..@passes.size, file: Life {
      if is_seen_moving(@births, @passes, later, @paths.parents, file) {
        any move in moves {
          move.later == later and is_move_of(@births, @passes, @paths.parents, move, file)
        }
      }
    }
}

// Nothing that a pass saw at this path was ever seen at another.
spec fn History.keeps_to_itself(self, id: PathId) -> Bool {
  every one in @passes, another in @passes, other in 0..@paths.count() {
    if one.at(id) is :found(here) and another.at(other) is :found(there) {
      other == id or here.identity != there.identity
    }
  }
}

// A move had this path at either end, and was seen by the pass at `since` or a later one.
pub spec fn History.is_touched(self, since: Size, id: PathId) -> Bool {
  any later in max(since, 1)..@passes.size, file: Life {
    is_seen_moving(@births, @passes, later, @paths.parents, file)
      and is_end(@births, @passes, later, @paths.parents, file, id)
  }
}

// The pass at `later` and the one before found the same file at this path and at each one above it,
// and no move touched any of those.
pub spec fn History.is_in_place(self, later: Size, id: PathId) -> Bool {
  1 <= later < @passes.size and every above in 0..@paths.count() {
    if is_in_branch(@paths.parents, id, above) {
      @passes[later - 1].at(above) is :found(before)
        and @passes[later].at(above) is :found(after)
        and before.identity == after.identity
        and not @is_touched(later, above)
    }
  }
}

// What it means for the pass at `later` and the one before to settle a branch.
pub spec fn History.settles(self, later: Size, top: PathId) -> Bool {
  if not (1 <= later < @passes.size) { return false }

  first = @passes[later - 1]
  second = @passes[later]
  either_kept(first, second, top) and every id in 0..@paths.count() {
    if is_in_branch(@paths.parents, id, top) {
      if either_kept(first, second, id) {
        is_match(first.at(id), second.at(id)) and @is_in_place(later, id)
      } else {
        not @is_touched(later, id)
      }
    }
  }
}

// What it means for those two passes to flag a path as excluded.
pub spec fn History.leaves_out(self, later: Size, id: PathId) -> Bool {
  1 <= later < @passes.size
    and not either_kept(@passes[later - 1], @passes[later], id)
    and not @is_touched(later, id)
    and any pass in @passes { pass.at(id) is :excluded }
}

spec fn History.are_the_verdicts(self, later: Size, verdicts: [Verdict]) -> Bool {
  verdicts.size == @paths.count() and every id, verdict in verdicts {
    (verdict is :settled) == @settles(later, id)
      and (verdict is :moved) == @is_touched(later, id)
      and (verdict is not :excluded or @leaves_out(later, id))
  }
}

spec fn History.size_settled(self, later: Size) -> Int {
  range_list(0, @paths.count()).count(id => 0 <= id < @paths.count() and @settles(later, id))
}

// The pass saw entries only in folders that it found, as a walk does.
spec fn History.is_walked(self, pass: Pass) -> Bool {
  every id, parent in @paths.parents {
    id == root or pass.at(id) is :absent or pass.at(parent) is :found(_)
  }
}

// The pass kept this path, and nothing at it or below it was unreadable.
spec fn History.is_read_in_full(self, pass: Pass, top: PathId) -> Bool {
  pass.at(top) is not (:absent | :excluded) and every id in 0..@paths.count() {
    if is_in_branch(@paths.parents, id, top) { pass.at(id) is not :unreadable(_) }
  }
}
