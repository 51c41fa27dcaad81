part of history

proof fn a_move_takes_two_paths(history: History, move: Move, file: Life, id: PathId) {
  require is_move_of(history.births, history.passes, history.paths.parents, move, file)
  require history.keeps_to_itself(id)
  claim not move.was_at.has(id) and not move.now_at.has(id)

  if move.was_at.has(id) or move.now_at.has(id) {
    prove every other in move.was_at { other == id }
    prove every other in move.now_at { other == id }
    prove if move.was_at.size >= 2 { move.was_at[0] < move.was_at[1] }
    prove if move.now_at.size >= 2 { move.now_at[0] < move.now_at[1] }
  }
}

// Given the right moves, what `judge` claims is what the passes themselves call for.
proof fn judges_by_the_passes(
  history: History,
  later: Size,
  moved: Set<PathId>,
  verdicts: [Verdict],
) {
  require 1 <= later < history.passes.size, verdicts.size == history.paths.count()
  require every id in 0..verdicts.size { moved.has(id) == history.is_touched(later, id) }
  require every top, verdict in verdicts {
    (verdict is :settled) == is_calm_branch(
      history.paths.parents,
      history.passes[later - 1],
      history.passes[later],
      moved,
      top,
    )
  }

  claim every id, verdict in verdicts { (verdict is :settled) == history.settles(later, id) }

  parents = history.paths.parents
  prove every id in 0..parents.size {
    is_anchored(parents, history.passes[later - 1], history.passes[later], moved, id)
      == history.is_in_place(later, id)
  } by {
    anchored_is_in_place(history, later, moved, id)
  }
}

proof fn anchored_is_in_place(history: History, later: Size, moved: Set<PathId>, id: PathId) {
  require 1 <= later < history.passes.size, id < history.paths.count()
  require every each in 0..history.paths.count() {
    moved.has(each) == history.is_touched(later, each)
  }

  claim is_anchored(
    history.paths.parents,
    history.passes[later - 1],
    history.passes[later],
    moved,
    id,
  ) == history.is_in_place(later, id)
  decreases id

  if id != root {
    anchored_is_in_place(history, later, moved, history.paths.parents[id])
  }
}

proof fn a_still_tree_settles(history: History) {
  require history.passes.size >= 2
  claim if history.last_two_matched() { history.settles(history.passes.size - 1, root) }

  if history.last_two_matched() { what_was_read_settles(history, history.passes.size - 1) }
}

// The pass at `later` is a walk, and saw the same at each numbered path as the one before. It
// needn't have seen the top, or read everything. So this follows from `last_two_matched`, and from
// `agreed_at` for a walk, which lets one lemma serve the claims about both.
spec fn History.repeats_a_walk(self, later: Size) -> Bool {
  1 <= later < @passes.size
    and @is_walked(@passes[later])
    and every id in 0..@paths.count() { is_still(@passes[later - 1].at(id), @passes[later].at(id)) }
}

proof fn what_was_read_settles(history: History, last: Size) {
  require last == history.passes.size - 1
  claim if history.repeats_a_walk(last) {
    every top in 0..history.paths.count() {
      history.settles(last, top) == history.is_read_in_full(history.passes[last], top)
    }
  }

  if history.repeats_a_walk(last) {
    // A move is seen only where two passes differ, and no pass comes after these.
    prove every id in 0..history.paths.count() { not history.is_touched(last, id) }
    prove every id in 0..history.paths.count() {
      if history.passes[last].at(id) is :found(_) { history.is_in_place(last, id) }
    } by {
      stays_in_place(history, last, id)
    }
  }
}

proof fn stays_in_place(history: History, later: Size, id: PathId) {
  require history.repeats_a_walk(later), id < history.paths.count()
  require every each in 0..history.paths.count() { not history.is_touched(later, each) }
  require history.passes[later].at(id) is :found(_)
  claim history.is_in_place(later, id)
  decreases id

  if id != root { stays_in_place(history, later, history.paths.parents[id]) }
}

proof fn ends_of_moves_are_unsettled(history: History, conclusion: Conclusion) {
  require 1 <= conclusion.later < history.passes.size
  require history.are_the_verdicts(conclusion.later, conclusion.verdicts)
  claim history.unsettles_both_ends_of_moves(conclusion)

  count = history.paths.count()
  since = conclusion.later
  prove every later in since..history.passes.size, from in 0..count, to in 0..count {
    if went(
      history.births,
      history.passes[later - 1],
      history.passes[later],
      history.paths.parents,
      from,
      to,
    ) {
      (history.is_touched(since, from) or history.is_link_that_stayed(later, from))
        and (history.is_touched(since, to) or history.is_link_that_stayed(later, to))
    }
  } by {
    going_touches(history, since, later, from, to)
  }

  prove every id in 0..count, top in 0..count {
    if history.is_touched(since, id) and is_in_branch(history.paths.parents, id, top) {
      not history.settles(since, top)
    }
  } by {
    prove is_in_branch(history.paths.parents, id, id)
  }
}

proof fn going_touches(history: History, since: Size, later: Size, from: PathId, to: PathId) {
  require 1 <= since <= later < history.passes.size
  require from < history.paths.count(), to < history.paths.count()
  require went(
    history.births,
    history.passes[later - 1],
    history.passes[later],
    history.paths.parents,
    from,
    to,
  )
  claim history.is_touched(since, from) or history.is_link_that_stayed(later, from)
  claim history.is_touched(since, to) or history.is_link_that_stayed(later, to)

  if history.passes[later - 1].at(from) is :found(stamp) {
    file = history.births.life_of(stamp)
    prove is_at(history.births, history.passes[later - 1], from, file)
    prove is_seen_moving(history.births, history.passes, later, history.paths.parents, file)
  }
}

// Both passes found each settled path and each folder above it, so they excluded none of those.
proof fn settled_was_found_throughout(history: History, later: Size) {
  require 1 <= later < history.passes.size
  claim every top in 0..history.paths.count(), id in 0..history.paths.count() {
    if history.settles(later, id) and is_in_branch(history.paths.parents, id, top) {
      history.passes[later - 1].at(top) is :found(_) and history.passes[later].at(top) is :found(_)
    }
  }

  // A settled path is in its own branch, so it's in place, and that covers each folder above it.
  prove every id in 0..history.paths.count() { is_in_branch(history.paths.parents, id, id) }
}
