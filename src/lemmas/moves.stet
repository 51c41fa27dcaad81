part of moves

// The track is where the pass at `later` and the two before it saw this file.
spec fn is_track_of(
  track: Track,
  births: Births,
  passes: [Pass],
  later: Size,
  parents: [PathId],
  file: Life,
) -> Bool {
  1 <= later < passes.size
    and are_places_of(track.now, births, passes[later], parents, file)
    and are_places_of(track.one_back, births, passes[later - 1], parents, file)
    and if later >= 2 {
      are_places_of(track.two_back, births, passes[later - 2], parents, file)
    } else {
      track.two_back == nowhere
    }
}

// A stirring file's track is enough to decide whether it moved, and to describe the move.
proof fn tells_a_move(
  births: Births,
  passes: [Pass],
  later: Size,
  parents: [PathId],
  file: Life,
  track: Track,
) {
  require is_track_of(track, births, passes, later, parents, file)
  require is_stirring(births, passes[later - 1], passes[later], parents, file)
  claim if is_seen_moving(passes, later, parents, track) returns answer {
    answer == moving.is_seen_moving(births, passes, later, parents, file)
  }

  claim if moving.is_seen_moving(births, passes, later, parents, file) {
    is_move_of(births, passes, parents, move_of(later, track), file)
  }

  (was, now) = (track.last_seen(), track.now)
  last_pass = last_pass_with(births, passes, later, parents, file)

  tells_other_paths(births, last_pass, passes[later], parents, file, was, now)
  tells_the_links(births, last_pass, passes[later], parents, file, was, now)
  tells_a_gap(births, last_pass, passes[later], parents, file, was, now)
  tells_a_gap(births, passes[later - 1], passes[later], parents, file, track.one_back, now)
  tells_no_change(births, last_pass, passes[later], parents, file, was, now)
  tells_rest(births, last_pass, parents, file, was)
  tells_rest(births, passes[later], parents, file, now)
  finds_the_ends(births, passes, later, parents, file, was, now)
}

proof fn moves_are_of_one_file(births: Births, passes: [Pass], parents: [PathId], moves: [Move]) {
  require every move in moves {
    any file: Life { is_move_of(births, passes, parents, move, file) }
  }

  claim every move in moves { is_of_one_file(births, passes, move) }
}

proof fn what_went_has_a_move(
  births: Births,
  passes: [Pass],
  later: Size,
  parents: [PathId],
  moves: [Move],
) {
  require 1 <= later < passes.size, every move in moves { move.later == later }
  require every file: Life {
    if moving.is_seen_moving(births, passes, later, parents, file) {
      any move in moves { is_move_of(births, passes, parents, move, file) }
    }
  }

  claim every from in 0..parents.size, to in 0..parents.size {
    if went(births, passes[later - 1], passes[later], parents, from, to) {
      has_move(moves, later, from, to)
    }
  } by {
    if passes[later - 1].at(from) is :found(stamp) {
      prove is_at(births, passes[later - 1], from, births.life_of(stamp))

      // So the file has a move, which lists all of its paths.
      prove moving.is_seen_moving(births, passes, later, parents, births.life_of(stamp))
    }
  }
}

proof fn tells_other_paths(
  births: Births,
  earlier: Pass,
  later: Pass,
  parents: [PathId],
  file: Life,
  was: Places,
  now: Places,
) {
  require are_places_of(was, births, earlier, parents, file)
  require are_places_of(now, births, later, parents, file)
  claim is_elsewhere(was, now) == moving.is_elsewhere(births, earlier, later, parents, file)

  prove was.ids.is_empty() == not is_in(births, earlier, parents, file)
  prove now.ids.is_empty() == not is_in(births, later, parents, file)

  if every id in 0..parents.size {
    is_at(births, earlier, id, file) == is_at(births, later, id, file)
  } {
    has_the_same_paths(births, earlier, later, parents.size, file)
  }
}

proof fn tells_the_links(
  births: Births,
  earlier: Pass,
  later: Pass,
  parents: [PathId],
  file: Life,
  was: Places,
  now: Places,
) {
  require are_places_of(was, births, earlier, parents, file)
  require are_places_of(now, births, later, parents, file)
  claim if is_elsewhere(was, now) and keeps_its_links(was, now) returns answer {
    answer == moving.keeps_its_links(births, earlier, later, parents, file)
  }

  if is_elsewhere(was, now) {
    prove is_at(births, earlier, was.ids[0], file) and is_at(births, later, now.ids[0], file)
    prove earlier.at(was.ids[0]) == :found(was.stamps[0])
      and later.at(now.ids[0]) == :found(now.stamps[0])
    prove was.stamps[0].identity == file.identity
  }
}

proof fn has_the_same_paths(births: Births, earlier: Pass, later: Pass, limit: Size, file: Life) {
  require every id in 0..limit {
    is_at(births, earlier, id, file) == is_at(births, later, id, file)
  }

  claim paths_before(births, earlier, limit, file) == paths_before(births, later, limit, file)
  decreases limit

  if limit > 0 { has_the_same_paths(births, earlier, later, limit - 1, file) }
}

proof fn tells_a_gap(
  births: Births,
  earlier: Pass,
  later: Pass,
  parents: [PathId],
  file: Life,
  was: Places,
  now: Places,
) {
  require are_places_of(was, births, earlier, parents, file)
  require are_places_of(now, births, later, parents, file)
  claim if differs_only_where_unread(parents, earlier, later, was, now) returns answer {
    answer == moving.differs_only_where_unread(births, earlier, later, parents, file)
  }
}

proof fn tells_no_change(
  births: Births,
  earlier: Pass,
  later: Pass,
  parents: [PathId],
  file: Life,
  was: Places,
  now: Places,
) {
  require are_places_of(was, births, earlier, parents, file)
  require are_places_of(now, births, later, parents, file)
  claim is_unchanged(was, now) == moving.is_unchanged(births, earlier, later, parents, file)
}

proof fn finds_the_ends(
  births: Births,
  passes: [Pass],
  later: Size,
  parents: [PathId],
  file: Life,
  was: Places,
  now: Places,
) {
  require 1 <= later < passes.size
  require are_places_of(
    was,
    births,
    last_pass_with(births, passes, later, parents, file),
    parents,
    file,
  )
  require are_places_of(now, births, passes[later], parents, file)
  claim every id: PathId {
    ends_of(was, now).has(id) == is_end(births, passes, later, parents, file, id)
  }

  // The stamps tell whether the file was at rest before the move,
  tells_rest(births, last_pass_with(births, passes, later, parents, file), parents, file, was)

  // and after it.
  tells_rest(births, passes[later], parents, file, now)
}

proof fn tells_rest(births: Births, pass: Pass, parents: [PathId], file: Life, places: Places) {
  require are_places_of(places, births, pass, parents, file)
  claim is_seen_at_rest(places.stamps) == moving.is_seen_at_rest(births, pass, parents, file)
  claim is_doubled(places.stamps) == moving.is_doubled(births, pass, parents, file)
}
