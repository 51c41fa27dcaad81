// Matches a list against pieces that each stand for one item, or for any run of items. That's a
// name's characters against `*`, and also a path's names against `**`.

pub type Piece<T> = one(T) | any_run

// The pieces from `piece` on match the items from `item` on, with some choice of each run's length.
pub spec fn matches_from<T, Item>(
  pieces: [Piece<T>],
  items: [Item],
  piece: Int,
  item: Int,
  fits: pure fn(T, Item) -> Bool,
) -> Bool {
  decreases max(pieces.size - piece, 0) + max(items.size - item, 0)

  if not (0 <= piece <= pieces.size and 0 <= item <= items.size) { return false }
  if piece == pieces.size { return item == items.size }

  match pieces[piece] {
    :one(wanted) => item < items.size
      and fits(wanted, items[item])
      and matches_from(pieces, items, piece + 1, item + 1, fits)
    :any_run => matches_from(pieces, items, piece + 1, item, fits)
      or (item < items.size and matches_from(pieces, items, piece, item + 1, fits))
  }
}

// When a piece doesn't fit, only the latest run is made longer, since it can take in all that an
// earlier one could. So the work is at worst the number of pieces times the number of items.
pub fn matches<T, Item>(pieces: [Piece<T>], items: [Item], fits: pure fn(T, Item) -> Bool) -> Bool {
  claim result == matches_from(pieces, items, 0, 0, fits)

  var piece: Size = 0, item: Size = 0
  var after_run: Size = 0, run_end: Size = 0  // `after_run` is 0 until there has been a run
  while piece < pieces.size or item < items.size {
    invariant after_run <= piece <= pieces.size, run_end <= item <= items.size
    invariant piece - after_run == item - run_end
    invariant after_run == 0 or pieces[after_run - 1] is :any_run

    // Each piece since the latest run has taken one item.
    invariant every at in after_run..piece { pieces[at] is :one(_) }

    // If there's a match, there's one that goes on from here, or that makes the latest run longer.
    invariant matches_from(pieces, items, 0, 0, fits)
      == (matches_from(pieces, items, piece, item, fits)
        or (after_run > 0 and matches_from(pieces, items, after_run - 1, run_end + 1, fits)))
    decreases (items.size - run_end, pieces.size - piece)

    if piece < pieces.size and pieces[piece] is :any_run {
      proof a_later_run_will_do(pieces, items, after_run - 1, run_end + 1, piece, item, fits)
      piece += 1
      (after_run, run_end) = (piece, item)
    } else if piece < pieces.size
        and item < items.size
        and pieces[piece] is :one(wanted)
        and fits(wanted, items[item]) {
      piece += 1
      item += 1
    } else if after_run > 0 and item < items.size {
      run_end += 1
      (piece, item) = (after_run, run_end)
    } else {
      proof too_few_items(pieces, items, after_run - 1, run_end + 1, piece, fits)
      return false
    }
  }

  true
}

// Two runs in a row match what one does, and would only cost time.
pub fn add_run<T>(edit pieces: List<Piece<T>>) {
  if pieces.last() is not some(:any_run) { pieces.push(:any_run) }
}

// A match from `piece` and `item` reaches the next run no sooner than `start`, so that run can just
// as well begin there.
proof fn a_later_run_will_do<T, Item>(
  pieces: [Piece<T>],
  items: [Item],
  piece: Int,
  item: Int,
  run: Int,
  start: Int,
  fits: pure fn(T, Item) -> Bool,
) {
  require piece <= run, 0 <= run < pieces.size, pieces[run] is :any_run, start >= 0
  require every at in max(piece + 1, 0)..run { pieces[at] is :one(_) }
  require piece < 0 or start <= item + items_needed(pieces, piece, run)
  claim if matches_from(pieces, items, piece, item, fits) {
    matches_from(pieces, items, run, start, fits)
  }

  decreases (run - piece, max(if piece == run { item } else { items.size + 1 - item }, 0))

  if piece < 0 or item > items.size { return }
  if piece == run {
    if start < item {
      a_later_run_will_do(pieces, items, piece, item - 1, run, start, fits)
    }
  } else if pieces[piece] is :any_run {
    a_later_run_will_do(pieces, items, piece + 1, item, run, start, fits)
    a_later_run_will_do(pieces, items, piece, item + 1, run, start, fits)
  } else {
    a_later_run_will_do(pieces, items, piece + 1, item + 1, run, start, fits)
  }
}

proof fn too_few_items<T, Item>(
  pieces: [Piece<T>],
  items: [Item],
  piece: Int,
  item: Int,
  end: Int,
  fits: pure fn(T, Item) -> Bool,
) {
  require piece <= end <= pieces.size
  require every at in max(piece + 1, 0)..end { pieces[at] is :one(_) }
  require piece < 0 or item + items_needed(pieces, piece, end) > items.size
  claim not matches_from(pieces, items, piece, item, fits)
  decreases (end - piece, max(items.size + 1 - item, 0))

  if piece < 0 or item > items.size { return }
  if pieces[piece] is :any_run {
    too_few_items(pieces, items, piece + 1, item, end, fits)
    too_few_items(pieces, items, piece, item + 1, end, fits)
  } else {
    too_few_items(pieces, items, piece + 1, item + 1, end, fits)
  }
}

// The fewest items that these pieces match, if only the first of them may be a run.
spec fn items_needed<T>(pieces: [Piece<T>], first: Int, end: Int) -> Int {
  if first < end and pieces.get(first) is some(:any_run) { end - first - 1 } else { end - first }
}

// Without a run, each piece has to fit the item at its own position.
pub proof fn matches_one_by_one<T, Item>(
  pieces: [Piece<T>],
  items: [Item],
  first: Int,
  fits: pure fn(T, Item) -> Bool,
) {
  require 0 <= first <= min(pieces.size, items.size), every piece in pieces { piece is :one(_) }
  claim matches_from(pieces, items, first, first, fits)
    == (pieces.size == items.size
      and every at in first..pieces.size { pieces[at] is :one(wanted) and fits(wanted, items[at]) })
  decreases pieces.size - first

  if first < min(pieces.size, items.size) { matches_one_by_one(pieces, items, first + 1, fits) }
}

pub proof fn a_run_matches_all<T, Item>(
  pieces: [Piece<T>],
  items: [Item],
  first: Int,
  fits: pure fn(T, Item) -> Bool,
) {
  require pieces is [:any_run], 0 <= first <= items.size
  claim matches_from(pieces, items, 0, first, fits)
  decreases items.size - first

  if first < items.size { a_run_matches_all(pieces, items, first + 1, fits) }
}
