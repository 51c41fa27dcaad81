// Matches a list against pieces that each stand for one item, or for any run of items. That's a
// name's characters against `*`, and also a path's names against `**`.

pub type Piece<T> = one(T) | any_run

// When a piece doesn't fit, only the latest run is made longer, since it can take in all that an
// earlier one could. So the work is at worst the number of pieces times the number of items.
pub fn matches<T, Item>(pieces: [Piece<T>], items: [Item], fits: pure fn(T, Item) -> Bool) -> Bool {
  var piece: Size = 0, item: Size = 0
  var after_run: Size = 0, run_end: Size = 0  // `after_run` is 0 until there has been a run
  while piece < pieces.size or item < items.size {
    if piece < pieces.size and pieces[piece] is :any_run {
      piece += 1
      (after_run, run_end) = (piece, item)
    } else if piece < pieces.size
        and item < items.size
        and pieces[piece] is :one(wanted)
        and fits(wanted, items[item]) {
      piece += 1
      item += 1
    } else if after_run > 0 and item < items.size {
      run_end += 1
      (piece, item) = (after_run, run_end)
    } else {
      return false
    }
  }

  true
}

// Two runs in a row match what one does, and would only cost time.
pub fn add_run<T>(edit pieces: List<Piece<T>>) {
  if pieces.last() is not some(:any_run) { pieces.push(:any_run) }
}
