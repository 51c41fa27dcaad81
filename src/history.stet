// All the passes of one run, and the conclusion that's drawn from them.
import ./births { Births, Life }
import ./moves { Move, find_moves, has_move, is_move_of, is_of_one_file, went }
import ./moving { is_seen_moving }
import ./passes { Pass, agree, has_churn, is_match }
import ./paths { PathId, Paths, is_in_branch }
import ./verdicts { Verdict, count_settled, is_seen, is_whole, judge }

pub type History {
  pub readonly paths: Paths,
  pub readonly births: Births,
  pub readonly passes: List<Pass>,
}

pub fn History.new() -> History {
  History { paths: Paths.new(), births: Births.new(), passes: [] }
}

// Adds the pass that `read_next` makes, given the paths and births so far, and the pass before.
pub fn History.add_pass<E>(
  edit self,
  read_next: fn(edit Paths, edit Births, Pass) -> Pass fails E,
) {
  claim if succeeds { @passes.size == old @passes.size + 1 }
  claim (old @passes).is_prefix_of(@passes)

  pass = if @passes.last() is some(previous) {
    read_next(edit @paths, edit @births, previous)
  } else {
    read_next(edit @paths, edit @births, Pass.empty())
  }

  @passes.push(pass)
}

// Whether the last two passes saw no writer at work, so that there's no reason for another.
pub fn History.is_quiet(self) -> Bool {
  claim result == @agreed_at(@passes.size - 1)

  [.., earlier, later] = @passes else return false
  not has_churn(earlier, later)
}

// The pass at this index agreed with the one before it.
pub spec fn History.agreed_at(self, later: Int) -> Bool {
  1 <= later < @passes.size and agree(@passes[later - 1], @passes[later])
}

pub data Conclusion {
  later: Size,              // the verdicts are those of the pass at this index and the one before
  verdicts: List<Verdict>,  // by the paths' numbers
  moves: List<Move>,        // from all of the passes
}

// Chooses the best pair of consecutive passes, and the latest if several are as good.
pub fn History.conclude(self) -> Conclusion {
  require @passes.size >= 2
  claim 1 <= result.later < @passes.size, result.verdicts.size == @paths.count()
  claim @settles_only_what_matched(result)
  claim @unsettles_both_ends_of_moves(result)
  claim every move in result.moves { is_of_one_file(@births, @passes, move) }
  claim @are_the_moves(result.moves)

  // However much it's written to, what stays at one path is in no move.
  claim every move in result.moves, id in 0..@paths.count() {
    if @keeps_to_itself(id) { not move.was_at.has(id) and not move.now_at.has(id) }
  }

  // Short of the whole tree, it's the most that any pair of passes settles.
  claim result.verdicts == @judge_pair(result.later, result.moves)
  claim is_whole(result.verdicts) or every other in 1..@passes.size {
    count_settled(@judge_pair(other, result.moves)) <= count_settled(result.verdicts)
  }

  moves = @all_moves()
  prove every move in moves, id in 0..@paths.count() {
    if @keeps_to_itself(id) { not move.was_at.has(id) and not move.now_at.has(id) }
  } by {
    prove every file: Life {
      if is_move_of(@births, @passes, @paths.count(), move, file) and @keeps_to_itself(id) {
        not move.was_at.has(id) and not move.now_at.has(id)
      }
    } by {
      a_move_takes_two_paths(self, move, file, id)
    }
  }

  var best = 1, verdicts = @judge_pair(best, moves)
  for later in 2..@passes.size {
    invariant 1 <= best < later, verdicts == @judge_pair(best, moves)
    invariant every other in 1..later { not is_better(@judge_pair(other, moves), verdicts) }

    candidate = @judge_pair(later, moves)
    if not is_better(verdicts, candidate) { (best, verdicts) = (later, candidate) }
  }

  Conclusion { later: best, verdicts, moves }
}

// The whole tree beats any part of it, even a part from when the tree was larger.
fn is_better(these: [Verdict], those: [Verdict]) -> Bool {
  if is_whole(these) != is_whole(those) { return is_whole(these) }
  count_settled(these) > count_settled(those)
}

fn History.all_moves(self) -> List<Move> {
  claim every later in 1..@passes.size, from in 0..@paths.count(), to in 0..@paths.count() {
    if went(@births, @passes[later - 1], @passes[later], from, to) {
      has_move(result, later, from, to)
    }
  }

  claim every move in result { is_of_one_file(@births, @passes, move) }
  claim @are_the_moves(result)

  var moves = List<Move>()
  for later in 1..@passes.size {
    invariant every move in moves {
      any file: Life { is_move_of(@births, @passes, @paths.count(), move, file) }
    }

    invariant every done in 1..later, file: Life {
      if is_seen_moving(@births, @passes, done, @paths.count(), file) {
        any move in moves {
          move.later == done and is_move_of(@births, @passes, @paths.count(), move, file)
        }
      }
    }

    moves.append(find_moves(@births, @passes, later, @paths.count()))
  }

  moves
}

// A move counts against every pair of passes up to the one that revealed it. So its folders settle
// only in passes that were made afterward.
fn History.judge_pair(self, later: Size, moves: [Move]) -> List<Verdict> {
  require 1 <= later < @passes.size

  judge(@paths.parents, @passes[later - 1], @passes[later], moved_since(later, moves))
}

fn moved_since(later: Size, moves: [Move]) -> Set<PathId> {
  claim every id: PathId {
    result.has(id) == any move in moves {
      move.later >= later and (move.was_at.has(id) or move.now_at.has(id))
    }
  }

  var moved = Set<PathId>()
  for move in moves {
    if move.later < later { continue }
    moved.extend(move.was_at)
    moved.extend(move.now_at)
  }

  moved
}

// A settled path matched in the two passes, and all that either of them saw below it is settled.
spec fn History.settles_only_what_matched(self, conclusion: Conclusion) -> Bool {
  count = @paths.parents.size
  if not (1 <= conclusion.later < @passes.size and conclusion.verdicts.size == count) {
    return false
  }

  earlier = @passes[conclusion.later - 1]
  later = @passes[conclusion.later]
  every top in 0..count {
    if conclusion.verdicts[top] is :settled {
      is_match(earlier.at(top), later.at(top)) and every id in 0..count {
        if is_in_branch(@paths.parents, id, top) and is_seen(earlier, later, id) {
          conclusion.verdicts[id] is :settled
        }
      }
    }
  }
}

// If a file went from one path to another, in the two passes or after them, then no branch that has
// either path is settled.
spec fn History.unsettles_both_ends_of_moves(self, conclusion: Conclusion) -> Bool {
  parents = @paths.parents
  if conclusion.later < 1 or conclusion.verdicts.size != parents.size { return false }

  every later in conclusion.later..@passes.size, from in 0..parents.size, to in 0..parents.size {
    if went(@births, @passes[later - 1], @passes[later], from, to) {
      every top in 0..parents.size {
        if is_in_branch(parents, from, top) or is_in_branch(parents, to, top) {
          conclusion.verdicts[top] is not :settled
        }
      }
    }
  }
}

// There's a move for each file that a pass saw moving, and for nothing else.
spec fn History.are_the_moves(self, moves: [Move]) -> Bool {
  count = @paths.count()
  (every move in moves {
    any file: Life { is_move_of(@births, @passes, count, move, file) }
  })
    and every later in 1..@passes.size, file: Life {
      if is_seen_moving(@births, @passes, later, count, file) {
        any move in moves {
          move.later == later and is_move_of(@births, @passes, count, move, file)
        }
      }
    }
}

// Nothing that a pass saw at this path was ever seen at another.
spec fn History.keeps_to_itself(self, id: PathId) -> Bool {
  every one in @passes, another in @passes, other in 0..@paths.count() {
    if one.at(id) is :found(here) and another.at(other) is :found(there) {
      other == id or here.identity != there.identity
    }
  }
}

proof fn a_move_takes_two_paths(history: History, move: Move, file: Life, id: PathId) {
  require is_move_of(history.births, history.passes, history.paths.count(), move, file)
  require history.keeps_to_itself(id)
  claim not move.was_at.has(id) and not move.now_at.has(id)

  if move.was_at.has(id) or move.now_at.has(id) {
    prove every other in move.was_at { other == id }
    prove every other in move.now_at { other == id }
    prove if move.was_at.size >= 2 { move.was_at[0] < move.was_at[1] }
    prove if move.now_at.size >= 2 { move.now_at[0] < move.now_at[1] }
  }
}
