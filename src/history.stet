// All the passes of one run, and the conclusion that's drawn from them. The terms that its claims
// use are defined in settling.stet.
part settling, lemmas/history

import ./births { Births, Life }
import ./moves { Move, find_moves, has_move, is_move_of, is_of_one_file, went }
import ./moving { is_at, is_end, is_seen_at_rest, is_seen_moving }
import ./passes { Pass, agree, has_churn, is_match, is_still }
import ./paths { PathId, Paths, is_in_branch, root }
import ./verdicts {
  Verdict, count_settled, either_kept, is_anchored, is_calm_branch, is_whole, judge,
}

pub type History {
  pub readonly paths: Paths,
  pub readonly births: Births,
  pub readonly passes: List<Pass>,
}

pub fn History.new() -> History {
  History { paths: Paths.new(), births: Births.new(), passes: [] }
}

// Adds the pass that `read_next` makes, given the paths and births so far, and the pass before.
pub fn History.add_pass<E>(
  edit self,
  read_next: fn(edit Paths, edit Births, Pass) -> Pass fails E,
) {
  claim if succeeds { @passes.size == old @passes.size + 1 }
  claim (old @passes).is_prefix_of(@passes)

  pass = if @passes.last() is some(previous) {
    read_next(edit @paths, edit @births, previous)
  } else {
    read_next(edit @paths, edit @births, Pass.empty())
  }

  @passes.push(pass)
}

// Whether the last two passes saw no writer at work, so that there's no reason for another. A top
// that's missing may be in the middle of a swap, so it's waited for.
pub fn History.is_quiet(self) -> Bool {
  claim result == @agreed_at(@passes.size - 1)

  [.., earlier, later] = @passes else return false
  not has_churn(earlier, later) and later.at(root) is not :absent
}

pub data Conclusion {
  later: Size,              // the verdicts are those of the pass at this index and the one before
  verdicts: List<Verdict>,  // by the paths' numbers
  moves: List<Move>,        // from all of the passes
}

// Chooses the last two passes if they agree. Otherwise it chooses the best pair of consecutive
// passes, and the latest if several are as good.
pub fn History.conclude(self) -> Conclusion {
  require @passes.size >= 2
  claim 1 <= result.later < @passes.size, result.verdicts.size == @paths.count()
  claim @settles_only_what_matched(result)
  claim @unsettles_both_ends_of_moves(result)
  claim every move in result.moves { is_of_one_file(@births, @passes, move) }
  claim @are_the_moves(result.moves)

  // However much it's written to, what stays at one path is in no move.
  claim every move in result.moves, id in 0..@paths.count() {
    if @keeps_to_itself(id) { not move.was_at.has(id) and not move.now_at.has(id) }
  }

  // Nothing is flagged without a cause in the passes themselves.
  claim @are_the_verdicts(result.later, result.verdicts)

  // If the last two passes agree, the manifest is theirs, and has all that they kept and could
  // read.
  claim if @last_two_agreed() { result.later == @passes.size - 1 }
  claim if @last_two_agreed() and @is_walked(@passes[@passes.size - 1]) {
    every top, verdict in result.verdicts {
      (verdict is :settled) == @is_read_in_full(@passes[@passes.size - 1], top)
    }
  }

  // What either of the two passes couldn't read isn't settled, and nor is any folder above it.
  claim every top, verdict in result.verdicts {
    if verdict is :settled {
      @is_read_in_full(@passes[result.later - 1], top)
        and @is_read_in_full(@passes[result.later], top)
    }
  }

  // Nothing that either of the two passes excluded is settled, and nor is anything below it.
  claim every top in 0..@paths.count(), id in 0..@paths.count() {
    if result.verdicts[id] is :settled and is_in_branch(@paths.parents, id, top) {
      @passes[result.later - 1].at(top) is not :excluded
        and @passes[result.later].at(top) is not :excluded
    }
  }

  // All that they saw in a settled branch is settled, or else flagged as excluded.
  claim every top in 0..@paths.count(), id in 0..@paths.count() {
    if result.verdicts[top] is :settled and is_in_branch(@paths.parents, id, top) {
      result.verdicts[id] is :settled | :excluded
        or (@passes[result.later - 1].at(id) is :absent and @passes[result.later].at(id) is :absent)
    }
  }

  claim every id, verdict in result.verdicts {
    (verdict is :excluded) == @leaves_out(result.later, id)
  }

  // Unless the last two agree, it's the whole tree if any pair of passes settles that, and
  // otherwise the most that any does.
  claim @last_two_agreed() or every other in 1..@passes.size {
    if @settles(other, root) { is_whole(result.verdicts) }
  }

  claim @last_two_agreed()
    or is_whole(result.verdicts)
    or every other in 1..@passes.size { @size_settled(other) <= count_settled(result.verdicts) }

  // A readable tree that held still for the last two passes settles, whatever came before.
  claim if @last_two_matched() { is_whole(result.verdicts) }

  moves = @all_moves()
  prove every move in moves, id in 0..@paths.count() {
    if @keeps_to_itself(id) { not move.was_at.has(id) and not move.now_at.has(id) }
  } by {
    prove every file: Life {
      if is_move_of(@births, @passes, @paths.parents, move, file) and @keeps_to_itself(id) {
        not move.was_at.has(id) and not move.now_at.has(id)
      }
    } by {
      a_move_takes_two_paths(self, move, file, id)
    }
  }

  first = if @is_quiet() { @passes.size - 1 } else { 1 }
  var best = first, verdicts = @judge_pair(best, moves)
  for later in first + 1..@passes.size {
    invariant first <= best < later, verdicts == @judge_pair(best, moves)
    invariant @are_the_verdicts(best, verdicts)
    invariant every other in first..later {
      if @settles(other, root) { is_whole(verdicts) }
    }

    invariant is_whole(verdicts)
      or every other in first..later { @size_settled(other) <= count_settled(verdicts) }

    candidate = @judge_pair(later, moves)
    if not is_better(verdicts, candidate) { (best, verdicts) = (later, candidate) }
  }

  verdicts = @mark_excluded(best, verdicts)
  conclusion = Conclusion { later: best, verdicts, moves }
  proof a_still_tree_settles(self)
  proof what_was_read_settles(self, @passes.size - 1)
  proof ends_of_moves_are_unsettled(self, conclusion)
  proof settled_was_found_throughout(self, best)
  conclusion
}

// Whether both of the passes that the manifest comes from could list the top.
pub fn History.listed_top(self, conclusion: Conclusion) -> Bool {
  @passes[conclusion.later - 1].at(root) is :found(_)
    and @passes[conclusion.later].at(root) is :found(_)
}

// The whole tree beats any part of it, even a part from when the tree was larger.
fn is_better(these: [Verdict], those: [Verdict]) -> Bool {
  if is_whole(these) != is_whole(those) { return is_whole(these) }
  count_settled(these) > count_settled(those)
}

fn History.all_moves(self) -> List<Move> {
  claim every later in 1..@passes.size, from in 0..@paths.count(), to in 0..@paths.count() {
    if went(@births, @passes[later - 1], @passes[later], @paths.parents, from, to) {
      has_move(result, later, from, to)
    }
  }

  claim every move in result { is_of_one_file(@births, @passes, move) }
  claim @are_the_moves(result)

  var moves = List<Move>()
  for later in 1..@passes.size {
    invariant every move in moves {
      any file: Life { is_move_of(@births, @passes, @paths.parents, move, file) }
    }

    invariant every done in 1..later, from in 0..@paths.count(), to in 0..@paths.count() {
      if went(@births, @passes[done - 1], @passes[done], @paths.parents, from, to) {
        has_move(moves, done, from, to)
      }
    }

    invariant every done in 1..later, file: Life {
      if is_seen_moving(@births, @passes, done, @paths.parents, file) {
        any move in moves {
          move.later == done and is_move_of(@births, @passes, @paths.parents, move, file)
        }
      }
    }

    moves.append(find_moves(@births, @passes, later, @paths.parents))
  }

  moves
}

// A move counts against every pair of passes up to the one that revealed it. So its folders settle
// only in passes that were made afterward.
fn History.judge_pair(self, later: Size, moves: [Move]) -> List<Verdict> {
  require 1 <= later < @passes.size
  proved require @are_the_moves(moves)
  claim @are_the_verdicts(later, result)
  claim count_settled(result) == @size_settled(later)

  moved = moved_since(later, moves)
  verdicts = judge(@paths.parents, @passes[later - 1], @passes[later], moved)
  proof judges_by_the_passes(self, later, moved, verdicts)
  verdicts
}

fn History.mark_excluded(self, later: Size, verdicts: [Verdict]) -> List<Verdict> {
  require 1 <= later < @passes.size
  proved require @are_the_verdicts(later, verdicts)
  claim @are_the_verdicts(later, result), count_settled(result) == count_settled(verdicts)
  claim every id, verdict in result { (verdict is :excluded) == @leaves_out(later, id) }

  var excluded = Set<PathId>()
  for pass in @passes { excluded.extend(pass.excluded()) }

  List.filled_by(verdicts.size, id => {
    is_left_out = excluded.has(id)
      and verdicts[id] is not :moved
      and not @passes[later - 1].at(id).is_kept()
      and not @passes[later].at(id).is_kept()
    if is_left_out { :excluded } else { verdicts[id] }
  })
}

fn moved_since(later: Size, moves: [Move]) -> Set<PathId> {
  claim every id: PathId {
    result.has(id) == any move in moves { move.later >= later and move.ends.has(id) }
  }

  var moved = Set<PathId>()
  for move in moves {
    if move.later >= later { moved.extend(move.ends) }
  }

  moved
}
