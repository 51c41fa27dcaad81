// All the passes of one run, and the conclusion that's drawn from them.
import ./passes { Pass, is_churn, is_match }
import ./paths { PathId, Paths, is_in_branch }
import ./verdicts { Verdict, is_seen, judge }

pub type History { pub readonly paths: Paths, pub readonly passes: List<Pass> }

pub fn History.new() -> History { History { paths: Paths.new(), passes: [] } }

// Adds the pass that `read_next` makes, given the paths so far and the pass before.
pub fn History.add_pass<E>(edit self, read_next: fn(edit Paths, Pass) -> Pass fails E) {
  claim if succeeds { @passes.size == old @passes.size + 1 }

  pass = if @passes.last() is some(previous) {
    read_next(edit @paths, previous)
  } else {
    read_next(edit @paths, Pass.empty())
  }

  @passes.push(pass)
}

// Whether the last two passes saw no writer at work, so that there's no reason for another.
pub fn History.is_quiet(self) -> Bool {
  [.., earlier, later] = @passes else return false
  for id in 0..@paths.count() {
    if is_churn(earlier.at(id), later.at(id)) { return false }
  }

  true
}

// The verdicts of the passes at `later` and just before it, by the paths' numbers.
pub data Conclusion { later: Size, verdicts: List<Verdict> }

pub fn History.conclude(self) -> Conclusion {
  require @passes.size >= 2
  claim 1 <= result.later < @passes.size, result.verdicts.size == @paths.count()
  claim @settles_only_what_matched(result)

  later = @passes.size - 1
  Conclusion { later, verdicts: judge(@paths.parents, @passes[later - 1], @passes[later]) }
}

// A settled path matched in the two passes, and all that either of them saw below it is settled.
spec fn History.settles_only_what_matched(self, conclusion: Conclusion) -> Bool {
  count = @paths.parents.size
  if not (1 <= conclusion.later < @passes.size and conclusion.verdicts.size == count) {
    return false
  }

  earlier = @passes[conclusion.later - 1]
  later = @passes[conclusion.later]
  every top in 0..count {
    if conclusion.verdicts[top] is :settled {
      is_match(earlier.at(top), later.at(top)) and every id in 0..count {
        if is_in_branch(@paths.parents, id, top) and is_seen(earlier, later, id) {
          conclusion.verdicts[id] is :settled
        }
      }
    }
  }
}
