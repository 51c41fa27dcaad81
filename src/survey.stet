// Repeats passes over a tree until two in a row agree, or the limit is reached.
import tasks
import ./history { History }
import ./passes { Pass }
import ./paths { root }
import ./walk

pub type PassLimit = Int where it >= 2

// Fails only if the first pass can't list the top folder.
pub fn survey(top: Path, limit: PassLimit, pause: Duration) -> History {
  claim walk.read_pass.calls.size <= limit
  claim if succeeds { 2 <= result.passes.size <= limit }
  claim if succeeds { result.is_quiet() or result.passes.size == limit }

  var history = History.new()
  history.add_pass((edit paths, previous) => walk.read_pass(top, edit paths, previous))

  while history.passes.size < limit and not history.is_quiet() {
    _ = tasks.sleep(pause)  // Nothing cancels this task, so it always sleeps in full.
    history.add_pass((edit paths, previous) => walk.read_pass(top, edit paths, previous) catch e {
      // A writer may be swapping the top folder, which is churn like any other.
      var pass = Pass.empty()
      pass.record(root, walk.after_failure(e.reason), previous)
      pass
    })
  }

  history
}
