// Works out which folders the writers were busy in, over all of the passes.
import ./history { History }
import ./passes { Sighting, is_churn }
import ./paths { PathId }

// `changes` has the index of each pass that saw the folder, or an entry directly in it, differ from
// the pass before.
pub data Restless { folder: PathId, changes: List<Size> }

// Returns the most restless folders first.
pub fn find_restless(history: History) -> List<Restless> {
  var changes = Map<PathId, List<Size>>()
  for later in 1..history.passes.size {
    for id, parent in history.paths.parents {
      before = history.passes[later - 1].at(id)
      after = history.passes[later].at(id)
      if not is_churn(before, after) { continue }

      edit seen = changes.get_or_insert(if is_same_folder(before, after) { id } else { parent }, [])
      if seen.last() != later { seen.push(later) }
    }
  }

  var restless = changes.map((folder, seen) => Restless { folder, changes: seen })
  restless.sort_by(each => (-each.changes.size, each.folder))
  restless
}

// A folder that stayed answers for its own changes. One that came or went is its parent's churn.
fn is_same_folder(earlier: Sighting, later: Sighting) -> Bool {
  earlier.stamp() is some(before)
    and later.stamp() is some(after)
    and before.identity == after.identity
    and before.identity.kind is :folder
}
