import ./passes { Sighting }
import ./samples { pass_of, stamp }

// The paths are ., a, a/deep, a/deep/x, a/y, b and b/z.
const parents: [PathId; 7] = [0, 0, 1, 2, 1, 0, 5]
const x = 3

fn quiet_with_x(sighting: Sighting) -> Pass {
  var sightings = List.filled_by(parents.size, id => Sighting.found(stamp(id)))
  sightings[x] = sighting
  pass_of(sightings)
}

test "trouble at one path unsettles the folders above it, and nothing else" {
  (before, after, verdict) = each(
    (Sighting.found(stamp(x)), Sighting.found(stamp(x, changed: 1)), Verdict.changed),
    (:found(stamp(x)), :found(stamp(99)), :replaced),
    (:found(stamp(x)), :absent, :vanished),
    (:absent, :found(stamp(x)), :appeared),
    (:unreadable(:denied), :unreadable(:denied), :unreadable),
  )

  above = Verdict.unsettled_inside
  expect judge(parents, quiet_with_x(before), quiet_with_x(after), Set())
    == [above, above, above, verdict, :settled, :settled, :settled]
}

test "a path that neither pass saw is flagged, and its branch is still settled" {
  expect judge(parents, quiet_with_x(:absent), quiet_with_x(:absent), Set())
    == [:settled, :settled, :settled, :in_other_passes, :settled, :settled, :settled]
}

test "a move unsettles the folders at both ends, even where the passes matched" {
  quiet = quiet_with_x(:found(stamp(x)))
  above = Verdict.unsettled_inside
  expect judge(parents, quiet, quiet, Set.of([x, 6]))
    == [above, above, above, :moved, :settled, above, :moved]
}

test "nothing settles below a folder that was moved or replaced" {
  quiet = quiet_with_x(:found(stamp(x)))
  (above, below) = (Verdict.unsettled_inside, Verdict.in_moved_folder)
  expect judge(parents, quiet, quiet, Set.of([1]))
    == [above, :moved, below, below, below, :settled, :settled]

  var replaced = copy quiet
  replaced.record(1, :found(stamp(99)), quiet)
  expect judge(parents, quiet, replaced, Set())
    == [above, :replaced, below, below, below, :settled, :settled]
}

test "quiet entries settle in a folder that only changed" {
  quiet = quiet_with_x(:found(stamp(x)))
  var changed = copy quiet
  changed.record(1, :found(stamp(1, changed: 1)), quiet)
  expect judge(parents, quiet, changed, Set())
    == [:unsettled_inside, :changed, :settled, :settled, :settled, :settled, :settled]
}
