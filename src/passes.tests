import tasks
import ./samples { stamp }

test compare {
  :found(stamp(1)), :found(stamp(1))                => :matched
  :found(stamp(1)), :found(stamp(1, changed: 1))    => :changed
  :found(stamp(1, changed: 1)), :found(stamp(1))    => :changed
  :found(stamp(1)), :found(stamp(2))                => :replaced
  :found(stamp(1)), :found(stamp(1, kind: :folder)) => :replaced
  :absent, :found(stamp(1))                         => :appeared
  :found(stamp(1)), :absent                         => :vanished
  :absent, :absent                                  => :unseen
  :excluded, :excluded                              => :unseen
  :absent, :excluded                                => :unseen
  :excluded, :found(stamp(1))                       => :appeared
  :found(stamp(1)), :excluded                       => :vanished
  :in_flux, :in_flux                                => :changed
  :in_flux, :found(stamp(1))                        => :changed
  :unreadable(:denied), :unreadable(:denied)        => :unreadable
  :found(stamp(1)), :unreadable(:other)             => :unreadable
}

test is_churn {
  :found(stamp(1)), :found(stamp(1))             => false
  :absent, :absent                               => false
  :excluded, :excluded                           => false
  :excluded, :absent                             => false
  :found(stamp(1)), :excluded                    => true
  :unreadable(:denied), :unreadable(:denied)     => false
  :unreadable(:other), :found(stamp(1))          => true
  :found(stamp(1)), :found(stamp(1, changed: 1)) => true
  :in_flux, :in_flux                             => true
}

test "a pass has what was recorded, and nothing at any other path" {
  var first = Pass.empty(), second = Pass.empty()
  first.record(2, :found(stamp(1)), Pass.empty())
  second.record(2, :found(stamp(1)), first)
  second.record(0, :found(stamp(2)), first)
  expect [0, 1, 2, 3].map(id => second.at(id))
    == [:found(stamp(2)), :absent, :found(stamp(1)), :absent]
}

// As in a spool, each pass sees the top and 1,000 names that no other pass does.
test "a pass needs little memory for the paths that it didn't see" {
  count = tasks.isolated(limits: tasks.Limits { memory: 64 << 20 }, () => {
    var passes = List<Pass>()
    for round in 0..200 {
      var pass = Pass.empty()
      pass.record(0, :in_flux, Pass.empty())
      for name in 1..=1000 { pass.record(round * 1000 + name, :in_flux, Pass.empty()) }
      passes.push(pass)
    }

    passes.size
  })

  expect count == 200
}

type FarId = Int where 0 <= it < 4_000_000
type FewIds = List<FarId> where it.size <= 20

test "a pass that saw few paths is small, whichever they are" (ids: FewIds) {
  has_all = tasks.isolated(limits: tasks.Limits { memory: 2 << 20 }, () => {
    var pass = Pass.empty()
    for id in ids { pass.record(id, :found(stamp(id)), Pass.empty()) }
    ids.all(id => pass.at(id) == :found(stamp(id)))
  })

  expect has_all
}
