import ./samples { pass_of, stamp }

// Each row is what one pass saw at three paths. Returns the moves that the last one revealed.
fn moves_in(rows: [[Sighting; 3]]) -> List<(List<PathId>, List<PathId>)> {
  find_moves(Births.new(), rows.map(row => pass_of(row)), rows.size - 1, [0, 0, 0])
    .map(move => (move.was_at, move.now_at))
}

fn file(changed: Int, links: Int = 1) -> Sighting { :found(stamp(7, changed, links: links)) }
fn folder(changed: Int) -> Sighting { :found(stamp(8, changed, :folder, links: 5)) }

test "a file that's at another path in the next pass has moved" {
  expect moves_in([[file(0), :absent, :absent], [:absent, :absent, file(1)]]) == [([0], [2])]
}

test "a file that one pass shows twice has moved" {
  expect moves_in([[file(0), :absent, :absent], [file(0), file(1), :absent]]) == [([0], [0, 1])]
  expect moves_in([[file(0), file(1), :absent], [:absent, file(1), :absent]]) == [([0, 1], [1])]
  expect moves_in([[:absent, :absent, :absent], [file(0), file(1), :absent]]) == [([], [0, 1])]
}

test "a folder that both passes show twice has moved" {
  expect moves_in([[folder(0), folder(1), :absent], [folder(2), folder(3), :absent]])
    == [([0, 1], [0, 1])]
}

test "a file that one pass misses has moved" {
  expect moves_in([
    [:absent, file(0), :absent],
    [:absent, :absent, :absent],
    [file(1), :absent, :absent],
  ]) == [([1], [0])]
}

test "a file and a folder that trade places have both moved" {
  expect moves_in([[file(0), folder(0), :absent], [folder(1), file(1), :absent]])
    == [([0], [1]), ([1], [0])]
}

test "writing, making and deleting a file aren't moves, even if it has hard links" {
  linked = [file(0, links: 2), file(0, links: 2), :absent]
  nothing = [Sighting.absent, :absent, :absent]
  expect moves_in([linked, [file(1, links: 2), file(1, links: 2), :absent]]) == []
  expect moves_in([nothing, linked]) == []
  expect moves_in([linked, nothing]) == []
}

test "a quiet folder that's mounted twice hasn't moved" {
  expect moves_in([[folder(0), folder(0), file(0)], [folder(0), folder(0), file(1)]]) == []
}

test "a move is intact only if the file wasn't written to" {
  size = each(0, 9)
  first = pass_of([file(0)])
  second = pass_of([:absent, :found(Stamp { ..stamp(7, 1), size })])
  expect find_moves(Births.new(), [first, second], 1, [0, 0])
    == [Move { later: 1, was_at: [0], now_at: [1], ends: [0, 1], is_intact: size == 0 }]
}

test "a path that a file may have left just after it was seen there is an end of its move" {
  // With 2, the other link is outside the tree, so only the change time gives the move away.
  (links, changed) = each((1, 0), (1, 1), (2, 1))
  passes = [pass_of([file(0, links)]), pass_of([file(0, links), file(changed, links)])]
  expect find_moves(Births.new(), passes, 1, [0, 0]).map(move => Set.of(move.ends))
    == [Set.of([0, 1])]
}

const denied = Sighting.unreadable(:denied)

// The first path is the top, so these leave it out of the matter.
fn moves_below(rows: [[Sighting; 2]]) -> List<(List<PathId>, List<PathId>)> {
  moves_in(rows.map(row => [:found(stamp(9, 0, :folder)), row[0], row[1]]))
}

test "a file that keeps its link count hasn't left a path that can't be read, even if written to" {
  (both, one) = ([file(0, 2), file(0, 2)], [file(each(0, 1), 2), denied])
  expect moves_below([both, one]) == [] and moves_below([one, both]) == []
  expect moves_below([both, [denied, denied], one]) == []
  expect moves_below([one, [denied, denied], both]) == []
  expect moves_below([both, [file(1, 1), denied]]) == [([1, 2], [1])]
  expect moves_below([[file(0, 1), denied], both]) == [([1], [1, 2])]
}

test "a path that's gained is judged by the last pass that saw the file" {
  expect moves_below([[file(0, 2), :absent], [denied, denied], [file(1, 2), file(1, 2)]])
    == [([1], [1, 2])]
}

test "a file that's hidden at one path and revealed at another has moved, unless nothing shows it" {
  expect moves_below([[file(0, 2), denied], [denied, file(0, 2)]]) == []
  (before, after) = each((file(0, 2), file(1, 2)), (file(0), file(0)), (folder(0), folder(0)))
  expect moves_below([[before, denied], [denied, after]]) == [([1], [2])]
}

test "a folder that's mounted twice hasn't moved when it's hidden or revealed" {
  (twice, hidden) = ([folder(0), folder(0)], [each(folder(0), denied), denied])
  expect moves_below([twice, hidden]) == [] and moves_below([hidden, twice]) == []
  expect moves_below([twice, hidden, twice]) == []
}

test "a file that one pass caught moving has moved, though a path is hidden afterward" {
  expect moves_below([[file(0), file(1)], [denied, file(1)]]) == [([1, 2], [2])]
}
