// What it means for a file to be seen moving, in terms of the passes alone. Only claims use this.
// The tree is given as `parents`, which has each path's folder, by the paths' numbers.
import ./births { Births, Life }
import ./passes { Pass, is_still }
import ./paths { PathId }

pub spec fn is_at(births: Births, pass: Pass, id: PathId, file: Life) -> Bool {
  pass.at(id).stamp() is some(stamp) and births.life_of(stamp) == file
}

// The pass at `later` shows that this file moved. It's at other paths than it last was, or it or
// the pass that last saw the file has it at more paths than it has names. Neither counts if it's
// explained by what the passes couldn't read.
pub spec fn is_seen_moving(
  births: Births,
  passes: [Pass],
  later: Int,
  parents: [PathId],
  file: Life,
) -> Bool {
  if not (1 <= later < passes.size) { return false }

  before = last_pass_with(births, passes, later, parents, file)
  now = passes[later]
  is_stirring(births, passes[later - 1], now, parents, file)
    and ((is_elsewhere(births, before, now, parents, file)
        and not may_have_stayed(births, before, now, parents, file))
      or ((is_doubled(births, before, parents, file) or is_doubled(births, now, parents, file))
        and not (is_unchanged(births, before, now, parents, file)
          and differs_only_where_unread(births, passes[later - 1], now, parents, file))))
}

// The passes may have seen it at other paths only because of what they could read.
pub spec fn may_have_stayed(
  births: Births,
  earlier: Pass,
  later: Pass,
  parents: [PathId],
  file: Life,
) -> Bool {
  differs_only_where_unread(births, earlier, later, parents, file)
    and keeps_its_links(births, earlier, later, parents, file)
}

// It kept its link count, and only lost paths or only gained them. It may do both if it's
// unchanged, and has a hard link for each.
pub spec fn keeps_its_links(
  births: Births,
  earlier: Pass,
  later: Pass,
  parents: [PathId],
  file: Life,
) -> Bool {
  was = paths_of(births, earlier, parents, file)
  now = paths_of(births, later, parents, file)
  lost = was.filter(id => not now.has(id))
  gained = now.filter(id => not was.has(id))
  every one in was, other in now {
    earlier.at(one) is :found(before)
      and later.at(other) is :found(after)
      and if lost.is_empty() or gained.is_empty() {
        before.links == after.links
      } else {
        before == after
          and file.identity.kind is not :folder
          and after.links >= was.size + gained.size
      }
  }
}

// Wherever just one of the two passes saw the file, the other couldn't read.
pub spec fn differs_only_where_unread(
  births: Births,
  earlier: Pass,
  later: Pass,
  parents: [PathId],
  file: Life,
) -> Bool {
  every id in 0..parents.size {
    is_at(births, earlier, id, file) == is_at(births, later, id, file)
      or earlier.is_unread(parents, id)
      or later.is_unread(parents, id)
  }
}

// The file looked the same wherever either pass saw it.
pub spec fn is_unchanged(
  births: Births,
  earlier: Pass,
  later: Pass,
  parents: [PathId],
  file: Life,
) -> Bool {
  is_alike(births, earlier, earlier, parents, file)
    and is_alike(births, earlier, later, parents, file)
    and is_alike(births, later, later, parents, file)
}

spec fn is_alike(births: Births, first: Pass, second: Pass, parents: [PathId], file: Life) -> Bool {
  every one in 0..parents.size, other in 0..parents.size {
    if is_at(births, first, one, file) and is_at(births, second, other, file) {
      first.at(one) == second.at(other)
    }
  }
}

// The file may have left or entered this path. It didn't if it was there both before and after, and
// both passes saw it at rest: that's a hard link that stayed while another one moved.
pub spec fn is_end(
  births: Births,
  passes: [Pass],
  later: Int,
  parents: [PathId],
  file: Life,
  id: PathId,
) -> Bool {
  if not (1 <= later < passes.size and id < parents.size) { return false }

  before = last_pass_with(births, passes, later, parents, file)
  now = passes[later]
  if is_seen_at_rest(births, before, parents, file)
      and is_seen_at_rest(births, now, parents, file) {
    is_at(births, before, id, file) != is_at(births, now, id, file)
  } else {
    is_at(births, before, id, file) or is_at(births, now, id, file)
  }
}

// The file looked the same wherever the pass saw it, and had a hard link for each of those paths.
pub spec fn is_seen_at_rest(births: Births, pass: Pass, parents: [PathId], file: Life) -> Bool {
  not is_doubled(births, pass, parents, file) and is_alike(births, pass, pass, parents, file)
}

// The pass before `later`, or the one before that if it missed the file.
pub spec fn last_pass_with(
  births: Births,
  passes: [Pass],
  later: Int,
  parents: [PathId],
  file: Life,
) -> Pass {
  require 1 <= later < passes.size

  if later == 1 or is_in(births, passes[later - 1], parents, file) {
    passes[later - 1]
  } else {
    passes[later - 2]
  }
}

pub spec fn is_in(births: Births, pass: Pass, parents: [PathId], file: Life) -> Bool {
  any id in 0..parents.size { is_at(births, pass, id, file) }
}

// The two passes differ at one of the file's paths.
pub spec fn is_stirring(
  births: Births,
  earlier: Pass,
  later: Pass,
  parents: [PathId],
  file: Life,
) -> Bool {
  any id in 0..parents.size {
    (is_at(births, earlier, id, file) or is_at(births, later, id, file))
      and not is_still(earlier.at(id), later.at(id))
  }
}

// Both passes saw the file, and not at the same paths.
pub spec fn is_elsewhere(
  births: Births,
  earlier: Pass,
  later: Pass,
  parents: [PathId],
  file: Life,
) -> Bool {
  is_in(births, earlier, parents, file)
    and is_in(births, later, parents, file)
    and any id in 0..parents.size {
      is_at(births, earlier, id, file) != is_at(births, later, id, file)
    }
}

// The pass saw the file at several paths, and no sighting has enough hard links to explain that.
pub spec fn is_doubled(births: Births, pass: Pass, parents: [PathId], file: Life) -> Bool {
  ids = paths_of(births, pass, parents, file)
  ids.size >= 2
    and (file.identity.kind is :folder or every id in 0..parents.size {
      if is_at(births, pass, id, file) { pass.at(id) is :found(stamp) and stamp.links < ids.size }
    })
}

// Where the pass saw the file, in the order of the paths' numbers.
pub spec fn paths_of(births: Births, pass: Pass, parents: [PathId], file: Life) -> [PathId] {
  paths_before(births, pass, parents.size, file)
}

// Those of them whose numbers are less than `limit`.
pub spec fn paths_before(births: Births, pass: Pass, limit: Size, file: Life) -> [PathId] {
  claim every id: PathId {
    result.has(id) == (id < limit and is_at(births, pass, id, file))
  }

  claim every i in 0..result.size, j in i + 1..result.size { result[i] < result[j] }
  claim result.is_empty() == not any id in 0..limit { is_at(births, pass, id, file) }
  decreases limit

  if limit == 0 { return [] }
  rest = paths_before(births, pass, limit - 1, file)
  if is_at(births, pass, limit - 1, file) { rest + [limit - 1] } else { rest }
}
