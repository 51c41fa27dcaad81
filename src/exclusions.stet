// What the user asked to leave out, and what that means at each path.
import ./passes { Identity }
import ./paths { PathId, Paths, root }
import ./patterns { Exact, Name, Pattern, characters_of, is_found_by_lookup }

pub type Exclusions {
  pub readonly patterns: List<Pattern>,
  pub readonly one_file_system: Bool,
  // The same patterns again. Those with no wildcard are looked up, and only the rest are tried.
  exact_entries: Set<Exact>,
  exact_folders: Set<Exact>,
  wild: List<Pattern>,
}
  claim is_index(@exact_entries, @patterns, false), is_index(@exact_folders, @patterns, true)
  claim @wild == @patterns.filter(pattern => pattern.exact is none)

spec fn is_index(index: Set<Exact>, patterns: [Pattern], is_for_folders: Bool) -> Bool {
  every exact: Exact {
    index.has(exact) == any pattern in patterns {
      pattern.exact == exact and pattern.is_for_folders == is_for_folders
    }
  }
}

pub fn Exclusions.new(patterns: [Pattern] = [], one_file_system: Bool = false) -> Exclusions {
  claim result.patterns == patterns, result.one_file_system == one_file_system

  Exclusions {
    patterns,
    one_file_system,
    exact_entries: index_of(patterns, false),
    exact_folders: index_of(patterns, true),
    wild: patterns.filter(pattern => pattern.exact is none),
  }
}

fn index_of(patterns: [Pattern], is_for_folders: Bool) -> Set<Exact> {
  claim is_index(result, patterns, is_for_folders)

  var index = Set<Exact>()
  for pattern in patterns {
    if pattern.exact is some(exact) and pattern.is_for_folders == is_for_folders {
      index.add(exact)
    }
  }

  index
}

pub fn Exclusions.is_empty(self) -> Bool { @patterns.is_empty() and not @one_file_system }

spec fn Exclusions.excludes(self, path: [Name], entry: Identity, top_device: Int) -> Bool {
  (@one_file_system and entry.kind is :folder and entry.device != top_device)
    or any pattern in @patterns {
      pattern.describes(path) and (entry.kind is :folder or not pattern.is_for_folders)
    }
}

// What's excluded at one path. This is known before the entry there is examined.
pub type Ban = nothing | folders_off(device: Int) | folders | anything

pub fn Ban.covers(self, entry: Identity) -> Bool {
  match self {
    :nothing => false
    :folders_off(device) => entry.kind is :folder and entry.device != device
    :folders => entry.kind is :folder
    :anything => true
  }
}

pub fn Exclusions.ban_at(self, paths: Paths, id: PathId, top_device: Int) -> Ban {
  require root < id < paths.count()
  claim every entry: Identity {
    result.covers(entry) == @excludes(names_down_to(paths, id), entry, top_device)
  }

  // There may be thousands of plain patterns, so they're never tried one by one.
  claim before Pattern.matches(tried) { not tried.is_plain() }

  var ban: Ban = if @one_file_system { :folders_off(top_device) } else { :nothing }
  if @patterns.is_empty() { return ban }

  path = names_down_to(paths, id)
  prove every pattern in @patterns {
    if pattern.exact is some(exact) {
      pattern.describes(path) == (exact == :anywhere(path[path.size - 1]) or exact == :at(path))
    }
  } by {
    is_found_by_lookup(pattern, path)
  }

  prove every pattern in @patterns {
    if pattern.describes(path) {
      if pattern.exact is none {
        @wild.has(pattern)
      } else if pattern.is_for_folders {
        has_path(@exact_folders, path)
      } else {
        has_path(@exact_entries, path)
      }
    }
  }

  if has_path(@exact_entries, path) { return :anything }
  if has_path(@exact_folders, path) { ban = :folders }
  for at, pattern in @wild {
    invariant every tried in @wild[..at] {
      if tried.describes(path) { tried.is_for_folders and ban is :folders }
    }

    if not pattern.matches(path) { continue }
    if not pattern.is_for_folders { return :anything }
    ban = :folders
  }

  ban
}

fn has_path(index: Set<Exact>, path: List<Name>) -> Bool {
  not index.is_empty() and (index.has(:anywhere(path[path.size - 1])) or index.has(:at(path)))
}

fn names_down_to(paths: Paths, id: PathId) -> List<Name> {
  claim id == root or result.size > 0

  var names = List<Name>(), above = id
  while above != root {
    names.push(characters_of(paths.names[above]))
    above = paths.parents[above]
  }

  names.reverse()
  names
}
