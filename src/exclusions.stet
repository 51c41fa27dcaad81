// What the user asked to leave out, and what that means at each path.
import ./passes { Identity }
import ./paths { PathId, Paths, root }
import ./patterns { Name, Pattern, characters_of }

pub data Exclusions { patterns: List<Pattern> = [], one_file_system: Bool = false }

pub fn Exclusions.is_empty(self) -> Bool { @patterns.is_empty() and not @one_file_system }

spec fn Exclusions.excludes(self, path: [Name], entry: Identity, top_device: Int) -> Bool {
  (@one_file_system and entry.kind is :folder and entry.device != top_device)
    or any pattern in @patterns {
      pattern.describes(path) and (entry.kind is :folder or not pattern.is_for_folders)
    }
}

// What's excluded at one path. This is known before the entry there is examined.
pub type Ban = nothing | folders_off(device: Int) | folders | anything

pub fn Ban.covers(self, entry: Identity) -> Bool {
  match self {
    :nothing => false
    :folders_off(device) => entry.kind is :folder and entry.device != device
    :folders => entry.kind is :folder
    :anything => true
  }
}

pub fn Exclusions.ban_at(self, paths: Paths, id: PathId, top_device: Int) -> Ban {
  require root < id < paths.count()
  claim every entry: Identity {
    result.covers(entry) == @excludes(names_down_to(paths, id), entry, top_device)
  }

  // There may be thousands of plain patterns, so they're never tried one by one.
  claim before Pattern.matches(tried) { not tried.is_plain() }

  var ban: Ban = if @one_file_system { :folders_off(top_device) } else { :nothing }
  if @patterns.is_empty() { return ban }

  path = names_down_to(paths, id)
  for pattern in @patterns {
    if not pattern.matches(path) { continue }
    if not pattern.is_for_folders { return :anything }
    ban = :folders
  }

  ban
}

fn names_down_to(paths: Paths, id: PathId) -> List<Name> {
  var names = List<Name>(), above = id
  while above != root {
    names.push(characters_of(paths.names[above]))
    above = paths.parents[above]
  }

  names.reverse()
  names
}
