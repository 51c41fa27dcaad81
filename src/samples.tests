// Made-up files and passes for the tests, and what their models share.
import system { FileKind, FileTime }
import ./passes { Identity, Pass, Sighting, Stamp }

pub fn stamp(inode: Int, changed: Int = 0, kind: FileKind = :file, links: Int = 1) -> Stamp {
  Stamp {
    identity: Identity { device: 1, inode, kind },
    changed: FileTime.from_nanos(changed),
    modified: FileTime.from_nanos(0),
    size: 0,
    mode: 0o644,
    user: 0,
    group: 0,
    links,
    target: none,
  }
}

// A pass with these sightings, by their paths' numbers.
pub fn pass_of(sightings: [Sighting]) -> Pass {
  var pass = Pass.empty()
  for id, sighting in sightings { pass.record(id, sighting, Pass.empty()) }
  pass
}

// Both are written as in the report, where the top of the tree is ".".
pub fn is_at_or_below(path: Str, top: Str) -> Bool {
  top == "." or path == top or path.starts_with("{top}/")
}
