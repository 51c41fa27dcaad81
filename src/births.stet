// Tells apart the files that have had one inode number, by when they were born.
//
// A file's change time is never before its own birth, nor after that of the next file to get its
// number. So a birth divides all the sightings of a number, even those of a file that's gone.
import system { FileTime }
import ./passes { Identity, Stamp }

// One file or folder, as far as the known births tell. `born` is the last of them that isn't after
// its change time. A symbolic link's birth can't be read, but it keeps one target for life.
pub data Life { identity: Identity, born: FileTime?, target: Text? }

pub type Births { times: Map<Identity, List<FileTime>> }

pub fn Births.new() -> Births { Births { times: Map() } }

pub fn Births.add(edit self, identity: Identity, born: FileTime) {
  claim every other: Identity, time: FileTime {
    @has(other, time) == ((old self).has(other, time) or (other == identity and time == born))
  }

  @times.get_or_insert(identity, []).push_unique(born)
}

pub spec fn Births.has(self, identity: Identity, born: FileTime) -> Bool {
  @times.get(identity) is some(times) and times.has(born)
}

pub fn Births.life_of(self, stamp: Stamp) -> Life {
  claim result.identity == stamp.identity, result.target == stamp.target
  claim if result.born is some(born) { @has(stamp.identity, born) and born <= stamp.changed }
  claim every born: FileTime {
    if @has(stamp.identity, born) and born <= stamp.changed {
      result.born is some(latest) and born <= latest
    }
  }

  var life = Life { identity: stamp.identity, born: none, target: stamp.target }
  times = @times.get(stamp.identity) else return life
  for born in times {
    if born <= stamp.changed and not (life.born is some(latest) and latest >= born) {
      life.born = born
    }
  }

  life
}

// Two sightings of one identity are taken for two files if and only if a birth lies between them,
// or they're links with different targets.
pub proof fn only_a_birth_divides(births: Births, one: Stamp, other: Stamp) {
  claim (births.life_of(one) == births.life_of(other))
    == (one.identity == other.identity and one.target == other.target and every born: FileTime {
      if births.has(one.identity, born) { (born <= one.changed) == (born <= other.changed) }
    })
}
