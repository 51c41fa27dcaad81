// The patterns that `--exclude` takes. lib/glob's differ: they have sets and braces, a limit on
// their length, and no rule for bytes that aren't UTF-8.
import system
import ./wildcards { Piece, add_run, matches_from }

pub type Character = valid(Char) | bad_byte(u8)
pub type Name = List<Character>

// Undoes the escapes in a listed name or an argument, which spell some valid characters as four.
pub fn characters_of(text: Str) -> Name {
  bytes = system.raw_name_bytes(text)
  var name = Name(), at = 0
  name.reserve(bytes.size)
  while at < bytes.size {
    if bytes.decode_char(at) is some((char, size)) {
      name.push(:valid(char))
      at += size
    } else {
      name.push(:bad_byte(bytes[at]))
      at += 1
    }
  }

  name
}

type Symbol = plain(Character) | any_character

// What's between two slashes, which matches one name.
type Part = List<Piece<Symbol>>

pub type Pattern {
  pub readonly text: Text,  // as it was given
  pub readonly is_for_folders: Bool,
  pub readonly exact: Exact?,  // none if it has a wildcard
  above: List<Piece<Part>>,    // for the folders from the top down
  last: Part,                  // for the entry's own name
}
  claim if @exact is some(exact) { @is_exactly(exact) } else { not @is_plain() }

// What a pattern with no wildcard stands for: one name at any depth, or one path from the top.
pub type Exact = anywhere(Name) | at(List<Name>)

spec fn Pattern.is_exactly(self, exact: Exact) -> Bool {
  match exact {
    :anywhere(name) => @above is [:any_run] and spells(@last, name)
    :at(path) => path.size == @above.size + 1
      and spells(@last, path[@above.size])
      and every at, piece in @above { piece is :one(part) and spells(part, path[at]) }
  }
}

spec fn spells(part: Part, name: Name) -> Bool {
  part.size == name.size and every at, piece in part { piece == :one(:plain(name[at])) }
}

pub spec fn Pattern.is_plain(self) -> Bool {
  is_plain_part(@last)
    and (@above is [:any_run]
      or every piece in @above { piece is :one(part) and is_plain_part(part) })
}

spec fn is_plain_part(part: Part) -> Bool {
  every piece in part { piece is :one(:plain(_)) }
}

pub table Flaw   | message: LogLine {
  empty_part     | "it's empty, or has an empty part"
  dot_part       | "it has a . or .. part"
  bracket        | "a [ needs a \\ before it, as there are no sets of characters"
  lone_backslash | "it has a part that ends in a lone \\"
}

pub data BadPattern { text: Text, flaw: Flaw }

pub fn BadPattern.message(self) -> LogLine {
  // Quoting it as data would double its backslashes.
  "--exclude '{system.unquoted_line(@text)}': {@flaw.message}"
}

pub fn Pattern.parse(text: Str) -> Pattern {
  body = text.strip_suffix("/") else text
  var above = parse_parts(body) catch flaw { fail BadPattern { text, flaw } }
  some(:one(last)) = above.pop() else panic("the parts never end in a run")
  Pattern { text, is_for_folders: text.ends_with("/"), exact: exact_of(above, last), above, last }
}

fn exact_of(above: [Piece<Part>], last: Part) -> Exact? {
  name = try plain_name(last)
  if above is [:any_run] { return :anywhere(name) }

  var path = List<Name>()
  for piece in above {
    :one(part) = piece else return none
    path.push(try plain_name(part))
  }

  path.push(name)
  :at(path)
}

fn plain_name(part: Part) -> Name? {
  claim if result is some(name) { spells(part, name) } else { not is_plain_part(part) }

  var name = Name()
  for piece in part {
    :one(:plain(character)) = piece else return none
    name.push(character)
  }

  name
}

fn parse_parts(body: Str) -> List<Piece<Part>> {
  var parts = List<Piece<Part>>()
  if not body.has('/') { add_run(edit parts) }  // A name matches at any depth.

  from_top = body.strip_prefix("/") else body.strip_prefix("./") else body
  for part in from_top.split('/') {
    if part == "**" { add_run(edit parts) } else { parts.push(:one(parse_part(part))) }
  }

  // A last `**` matches what's below a folder, and not the folder itself.
  if parts.last() is some(:any_run) { parts.push(:one([:any_run])) }

  parts
}

fn parse_part(text: Str) -> Part {
  if text.is_empty() { fail Flaw.empty_part }
  if text is "." | ".." { fail Flaw.dot_part }

  var part = Part(), is_escaped = false
  for character in characters_of(text) {
    if is_escaped {
      part.push(:one(:plain(character)))
      is_escaped = false
      continue
    }

    match character {
      :valid('\\') => is_escaped = true
      :valid('*') => add_run(edit part)
      :valid('?') => part.push(:one(:any_character))
      :valid('[') => fail Flaw.bracket
      else => part.push(:one(:plain(character)))
    }
  }

  if is_escaped { fail Flaw.lone_backslash }

  part
}

// Whether it matches the path with these names, from the top down, supposing that it's a folder's.
pub fn Pattern.matches(self, path: [Name]) -> Bool {
  claim result == @describes(path)
  claim terminates

  name = path.last() else return false
  matches_name(@last, name) and wildcards.matches(@above, path[..path.size - 1], matches_name)
}

pub spec fn Pattern.describes(self, path: [Name]) -> Bool {
  name = path.last() else return false
  matches_name(@last, name) and matches_from(@above, path[..path.size - 1], 0, 0, matches_name)
}

fn matches_name(part: Part, name: Name) -> Bool { wildcards.matches(part, name, matches_character) }

fn matches_character(symbol: Symbol, character: Character) -> Bool {
  symbol is :any_character or symbol == :plain(character)
}

// So a plain pattern can be looked up, by an entry's name or by its path.
pub proof fn is_found_by_lookup(pattern: Pattern, path: List<Name>) {
  require path.size > 0
  claim if pattern.exact is some(exact) {
    pattern.describes(path) == (exact == :anywhere(path[path.size - 1]) or exact == :at(path))
  }

  folders = path[..path.size - 1]
  match pattern.exact {
    some(:anywhere(name)) => {
      // The last part decides, since the run takes in any folders.
      matches_only_its_name(pattern.last, name, path[folders.size])
      wildcards.a_run_matches_all(pattern.above, folders, 0, matches_name)
    }
    some(:at(names)) => {
      matches_only_its_name(pattern.last, names[names.size - 1], path[folders.size])
      wildcards.matches_one_by_one(pattern.above, folders, 0, matches_name)
      prove every at in 0..min(pattern.above.size, folders.size) {
        pattern.above[at] is :one(part)
          and matches_name(part, folders[at]) == (names[at] == folders[at])
      } by {
        if pattern.above[at] is :one(part) { matches_only_its_name(part, names[at], folders[at]) }
      }
    }
    none => {}
  }
}

proof fn matches_only_its_name(part: Part, name: Name, other: Name) {
  require spells(part, name)
  claim matches_name(part, other) == (name == other)

  wildcards.matches_one_by_one(part, other, 0, matches_character)
}
