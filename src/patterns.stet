// The patterns that `--exclude` takes. lib/glob's differ: they have sets and braces, a limit on
// their length, and no rule for bytes that aren't UTF-8.
import system
import ./wildcards { Piece, add_run, matches_from }

pub type Character = valid(Char) | bad_byte(u8)
pub type Name = List<Character>

// Undoes the escapes in a listed name or an argument, which spell some valid characters as four.
pub fn characters_of(text: Str) -> Name {
  bytes = system.raw_name_bytes(text)
  var name = Name(), at = 0
  name.reserve(bytes.size)
  while at < bytes.size {
    if bytes.decode_char(at) is some((char, size)) {
      name.push(:valid(char))
      at += size
    } else {
      name.push(:bad_byte(bytes[at]))
      at += 1
    }
  }

  name
}

type Symbol = plain(Character) | any_character

// What's between two slashes, which matches one name.
type Part = List<Piece<Symbol>>

pub type Pattern {
  pub readonly text: Text,  // as it was given
  pub readonly is_for_folders: Bool,
  above: List<Piece<Part>>,  // for the folders from the top down
  last: Part,                // for the entry's own name
}

// It stands for one name at any depth, or for one path.
pub spec fn Pattern.is_plain(self) -> Bool {
  is_plain_part(@last)
    and (@above is [:any_run]
      or every piece in @above { piece is :one(part) and is_plain_part(part) })
}

spec fn is_plain_part(part: Part) -> Bool {
  every piece in part { piece is :one(:plain(_)) }
}

pub table Flaw   | message: LogLine {
  empty_part     | "it's empty, or has an empty part"
  dot_part       | "it has a . or .. part"
  bracket        | "a [ needs a \\ before it, as there are no sets of characters"
  lone_backslash | "it has a part that ends in a lone \\"
}

pub data BadPattern { text: Text, flaw: Flaw }

pub fn Pattern.parse(text: Str) -> Pattern {
  body = text.strip_suffix("/") else text
  var above = parse_parts(body) catch flaw { fail BadPattern { text, flaw } }
  some(:one(last)) = above.pop() else panic("the parts never end in a run")
  Pattern { text, is_for_folders: text.ends_with("/"), above, last }
}

fn parse_parts(body: Str) -> List<Piece<Part>> {
  var parts = List<Piece<Part>>()
  if not body.has('/') { add_run(edit parts) }  // A name matches at any depth.

  from_top = body.strip_prefix("/") else body.strip_prefix("./") else body
  for part in from_top.split('/') {
    if part == "**" { add_run(edit parts) } else { parts.push(:one(parse_part(part))) }
  }

  // A last `**` matches what's below a folder, and not the folder itself.
  if parts.last() is some(:any_run) { parts.push(:one([:any_run])) }

  parts
}

fn parse_part(text: Str) -> Part {
  if text.is_empty() { fail Flaw.empty_part }
  if text is "." | ".." { fail Flaw.dot_part }

  var part = Part(), is_escaped = false
  for character in characters_of(text) {
    if is_escaped {
      part.push(:one(:plain(character)))
      is_escaped = false
      continue
    }

    match character {
      :valid('\\') => is_escaped = true
      :valid('*') => add_run(edit part)
      :valid('?') => part.push(:one(:any_character))
      :valid('[') => fail Flaw.bracket
      else => part.push(:one(:plain(character)))
    }
  }

  if is_escaped { fail Flaw.lone_backslash }

  part
}

// Whether it matches the path with these names, from the top down, supposing that it's a folder's.
pub fn Pattern.matches(self, path: [Name]) -> Bool {
  claim result == @describes(path)
  claim terminates

  name = path.last() else return false
  matches_name(@last, name) and wildcards.matches(@above, path[..path.size - 1], matches_name)
}

pub spec fn Pattern.describes(self, path: [Name]) -> Bool {
  name = path.last() else return false
  matches_name(@last, name) and matches_from(@above, path[..path.size - 1], 0, 0, matches_name)
}

fn matches_name(part: Part, name: Name) -> Bool { wildcards.matches(part, name, matches_character) }

fn matches_character(symbol: Symbol, character: Character) -> Bool {
  symbol is :any_character or symbol == :plain(character)
}
