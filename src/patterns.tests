fn is_match(pattern: Str, path: Str) -> Bool {
  Pattern.parse(pattern).matches(path.split('/').map(name => characters_of(name)))
}

test is_match {
  "cache", "cache"      => true
  "cache", "a/b/cache"  => true
  "cache/", "a/cache"   => true
  "cache", "caches"     => false
  "cache", "Cache"      => false
  "/cache", "cache"     => true
  "/cache", "a/cache"   => false
  "./cache/", "a/cache" => false
  "a/b", "a/b"          => true
  "a/b", "x/a/b"        => false
  "*.log", ".log"       => true
  "*.log", "a.log.log"  => true
  "*.log", "a.log.1"    => false
  "/a*b", "a/b"         => false
  "/a?b", "a/b"         => false
  "?", "é"              => true
  "*??", "é"            => false
  "a/**/b", "a/b"       => true
  "a/**/b", "a/b/x/b"   => true
  "**/a/b", "a/a/b"     => true
  "a/**", "a"           => false
  "a/**/**", "a"        => false
  "a/**", "a/b/c"       => true
  "**", "a/b"           => true
  "/a**b", "axb"        => true
  "/a**b", "a/b"        => false
  "a/***/b", "a/b"      => false
  "a/***/b", "a/x/b"    => true
  `a/\**/b`, "a/b"      => false
  `\*`, "*"             => true
  `\*`, "a"             => false
  `\?`, "a"             => false
  `\[a]`, "[a]"         => true
  `\a\\`, `a\`          => true
  `!{a,b} `, `!{a,b} `  => true
  `\./a`, "a"           => false
  "...", "..."          => true
}

fn flaw_of(pattern: Str) -> Flaw? {
  _ = Pattern.parse(pattern) catch e { return e.flaw }
  none
}

test flaw_of {
  ""      => :empty_part
  "/"     => :empty_part
  "//"    => :empty_part
  "//a"   => :empty_part
  ".//a"  => :empty_part
  "a//"   => :empty_part
  "a//x"  => :empty_part
  "."     => :dot_part
  "./"    => :dot_part
  "/./a"  => :dot_part
  "././a" => :dot_part
  "a/."   => :dot_part
  "../a"  => :dot_part
  "a/../" => :dot_part
  "a["    => :bracket
  `\\[`   => :bracket
  `a\`    => :lone_backslash
  `a\/`   => :lone_backslash
  `a\/b`  => :lone_backslash
  `a\\\`  => :lone_backslash
  `a\\/b` => none
}

test "a byte that isn't UTF-8 is one character, and so is a character that's escaped as four" {
  bytes: List<u8> = each([0xff], [0xc3], [0xf4, 0x8f, 0xbb, 0xbf])
  name = system.decode_file_name(bytes)
  expect is_match("?", name) and is_match(name, name) and is_match("\\{name}", name)
  expect not is_match("??*", name)
}

test "a bad byte matches no part of a valid character" {
  (first, last) = (system.decode_file_name([0xf4]), system.decode_file_name([0xff]))
  valid = system.decode_file_name("\u{10feff}")
  expect not is_match("{first}*", valid) and not is_match(last, valid)
}

test "many stars don't make a match slow" {
  expect not is_match("*a".repeat(100) + "b", "a".repeat(255))
  expect not is_match("**/a/".repeat(100) + "b", "a/".repeat(1000) + "a")
  expect is_match("**/".repeat(1000) + "*".repeat(10_000), "a")
}

// A slow model of README.md's table of patterns, which works on the text of the pattern and of the
// whole path.
fn model_matches(pattern: Str, path: Str) -> Bool {
  if not pattern.has('/') {
    return model_path([pattern], [path.cut_last('/').1 else path])
  }

  parts = pattern.split('/').filter(part => part != "" and part != ".")
  model_path(parts, path.split('/').list())
}

fn model_path(parts: [Str], names: [Str]) -> Bool {
  if parts.is_empty() or names.is_empty() { return parts.is_empty() and names.is_empty() }
  if parts[0] == "**" {
    return parts.size == 1 or model_path(parts[1..], names) or model_path(parts, names[1..])
  }

  model_name(parts[0].char_list(), names[0].char_list()) and model_path(parts[1..], names[1..])
}

fn model_name(part: [Char], name: [Char]) -> Bool {
  match part {
    [] => name.is_empty()
    ['*', ..] => model_name(part[1..], name) or (name.size > 0 and model_name(part, name[1..]))
    ['?', ..] => name.size > 0 and model_name(part[1..], name[1..])
    ['\\', plain, ..] => name.first() == plain and model_name(part[2..], name[1..])
    [plain, ..] => name.first() == plain and model_name(part[1..], name[1..])
  }
}

// Each way to join from one to `most` of the words.
fn joinings(words: [Str], separator: Str, most: Int) -> List<Text> {
  var texts = words.map(word => "{word}")
  if most > 1 {
    for rest in joinings(words, separator, most - 1) {
      for word in words { texts.push("{word}{separator}{rest}") }
    }
  }

  texts
}

fn check_against_model(patterns: [Text], paths: [Text]) {
  for pattern in patterns {
    for path in paths {
      expect (pattern, path, is_match(pattern, path))
        == (pattern, path, model_matches(pattern, path))
    }
  }
}

test "every short pattern matches the names that the model's does" {
  check_against_model(joinings(["a", "é", "*", "?", `\*`], "", 4), joinings(["a", "é", "*"], "", 4))
}

test "every short pattern of several parts matches the paths that the model's does" {
  start = each("", "/", "./")
  patterns = joinings(["a", "b", "*", "**"], "/", 4).map(pattern => start + pattern)
  check_against_model(patterns, joinings(["a", "b"], "/", 5))
}
