const line = Line { number: 1, bytes: [] }

fn depth(pattern: Str, path: Str) -> Int? { parse(line, pattern).depth_in(names_in(path)) }

test depth {
  "lib/libssl.so*", "lib/libssl.so.3"     => 2
  "lib/libssl.so*", "lib/libssl.so"       => 2
  "lib/libssl.so*", "lib/libssl.so.d/a/b" => 2
  "lib/libssl.so*", "usr/lib/libssl.so"   => none
  "lib/libssl.so*", "lib"                 => none
  "bin/*.sh", "bin/.sh"                   => 2
  "bin/*.sh", "bin/a.SH"                  => none
  "bin/*.sh", "bin/sub/a.sh"              => none
  "*a*b*", "ab"                           => 1
  "ab*ba", "aba"                          => none
  "docs/**/*.pdf", "docs/a.pdf"           => 2
  "docs/**/*.pdf", "docs/x/y/b.pdf"       => 4
  "**/tests", "a/tests/data/tests/z"      => 4
  "**/a/**/**/a", "a"                     => none
  "*/bin", "/bin"                         => 2
  "q/a?*", "q/a?1"                        => 2
  "q/a?*", "q/ab1"                        => none
  "[ab]*", "[ab]"                         => 1
  "[ab]*", "a"                            => none
}

test "an escape is one character, and never matches in part" {
  expect depth(each("*9", "*x09", "*0*", `*\\*`), `a\x09`) is none
  expect depth(`*\x09`, `a\\x09`) is none
  expect depth(each(`\xc3*`, `*\xa9`), "é") is none
  expect depth(`*\x10*`, `\x01\x01`) is none
  expect depth(each("a*", `*\x09`, `a*\x09*`), `a\x09`) == 1
  expect depth(each("*x09", `*\\*`), `a\\x09`) == 1
}

test "a pattern with no star, only stars, or a misplaced ** is refused" {
  written = each("lib", "*", "/*", "*/*", "**", "**/*", "a/**", "a**", "**a/b", "a/***/b")
  expect parse(line, written) fails lines.Mistake { line_number: 1, .. }
}

test "many stars don't make it hang" {
  expect depth("{"*a".repeat(500)}*b*", "a".repeat(5000)) is none
  expect depth("{"**/d/".repeat(500)}e", "d/".repeat(2000)) is none
  expect depth("{"**/".repeat(500)}e", "d/".repeat(2000)) is none
}

// Characters that could be taken for each other, or for part of one.
table Character | text: Str {
  star          | "*"
  nine          | "9"
  x             | "x"
  question      | "?"
  backslash     | `\\`
  tab           | `\x09`
  other_escape  | `\x90`
  accent        | "é"
}

type ShortName = List<Character> where it.size <= 5

fn spelled(name: [Character]) -> Text { name.map(character => character.text).join("") }

// Matches the slow way, by trying every length for each gap. `is_gap` says which items stand for
// any number of others.
fn model_matches<T>(
  pattern: [T],
  subject: [T],
  is_gap: fn(T) -> Bool,
  is_match: fn(T, T) -> Bool,
) -> Bool {
  first = pattern.first() else return subject.is_empty()
  if not is_gap(first) {
    return not subject.is_empty()
      and is_match(first, subject[0])
      and model_matches(pattern[1..], subject[1..], is_gap, is_match)
  }

  for skipped in 0..=subject.size {
    if model_matches(pattern[1..], subject[skipped..], is_gap, is_match) { return true }
  }

  false
}

test "a name matches as in a model" (pattern: ShortName, before: ShortName, after: ShortName) {
  written = "a/{spelled(pattern)}"
  if not pattern.has(:star) or written.contains("**") { return }

  // A name that's made from the pattern is likely to match it, or nearly.
  name = each(before, pattern.flat_map(one => if one is :star { before } else { [one] }) + after)
  expect (depth(written, "a/{spelled(name)}") == 2)
    == model_matches(pattern, name, one => one is :star, (one, other) => one == other)
}

// Every list of one to `most` of these names.
fn lists_of(names: [Text], most: Int) -> List<List<Text>> {
  if most == 0 { return [] }
  shorter = lists_of(names, most - 1)
  names.flat_map(name => [[name]] + shorter.map(rest => [name] + rest))
}

test "every short pattern reaches as deep into every short path as in a model" {
  paths = lists_of(["a", "b"], 5)
  for pattern in lists_of(["a", "b*", "**"], 5) {
    if pattern.last() == "**" or pattern.all(name => name == "a") { continue }
    for path in paths {
      var deepest: Int? = none
      for end in 0..=path.size {
        if model_matches(pattern, path[..end], name => name == "**", (a, b) => a[0] == b[0]) {
          deepest = end
        }
      }

      expect depth(pattern.join("/"), path.join("/")) == deepest
    }
  }
}
