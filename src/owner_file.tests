import ./digests
import ./owners { header, owner, winning_line }

fn in_quotes(path: Str) -> Text { `"` + path.replace(`"`, `""`) + `"` }

fn mistake_in(file: [u8]) -> Mistake? {
  _ = parse(file) catch mistake { return mistake }
  none
}

test "reads the sender, the address for unowned paths and the rules" {
  list = parse("# owners\r\n{header}\n  ./bin/ \t ann@x.org \r\nREADME bob@x.org")
  expect list.sender == "nightly@x.org" and list.unowned_to == "release@x.org"
  expect list.plain_rules.by_path.map((path, rule) => "{path}={rule.maintainer}")
    == ["bin=ann@x.org", "README=bob@x.org"]
}

test "a rule below the folder is never taken for one at the root" {
  expect owner(".//lib ann@x.org", "lib/a") == "ann@x.org"
  expect owner(".//lib ann@x.org", "/lib/a") == "nobody"
}

test "quotes let a path hold anything" {
  path = each("my docs", "a*", "#notes", "from:")
  expect owner("\"{path}\" ann@x.org", "{path}/a") == "ann@x.org"
}

test "a rule that no report would spell that way is refused" {
  path = each(`units/dev\x2dsda.mount`, `back\slash`, `caf\xE9`, `bin\`, "left\u{200e}", "a\rb")
  expect mistake_in("{header}{path} ann@x.org\n") == Mistake {
    line_number: 3,
    reason: `spell the path as a report does, such as \\ for a backslash and \x09 for a tab`,
  }
}

test "a tab in quotes isn't taken for a space" {
  expect mistake_in("{header}\"my\tdocs\" ann@x.org\n")?.line_number == 3
}

test "a path that's copied from a report is a rule for that output" (bytes: List<u8>) {
  name = bytes.filter(byte => byte != 0)  // No file's name has a NUL.
  escaped =
    concat([name, each("", `\x2d`, "\t", "é", `" "`)]).replace(`\`, `\\`).replace("\n", `\n`)
  run = digests.parse(concat(["# time: 2027-01-07T02:00:00Z\n\\11  a", escaped, "z\n"]))
  [path] = run.digests.keys() else panic("expected one output")
  expect owner("{in_quotes(path)} ann@x.org", path) == "ann@x.org"
}

test "quotes that don't go around one whole path are refused" {
  line = each(
    `"my docs" "old docs" ann@x.org`,
    `"my docs" ann@x.org # "old docs" bob@x.org`,
    `"docs"/ ann@x.org`,
    `share/"docs" ann@x.org`,
    `"docs ann@x.org`,
  )
  expect mistake_in("{header}{line}\n")?.line_number == 3
}

test "an address in another case is the same maintainer" {
  expect owner("a Ann@X.org\nb ann@x.org\nb ANN@X.ORG\n", each("a", "b")) == "Ann@X.org"
}

test "a path can't have two maintainers" {
  expect mistake_in("{header}bin ann@x.org\n./bin/ bob@x.org\n")
    == Mistake { line_number: 4, reason: "bin already belongs to ann@x.org" }
}

test "a line that isn't a rule is refused" {
  line = each(
    "bin",
    "ann@x.org",
    "bin ann",
    "bin <ann@x.org>",
    "bin ann@x.org,bob@x.org",
    "bin ann@x.org bob@x.org",
    "bin\tann@x.org\tbob@x.org",
    "bin ann@x.org\rBcc:eve@x.org",
    "*.deb ann@x.org",
    ". ann@x.org",
    "./ ann@x.org",
    ".// ann@x.org",
    "/ ann@x.org",
    "\"\" ann@x.org",
    "from: other@x.org",
    "unowned: other@x.org",
  )
  expect mistake_in("{header}{line}\n")?.line_number == 3
  expect mistake_in(concat([[0xff], " ann@x.org"]))?.reason == "the line isn't UTF-8"
}

test "both addresses are required" {
  expect mistake_in("unowned: release@x.org")
    == Mistake { reason: "the sender is missing: add a line such as from: nightly@example.org" }
  expect mistake_in("from: nightly@x.org")?.reason
    == "the address for unowned paths is missing: add a line such as unowned: release@example.org"
}

test "a damaged list is read or refused, without a panic" (position: u16, byte: u8) {
  var file =
    concat([header, "./bin/ ann@x.org\n\"a é\"\tbob@x.org\r\nmatch: a/**/\\x09*.b cy@x.org\n"])
  file[Int(position) % file.size] = byte
  _ = mistake_in(file)
}

// The pieces that a reader of rules could trip on.
table Piece | text: Str {
  letter    | "a"
  space     | " "
  tab       | "\t"
  quote     | "\""
  star      | "*"
  backslash | `\\`
  escape    | `\x09`
  accent    | "é"
}

fn ways_to_write(path: Str) -> List<Text> {
  needs_quotes = path.bytes.any(byte => byte is ' ' | '"' | '*')
  if needs_quotes { [in_quotes(path)] } else { [in_quotes(path), path] }
}

test "a line is refused, or else it's a rule for just the path that it writes" (
  pieces: List<Piece>,
) {
  quote = each("", "\"")
  written = quote + pieces.map(piece => piece.text).join("") + quote
  list = parse("{header}{written}{each(" ", "\t", " \t ")}ann@x.org\n") catch _ { return }
  [path] = list.plain_rules.by_path.keys() else panic("expected one rule")
  expect ways_to_write(path).has(written.trim())
    and list.plain_rules.by_path.get(path)?.maintainer == "ann@x.org"
}

test "a pattern is written as a rule's path is" {
  start = each("match: ", "match:\t", " match: \t ")
  expect owner("{start}{each("a/*.b", "./a/*.b/", `".//a/*.b/"`)} ann@x.org", "a/x.b/c")
    == "ann@x.org"
  expect owner(start + `"my ""old"" docs/\x09*" ann@x.org`, `my "old" docs/\x09a`) == "ann@x.org"
}

test "a line without match: and a space is a plain rule" {
  (written, path) = each(("match:a", "match:a"), (`"match:"`, "match:"), (`"s/*"`, "s/*"))
  expect owner("{written} ann@x.org", path) == "ann@x.org"
  expect owner("{written} ann@x.org", each("a", "s/x")) == "nobody"
}

test "an unquoted star is refused with a hint" {
  expect mistake_in("{header}{each("lib/*.so", "match:lib/*.so")} ann@x.org\n") == Mistake {
    line_number: 3,
    reason: "a star is only a wildcard in a pattern: put match: and a space before it",
  }
}

test "a line that isn't a pattern is refused" {
  written = each("", `""`, "lib", "./*", "docs/**", "docs/**/", "a**", "my docs/*", `a"*`, `\x0*`)
  expect mistake_in("{header}match: {written} ann@x.org\n")?.line_number == 3
  expect mistake_in("{header}{each("match:", "match: a*")}\n")?.line_number == 3
}

test "a pattern can't have two maintainers" {
  expect mistake_in("{header}match: lib/*.so ann@x.org\nmatch: \"./lib/*.so/\" bob@x.org\n")
    == Mistake { line_number: 4, reason: "lib/*.so already belongs to ann@x.org" }

  // A quoted star isn't the same thing.
  expect winning_line("match: s/* ann@x.org\n\"s/*\" bob@x.org\n", "s/*") == 4
}

test "a pattern counts for an address's first spelling" {
  expect owner("match: a* Ann@x.org\nb ann@x.org\n", each("a", "b")) == "Ann@x.org"
  expect owner("b Ann@x.org\nmatch: a* ann@x.org\n", each("a", "b")) == "Ann@x.org"
}
