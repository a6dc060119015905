import ./lines { Line }

// Names that start alike, so that prefixes overlap, and end inside a name or a character.
table Name | text: Str {
  a        | "a"
  ab       | "ab"
  accent   | "é"
  escape   | `\x09`
  question | "a?"
  empty    | ""
  star     | "*"
  a_star   | "a*"
  star_b   | "*b"
  gap      | "**"
}

type Names = List<Name> where 1 <= it.size <= 3

fn joined(names: Names) -> Text { names.map(name => name.text).join("/") }

test "the patterns that are found are those that trying each would find" (
  written: List<Names>,
  names: Names,
) {
  var entries = List<PatternRule>()
  for number, pattern_names in written {
    pattern = patterns.parse(Line { number, bytes: [] }, joined(pattern_names)) catch _ { continue }
    entries.push(PatternRule {
      pattern,
      rule: Rule { line_number: number, maintainer: "ann@x.org" },
    })
  }

  rules = PatternRules(entries)

  // A pattern's own text is a path that it covers.
  for path in [joined(names)] + written.map(joined) {
    expect rules.covering(path).sorted_by(found => found.rule.line_number)
      == rules.all.filter_map(entry => Match {
        rule: entry.rule,
        depth: try entry.pattern.depth_in(patterns.names_in(path)),
      })
  }
}
