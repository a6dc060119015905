// Reads the owner list.
import ./emails { Email }
import ./lines { Line, Mistake }
import ./owners { OwnerList }
import ./pattern_rules { PatternRule, PatternRules }
import ./patterns
import ./plain_rules { PlainRules }
import ./rules { Rule }
import ./spelling

spec fn has_maintainer(list: OwnerList, email: Email) -> Bool {
  (any _, rule in list.plain_rules.by_path { rule.maintainer == email })
    or any entry in list.pattern_rules.all { entry.rule.maintainer == email }
}

pub fn parse(file: [u8]) -> OwnerList {
  // No maintainer has two spellings, which would get them two reports.
  claim if succeeds {
    every one: Email {
      every other: Email {
        if has_maintainer(result, one) and has_maintainer(result, other) {
          one == other or one.lower_ascii() != other.lower_ascii()
        }
      }
    }
  }

  // Each rule is spelled as an output's path is. Any other spelling could never match one.
  claim if succeeds {
    every path, _ in result.plain_rules.by_path { spelling.is_usual_spelling(path) }
  }

  var sender: Email? = none, unowned_to: Email? = none
  var by_path = Map<Text, Rule>(), by_pattern = Map<Text, PatternRule>()

  // A maintainer whose address is written in different cases still gets just one mail.
  var first_spellings = Map<Text, Email>()
  for line in lines.split(file) {
    invariant every lowercase, first in first_spellings { lowercase == first.lower_ascii() }
    invariant every _, known in by_path {
      first_spellings.get(known.maintainer.lower_ascii()) == known.maintainer
    }

    invariant every _, known in by_pattern {
      first_spellings.get(known.rule.maintainer.lower_ascii()) == known.rule.maintainer
    }

    if line.is_comment() { continue }
    (label, email) = parse_line(line)
    if label == "from:" {
      if sender is not none { fail line.mistake("from: is given twice") }
      sender = email
    } else if label == "unowned:" {
      if unowned_to is not none { fail line.mistake("unowned: is given twice") }
      unowned_to = email
    } else {
      maintainer = first_spellings.get_or_insert(email.lower_ascii(), email)
      rule = Rule { line_number: line.number, maintainer }
      if after_match(label) is some(written) {
        text = parse_pattern_text(line, written)
        if edit by_pattern.get(text) is some(first) {
          add_repeat(edit first.rule, line, text, maintainer)
        } else {
          by_pattern[text] = PatternRule { pattern: patterns.parse(line, text), rule }
        }
      } else {
        path = parse_plain_path(line, label)
        if edit by_path.get(path) is some(first) {
          add_repeat(edit first, line, path, maintainer)
        } else {
          by_path[path] = rule
        }
      }
    }
  }

  OwnerList {
    sender: sender else fail missing("the sender", "from: nightly@example.org"),
    unowned_to: unowned_to
      else fail missing("the address for unowned paths", "unowned: release@example.org"),
    plain_rules: PlainRules { by_path },
    pattern_rules: PatternRules(by_pattern.values()),
  }
}

// A path or a pattern may be repeated, but only for the same maintainer.
fn add_repeat(edit first: Rule, line: Line, text: Str, maintainer: Email) {
  if first.maintainer != maintainer {
    fail line.mistake("{text} already belongs to {first.maintainer}")
  }

  first.repeated_on.push(line.number)
}

fn missing(what: Str, example: Str) -> Mistake {
  Mistake { reason: "{what} is missing: add a line such as {example}" }
}

const spaces = ascii_set(" \t")

// Splits a line into its last word, which is an address, and what comes before that.
fn parse_line(line: Line) -> (Text, Email) {
  text = line.bytes.trim().utf8() else fail line.mistake("the line isn't UTF-8")
  gap = text.bytes.find_last_where(byte => spaces.has(byte))
    else fail line.mistake("expected a path and then an address")
  word = text[gap + 1..]
  email = Email.of(word) else fail line.mistake("{word} isn't a mail address")
  (text[..gap].trim(), email)
}

// Returns what follows `match:` and its spaces, or none for a plain rule, such as `match:x`.
fn after_match(label: Str) -> Str? {
  rest = try label.strip_prefix("match:")
  if rest.is_empty() or spaces.has(rest[0]) { rest.trim_start_chars(spaces) } else { none }
}

fn parse_pattern_text(line: Line, written: Str) -> Text {
  if written.is_empty() {
    fail line.mistake("expected a pattern and an address after match:")
  }

  parse_path(line, unquote(line, written))
}

// Without quotes, a star is more likely meant as a wildcard, and the rule would match nothing.
fn parse_plain_path(line: Line, label: Str) -> Text {
  written = unquote(line, label)
  if label.has('*') and not label.starts_with(`"`) {
    fail line.mistake("a star is only a wildcard in a pattern: put match: and a space before it")
  }

  parse_path(line, written)
}

// Without quotes, a space is more likely to come before a second maintainer, and such a rule would
// quietly match nothing. So would one with a stray quote.
fn unquote(line: Line, label: Str) -> Text {
  if label.strip_prefix(`"`)?.strip_suffix(`"`) is some(quoted)
      and not quoted.replace(`""`, "").has('"') {
    return quoted.replace(`""`, `"`)
  }

  if label.has('"') {
    fail line.mistake("quotes go around one whole path (write a quote in its name twice)")
  }

  if label.bytes.find_in(spaces) is not none {
    fail line.mistake("expected one path and one address (put a path with spaces in quotes)")
  }

  label
}

fn parse_path(line: Line, written: Str) -> Text {
  claim if succeeds { spelling.is_usual_spelling(result) }

  path = written[spelling.leading_dot_size(written)..].trim_suffix("/")
  if path == "" or path == "." {
    fail line.mistake("name a file or a folder (unowned: gets whatever no rule covers)")
  }

  if not spelling.could_be_path(path) {
    fail line.mistake(
      `spell the path as a report does, such as \\ for a backslash and \x09 for a tab`
    )
  }

  path
}
