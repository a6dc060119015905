// Reads the owner list.
import ./emails { Email }
import ./lines { Line, Mistake }
import ./owners { OwnerList, RuleLine }
import ./pattern_rules { PatternRules }
import ./patterns
import ./rules { Rule }
import ./spelling

spec fn has_maintainer(list: OwnerList, email: Email) -> Bool {
  (any _, rule in list.rules { rule.maintainer == email })
    or any entry in list.pattern_rules.all { entry.rule.maintainer == email }
}

pub fn parse(file: [u8]) -> OwnerList {
  // No maintainer has two spellings, which would get them two reports.
  claim if succeeds {
    every one: Email {
      every other: Email {
        if has_maintainer(result, one) and has_maintainer(result, other) {
          one == other or one.lower_ascii() != other.lower_ascii()
        }
      }
    }
  }

  // Each rule is spelled as an output's path is. Any other spelling could never match one.
  claim if succeeds {
    every path, _ in result.rules { spelling.is_usual_spelling(path) }
  }

  var sender: Email? = none, unowned_to: Email? = none, rules = Map<Text, Rule>()
  var rule_lines = List<RuleLine>()
  var with_patterns = PatternRules.new(), seen_patterns = Map<Text, Rule>()

  // A maintainer whose address is written in different cases still gets just one mail.
  var first_spellings = Map<Text, Email>()
  for line in lines.split(file) {
    invariant every lowercase, first in first_spellings { lowercase == first.lower_ascii() }
    invariant every _, known in rules {
      first_spellings.get(known.maintainer.lower_ascii()) == known.maintainer
    }

    invariant every known in with_patterns.all {
      first_spellings.get(known.rule.maintainer.lower_ascii()) == known.rule.maintainer
    }

    if line.is_comment() { continue }
    (label, email) = parse_line(line)
    if label == "from:" {
      if sender is not none { fail line.mistake("from: is given twice") }
      sender = email
    } else if label == "unowned:" {
      if unowned_to is not none { fail line.mistake("unowned: is given twice") }
      unowned_to = email
    } else {
      maintainer = first_spellings.get_or_insert(email.lower_ascii(), email)
      rule = Rule { line_number: line.number, maintainer }
      if after_match(label) is some(written) {
        text = parse_pattern_text(line, written)
        with_patterns.add(patterns.parse(line, text), rule)
        assign(edit seen_patterns, line, text, rule)
      } else {
        path = parse_plain_path(line, label)
        assign(edit rules, line, path, rule)
        rule_lines.push(RuleLine { number: line.number, path })
      }
    }
  }

  OwnerList {
    sender: sender else fail missing("the sender", "from: nightly@example.org"),
    unowned_to: unowned_to
      else fail missing("the address for unowned paths", "unowned: release@example.org"),
    rules,
    rule_lines,
    pattern_rules: with_patterns,
  }
}

// A path or a pattern may be repeated for the same maintainer, and then keeps its first line.
fn assign(edit rules: Map<Text, Rule>, line: Line, text: Str, rule: Rule) {
  first = rules.get_or_insert(text, rule)
  if first.maintainer != rule.maintainer {
    fail line.mistake("{text} already belongs to {first.maintainer}")
  }
}

fn missing(what: Str, example: Str) -> Mistake {
  Mistake { reason: "{what} is missing: add a line such as {example}" }
}

const spaces = ascii_set(" \t")

// Splits a line into its last word, which is an address, and what comes before that.
fn parse_line(line: Line) -> (Text, Email) {
  text = line.bytes.trim().utf8() else fail line.mistake("the line isn't UTF-8")
  gap = text.bytes.find_last_where(byte => spaces.has(byte))
    else fail line.mistake("expected a path and then an address")
  word = text[gap + 1..]
  email = Email.of(word) else fail line.mistake("{word} isn't a mail address")
  (text[..gap].trim(), email)
}

// Returns what follows `match:` and its spaces, or none for a plain rule, such as `match:x`.
fn after_match(label: Str) -> Str? {
  rest = try label.strip_prefix("match:")
  if rest.is_empty() or spaces.has(rest[0]) { rest.trim_start_chars(spaces) } else { none }
}

fn parse_pattern_text(line: Line, written: Str) -> Text {
  if written.is_empty() {
    fail line.mistake("expected a pattern and an address after match:")
  }

  parse_path(line, unquote(line, written))
}

// Without quotes, a star is more likely meant as a wildcard, and the rule would match nothing.
fn parse_plain_path(line: Line, label: Str) -> Text {
  written = unquote(line, label)
  if label.has('*') and not label.starts_with(`"`) {
    fail line.mistake("a star is only a wildcard in a pattern: put match: and a space before it")
  }

  parse_path(line, written)
}

// Without quotes, a space is more likely to come before a second maintainer, and such a rule would
// quietly match nothing. So would one with a stray quote.
fn unquote(line: Line, label: Str) -> Text {
  if label.strip_prefix(`"`)?.strip_suffix(`"`) is some(quoted)
      and not quoted.replace(`""`, "").has('"') {
    return quoted.replace(`""`, `"`)
  }

  if label.has('"') {
    fail line.mistake("quotes go around one whole path (write a quote in its name twice)")
  }

  if label.bytes.find_in(spaces) is not none {
    fail line.mistake("expected one path and one address (put a path with spaces in quotes)")
  }

  label
}

fn parse_path(line: Line, written: Str) -> Text {
  claim if succeeds { spelling.is_usual_spelling(result) }

  path = written[spelling.leading_dot_size(written)..].trim_suffix("/")
  if path == "" or path == "." {
    fail line.mistake("name a file or a folder (unowned: gets whatever no rule covers)")
  }

  if not spelling.could_be_path(path) {
    fail line.mistake(
      `spell the path as a report does, such as \\ for a backslash and \x09 for a tab`
    )
  }

  path
}
