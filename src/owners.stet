// Reads the owner list, and finds who owns a path.
import smtp
import ./digests { Run }
import ./lines { Line, Mistake }
import ./pattern_rules { Match, PatternRule, PatternRules }
import ./patterns
import ./spelling

pub type Email = Text where smtp.Address.parse(it) is not none

pub fn address(email: Email) -> smtp.Address {
  claim result.as_str() == email

  smtp.Address.parse(email) else panic("an Email is a valid address")
}

pub type Owner = maintainer(Email) | nobody

pub data OwnerList {
  sender: Email,
  unowned_to: Email,           // who gets the report of unowned paths
  rules: Map<Text, Rule>,      // each file or folder, without a final slash, and its first line
  rule_lines: List<RuleLine>,  // the same in the list's order, and with any repeats
  pattern_rules: PatternRules,
}

// A line that gives a path or a pattern to a maintainer.
pub data Rule { line_number: Int, maintainer: Email }

pub data RuleLine { number: Int, path: Text }

// A rule covers the path that it names, and everything below that.
spec fn covers(rule: Str, path: Str) -> Bool {
  path.bytes.starts_with(rule.bytes) and (path.size == rule.size or path[rule.size] == '/')
}

spec fn depth_of(rule: Str) -> Int { rule.bytes.count(byte => byte == '/') + 1 }

// No plain rule that covers the path is longer than this one, and no pattern reaches deeper.
spec fn OwnerList.plain_rule_wins(self, covered: Str, path: Str) -> Bool {
  covers(covered, path)
    and (every other, _ in @rules { not covers(other, path) or other.size <= covered.size })
    and every other in @pattern_rules.all {
      if other.pattern.reach(path) is some(depth) { depth <= depth_of(covered) }
    }
}

// It reaches deeper than each plain rule that covers the path, and than each earlier pattern. No
// later pattern reaches deeper.
spec fn OwnerList.pattern_wins(self, entry: PatternRule, path: Str) -> Bool {
  entry.pattern.reach(path) is some(depth)
    and (every other, _ in @rules { not covers(other, path) or depth_of(other) < depth })
    and every other in @pattern_rules.all {
      if other.pattern.reach(path) is some(other_depth) {
        other_depth < depth
          or other_depth == depth and entry.rule.line_number <= other.rule.line_number
      }
    }
}

// A path is unowned just if nothing covers it.
spec fn OwnerList.is_winner(self, winner: Rule?, path: Str) -> Bool {
  if winner is some(rule) {
    (any covered, plain in @rules { plain == rule and @plain_rule_wins(covered, path) })
      or any entry in @pattern_rules.all { entry.rule == rule and @pattern_wins(entry, path) }
  } else {
    (every covered, _ in @rules { not covers(covered, path) })
      and every entry in @pattern_rules.all { entry.pattern.reach(path) is none }
  }
}

// With no ports and no runs, the owner can only depend on the path and the list.
pub fn OwnerList.owner_of(self, path: Str) -> Owner uses nothing {
  claim match result {
    :maintainer(email) => any rule: Rule { rule.maintainer == email and @is_winner(rule, path) }
    :nobody => @is_winner(none, path)
  }

  // Where no pattern covers the path, the longest rule that covers it decides.
  claim if every entry in @pattern_rules.all { entry.pattern.reach(path) is none } {
    every covered, rule in @rules {
      if @plain_rule_wins(covered, path) { result == :maintainer(rule.maintainer) }
    }
  }

  if @winner(path) is some(rule) { :maintainer(rule.maintainer) } else { :nobody }
}

pub fn OwnerList.winner(self, path: Str) -> Rule? {
  claim @is_winner(result, path)

  @winner_among(path, @pattern_rules.covering(path))
}

// `matches` are the patterns that cover the path. The rule that reaches deepest wins. At equal
// depth a plain rule beats a pattern, and an earlier pattern beats a later one.
pub fn OwnerList.winner_among(self, path: Str, matches: [Match]) -> Rule? {
  claim if @pattern_rules.are_covering(matches, path) { @is_winner(result, path) }

  plain = @longest_rule(path)
  best = matches.min_by(found => (-found.depth, found.rule.line_number)) else return plain?.rule
  if plain is some(found) and found.depth >= best.depth { found.rule } else { best.rule }
}

fn OwnerList.longest_rule(self, path: Str) -> Match? {
  // There's none only if no plain rule covers the path.
  claim (result is none) == every rule, _ in @rules { not covers(rule, path) }

  // Otherwise it's the longest that does.
  claim every covered, rule in @rules {
    if covers(covered, path)
        and every other, _ in @rules { not covers(other, path) or other.size <= covered.size } {
      result is some(found) and found.rule == rule and found.depth == depth_of(covered)
    }
  }

  // No other reaches deeper.
  claim every other, _ in @rules {
    if covers(other, path) { result is some(found) and depth_of(other) <= found.depth }
  }

  for end in reverse 0..path.size + 1 {
    invariant every rule, _ in @rules { not covers(rule, path) or rule.size < end }

    if (end == path.size or path[end] == '/') and @rules.get(path[..end]) is some(rule) {
      return Match { rule, depth: path.bytes[..end].count(byte => byte == '/') + 1 }
    }
  }

  none
}

spec fn covers_an_output(rule: Str, run: Run) -> Bool {
  any path, _ in run.digests { covers(rule, path) }
}

// Returns the rules that cover no output in either run, whether it drifted or not. One that loses
// all of its outputs to longer rules still covers them.
pub fn OwnerList.unused_rules(self, previous: Run, current: Run) -> List<RuleLine> {
  claim result == @rule_lines.filter(
    rule => not covers_an_output(rule.path, previous) and not covers_an_output(rule.path, current)
  )

  var unused = Set.of(@rule_lines.map(rule => rule.path))
  remove_used(edit unused, previous)
  remove_used(edit unused, current)
  prove every rule in @rule_lines {
    unused.has(rule.path)
      == (not covers_an_output(rule.path, previous) and not covers_an_output(rule.path, current))
  }

  @rule_lines.filter(rule => unused.has(rule.path))
}

fn remove_used(edit rules: Set<Text>, run: Run) {
  claim every rule: Text {
    rules.has(rule) == ((old rules).has(rule) and not covers_an_output(rule, run))
  }

  for path, _ in run.digests { remove_covering(edit rules, path) }
}

fn remove_covering(edit rules: Set<Text>, path: Str) {
  claim every rule: Text {
    rules.has(rule) == ((old rules).has(rule) and not covers(rule, path))
  }

  for end in 0..path.size + 1 {
    invariant every rule: Text {
      rules.has(rule) == ((old rules).has(rule) and not (covers(rule, path) and rule.size < end))
    }

    if end == path.size or path[end] == '/' { _ = rules.swap_remove(path[..end]) }
  }
}

pub fn OwnerList.recipient_for(self, owner: Owner) -> Email {
  match owner {
    :maintainer(email) => email
    :nobody => @unowned_to
  }
}

spec fn OwnerList.has_maintainer(self, email: Email) -> Bool {
  (any _, rule in @rules { rule.maintainer == email })
    or any entry in @pattern_rules.all { entry.rule.maintainer == email }
}

pub fn parse(file: [u8]) -> OwnerList {
  // No maintainer has two spellings, which would get them two reports.
  claim if succeeds {
    every one: Email {
      every other: Email {
        if result.has_maintainer(one) and result.has_maintainer(other) {
          one == other or one.lower_ascii() != other.lower_ascii()
        }
      }
    }
  }

  // Each rule is spelled as an output's path is. Any other spelling could never match one.
  claim if succeeds {
    every path, _ in result.rules { spelling.is_usual_spelling(path) }
  }

  var sender: Email? = none, unowned_to: Email? = none, rules = Map<Text, Rule>()
  var rule_lines = List<RuleLine>()
  var with_patterns = PatternRules.new(), seen_patterns = Map<Text, Rule>()

  // A maintainer whose address is written in different cases still gets just one mail.
  var first_spellings = Map<Text, Email>()
  for line in lines.split(file) {
    invariant every lowercase, first in first_spellings { lowercase == first.lower_ascii() }
    invariant every _, known in rules {
      first_spellings.get(known.maintainer.lower_ascii()) == known.maintainer
    }

    invariant every known in with_patterns.all {
      first_spellings.get(known.rule.maintainer.lower_ascii()) == known.rule.maintainer
    }

    if line.is_comment() { continue }
    (label, email) = parse_line(line)
    if label == "from:" {
      if sender is not none { fail line.mistake("from: is given twice") }
      sender = email
    } else if label == "unowned:" {
      if unowned_to is not none { fail line.mistake("unowned: is given twice") }
      unowned_to = email
    } else {
      maintainer = first_spellings.get_or_insert(email.lower_ascii(), email)
      rule = Rule { line_number: line.number, maintainer }
      if after_match(label) is some(written) {
        text = parse_pattern_text(line, written)
        with_patterns.add(patterns.parse(line, text), rule)
        assign(edit seen_patterns, line, text, rule)
      } else {
        path = parse_plain_path(line, label)
        assign(edit rules, line, path, rule)
        rule_lines.push(RuleLine { number: line.number, path })
      }
    }
  }

  OwnerList {
    sender: sender else fail missing("the sender", "from: nightly@example.org"),
    unowned_to: unowned_to
      else fail missing("the address for unowned paths", "unowned: release@example.org"),
    rules,
    rule_lines,
    pattern_rules: with_patterns,
  }
}

// A path or a pattern may be repeated for the same maintainer, and then keeps its first line.
fn assign(edit rules: Map<Text, Rule>, line: Line, text: Str, rule: Rule) {
  first = rules.get_or_insert(text, rule)
  if first.maintainer != rule.maintainer {
    fail line.mistake("{text} already belongs to {first.maintainer}")
  }
}

fn missing(what: Str, example: Str) -> Mistake {
  Mistake { reason: "{what} is missing: add a line such as {example}" }
}

const spaces = ascii_set(" \t")

// Splits a line into its last word, which is an address, and what comes before that.
fn parse_line(line: Line) -> (Text, Email) {
  text = line.bytes.trim().utf8() else fail line.mistake("the line isn't UTF-8")
  gap = text.bytes.find_last_where(byte => spaces.has(byte))
    else fail line.mistake("expected a path and then an address")
  word = text[gap + 1..]
  email = Email.of(word) else fail line.mistake("{word} isn't a mail address")
  (text[..gap].trim(), email)
}

// Returns what follows `match:` and its spaces, or none for a plain rule, such as `match:x`.
fn after_match(label: Str) -> Str? {
  rest = try label.strip_prefix("match:")
  if rest.is_empty() or spaces.has(rest[0]) { rest.trim_start_chars(spaces) } else { none }
}

fn parse_pattern_text(line: Line, written: Str) -> Text {
  if written.is_empty() {
    fail line.mistake("expected a pattern and an address after match:")
  }

  parse_path(line, unquote(line, written))
}

// Without quotes, a star is more likely meant as a wildcard, and the rule would match nothing.
fn parse_plain_path(line: Line, label: Str) -> Text {
  written = unquote(line, label)
  if label.has('*') and not label.starts_with(`"`) {
    fail line.mistake("a star is only a wildcard in a pattern: put match: and a space before it")
  }

  parse_path(line, written)
}

// Without quotes, a space is more likely to come before a second maintainer, and such a rule would
// quietly match nothing. So would one with a stray quote.
fn unquote(line: Line, label: Str) -> Text {
  if label.strip_prefix(`"`)?.strip_suffix(`"`) is some(quoted)
      and not quoted.replace(`""`, "").has('"') {
    return quoted.replace(`""`, `"`)
  }

  if label.has('"') {
    fail line.mistake("quotes go around one whole path (write a quote in its name twice)")
  }

  if label.bytes.find_in(spaces) is not none {
    fail line.mistake("expected one path and one address (put a path with spaces in quotes)")
  }

  label
}

fn parse_path(line: Line, written: Str) -> Text {
  claim if succeeds { spelling.is_usual_spelling(result) }

  path = written[spelling.leading_dot_size(written)..].trim_suffix("/")
  if path == "" or path == "." {
    fail line.mistake("name a file or a folder (unowned: gets whatever no rule covers)")
  }

  if not spelling.could_be_path(path) {
    fail line.mistake(
      `spell the path as a report does, such as \\ for a backslash and \x09 for a tab`
    )
  }

  path
}
