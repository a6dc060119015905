// Reads the owner list, and finds who owns a path.
import smtp
import ./digests { Run }
import ./lines { Line, Mistake }

pub type Email = Text where smtp.Address.parse(it) is not none

pub fn address(email: Email) -> smtp.Address {
  claim result.as_str() == email

  smtp.Address.parse(email) else panic("an Email is a valid address")
}

pub type Owner = maintainer(Email) | nobody

pub data OwnerList {
  sender: Email,
  unowned_to: Email,           // who gets the report of unowned paths
  rules: Map<Text, Email>,     // each file or folder, without a final slash, and its maintainer
  rule_lines: List<RuleLine>,  // in the list's order, and with any repeats
}

pub data RuleLine { number: Int, path: Text }

// A rule covers the path that it names, and everything below that.
spec fn covers(rule: Str, path: Str) -> Bool {
  path.bytes.starts_with(rule.bytes) and (path.size == rule.size or path[rule.size] == '/')
}

pub fn OwnerList.owner_of(self, path: Str) -> Owner {
  // A path is unowned only if no rule covers it.
  claim (result is :nobody) == every rule, _ in @rules { not covers(rule, path) }

  // Otherwise the longest rule that covers it decides.
  claim every rule, email in @rules {
    if covers(rule, path)
        and every other, _ in @rules { not covers(other, path) or other.size <= rule.size } {
      result == :maintainer(email)
    }
  }

  for end in reverse 0..path.size + 1 {
    invariant every rule, _ in @rules { not covers(rule, path) or rule.size < end }

    if (end == path.size or path[end] == '/') and @rules.get(path[..end]) is some(email) {
      return :maintainer(email)
    }
  }

  :nobody
}

spec fn covers_an_output(rule: Str, run: Run) -> Bool {
  any path, _ in run.digests { covers(rule, path) }
}

// Returns the rules that cover no output in either run, whether it drifted or not. One that loses
// all of its outputs to longer rules still covers them.
pub fn OwnerList.unused_rules(self, previous: Run, current: Run) -> List<RuleLine> {
  claim result == @rule_lines.filter(
    rule => not covers_an_output(rule.path, previous) and not covers_an_output(rule.path, current)
  )

  var unused = Set.of(@rule_lines.map(rule => rule.path))
  remove_used(edit unused, previous)
  remove_used(edit unused, current)
  prove every rule in @rule_lines {
    unused.has(rule.path)
      == (not covers_an_output(rule.path, previous) and not covers_an_output(rule.path, current))
  }

  @rule_lines.filter(rule => unused.has(rule.path))
}

fn remove_used(edit rules: Set<Text>, run: Run) {
  claim every rule: Text {
    rules.has(rule) == ((old rules).has(rule) and not covers_an_output(rule, run))
  }

  for path, _ in run.digests { remove_covering(edit rules, path) }
}

fn remove_covering(edit rules: Set<Text>, path: Str) {
  claim every rule: Text {
    rules.has(rule) == ((old rules).has(rule) and not covers(rule, path))
  }

  for end in 0..path.size + 1 {
    invariant every rule: Text {
      rules.has(rule) == ((old rules).has(rule) and not (covers(rule, path) and rule.size < end))
    }

    if end == path.size or path[end] == '/' { _ = rules.swap_remove(path[..end]) }
  }
}

pub fn OwnerList.recipient_for(self, owner: Owner) -> Email {
  match owner {
    :maintainer(email) => email
    :nobody => @unowned_to
  }
}

pub fn parse(file: [u8]) -> OwnerList {
  // No maintainer has two spellings, which would get them two reports.
  claim if succeeds {
    every _, one in result.rules {
      every _, other in result.rules { one == other or one.lower_ascii() != other.lower_ascii() }
    }
  }

  // Each rule is spelled as an output's path is. Any other spelling could never match one.
  claim if succeeds {
    every path, _ in result.rules { digests.is_usual_spelling(path) }
  }

  var sender: Email? = none, unowned_to: Email? = none, rules = Map<Text, Email>()
  var rule_lines = List<RuleLine>()

  // A maintainer whose address is written in different cases still gets just one mail.
  var first_spellings = Map<Text, Email>()
  for line in lines.split(file) {
    invariant every lowercase, first in first_spellings { lowercase == first.lower_ascii() }
    invariant every _, known in rules { first_spellings.get(known.lower_ascii()) == known }

    if line.is_comment() { continue }
    (label, email) = parse_line(line)
    if label == "from:" {
      if sender is not none { fail line.mistake("from: is given twice") }
      sender = email
    } else if label == "unowned:" {
      if unowned_to is not none { fail line.mistake("unowned: is given twice") }
      unowned_to = email
    } else {
      path = parse_path(line, label)
      maintainer = first_spellings.get_or_insert(email.lower_ascii(), email)
      if rules.get(path) is some(earlier) and earlier != maintainer {
        fail line.mistake("{path} already belongs to {earlier}")
      }

      rules[path] = maintainer
      rule_lines.push(RuleLine { number: line.number, path })
    }
  }

  OwnerList {
    sender: sender else fail missing("the sender", "from: nightly@example.org"),
    unowned_to: unowned_to
      else fail missing("the address for unowned paths", "unowned: release@example.org"),
    rules,
    rule_lines,
  }
}

fn missing(what: Str, example: Str) -> Mistake {
  Mistake { reason: "{what} is missing: add a line such as {example}" }
}

const spaces = ascii_set(" \t")

// Splits a line into its last word, which is an address, and what comes before that.
fn parse_line(line: Line) -> (Text, Email) {
  text = line.bytes.trim().utf8() else fail line.mistake("the line isn't UTF-8")
  gap = text.bytes.find_last_where(byte => spaces.has(byte))
    else fail line.mistake("expected a path and then an address")
  word = text[gap + 1..]
  email = Email.of(word) else fail line.mistake("{word} isn't a mail address")
  (text[..gap].trim(), email)
}

// Without quotes, a space or a star is more likely a second maintainer or a wildcard, and such a
// rule would quietly match nothing. So would one with a stray quote.
fn unquote(line: Line, label: Str) -> Text {
  if label.strip_prefix(`"`)?.strip_suffix(`"`) is some(quoted)
      and not quoted.replace(`""`, "").has('"') {
    return quoted.replace(`""`, `"`)
  }

  if label.has('"') {
    fail line.mistake("quotes go around one whole path (write a quote in its name twice)")
  }

  if label.bytes.find_in(spaces) is not none {
    fail line.mistake("expected one path and one address (put a path with spaces in quotes)")
  }

  if label.has('*') {
    fail line.mistake("there are no wildcards: name a file or a folder")
  }

  label
}

fn parse_path(line: Line, label: Str) -> Text {
  claim if succeeds { digests.is_usual_spelling(result) }

  written = unquote(line, label)
  path = written[lines.leading_dot_size(written)..].trim_suffix("/")
  if path == "" or path == "." {
    fail line.mistake("name a file or a folder (unowned: gets whatever no rule covers)")
  }

  if not digests.could_be_path(path) {
    fail line.mistake(
      `spell the path as a report does, such as \\ for a backslash and \x09 for a tab`
    )
  }

  path
}
