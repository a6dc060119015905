// Reads a pattern of the owner list, and finds how deep it reaches into a path.
part proofs/patterns

import glob
import ./lines { Line }
import ./spelling

// The names of a pattern that have no ** between them.
type Stretch = List<Text>

pub type Pattern {
  pub readonly prefix: Text,  // the text before the first star, which starts every path it covers
  head: Stretch,              // what comes before the first **, which may be nothing
  tails: List<Stretch>,       // what follows each **
}

// `written` has to be spelled as a report spells a path.
pub fn parse(line: Line, written: Str) -> Pattern {
  if not written.has('*') {
    fail line.mistake("the pattern has no star: leave out match: to name a file or a folder")
  }

  if written.bytes.all(byte => byte is '*' | '/') {
    fail line.mistake(
      "a pattern needs more than stars and slashes (unowned: gets whatever no rule covers)"
    )
  }

  names = names_in(written)
  if names.any(name => name != "**" and name.contains("**")) {
    fail line.mistake("** has to be a whole name, as in docs/**/*.pdf")
  }

  if names.last() == "**" {
    fail line.mistake("** can't be the last name: a folder covers everything below it already")
  }

  // A row of ** means the same as one. Dropping the others keeps them from costing time.
  stretches = names.split_where(name => name == "**").map(stretch => copy stretch)
  Pattern {
    prefix: written.cut('*').0,
    head: stretches[0],
    tails: stretches[1..].filter(stretch => not stretch.is_empty()),
  }
}

// Splits a path or a pattern into its names, in the form that they're matched in.
pub fn names_in(path: Str) -> List<Text> { path.split('/').map(name => for_glob(name)) }

const special_to_glob = ascii_set(`\?`)

// To glob, `?` and `\` are special, and an escape is several characters. So each of those becomes
// two control characters, which no path has. The first is always 16 or more and the second is less,
// so a match can't start or end between them.
fn for_glob(name: Str) -> Text {
  var recoded = "", rest = name
  while rest.bytes.find_in(special_to_glob) is some(at) {
    (byte, size) = if rest[at] == '?' {
      (rest[at], 1)
    } else {
      spelling.leading_escape(rest[at..]) else panic("a path is spelled as a report spells it")
    }

    recoded.add(rest[..at])
    recoded.push(16 + byte / 16)
    recoded.push(byte % 16)
    rest = rest[at + size..]
  }

  recoded + rest
}

spec fn is_at(stretch: [Text], names: [Text], start: Int) -> Bool {
  0 <= start <= names.size - stretch.size
    and every at, wanted in stretch { matches_name(wanted, names[start + at]) }
}

// The first `end` names are the head, and then each of the tails, with any names before each.
spec fn ends_at(head: [Text], tails: [Stretch], names: [Text], end: Int) -> Bool {
  decreases tails.size
  claim if result { is_at(head, names, 0) }

  last = tails.last() else return end == head.size and is_at(head, names, 0)
  is_at(last, names, end - last.size) and any before in 0..end - last.size + 1 {
    ends_at(head, tails[..tails.size - 1], names, before)
  }
}

// What `depth_in` says of a path that has the pattern's prefix. It's only tested that it would be
// none for any other.
pub spec fn Pattern.reach(self, path: Str) -> Size? {
  if path.bytes.starts_with(@prefix.bytes) { @depth_in(names_in(path)) } else { none }
}

// Returns the most names that the pattern matches from the start of a path, or none if it doesn't
// cover the path. Nothing is tried twice, so more stars can't make it hang.
pub fn Pattern.depth_in(self, names: [Text]) -> Size? {
  claim if result is some(depth) { ends_at(@head, @tails, names, depth) }
  claim every end: Int {
    if ends_at(@head, @tails, names, end) { result is some(depth) and end <= depth }
  }

  claim terminates

  if not fits(@head, names, 0) { return none }
  last = @tails.last() else return @head.size

  // Taking the first place for each stretch leaves the most room for the last.
  var used = @head.size
  for at, stretch in @tails[..@tails.size - 1] {
    invariant ends_at(@head, @tails[..at], names, used)
    invariant every end: Int {
      if ends_at(@head, @tails[..at], names, end) { used <= end }
    }

    prove every end: Int {
      if ends_at(@head, @tails, names, end) {
        any before in 0..names.size + 1 { ends_at(@head, @tails[..at + 1], names, before) }
      }
    } by {
      earlier_tails_end_too(@head, @tails, names, end, at + 1)
    }

    used = try earliest_end(stretch, names, used)
  }

  latest_end(last, names, used)
}

fn earliest_end(stretch: [Text], names: [Text], from: Size) -> Size? {
  for start in from..names.size + 1 {
    if fits(stretch, names, start) { return start + stretch.size }
  }

  none
}

fn latest_end(stretch: [Text], names: [Text], from: Size) -> Size? {
  for start in reverse from..names.size + 1 {
    if fits(stretch, names, start) { return start + stretch.size }
  }

  none
}

fn fits(stretch: [Text], names: [Text], start: Size) -> Bool {
  claim result == is_at(stretch, names, start)

  if stretch.size > names.size - start { return false }
  for at, wanted in stretch {
    if not matches_name(wanted, names[start + at]) { return false }
  }

  true
}

// glob reads all of its pattern, which could be huge. But stars aren't side by side, so one that's
// more than about twice as long as the name has too many other characters to match.
fn matches_name(wanted: Str, name: Str) -> Bool {
  wanted.size / 2 <= name.size and glob.matches_wildcard(wanted, name)
}
