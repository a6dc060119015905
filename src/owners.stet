// Finds who owns a path.
import ./digests { Run }
import ./emails { Email }
import ./pattern_rules { PatternRule, PatternRules }
import ./rules { Match, Rule }

pub type Owner = maintainer(Email) | nobody

pub data OwnerList {
  sender: Email,
  unowned_to: Email,           // who gets the report of unowned paths
  rules: Map<Text, Rule>,      // each file or folder, without a final slash, and its first line
  rule_lines: List<RuleLine>,  // the same in the list's order, and with any repeats
  pattern_rules: PatternRules,
}

pub data RuleLine { number: Int, path: Text }

// A rule covers the path that it names, and everything below that.
spec fn covers(rule: Str, path: Str) -> Bool {
  path.bytes.starts_with(rule.bytes) and (path.size == rule.size or path[rule.size] == '/')
}

spec fn depth_of(rule: Str) -> Int { rule.bytes.count(byte => byte == '/') + 1 }

// No plain rule that covers the path is longer than this one, and no pattern reaches deeper.
spec fn OwnerList.plain_rule_wins(self, covered: Str, path: Str) -> Bool {
  covers(covered, path)
    and (every other, _ in @rules { not covers(other, path) or other.size <= covered.size })
    and every other in @pattern_rules.all {
      if other.pattern.reach(path) is some(depth) { depth <= depth_of(covered) }
    }
}

// It reaches deeper than each plain rule that covers the path, and than each earlier pattern. No
// later pattern reaches deeper.
spec fn OwnerList.pattern_wins(self, entry: PatternRule, path: Str) -> Bool {
  entry.pattern.reach(path) is some(depth)
    and (every other, _ in @rules { not covers(other, path) or depth_of(other) < depth })
    and every other in @pattern_rules.all {
      if other.pattern.reach(path) is some(other_depth) {
        other_depth < depth
          or other_depth == depth and entry.rule.line_number <= other.rule.line_number
      }
    }
}

// A path is unowned just if nothing covers it.
spec fn OwnerList.is_winner(self, winner: Rule?, path: Str) -> Bool {
  if winner is some(rule) {
    (any covered, plain in @rules { plain == rule and @plain_rule_wins(covered, path) })
      or any entry in @pattern_rules.all { entry.rule == rule and @pattern_wins(entry, path) }
  } else {
    (every covered, _ in @rules { not covers(covered, path) })
      and every entry in @pattern_rules.all { entry.pattern.reach(path) is none }
  }
}

// With no ports and no runs, the owner can only depend on the path and the list.
pub fn OwnerList.owner_of(self, path: Str) -> Owner uses nothing {
  claim match result {
    :maintainer(email) => any rule: Rule { rule.maintainer == email and @is_winner(rule, path) }
    :nobody => @is_winner(none, path)
  }

  // Where no pattern covers the path, the longest rule that covers it decides.
  claim if every entry in @pattern_rules.all { entry.pattern.reach(path) is none } {
    every covered, rule in @rules {
      if @plain_rule_wins(covered, path) { result == :maintainer(rule.maintainer) }
    }
  }

  if @winner(path) is some(rule) { :maintainer(rule.maintainer) } else { :nobody }
}

pub fn OwnerList.winner(self, path: Str) -> Rule? {
  claim @is_winner(result, path)

  @winner_among(path, @pattern_rules.covering(path))
}

// `matches` are the patterns that cover the path. The rule that reaches deepest wins. At equal
// depth a plain rule beats a pattern, and an earlier pattern beats a later one.
pub fn OwnerList.winner_among(self, path: Str, matches: [Match]) -> Rule? {
  claim if @pattern_rules.are_covering(matches, path) { @is_winner(result, path) }

  plain = @longest_rule(path)
  best = matches.min_by(found => (-found.depth, found.rule.line_number)) else return plain?.rule
  if plain is some(found) and found.depth >= best.depth { found.rule } else { best.rule }
}

fn OwnerList.longest_rule(self, path: Str) -> Match? {
  // There's none only if no plain rule covers the path.
  claim (result is none) == every rule, _ in @rules { not covers(rule, path) }

  // Otherwise it's the longest that does.
  claim every covered, rule in @rules {
    if covers(covered, path)
        and every other, _ in @rules { not covers(other, path) or other.size <= covered.size } {
      result is some(found) and found.rule == rule and found.depth == depth_of(covered)
    }
  }

  // No other reaches deeper.
  claim every other, _ in @rules {
    if covers(other, path) { result is some(found) and depth_of(other) <= found.depth }
  }

  for end in reverse 0..path.size + 1 {
    invariant every rule, _ in @rules { not covers(rule, path) or rule.size < end }

    if (end == path.size or path[end] == '/') and @rules.get(path[..end]) is some(rule) {
      return Match { rule, depth: path.bytes[..end].count(byte => byte == '/') + 1 }
    }
  }

  none
}

spec fn covers_an_output(rule: Str, run: Run) -> Bool {
  any path, _ in run.digests { covers(rule, path) }
}

// Returns the rules that cover no output in either run, whether it drifted or not. One that loses
// all of its outputs to longer rules still covers them.
pub fn OwnerList.unused_rules(self, previous: Run, current: Run) -> List<RuleLine> {
  claim result == @rule_lines.filter(
    rule => not covers_an_output(rule.path, previous) and not covers_an_output(rule.path, current)
  )

  var unused = Set.of(@rule_lines.map(rule => rule.path))
  remove_used(edit unused, previous)
  remove_used(edit unused, current)
  prove every rule in @rule_lines {
    unused.has(rule.path)
      == (not covers_an_output(rule.path, previous) and not covers_an_output(rule.path, current))
  }

  @rule_lines.filter(rule => unused.has(rule.path))
}

fn remove_used(edit rules: Set<Text>, run: Run) {
  claim every rule: Text {
    rules.has(rule) == ((old rules).has(rule) and not covers_an_output(rule, run))
  }

  for path, _ in run.digests { remove_covering(edit rules, path) }
}

fn remove_covering(edit rules: Set<Text>, path: Str) {
  claim every rule: Text {
    rules.has(rule) == ((old rules).has(rule) and not covers(rule, path))
  }

  for end in 0..path.size + 1 {
    invariant every rule: Text {
      rules.has(rule) == ((old rules).has(rule) and not (covers(rule, path) and rule.size < end))
    }

    if end == path.size or path[end] == '/' { _ = rules.swap_remove(path[..end]) }
  }
}

pub fn OwnerList.recipient_for(self, owner: Owner) -> Email {
  match owner {
    :maintainer(email) => email
    :nobody => @unowned_to
  }
}
