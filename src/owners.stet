// Finds who owns a path.
import ./emails { Email }
import ./pattern_rules { PatternRule, PatternRules }
import ./plain_rules { PlainRules, covers, depth_of }
import ./rules { Match, Rule }

pub type Owner = maintainer(Email) | nobody

pub data OwnerList {
  sender: Email,
  unowned_to: Email,  // who gets the report of unowned paths
  plain_rules: PlainRules,
  pattern_rules: PatternRules,
}

// No plain rule that covers the path is longer than this one, and no pattern reaches deeper.
spec fn OwnerList.plain_rule_wins(self, covered: Str, path: Str) -> Bool {
  covers(covered, path)
    and (every other, _ in @plain_rules.by_path {
      not covers(other, path) or other.size <= covered.size
    })
    and every other in @pattern_rules.all {
      if other.pattern.reach(path) is some(depth) { depth <= depth_of(covered) }
    }
}

// It reaches deeper than each plain rule that covers the path, and than each earlier pattern. No
// later pattern reaches deeper.
spec fn OwnerList.pattern_wins(self, entry: PatternRule, path: Str) -> Bool {
  entry.pattern.reach(path) is some(depth)
    and (every other, _ in @plain_rules.by_path {
      not covers(other, path) or depth_of(other) < depth
    })
    and every other in @pattern_rules.all {
      if other.pattern.reach(path) is some(other_depth) {
        other_depth < depth
          or other_depth == depth and entry.rule.line_number <= other.rule.line_number
      }
    }
}

// A path is unowned just if nothing covers it.
spec fn OwnerList.is_winner(self, winner: Rule?, path: Str) -> Bool {
  if winner is some(rule) {
    (any covered, plain in @plain_rules.by_path {
      plain == rule and @plain_rule_wins(covered, path)
    }) or any entry in @pattern_rules.all { entry.rule == rule and @pattern_wins(entry, path) }
  } else {
    (every covered, _ in @plain_rules.by_path { not covers(covered, path) })
      and every entry in @pattern_rules.all { entry.pattern.reach(path) is none }
  }
}

// With no ports and no runs, the owner can only depend on the path and the list.
pub fn OwnerList.owner_of(self, path: Str) -> Owner uses nothing {
  claim match result {
    :maintainer(email) => any rule: Rule { rule.maintainer == email and @is_winner(rule, path) }
    :nobody => @is_winner(none, path)
  }

  if @winner(path) is some(rule) { :maintainer(rule.maintainer) } else { :nobody }
}

pub fn OwnerList.winner(self, path: Str) -> read Rule? {
  claim @is_winner(result, path)

  @winner_among(path, @pattern_rules.covering(path))
}

// `matches` are the patterns that cover the path. The rule that reaches deepest wins. At equal
// depth a plain rule beats a pattern, and an earlier pattern beats a later one.
pub fn OwnerList.winner_among(self, path: Str, take matches: List<Match>) -> read Rule? {
  claim if @pattern_rules.are_covering(matches, path) { @is_winner(result, path) }

  plain = @plain_rules.longest(path)
  best = matches.min_by(found => (-found.depth, found.rule.line_number)) else return plain?.rule
  if plain is some(found) and found.depth >= best.depth { found.rule } else { best.rule }
}

pub fn OwnerList.recipient_for(self, owner: Owner) -> Email {
  match owner {
    :maintainer(email) => email
    :nobody => @unowned_to
  }
}
