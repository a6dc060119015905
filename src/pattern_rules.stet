// Holds the owner list's patterns, and finds those that cover a path.
import ./owners { Rule }
import ./patterns { Pattern }

pub data PatternRule { pattern: Pattern, rule: Rule }

pub type PatternRules { pub readonly all: List<PatternRule> }

// A rule that covers a path, and how many names deep it reaches into that path.
pub data Match { rule: Rule, depth: Size }

pub fn PatternRules.new() -> PatternRules { PatternRules { all: [] } }

pub fn PatternRules.add(edit self, take pattern: Pattern, take rule: Rule) {
  @all.push(PatternRule { pattern, rule })
}

pub fn PatternRules.covering(self, path: Str) -> List<Match> {
  if @all.is_empty() { return [] }
  names = patterns.names_in(path)
  @all.filter_map(entry => Match { rule: entry.rule, depth: try entry.pattern.depth_in(names) })
}
