// Holds the owner list's patterns, and finds those that cover a path without trying them all.
import ./owners { Rule }
import ./patterns { Pattern }

pub data PatternRule { pattern: Pattern, rule: Rule }

pub type PatternRules {
  pub readonly all: List<PatternRule>,   // in the list's order
  by_prefix: Map<List<u8>, List<Size>>,  // the positions in `all` of the patterns with each prefix
  prefix_sizes: List<Size>,
}

// A rule that covers a path, and how many names deep it reaches into that path.
pub data Match { rule: Rule, depth: Size }

pub fn PatternRules.new() -> PatternRules {
  PatternRules { all: [], by_prefix: Map(), prefix_sizes: [] }
}

pub fn PatternRules.add(edit self, take pattern: Pattern, take rule: Rule) {
  @by_prefix.get_or_insert(pattern.prefix.bytes, []).push(@all.size)
  @prefix_sizes.push_unique(pattern.prefix.size)
  @all.push(PatternRule { pattern, rule })
}

pub fn PatternRules.covering(self, path: Str) -> List<Match> {
  candidates = @with_prefix_of(path)
  if candidates.is_empty() { return [] }
  names = patterns.names_in(path)
  candidates.filter_map(at => {
    depth = try @all[at].pattern.depth_in(names)
    Match { rule: @all[at].rule, depth }
  })
}

// Returns the positions of the patterns whose prefix the path starts with.
fn PatternRules.with_prefix_of(self, path: Str) -> List<Size> {
  var found = List<Size>()
  for size in @prefix_sizes {
    if size <= path.size and @by_prefix.get(path.bytes[..size]) is some(positions) {
      found.extend(positions)
    }
  }

  found
}
