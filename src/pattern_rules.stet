// Holds the owner list's patterns, and finds those that cover a path without trying them all.
import ./patterns { Pattern }
import ./rules { Match, Rule }

pub data PatternRule { pattern: Pattern, rule: Rule }

pub type PatternRules {
  pub readonly all: List<PatternRule>,   // in the list's order
  by_prefix: Map<List<u8>, List<Size>>,  // the positions in `all` of the patterns with each prefix
  prefix_sizes: List<Size>,
}
  claim every at, entry in @all {
    @prefix_sizes.has(entry.pattern.prefix.size)
      and @by_prefix.get(entry.pattern.prefix.bytes) is some(positions)
      and positions.has(at)
  }

  claim every prefix, positions in @by_prefix {
    every at in positions { at < @all.size and @all[at].pattern.prefix.bytes == prefix }
  }

pub fn PatternRules.new(take entries: List<PatternRule>) -> PatternRules {
  claim result.all == old entries

  var indexed = PatternRules { all: [], by_prefix: Map(), prefix_sizes: [] }
  for entry in take entries { indexed.add(entry) }

  indexed
}

fn PatternRules.add(edit self, take entry: PatternRule) {
  @by_prefix.get_or_insert(entry.pattern.prefix.bytes, []).push(@all.size)
  @prefix_sizes.push_unique(entry.pattern.prefix.size)
  @all.push(entry)
}

// These are just the patterns that cover the path, each with its depth.
pub spec fn PatternRules.are_covering(self, matches: [Match], path: Str) -> Bool {
  (every found in matches {
    any entry in @all {
      entry.rule == found.rule and entry.pattern.reach(path) == found.depth
    }
  })
    and every entry in @all {
      if entry.pattern.reach(path) is some(depth) {
        any found in matches { found.rule == entry.rule and found.depth == depth }
      }
    }
}

pub fn PatternRules.covering(self, path: Str) -> List<Match> {
  claim @are_covering(result, path)

  candidates = @with_prefix_of(path)
  if candidates.is_empty() { return [] }
  names = patterns.names_in(path)
  candidates.filter_map(at => {
    depth = try @all[at].pattern.depth_in(names)
    Match { rule: @all[at].rule, depth }
  })
}

// Returns the positions of the patterns whose prefix the path starts with.
fn PatternRules.with_prefix_of(self, path: Str) -> List<Size> {
  claim every at in result { at < @all.size }
  claim every at, entry in @all {
    result.has(at) == path.bytes.starts_with(entry.pattern.prefix.bytes)
  }

  var found = List<Size>()
  for done, size in @prefix_sizes {
    invariant every at, entry in @all {
      found.has(at)
        == (path.bytes.starts_with(entry.pattern.prefix.bytes)
          and @prefix_sizes[..done].has(entry.pattern.prefix.size))
    }

    if size <= path.size and @by_prefix.get(path.bytes[..size]) is some(positions) {
      found.extend(positions)
    }
  }

  found
}
