// Holds the owner list's rules for files and folders, and finds those that cover a path.
import ./rules { Match, Rule }

// A path has no final slash.
pub data PlainRules { by_path: Map<Text, Rule> }

// A rule covers the path that it names, and everything below that.
pub spec fn covers(rule: Str, path: Str) -> Bool {
  path.bytes.starts_with(rule.bytes) and (path.size == rule.size or path[rule.size] == '/')
}

pub spec fn depth_of(rule: Str) -> Int { rule.bytes.count(byte => byte == '/') + 1 }

pub fn PlainRules.longest(self, path: Str) -> Match? {
  from self

  // There's none only if no rule covers the path.
  claim (result is none) == every rule, _ in @by_path { not covers(rule, path) }

  // Otherwise it's the longest that does.
  claim every covered, rule in @by_path {
    if covers(covered, path)
        and every other, _ in @by_path { not covers(other, path) or other.size <= covered.size } {
      result is some(found) and found.rule == rule and found.depth == depth_of(covered)
    }
  }

  // No other reaches deeper.
  claim every other, _ in @by_path {
    if covers(other, path) { result is some(found) and depth_of(other) <= found.depth }
  }

  for end in reverse 0..path.size + 1 {
    invariant every rule, _ in @by_path { not covers(rule, path) or rule.size < end }

    if (end == path.size or path[end] == '/') and @by_path.get(path[..end]) is some(rule) {
      return Match { rule, depth: path.bytes[..end].count(byte => byte == '/') + 1 }
    }
  }

  none
}

pub fn PlainRules.remove_covering(edit self, path: Str) {
  claim every rule: Text {
    @by_path.get(rule) == if covers(rule, path) { none } else { (old @by_path).get(rule) }
  }

  if @by_path.is_empty() { return }
  for end in 0..path.size + 1 {
    invariant every rule: Text {
      @by_path.get(rule)
        == if covers(rule, path) and rule.size < end { none } else { (old @by_path).get(rule) }
    }

    if end == path.size or path[end] == '/' { _ = @by_path.swap_remove(path[..end]) }
  }
}
