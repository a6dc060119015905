// Finds the lines of the owner list that do nothing for the outputs of two runs.
import ./digests { Run }
import ./owners { OwnerList }
import ./plain_rules { PlainRules, covers }
import ./rules { Rule }

pub table Problem | message: Str {
  covers_nothing  | "the rule covers no output"
  wins_nothing    | "the pattern wins no output"
}

pub data Warning { line_number: Int, problem: Problem }

spec fn covers_an_output(rule: Str, run: Run) -> Bool {
  any path, _ in run.digests { covers(rule, path) }
}

spec fn is_used(rule: Str, previous: Run, current: Run) -> Bool {
  covers_an_output(rule, previous) or covers_an_output(rule, current)
}

// The result is in the list's order.
pub fn find(previous: Run, current: Run, owner_list: OwnerList) -> List<Warning> {
  usage = usage_in(previous, current, owner_list)
  var found =
    usage.unused_lines().map(line_number => Warning { line_number, problem: :covers_nothing })
  found.append(usage.losing_lines(owner_list)
    .map(line_number => Warning { line_number, problem: :wins_nothing }))
  found.sort_by_int(warning => warning.line_number)
  found
}

// Every rule and pattern starts as unused, and each output crosses off those that cover it, whether
// it drifted or not, and whichever of them wins it.
type Usage {
  unused_rules: PlainRules,
  unused_patterns: Map<Int, Rule>,  // by first line
  winning_lines: Set<Int> = Set(),  // of the outputs that a pattern covers
}

// The plain rule for this path is still there, just as it is in the list, unless it's crossed off.
spec fn Usage.agrees(self, owner_list: OwnerList, rule: Text, is_crossed_off: Bool) -> Bool {
  @unused_rules.by_path.get(rule)
    == if is_crossed_off { none } else { owner_list.plain_rules.by_path.get(rule) }
}

fn usage_in(previous: Run, current: Run, owner_list: OwnerList) -> Usage {
  // The plain rules that are left are just those that cover no output in either run.
  claim every rule: Text {
    result.agrees(owner_list, rule, is_used(rule, previous, current))
  }

  patterns = owner_list.pattern_rules.all
  var usage = Usage {
    unused_rules: owner_list.plain_rules,
    unused_patterns: Map.of(patterns, entry => (entry.rule.line_number, entry.rule)),
  }

  for path, _ in previous.digests {
    invariant every rule: Text {
      is_covering = any done, _ in previous.digests { not _rest.has(done) and covers(rule, done) }
      usage.agrees(owner_list, rule, is_covering)
    }

    usage.add(owner_list, path)
  }

  for path, _ in current.digests {
    invariant every rule: Text {
      is_covering = any done, _ in current.digests { not _rest.has(done) and covers(rule, done) }
      usage.agrees(owner_list, rule, covers_an_output(rule, previous) or is_covering)
    }

    // Asking whether a path has been seen is only quicker than going over it if there are patterns.
    if patterns.is_empty() or not previous.digests.has(path) { usage.add(owner_list, path) }
  }

  usage
}

fn Usage.add(edit self, owner_list: OwnerList, path: Str) {
  claim every rule: Text {
    @unused_rules.by_path.get(rule)
      == if covers(rule, path) { none } else { (old @unused_rules).by_path.get(rule) }
  }

  @unused_rules.remove_covering(path)
  if owner_list.pattern_rules.all.is_empty() { return }
  matches = owner_list.pattern_rules.covering(path)
  if matches.is_empty() { return }
  for found in matches { _ = @unused_patterns.swap_remove(found.rule.line_number) }
  if owner_list.winner_among(path, matches) is some(rule) { @winning_lines.add(rule.line_number) }
}

fn Usage.unused_lines(self) -> List<Int> {
  // These are just the lines of what's left, with the lines that repeat it.
  claim every line: Int {
    result.has(line)
      == ((any _, rule in @unused_rules.by_path { rule.is_on(line) })
        or any _, rule in @unused_patterns { rule.is_on(line) })
  }

  (@unused_rules.by_path.values() + @unused_patterns.values()).flat_map(rule => rule.all_lines())
}

// The lines of the patterns that cover some output, but win none. A repeat never wins.
fn Usage.losing_lines(self, owner_list: OwnerList) -> List<Int> {
  owner_list.pattern_rules.all
    .filter(entry => not @unused_patterns.has(entry.rule.line_number))
    .flat_map(entry => entry.rule.all_lines())
    .filter(line => not @winning_lines.has(line))
}
