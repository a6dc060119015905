// Finds the lines of the owner list that do nothing for the outputs of two runs.
import ./digests { Run }
import ./owners { OwnerList }
import ./plain_rules { PlainRules, covers }
import ./rules { Rule }

pub table Problem | message: Str {
  covers_nothing  | "the rule covers no output"
  wins_nothing    | "the pattern wins no output"
}

pub data Warning { line_number: Int, problem: Problem }

// The result is in the list's order.
pub fn find(previous: Run, current: Run, owner_list: OwnerList) -> List<Warning> {
  usage = usage_in(previous, current, owner_list)
  var found = List<Warning>()
  for rule in usage.unused_rules.by_path.values() + usage.unused_patterns.values() {
    for line_number in rule.all_lines() {
      found.push(Warning { line_number, problem: :covers_nothing })
    }
  }

  for entry in owner_list.pattern_rules.all {
    if usage.unused_patterns.has(entry.rule.line_number) { continue }
    for line_number in entry.rule.all_lines() {
      if not usage.winning_lines.has(line_number) {
        found.push(Warning { line_number, problem: :wins_nothing })
      }
    }
  }

  found.sort_by_int(warning => warning.line_number)
  found
}

// Every rule and pattern starts as unused, and each output crosses off those that cover it, whether
// it drifted or not, and whichever of them wins it.
type Usage {
  unused_rules: PlainRules,
  unused_patterns: Map<Int, Rule>,  // by first line
  winning_lines: Set<Int> = Set(),  // of the outputs that a pattern covers
}

spec fn covers_an_output(rule: Str, run: Run) -> Bool {
  any path, _ in run.digests { covers(rule, path) }
}

fn usage_in(previous: Run, current: Run, owner_list: OwnerList) -> Usage {
  // The plain rules that are left are just those that cover no output in either run.
  claim every rule: Text {
    result.unused_rules.by_path.get(rule)
      == if covers_an_output(rule, previous) or covers_an_output(rule, current) {
        none
      } else {
        owner_list.plain_rules.by_path.get(rule)
      }
  }

  patterns = owner_list.pattern_rules.all
  var usage = Usage {
    unused_rules: owner_list.plain_rules,
    unused_patterns: Map.of(patterns, entry => (entry.rule.line_number, entry.rule)),
  }

  spec all = owner_list.plain_rules.by_path
  for path, _ in previous.digests {
    invariant every rule: Text {
      usage.unused_rules.by_path.get(rule)
        == if any done, _ in previous.digests { not _rest.has(done) and covers(rule, done) } {
          none
        } else {
          all.get(rule)
        }
    }

    usage.add(owner_list, path)
  }

  for path, _ in current.digests {
    invariant every rule: Text {
      usage.unused_rules.by_path.get(rule)
        == if covers_an_output(rule, previous)
            or (any done, _ in current.digests { not _rest.has(done) and covers(rule, done) }) {
              none
            } else {
              all.get(rule)
            }
    }

    // Asking whether a path has been seen is only quicker than going over it if there are patterns.
    if patterns.is_empty() or not previous.digests.has(path) { usage.add(owner_list, path) }
  }

  usage
}

fn Usage.add(edit self, owner_list: OwnerList, path: Str) {
  claim every rule: Text {
    @unused_rules.by_path.get(rule)
      == if covers(rule, path) { none } else { (old @unused_rules).by_path.get(rule) }
  }

  @unused_rules.remove_covering(path)
  if owner_list.pattern_rules.all.is_empty() { return }
  matches = owner_list.pattern_rules.covering(path)
  if matches.is_empty() { return }
  for found in matches { _ = @unused_patterns.swap_remove(found.rule.line_number) }
  if owner_list.winner_among(path, matches) is some(rule) { @winning_lines.add(rule.line_number) }
}
