// Finds the lines of the owner list that do nothing for the outputs of two runs.
import ./digests { Run }
import ./owners { OwnerList }

pub table Problem | message: Str {
  covers_nothing  | "the rule covers no output"
  wins_nothing    | "the pattern wins no output"
}

pub data Warning { line_number: Int, problem: Problem }

// The result is in the list's order.
pub fn find(previous: Run, current: Run, owner_list: OwnerList) -> List<Warning> {
  var found = owner_list.unused_rules(previous, current)
    .map(rule => Warning { line_number: rule.number, problem: :covers_nothing })
  found.append(for_patterns(previous, current, owner_list))
  found.sort_by_int(warning => warning.line_number)
  found
}

// The lines of the patterns that have covered an output so far, and of the rules that have won one.
type Usage { covering: Set<Int> = Set(), winning: Set<Int> = Set() }

fn for_patterns(previous: Run, current: Run, owner_list: OwnerList) -> List<Warning> {
  if owner_list.pattern_rules.all.is_empty() { return [] }

  var usage = Usage {}
  for path, _ in previous.digests { usage.add(owner_list, path) }
  for path, _ in current.digests {
    if not previous.digests.has(path) { usage.add(owner_list, path) }
  }

  owner_list.pattern_rules.all.filter_map(entry => usage.warning_for(entry.rule.line_number))
}

fn Usage.add(edit self, owner_list: OwnerList, path: Str) {
  matches = owner_list.pattern_rules.covering(path)
  for found in matches { @covering.add(found.rule.line_number) }
  if owner_list.winner_among(path, matches) is some(rule) { @winning.add(rule.line_number) }
}

fn Usage.warning_for(self, line_number: Int) -> Warning? {
  if not @covering.has(line_number) { return Warning { line_number, problem: :covers_nothing } }
  if not @winning.has(line_number) { return Warning { line_number, problem: :wins_nothing } }
  none
}
