// Finds the outputs that differ between two runs.
import ./digests { Run }

pub type Change =
  | changed(was: Text, now: Text)
  | vanished(was: Text)
  | new(now: Text)
  | moved(to: Text)  // The entry's own path is the old one.

pub data Drift { path: Text, change: Change }

// An output that only one of the runs has counts as drifted too.
pub spec fn has_drifted(previous: Run, current: Run, path: Text) -> Bool {
  previous.digests.get(path) != current.digests.get(path)
}

// The entry names the right kind of change, with the digests that the runs recorded.
pub spec fn is_accurate(entry: Drift, previous: Run, current: Run) -> Bool {
  before = previous.digests.get(entry.path)
  after = current.digests.get(entry.path)
  match entry.change {
    :changed(was, now) => before == was and after == now and was != now
    :vanished(was) => before == was and after is none
    :new(now) => before is none and after == now
    :moved(to) => before is not none
      and after is none
      and not previous.digests.has(to)
      and current.digests.get(to) == before
  }
}

// A move names both of its paths.
pub spec fn names(entry: Drift, path: Text) -> Bool {
  entry.path == path or entry.change is :moved(to) and to == path
}

pub spec fn lists(entries: [Drift], path: Text) -> Bool { entries.any(entry => names(entry, path)) }

pub spec fn repeats_no_path(entries: [Drift]) -> Bool {
  entries.all_distinct(entry => entry.path) and every one in entries {
    every other in entries {
      if one.change is :moved(to) and names(other, to) { other == one }
    }
  }
}

// Each path comes before the next, byte by byte.
pub spec fn is_in_path_order(entries: [Drift]) -> Bool {
  every later in 0..entries.size {
    every earlier in 0..later { entries[earlier].path < entries[later].path }
  }
}

// The result is sorted by path, so it doesn't depend on the order in which a job wrote its lines.
pub fn compare(previous: Run, current: Run) -> List<Drift> {
  claim every entry in result { is_accurate(entry, previous, current) }
  claim every entry in result { entry.change is not :moved(_) }
  claim result.all_distinct(entry => entry.path)
  claim every path: Text { has_drifted(previous, current, path) == lists(result, path) }
  claim is_in_path_order(result)

  var found = List<Drift>()
  for path, was in previous.digests {
    invariant every entry in found {
      previous.digests.has(entry.path) and not _rest.has(entry.path)
    }

    invariant every done, _ in previous.digests {
      if not _rest.has(done) and has_drifted(previous, current, done) { lists(found, done) }
    }

    match current.digests.get(path) {
      none => found.push(Drift { path, change: :vanished(was) })
      some(now) => if now != was { found.push(Drift { path, change: :changed(was, now) }) }
    }
  }

  for path, now in current.digests {
    invariant found.all_distinct(entry => entry.path)
    invariant every entry in found {
      previous.digests.has(entry.path) or not _rest.has(entry.path)
    }

    invariant every done: Text {
      if (previous.digests.has(done) or not _rest.has(done))
          and has_drifted(previous, current, done) {
        lists(found, done)
      }
    }

    if not previous.digests.has(path) { found.push(Drift { path, change: :new(now) }) }
  }

  found.sort_by(entry => entry.path[..])
  found
}

// `==` ignores the order of a Map's entries, which is that of the lines that they were read from.
pub proof fn line_order_is_ignored(
  previous: Run,
  current: Run,
  other_previous: Run,
  other_current: Run,
) {
  require previous == other_previous, current == other_current
  claim compare(previous, current) == compare(other_previous, other_current)

  one = compare(previous, current)
  other = compare(other_previous, other_current)
  prove every entry in one { lists(other, entry.path) }
  prove every entry in other { lists(one, entry.path) }
  prove every entry in one { other.has(entry) }
  same_members_sorted(one, other, (a, b) => a.path < b.path)
}
