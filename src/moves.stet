// Joins a vanished output and a new one that have the same digest into one move.
import ./digests { Run }
import ./drift { Change, Drift, has_drifted, is_accurate, is_in_path_order, lists, repeats_no_path }
import ./owners { OwnerList }

// Of the outputs that `run` has and `other` hasn't, this is the only one with its digest.
spec fn is_alone_in(run: Run, other: Run, path: Text) -> Bool {
  run.digests.has(path) and not other.digests.has(path) and every rival, digest in run.digests {
    if not other.digests.has(rival) and run.digests.get(path) == digest { rival == path }
  }
}

pub spec fn is_renamed(previous: Run, current: Run, from: Text, to: Text) -> Bool {
  opaque
  is_alone_in(previous, current, from)
    and is_alone_in(current, previous, to)
    and previous.digests.get(from) == current.digests.get(to)
}

// Returns what `drift.compare` does, but with one entry for each move. That takes the place of the
// vanished one, so the entries stay in order of their own paths.
pub fn compare(previous: Run, current: Run, owner_list: OwnerList) -> List<Drift> {
  claim every entry in result { is_accurate(entry, previous, current) }
  claim every path: Text {
    if has_drifted(previous, current, path) { lists(result, path) }
  }

  claim repeats_no_path(result) and is_in_path_order(result)

  // The moves are just the renames whose paths have the same owner.
  claim every entry in result {
    if entry.change is :moved(to) {
      is_renamed(previous, current, entry.path, to)
        and owner_list.owner_of(entry.path) == owner_list.owner_of(to)
    }
  }

  claim every from: Text {
    every to: Text {
      if is_renamed(previous, current, from, to)
          and owner_list.owner_of(from) == owner_list.owner_of(to) {
        result.has(Drift { path: from, change: :moved(to) })
      }
    }
  }

  var drifted = drift.compare(previous, current)
  destinations = find_destinations(drifted, owner_list)
  prove every from: Text {
    every to: Text {
      if is_renamed(previous, current, from, to)
          and owner_list.owner_of(from) == owner_list.owner_of(to) {
        previous.digests.get(from) is some(digest)
          and drifted.has(Drift { path: from, change: :vanished(digest) })
          and destinations.get(digest) == to
      }
    }
  }

  drifted.retain(entry => not (entry.change is :new(now) and destinations.has(now)))
  for edit entry in drifted {
    if entry.change is :vanished(was) and destinations.get(was) is some(to) {
      entry.change = :moved(to)
    }
  }

  drifted
}

// The path has this change, digest and all, and no other does.
spec fn is_only(entries: [Drift], path: Text, change: Change) -> Bool {
  entries.has(Drift { path, change })
    and every entry in entries { entry.change != change or entry.path == path }
}

// Maps the digest of each move to its new path.
fn find_destinations(drifted: [Drift], owner_list: OwnerList) -> Map<Text, Text> {
  proved require drifted.all_distinct(entry => entry.path)
  claim every digest, to in result {
    is_only(drifted, to, :new(digest)) and any from: Text {
      is_only(drifted, from, :vanished(digest))
        and owner_list.owner_of(from) == owner_list.owner_of(to)
    }
  }

  claim every gone in drifted {
    every arrived in drifted {
      if gone.change is :vanished(digest)
          and is_only(drifted, gone.path, :vanished(digest))
          and is_only(drifted, arrived.path, :new(digest))
          and owner_list.owner_of(gone.path) == owner_list.owner_of(arrived.path) {
        result.get(digest) == arrived.path
      }
    }
  }

  var vanished = Map<Str, Holder>(), added = Map<Str, Holder>()
  for at, entry in drifted {
    invariant every digest: Text {
      describes(vanished.get(digest), drifted[..at], :vanished(digest))
    }

    invariant every digest: Text { describes(added.get(digest), drifted[..at], :new(digest)) }

    if entry.change is :vanished(was) { add_holder(edit vanished, was, entry.path) }
    if entry.change is :new(now) { add_holder(edit added, now, entry.path) }
  }

  var destinations = Map<Text, Text>()
  for digest, holder in vanished {
    invariant every done, only in vanished {
      if not _rest.has(done)
          and only is :only(from)
          and added.get(done) is some(:only(to))
          and owner_list.owner_of(from) == owner_list.owner_of(to) {
        destinations.get(done) == to
      }
    }

    // With two owners, one entry would take an output out of its own maintainer's report.
    if holder is :only(from)
        and added.get(digest) is some(:only(to))
        and owner_list.owner_of(from) == owner_list.owner_of(to) {
      destinations[digest] = to
    }
  }

  destinations
}

// Which of the vanished outputs, or of the new ones, has a digest.
type Holder = only(path: Str) | several

spec fn describes(holder: Holder?, entries: [Drift], change: Change) -> Bool {
  match holder {
    none => every entry in entries { entry.change != change }
    some(:only(path)) => is_only(entries, path, change)
    some(:several) => any one in entries {
      any other in entries {
        one.change == change and other.change == change and one.path != other.path
      }
    }
  }
}

fn add_holder(edit holders: Map<Str, Holder>, digest: Str, path: Str) {
  from digest, path

  holders[digest] = if holders.has(digest) { :several } else { :only(path) }
}
