// Joins a vanished output and a new one that have the same digest into one move.
import ./drift { Drift }
import ./owners { OwnerList }

// A move takes the place of its vanished entry, so the entries stay in order of their own paths.
pub fn merge(take drifted: List<Drift>, owner_list: OwnerList) -> List<Drift> {
  destinations = find_destinations(drifted, owner_list)
  drifted.retain(entry => not (entry.change is :new(now) and destinations.has(now)))
  for edit entry in drifted {
    if entry.change is :vanished(was) and destinations.get(was) is some(to) {
      entry.change = :moved(to)
    }
  }

  drifted
}

// Maps the digest of each move to its new path.
fn find_destinations(drifted: [Drift], owner_list: OwnerList) -> Map<Text, Text> {
  var vanished = Map<Str, Holder>(), added = Map<Str, Holder>()
  for entry in drifted {
    if entry.change is :vanished(was) { add_holder(edit vanished, was, entry.path) }
    if entry.change is :new(now) { add_holder(edit added, now, entry.path) }
  }

  var destinations = Map<Text, Text>()
  for digest, holder in vanished {
    // With two owners, one entry would take an output out of its own maintainer's report.
    if holder is :only(from)
        and added.get(digest) is some(:only(to))
        and owner_list.owner_of(from) == owner_list.owner_of(to) {
      destinations[digest] = to
    }
  }

  destinations
}

// Which of the vanished outputs, or of the new ones, has a digest.
type Holder = only(path: Str) | several

fn add_holder(edit holders: Map<Str, Holder>, digest: Str, path: Str) {
  from digest, path

  holders[digest] = if holders.has(digest) { :several } else { :only(path) }
}
