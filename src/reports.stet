// Groups what drifted into one report for each owner.
import ./digests { Run }
import ./drift { Drift, has_drifted, is_accurate, is_in_path_order, lists }
import ./moves
import ./owners { Owner, OwnerList }

pub data Report { owner: Owner, entries: List<Drift> }

pub fn group(previous: Run, current: Run, owner_list: OwnerList) -> List<Report> {
  // An output whose digest is unchanged is in no report.
  claim every report in result {
    every entry in report.entries {
      has_drifted(previous, current, entry.path) and is_accurate(entry, previous, current)
    }
  }

  // Every output that drifted is in a report. It's in just one, and only once, since that report is
  // its owner's, nobody has two, and none repeats a path.
  claim every path: Text {
    if has_drifted(previous, current, path) { result.any(report => lists(report.entries, path)) }
  }

  claim every report in result {
    every entry in report.entries { owner_list.owner_of(entry.path) == report.owner }
  }

  claim result.all_distinct(report => report.owner)
  claim every report in result { report.entries.all_distinct(entry => entry.path) }

  // Nobody gets a report with nothing in it.
  claim every report in result { report.entries.size > 0 }

  // A report is sorted by path, and the reports are in order of their first paths.
  claim every report in result { is_in_path_order(report.entries) }
  claim every at in 1..result.size { first_path(result[at - 1]) < first_path(result[at]) }

  drifted = moves.merge(drift.compare(previous, current), owner_list)
  by_owner = drifted.group_by(entry => owner_list.owner_of(entry.path))
  prove every owner, entries in by_owner { is_in_path_order(entries) } by {
    filter_keeps_order(drifted, entry => owner_list.owner_of(entry.path) == owner)
  }

  var found = by_owner.map((owner, entries) => Report { owner, entries })
  found.sort_by(report => first_path(report))
  found
}

// A move's new path may come before every entry's own.
fn first_path(report: Report) -> Text {
  var first = report.entries[0].path[..]
  for entry in report.entries {
    if entry.change is :moved(to) and to < first { first = to }
  }

  first
}

proof fn filter_keeps_order(entries: [Drift], keep: fn(Drift) -> Bool) {
  require is_in_path_order(entries)
  claim is_in_path_order(entries.filter(keep))

  if entries.size > 0 { filter_keeps_order(entries[..entries.size - 1], keep) }
}
