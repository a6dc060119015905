// Groups what drifted into one report for each owner.
part proofs/reports

import ./digests { Run }
import ./drift { Drift, has_drifted, is_accurate, is_in_path_order, lists, repeats_no_path }
import ./moves
import ./owners { Owner, OwnerList }

pub data Report { owner: Owner, entries: List<Drift> }

pub fn group(previous: Run, current: Run, owner_list: OwnerList) -> List<Report> {
  // An output whose digest is unchanged is in no report.
  claim every report in result {
    every entry in report.entries {
      has_drifted(previous, current, entry.path) and is_accurate(entry, previous, current)
    }
  }

  // Every output that drifted is in a report. It's in just one, and only once, since that report is
  // its owner's, nobody has two, and none repeats a path.
  claim every path: Text {
    if has_drifted(previous, current, path) { result.any(report => lists(report.entries, path)) }
  }

  claim every report in result {
    every entry in report.entries {
      owner_list.owner_of(entry.path) == report.owner
        and if entry.change is :moved(to) { owner_list.owner_of(to) == report.owner }
    }
  }

  claim result.all_distinct(report => report.owner)
  claim every report in result { repeats_no_path(report.entries) }

  // No move is a guess, and each rename is shown as one unless its paths have different owners.
  claim every report in result {
    every entry in report.entries {
      if entry.change is :moved(to) { moves.is_renamed(previous, current, entry.path, to) }
    }
  }

  claim every from: Text {
    every to: Text {
      if moves.is_renamed(previous, current, from, to)
          and owner_list.owner_of(from) == owner_list.owner_of(to) {
        result.any(report => report.entries.has(Drift { path: from, change: :moved(to) }))
      }
    }
  }

  // Nobody gets a report with nothing in it.
  claim every report in result { report.entries.size > 0 }

  // A report is sorted by path, and the reports are in order of their first paths.
  claim every report in result { is_in_path_order(report.entries) }
  claim every at in 1..result.size { starts_before(result[at - 1], result[at]) }

  drifted = moves.compare(previous, current, owner_list)
  by_owner = drifted.group_by(entry => owner_list.owner_of(entry.path))
  var found = by_owner.map((owner, entries) => Report { owner, entries })
  proof grouping_shares_out(drifted, owner_list, by_owner, found)
  sort_by_first_path(edit found)
  found
}

spec fn share_no_path(reports: [Report]) -> Bool {
  every one in reports {
    every other in reports {
      every path: Text {
        if lists(one.entries, path) and lists(other.entries, path) { one.owner == other.owner }
      }
    }
  }
}

// One of its paths comes before all of the other's.
spec fn starts_before(one: Report, other: Report) -> Bool {
  any first: Text {
    lists(one.entries, first) and every path: Text {
      if lists(other.entries, path) { first < path }
    }
  }
}

fn sort_by_first_path(edit reports: List<Report>) {
  proved require reports.all_distinct(report => report.owner) and share_no_path(reports)
  proved require every report in reports {
    report.entries.size > 0 and is_in_path_order(report.entries)
  }

  claim is_permutation(reports, old reports) and reports.all_distinct(report => report.owner)
  claim every at in 1..reports.size { starts_before(reports[at - 1], reports[at]) }

  reports.sort_by(report => first_path(report))
}

// A move's new path may come before every entry's own.
fn first_path(report: Report) -> Text {
  claim lists(report.entries, result)
  claim if is_in_path_order(report.entries) {
    every path: Text {
      if lists(report.entries, path) { result <= path }
    }
  }

  var first = report.entries[0].path[..]
  for entry in report.entries {
    if entry.change is :moved(to) and to < first { first = to }
  }

  first
}
