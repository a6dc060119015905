part of reports

// Each entry is in a report, and the reports have no others.
spec fn hold_just(reports: [Report], drifted: [Drift]) -> Bool {
  (every entry in drifted { reports.any(report => report.entries.has(entry)) })
    and every report in reports {
      every entry in report.entries { drifted.has(entry) }
    }
}

proof fn grouping_shares_out(
  drifted: [Drift],
  owner_list: OwnerList,
  by_owner: Map<Owner, List<Drift>>,
  found: [Report],
) {
  require is_in_path_order(drifted), repeats_no_path(drifted)
  require every entry in drifted { by_owner.has(owner_list.owner_of(entry.path)) }
  require every owner, entries in by_owner {
    entries.size > 0
      and entries == drifted.filter(entry => owner_list.owner_of(entry.path) == owner)
  }

  require found == by_owner.map((owner, entries) => Report { owner, entries })
  claim hold_just(found, drifted) and found.all_distinct(report => report.owner)
  claim every report in found {
    report.entries.size > 0 and is_in_path_order(report.entries) and repeats_no_path(report.entries)
  }

  claim every report in found {
    every entry in report.entries { owner_list.owner_of(entry.path) == report.owner }
  }
}
