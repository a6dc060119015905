part of reports

proof fn filter_keeps_order(entries: [Drift], keep: fn(Drift) -> Bool) {
  require is_in_path_order(entries)
  claim is_in_path_order(entries.filter(keep))

  if entries.size > 0 { filter_keeps_order(entries[..entries.size - 1], keep) }
}
