import ./fixtures { run_of }
import ./owner_file

fn grouped(previous: Str, current: Str) -> List<(Owner, List<Text>)> {
  reports = group(
    run_of(previous),
    run_of(current),
    owner_file.parse("from: n@x.org\nunowned: ann@x.org\na ann@x.org\nb bob@x.org\nc ANN@x.org\n"),
  )
  reports.map(report => (report.owner, report.entries.map(entry => entry.path)))
}

test "a maintainer has one report for all of their paths, and unowned paths have their own" {
  expect grouped("11  a/1\n11  b/1\n11  c/1\n", "22  a/1\n22  b/1\n11  d\n") == [
    (:maintainer("ann@x.org"), ["a/1", "c/1"]),
    (:maintainer("bob@x.org"), ["b/1"]),
    (:nobody, ["d"]),
  ]
}

test "a maintainer with no drift has no report" {
  expect grouped("11  a\n11  b\n", "11  a\n22  b\n") == [(:maintainer("bob@x.org"), ["b"])]
  expect grouped("11  a\n", "11  a\n") == []
}

test "paths go byte by byte, and reports by their first path, whatever kind of change it is" {
  expect grouped("11  c/é\n11  b/1\n11  c/z\n", "11  c/Z\n22  b/1\n11  B\n11  c-\n22  c/z\n") == [
    (:nobody, ["B", "c-"]),
    (:maintainer("bob@x.org"), ["b/1"]),
    (:maintainer("ann@x.org"), ["c/Z", "c/z", "c/é"]),
  ]
}

test "either path of a move can put its report first" {
  (from, to) = each(("a/1", "c/9"), ("c/9", "a/1"))
  reports = grouped("11  b\n22  c/1\n33  {from}\n", "33  {to}\n")
  expect reports.map(report => report.0) == [:maintainer("ann@x.org"), :maintainer("bob@x.org")]
}
