import ./fixtures { run_of }
import ./owner_file

// Bob also gets the unowned report. Ann has a rule and a pattern.
const rules = "from: n@x.org\nunowned: bob@x.org\na ann@x.org\nb bob@x.org\nmatch: c* ANN@x.org\n"

fn merged(previous: Str, current: Str) -> List<Drift> {
  compare(run_of(previous), run_of(current), owner_file.parse(rules))
}

fn expect_no_move(previous: Str, current: Str) {
  expect merged(previous, current) == drift.compare(run_of(previous), run_of(current))
}

test "a move stands in for two entries, at its old path" {
  expect merged("11  a/2\n22  a/3\n", "22  a/1\n33  a/4\n11  a/5\n") == [
    Drift { path: "a/2", change: :moved("a/5") },
    Drift { path: "a/3", change: :moved("a/1") },
    Drift { path: "a/4", change: :new("33") },
  ]
}

test "a digest that several vanished or new outputs have makes no move, whoever owns them" {
  other = each("a/3", "b/3", "unowned")
  expect_no_move("11  a/1\n11  {other}\n", "11  a/2\n")
  expect_no_move("11  a/1\n", "11  a/2\n11  {other}\n")
  expect_no_move("11  a/1\n11  a/4\n11  {other}\n", "11  a/2\n")
  expect_no_move("11  a/1\n11  b/1\n", "11  a/2\n11  b/2\n")
}

test "a line that's repeated is still one output" {
  expect merged("11  a/1\n11  ./a/1\n", "11  a/2\n11  a/2\n")
    == [Drift { path: "a/1", change: :moved("a/2") }]
}

test "a path that's in both files is no part of a move, and doesn't stop one" {
  expect_no_move("11  a/1\n", "11  a/1\n11  a/copy\n")
  expect_no_move("11  a/1\n22  a/2\n", "22  a/1\n11  a/2\n")
  expect_no_move("11  a/1\n22  a/replaced\n", "11  a/replaced\n")
  expect merged(
    "11  a/1\n11  a/3\n22  a/4\n11  a/same\n",
    "11  a/2\n22  a/3\n11  a/4\n11  a/same\n",
  )
    == [
      Drift { path: "a/1", change: :moved("a/2") },
      Drift { path: "a/3", change: :changed("11", "22") },
      Drift { path: "a/4", change: :changed("22", "11") },
    ]
}

test "a rename from one report to another is no move, even if both go to one address" {
  (from, to) = each(("a/1", "b/1"), ("a/1", "unowned"), ("unowned", "a/1"), ("b/1", "unowned"))
  expect_no_move("11  {from}\n", "11  {to}\n")
}

test "a rename within a report is a move, whichever rules win its paths" {
  (from, to) = each(("a/1", "c1"), ("unowned", "stray"))
  expect merged("11  {from}\n", "11  {to}\n") == [Drift { path: from, change: :moved(to) }]
}
