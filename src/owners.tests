import ./owner_file { parse }

pub const header = "from: nightly@x.org\nunowned: release@x.org\n"

pub fn owner(rules: Str, path: Str) -> Text {
  match parse("{header}{rules}").owner_of(path) {
    :maintainer(email) => email
    :nobody => "nobody"
  }
}

// The rules start on line 3.
pub fn winning_line(rules: Str, path: Str) -> Int? {
  parse("{header}{rules}").winner(path)?.line_number
}

test "the longest rule wins, in whatever order the rules come" {
  rules = each("lib/ ann@x.org\nlib/ssl bob@x.org\n", "lib/ssl/ bob@x.org\nlib ann@x.org\n")
  expect owner(rules, "lib/a.so") == "ann@x.org"
  expect owner(rules, each("lib/ssl", "lib/ssl/deep/b.so")) == "bob@x.org"
}

test "a rule covers only whole names, from the start of the path" {
  expect owner("lib ann@x.org", each("library/a", "lib.so", "usr/lib/a", "/lib/a", "Lib/a", "li"))
    == "nobody"
  expect owner("/usr/é ann@x.org", "/usr/é/ü") == "ann@x.org"
  expect owner("", "a") == "nobody"
}

test "the deepest rule wins, then a plain one, and then the earliest" {
  rules = """
    match: **/*.pyc ann@x.org
    match: lib/* bob@x.org
    lib/py cy@x.org
    lib/py/keep.pyc di@x.org
    lib/py/ cy@x.org
    match: lib/z* ed@x.org
    match: lib/* BOB@x.org
    lib flo@x.org
    """
  (path, line) = each(
    ("lib/py/a.pyc", 3),
    ("lib/py/a.py", 5),
    ("lib/py/keep.pyc", 6),
    ("lib/py/keep.pyc/a.pyc", 3),
    ("lib/z/a.so", 4),
    ("lib/a.pyc", 3),
    ("lib", 10),
  )
  expect winning_line(rules, path) == line
}
