import ./fixtures { run_of }
import ./owner_file

// The rules start on line 3.
fn warned(previous: Str, current: Str, rules: Str) -> List<(Int, Problem)> {
  found = find(
    run_of(previous),
    run_of(current),
    owner_file.parse("from: n@x.org\nunowned: r@x.org\n{rules}"),
  )
  found.map(warning => (warning.line_number, warning.problem))
}

test "patterns and plain rules are warned of in the list's order" {
  rules = """
    match: doc/* ann@x.org
    bin ann@x.org
    match: lib/lib* ann@x.org
    match: lib/libssl* bob@x.org
    etc bob@x.org
    """
  expect warned("11  lib/libssl.so\n", "11  lib/libssl.so\n", rules)
    == [(3, :covers_nothing), (4, :covers_nothing), (6, :wins_nothing), (7, :covers_nothing)]
}

test "one win in either run is enough" {
  (previous, current) =
    each(("11  a/x\n11  a/y\n", "11  a/x\n"), ("11  a/x\n", "11  a/x\n11  a/y\n"))
  expect warned(previous, current, "match: a/* ann@x.org\na/x bob@x.org\n") == []
}

test "a pattern that always loses is warned of, and a plain rule isn't" {
  expect warned("11  a/x\n", "", "match: a/* ann@x.org\na/x ann@x.org\n") == [(3, :wins_nothing)]
  expect warned("11  a/x\n", "", "match: a/* ann@x.org\na bob@x.org\n") == []
}

test "a repeated pattern loses to its first line" {
  rules = "match: a* ann@x.org\nmatch: a* ann@x.org\n"
  expect warned("", "11  a\n", rules) == [(4, :wins_nothing)]
  expect warned("", "11  b\n", rules) == [(3, :covers_nothing), (4, :covers_nothing)]
}
