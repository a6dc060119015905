import ./fixtures { run_of }

test "finds changed, vanished and new outputs, in order of path" {
  expect compare(run_of("11  z\n22  same\n33  gone\n"), run_of("22  same\n44  z\n55  added\n")) == [
    Drift { path: "added", change: :new("55") },
    Drift { path: "gone", change: :vanished("33") },
    Drift { path: "z", change: :changed("11", "44") },
  ]
}

test "another order or spelling isn't drift" {
  expect compare(run_of("ab  x\ncd  y\n"), run_of("CD *y\nab  ./x\n")) == []
  expect compare(run_of(""), run_of("")) == []
}

test "a rename is found as a vanished output and a new one, for moves.stet to join" {
  expect compare(run_of("11  a\n"), run_of("11  b\n"))
    == [Drift { path: "a", change: :vanished("11") }, Drift { path: "b", change: :new("11") }]
}
