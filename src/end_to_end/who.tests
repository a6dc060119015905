// What --who prints, and what it refuses.
import server/scenarios {
  CommandResult, checkpoint, read_file, run_command, start_command, write_file,
}
import ./harness {
  Inputs, addresses, covers_nothing, dry_run, expect_refusal, received, three_reports, who_run,
  wins_nothing, with_settings, with_tool,
}

fn listing_of(paths: [Text]) -> Text { paths.map(path => "aa  {path}\n").join("") }

// Both runs have these outputs, unchanged.
fn unchanged(paths: [Text], rules: [Text]) -> Inputs {
  Inputs { previous: listing_of(paths), current: listing_of(paths), rules: rules.join("\n") }
}

test "--who lists each output once, in order, with its address and the winning line"
    with scenarios {
  in_both = listing_of([
    "lib/py/a.py", "lib/py/a.pyc", "lib/py/keep.pyc", "lib/ssl/a.so", "lib/z/a.so", "top.pyc",
  ])
  rules = """
    match: **/*.pyc ann@x.org
    match: lib/* bob@x.org
    lib/py cy@x.org
    lib/ssl di@x.org
    lib/py/keep.pyc ed@x.org
    lib/py/ cy@x.org
    """
  stdout = """
    cy@x.org\t5\tlib/py/a.py
    ann@x.org\t3\tlib/py/a.pyc
    ed@x.org\t7\tlib/py/keep.pyc
    di@x.org\t6\tlib/ssl/a.so
    bob@x.org\t4\tlib/z/a.so
    bob@x.org\t4\tlib/z/new
    release@x.org\tunowned\told
    ann@x.org\t3\ttop.pyc

    """
  inputs = Inputs { previous: "{in_both}aa  old\n", current: "{in_both}aa  lib/z/new\n", rules }
  with_tool(inputs, () => {
    since = checkpoint()
    expect run_command(who_run) == CommandResult { stdout }
    expect received(since) == []
  })
}

test "--who shows what's literal in a pattern, and spells a path as a report does" with scenarios {
  inputs = unchanged(
    [
      "bin/.sh", "bin/a.sh", "bin/a.SH", "bin/sub/a.sh", "my docs/a.pdf", "my docs/x/y/b.pdf",
      "q/a?1", "q/ab1", "s/*", "s/x", "t/a\t", "t/a9",
    ],
    [
      "match: ./bin/*.sh ann@x.org",
      "match:\t\"my docs/**/*.pdf\" bob@x.org",
      "match: q/a?* cy@x.org",
      "\"s/*\" di@x.org",
      "match: t/*9 ed@x.org",
    ],
  )
  stdout = """
    ann@x.org\t3\tbin/.sh
    release@x.org\tunowned\tbin/a.SH
    ann@x.org\t3\tbin/a.sh
    release@x.org\tunowned\tbin/sub/a.sh
    bob@x.org\t4\tmy docs/a.pdf
    bob@x.org\t4\tmy docs/x/y/b.pdf
    cy@x.org\t5\tq/a?1
    release@x.org\tunowned\tq/ab1
    di@x.org\t6\ts/*
    release@x.org\tunowned\ts/x
    ed@x.org\t7\tt/a9
    release@x.org\tunowned\tt/a\\x09

    """
  with_tool(inputs, () => { expect run_command(who_run) == CommandResult { stdout } })
}

test "--who lists both paths of a move" with scenarios {
  inputs = Inputs {
    previous: "aa  include/12/any\n",
    current: "aa  include/13/any\n",
    rules: "include ann@x.org\n",
  }

  with_tool(inputs, () => {
    expect run_command(who_run)
      == CommandResult { stdout: "ann@x.org\t3\tinclude/12/any\nann@x.org\t3\tinclude/13/any\n" }
  })
}

test "--who prints a dry run's warnings" with scenarios {
  inputs = unchanged(
    ["a/tests/x", "a/tests/data/y", "a/tests/data/tests/z", "lib/libssl.so.3", "lib/libz.so.1"],
    [
      "match: lib/lib* ann@x.org",
      "match: lib/libssl* bob@x.org",
      "match: **/tests/ cy@x.org",
      "a/tests/data di@x.org",
      "doc ed@x.org",
    ],
  )
  stdout = """
    cy@x.org\t5\ta/tests/data/tests/z
    di@x.org\t6\ta/tests/data/y
    cy@x.org\t5\ta/tests/x
    ann@x.org\t3\tlib/libssl.so.3
    ann@x.org\t3\tlib/libz.so.1

    """
  with_tool(inputs, () => {
    expect run_command(who_run)
      == CommandResult { stdout, stderr: wins_nothing(4) + covers_nothing(7) }
  })
}

test "--who names a pattern's first line, and an address in its first spelling" with scenarios {
  inputs = unchanged(
    ["lib/a.so", `the "old" docs/a`, "match:x"],
    [
      "match: lib/*.so Ann@example.org",
      "match: ./lib/*.so ann@example.org",
      `"the ""old"" docs" ANN@example.org`,
      "match:x bob@example.org",
    ],
  )
  stdout = """
    Ann@example.org\t3\tlib/a.so
    bob@example.org\t6\tmatch:x
    Ann@example.org\t5\tthe "old" docs/a

    """
  with_tool(inputs, () => {
    expect run_command(who_run) == CommandResult { stdout, stderr: wins_nothing(4) }
  })
}

test "--who needs no relay, and many stars don't hold it up" with scenarios {
  paths = ["a".repeat(200), "{"d/".repeat(59)}d"]
  rules = ["match: {"*a".repeat(30)}*b ann@x.org", "match: {"**/d/".repeat(25)}e bob@x.org"]
  with_settings([], unchanged(paths, rules), () => {
    stdout = paths.map(path => "release@x.org\tunowned\t{path}\n").join("")
    expect run_command(who_run)
      == CommandResult { stdout, stderr: covers_nothing(3) + covers_nothing(4) }
  })
}

test "--who checks its inputs as any run does, and then prints no lines" with scenarios {
  with_tool(three_reports, () => {
    expect_refusal("new old owners --who", "the run in new isn't earlier than the one in old")
    expect_refusal(
      "{who_run} --require-end",
      "old: the last line isn't # end, so the file may be cut short",
    )
    write_file("owners", "{addresses}match: ann@x.org\n")
    expect_refusal(who_run, "owners:3: expected a pattern and an address after match:")
  })
}

test "--who is refused with --dry-run" with scenarios {
  with_tool(three_reports, () => {
    run = run_command("{dry_run} --who")
    expect run.exit_code == 2 and run.stdout == "" and read_file("out") is none
    expect run.stderr.contains("--who can't be used with --dry-run")
  })
}

test "--who exits with 1 if its lines can't be written" with scenarios {
  with_tool(three_reports, () => {
    process = start_command(who_run, has_piped_output: true)
    process.close_output()
    expect process.wait_for_exit(1m) == 1
  })
}
