// What a run makes of the owner list, and what it warns of.
import server/scenarios { CommandResult, checkpoint, read_file, run_command }
import ./harness {
  Inputs, covers_nothing, dry_run, expect_refusal, header, one_change, real_run, received,
  saved_messages, saved_subjects, steady, three_reports, wins_nothing, with_tool,
}

test "a pattern follows a library to its next version, in its maintainer's one report"
    with scenarios {
  inputs = Inputs {
    previous: "aa  bin/openssl\naa  lib/libssl.so.3.1\naa  lib/libz.so.1\n",
    current: "bb  bin/openssl\ncc  lib/libssl.so.3.2\naa  lib/libz.so.1\n",
    rules: "match: lib/libssl.so* Ann@x.org\nbin/openssl ann@x.org\nlib bob@x.org\n",
  }

  with_tool(inputs, () => {
    expect run_command(dry_run) == CommandResult {}
    expect saved_subjects()
      == [("Ann@x.org", "Your outputs drifted on 2027-01-07: 1 changed, 1 vanished, 1 new")]

    since = checkpoint()
    expect run_command(real_run) == CommandResult {} and received(since) == saved_messages()
  })
}

test "a wrong pattern is named by its list and line" with scenarios {
  with_tool(Inputs { ..three_reports, rules: "match: docs/** ann@x.org\n" }, () => {
    expect_refusal(
      dry_run,
      "owners:3: ** can't be the last name: a folder covers everything below it already",
    )
  })
}

test "the owner list may have a NUL in a comment, and spell one in a rule" with scenarios {
  with_tool(Inputs { ..steady, rules: "# \u{0}\nlib\\x00 bob@x.org\n" }, () => {
    expect run_command(dry_run) == CommandResult { stderr: covers_nothing(4) }
  })
}

test "a dry run warns of a slip in a rule, and writes what a real run sends" with scenarios {
  rules = "{each("/bin", "bin//", "bin:")} ann@x.org\nlib bob@x.org\n"
  with_tool(Inputs { ..one_change, rules }, () => {
    expect run_command(dry_run) == CommandResult { stderr: covers_nothing(3) }
    expect saved_messages().map(message => header(message, "To")) == ["release@x.org"]

    since = checkpoint()
    expect run_command(real_run) == CommandResult {}
    expect received(since) == saved_messages()
  })
}

test "a warning has the list's name as it was typed, and counts every line" with scenarios {
  with_tool(Inputs { ..steady, rules: "\n# rules\nlib bob@x.org\nbi ann@x.org" }, () => {
    list = each("owners", "./owners")
    expect run_command("old new {list} --dry-run out")
      == CommandResult { stderr: covers_nothing(6, list) }
    expect read_file("out") == ""
  })
}

test "a dry run warns of patterns that cover or win nothing, and a real run doesn't"
    with scenarios {
  rules = "match: bin/* ann@x.org\nbin/a bob@x.org\nmatch: x* ann@x.org\n"
  with_tool(Inputs { ..steady, current: "ab  bin/a\n", rules }, () => {
    expect run_command(dry_run) == CommandResult { stderr: wins_nothing(3) + covers_nothing(5) }
    expect run_command(real_run) == CommandResult {}
  })
}

test "warnings come after the checks of the inputs, and before the check of the mbox file"
    with scenarios {
  with_tool(Inputs { ..steady, previous: "01  bin/a\n", current: "02  bin/a\n" }, () => {
    expect_refusal(
      "new old owners --dry-run out",
      "the run in new isn't earlier than the one in old",
    )
    stderr = covers_nothing(4) + "driftmail: --dry-run names one of the inputs\n"
    expect run_command("old new owners --dry-run ./owners")
      == CommandResult { exit_code: 2, stderr }
  })
}
