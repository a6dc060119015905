// What a dry run saves, and how it treats the mbox file.
import server/scenarios {
  CommandResult, check_all_or_nothing, check_concurrent, move_clock, read_file, run_command,
  write_file,
}
import ./harness {
  Inputs, addresses, dry_run, expect_refusal, saved_subjects, three_reports, with_tool,
}

test "a dry run writes one message for each owner with drift" with scenarios {
  with_tool(three_reports, () => {
    expect run_command(dry_run) == CommandResult {}
    expect saved_subjects() == [
      ("ann@x.org", "Your outputs drifted on 2027-01-07: 1 changed"),
      ("bob@x.org", "Your outputs drifted on 2027-01-07: 1 vanished"),
      ("release@x.org", "Unowned outputs drifted on 2027-01-07: 1 new"),
    ]
    saved = read_file("out") else panic("no mbox file")
    expect saved.starts_with("From nightly@x.org Thu Jan  7 02:00:00 2027\n")
      and not saved.has('\r')
  })
}

test "a rerun on another day, with other file names, writes the same bytes" with scenarios {
  with_tool(three_reports, () => {
    expect run_command(dry_run).exit_code == 0
    move_clock(100h)
    write_file("renamed", read_file("new") else panic("no input"))
    expect run_command("old renamed owners --dry-run again").exit_code == 0
    expect read_file("again") == read_file("out")
  })
}

test "a night with no drift leaves an empty mbox file" with scenarios {
  with_tool(Inputs { ..three_reports, current: three_reports.previous }, () => {
    write_file("out", "yesterday's mail")
    expect run_command(dry_run) == CommandResult {}
    expect read_file("out") == ""
  })
}

test "the mbox file can't replace an input" with scenarios {
  with_tool(three_reports, () => {
    input = each("old", "new", "owners")
    before = read_file(input)
    expect_refusal("old new owners --dry-run ./{input}", "--dry-run names one of the inputs")
    expect read_file(input) == before
  })
}

test "an mbox file that can't be written is a failure" with scenarios {
  with_tool(three_reports, () => {
    expect run_command("old new owners --dry-run lost/out")
      == CommandResult { exit_code: 1, stderr: "driftmail: lost/out: no such file or folder\n" }
  })
}

test "whatever fails, the mbox file is the old one or the new one" with scenarios {
  with_tool(three_reports, () => {
    write_file("out", "yesterday's mail")
    check_all_or_nothing(dry_run)
  })
}

test "two dry runs at once act as if one ran after the other" with scenarios {
  with_tool(three_reports, () => {
    write_file("others", addresses)
    check_concurrent(dry_run, "old new others --dry-run out")
  })
}
