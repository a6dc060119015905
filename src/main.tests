// The command line, and the files that it names. end_to_end/ has the other tests of whole runs.
import server/scenarios { checkpoint, read_file, run_command, write_file }
import ./end_to_end/harness {
  expect_refusal, real_run, received, three_reports, tonight, with_tool,
}

test "bad input is named, and nothing is written" with scenarios {
  with_tool(three_reports, () => {
    write_file("bad", "{tonight}\n11 x\n")
    expect_refusal(
      "old bad owners --dry-run out",
      "bad:3: expected a digest in hex, two spaces and a path",
    )
    write_file("bad", "unowned: release@x.org\n")
    expect_refusal(
      "old new bad --dry-run out",
      "bad: the sender is missing: add a line such as from: nightly@example.org",
    )
    expect_refusal("lost new owners --dry-run out", "lost: no such file or folder")
    expect_refusal(
      "new old owners --dry-run out",
      "the run in new isn't earlier than the one in old",
    )
    expect_refusal(
      "new new owners --dry-run out",
      "the run in new isn't earlier than the one in new",
    )
  })
}

test "a wrong command line exits with 2, and neither it nor --help sends anything" with scenarios {
  with_tool(three_reports, () => {
    since = checkpoint()
    (arguments, exit_code) = each(
      ("old new", 2),
      ("{real_run} --dry-run", 2),
      ("{real_run} --dryrun out", 2),
      ("{real_run} out", 2),
      ("{real_run} --help", 0),
    )
    expect run_command(arguments).exit_code == exit_code
    expect received(since) == [] and read_file("out") is none
  })
}
