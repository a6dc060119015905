// Digest files that are oddly written, cut short or have a NUL.
import server/scenarios { CommandResult, checkpoint, read_file, run_command, write_file }
import ./exact_mail { expect_mail, mbox_entry }
import ./harness {
  Inputs, dry_run, expect_refusal, header, last_night, one_change, real_run, received,
  saved_messages, saved_subjects, steady, tonight, who_run, whole_listing, with_tool, write_inputs,
}
import ./model_inputs { Digest, Name, listing }

test "another way to write the same outputs isn't drift, and the mail has the time in UTC"
    with scenarios {
  inputs = Inputs {
    previous: "ab  bin/a\ncd  lib/b\n01  bin/back\\slash\n",
    rules: "bin ann@example.org\nlib bob@example.org\n",
    address_lines: "from: nightly@example.org\nunowned: release@example.org\n",
  }

  rewritten = """
    \u{feff}CD *lib/b
    ab  .//bin/a
    AB  bin/a
    \\01  ./bin/back\\\\slash
    \\02  bin/two\\nlines
    #time: 2027-01-08T01:30:00+02:00

    """
  entry = mbox_entry(
    "ann",
    "1 new",
    "ce6b35e0534177e2",
    "New (1):\n  bin/two\\x0alines\n    now 02",
  )
    .replace(" 02:00:00 ", " 23:30:00 ")
    .replace("2027-01-07T02:00:00Z", "2027-01-07T23:30:00Z")
  with_tool(inputs, () => {
    write_file("new", rewritten)
    expect run_command(dry_run) == CommandResult {} and read_file("out") == entry
  })
}

test "a path with two digests is refused, and so is half a line" with scenarios {
  (current, message) = each(
    ("01  bin/a\n02  ./bin/a\n", "new:3: bin/a is listed already, with another digest"),
    ("01  bin/to", "new: the last line has no line ending, so the file may be cut short"),
  )
  with_tool(Inputs { ..steady, current }, () => expect_refusal(dry_run, message))
}

const marked_as_whole = Inputs {
  ..steady,
  previous: "{whole_listing}# end\n",
  current: "{whole_listing}# end\n",
}

test "with --require-end, a digest file that doesn't end with # end is refused" with scenarios {
  with_tool(marked_as_whole, () => {
    (name, time) = each(("old", last_night), ("new", tonight))
    ending = each(
      "",
      "# end\nbb  lib/b\n",
      "# ended early\n",
      "# end\n# more\n",
      "#end\n",
      " # end\n",
      "# end \n",
      "# END\n",
      "# end\r\r\n",
      "bb",
    )
    write_file(name, each("{time}aa  bin/a\n{ending}", ""))

    since = checkpoint()
    expect_refusal(
      "{each(dry_run, real_run)} --require-end",
      "{name}: the last line isn't # end, so the file may be cut short",
    )
    expect received(since) == []
  })
}

test "files that end with # end give the same mail with --require-end as without" with scenarios {
  with_tool(one_change, () => {
    expect run_command(dry_run) == CommandResult {}
    unmarked = saved_messages()
    expect unmarked.map(message => header(message, "To")) == ["ann@x.org"]

    ending = each("# end\n", "# end\r\n\r\n", "# end\n \t\n", "# end\n# end\n")
    write_inputs(Inputs {
      ..one_change,
      previous: one_change.previous + ending,
      current: one_change.current + "# end\n",
    })

    option = each("", " --require-end")
    since = checkpoint()
    expect run_command(dry_run + option) == CommandResult {} and saved_messages() == unmarked
    expect run_command(real_run + option) == CommandResult {} and received(since) == unmarked
  })
}

test "without --require-end, a file that's cut between lines passes for a whole one"
    with scenarios {
  with_tool(Inputs { ..marked_as_whole, current: "aa  bin/a\n" }, () => {
    expect run_command(dry_run) == CommandResult {}
    expect saved_subjects() == [("bob@x.org", "Your outputs drifted on 2027-01-07: 2 vanished")]
  })
}

test "with --require-end, a digest file that's cut at any byte leads to no mail" (
  outputs: Map<Name, Digest>,
  cut: u16,
) with scenarios {
  with_tool(marked_as_whole, () => {
    (name, time) = each(("old", last_night), ("new", tonight))
    whole =
      "{time}# ended a step\n\n{listing(outputs).join("")}# end\n".replace("\n", each("\n", "\r\n"))
    write_file(name, whole[..Int(cut) % whole.size])

    since = checkpoint()
    run = run_command("{real_run} --require-end")
    expect run.exit_code == 2 and received(since) == []
    expect run.stderr.starts_with("driftmail: {name}: ")
      and run.stderr.ends_with("may be cut short\n")
  })
}

const has_nul = "the line has a NUL byte, which no file's name has"

test "what sha256sum -z prints is refused, and so is a NUL in a name or a comment" with scenarios {
  with_tool(marked_as_whole, () => {
    (name, time) = each(("old", last_night), ("new", tonight))
    (listed, line_number, option) = each(
      ("01  bin/a\u{0}02  lib/b\u{0}03  lib/c\u{0}# end\n", 2, ""),
      ("01  bin/a\u{0}02  lib/b\u{0}03  lib/c\u{0}\n# end\n", 2, " --require-end"),
      ("01  bin/a\n02  lib/{"\u{0}".repeat(10)}c\n", 3, ""),
      ("01  bin/a\n# the libraries\u{0}\u{0}\u{0}\u{0}\n02  lib/b\n03  lib/c\n", 3, ""),
      (whole_listing + `\04  lib/d\n` + "\u{0}\n", 5, ""),
    )
    write_file(name, time + listed)

    since = checkpoint()
    expect_refusal(each(dry_run, real_run, who_run) + option, "{name}:{line_number}: {has_nul}")
    expect received(since) == []
  })
}

test "a name may have another control character, or the four characters that spell a NUL"
    with scenarios {
  sections = """
    New (2):
      lib/d\\\\x00
        now 04
      lib/e\\x01
        now 05
    """
  in_both = "01  bin/a\n02  lib/b\n03  lib/c\n"
  expect_mail(
    in_both,
    "{in_both}04  lib/d\\x00\n05  lib/e\u{1}\n",
    "bin ann@example.org\nlib bob@example.org\n",
    [mbox_entry("bob", "2 new", "310d4b44e38ad456", sections)],
  )
}
