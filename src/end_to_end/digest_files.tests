// Digest files that are cut short or have a NUL.
import server/scenarios { CommandResult, checkpoint, run_command, write_file }
import ./exact_mail { expect_mail, mbox_entry }
import ./harness {
  Inputs, dry_run, expect_refusal, header, last_night, one_change, real_run, received,
  saved_messages, saved_subjects, steady, tonight, who_run, whole_listing, with_tool, write_inputs,
}
import ./model_inputs { Digest, Name, listing }

const marked_as_whole = Inputs {
  ..steady,
  previous: "{whole_listing}# end\n",
  current: "{whole_listing}# end\n",
}

test "with --require-end, a digest file that doesn't end with # end is refused" with scenarios {
  with_tool(marked_as_whole, () => {
    (name, time) = each(("old", last_night), ("new", tonight))
    ending = each(
      "",
      "# end\nbb  lib/b\n",
      "# ended early\n",
      "# end\n# more\n",
      "#end\n",
      " # end\n",
      "# end \n",
      "# END\n",
      "# end\r\r\n",
      "bb",
    )
    write_file(name, each("{time}aa  bin/a\n{ending}", ""))

    since = checkpoint()
    expect_refusal(
      "{each(dry_run, real_run)} --require-end",
      "{name}: the last line isn't # end, so the file may be cut short",
    )
    expect received(since) == []
  })
}

test "files that end with # end give the same mail with --require-end as without" with scenarios {
  with_tool(one_change, () => {
    expect run_command(dry_run) == CommandResult {}
    unmarked = saved_messages()
    expect unmarked.map(message => header(message, "To")) == ["ann@x.org"]

    ending = each("# end\n", "# end\r\n\r\n", "# end\n \t\n", "# end\n# end\n")
    write_inputs(Inputs {
      ..one_change,
      previous: one_change.previous + ending,
      current: one_change.current + "# end\n",
    })

    option = each("", " --require-end")
    since = checkpoint()
    expect run_command(dry_run + option) == CommandResult {} and saved_messages() == unmarked
    expect run_command(real_run + option) == CommandResult {} and received(since) == unmarked
  })
}

test "without --require-end, a file that's cut between lines passes for a whole one"
    with scenarios {
  with_tool(Inputs { ..marked_as_whole, current: "aa  bin/a\n" }, () => {
    expect run_command(dry_run) == CommandResult {}
    expect saved_subjects() == [("bob@x.org", "Your outputs drifted on 2027-01-07: 2 vanished")]
  })
}

test "with --require-end, a digest file that's cut at any byte leads to no mail" (
  outputs: Map<Name, Digest>,
  cut: u16,
) with scenarios {
  with_tool(marked_as_whole, () => {
    (name, time) = each(("old", last_night), ("new", tonight))
    whole =
      "{time}# ended a step\n\n{listing(outputs).join("")}# end\n".replace("\n", each("\n", "\r\n"))
    write_file(name, whole[..Int(cut) % whole.size])

    since = checkpoint()
    run = run_command("{real_run} --require-end")
    expect run.exit_code == 2 and received(since) == []
    expect run.stderr.starts_with("driftmail: {name}: ")
      and run.stderr.ends_with("may be cut short\n")
  })
}

const has_nul = "the line has a NUL byte, which no file's name has"

test "what sha256sum -z prints is refused, and so is a NUL in a name or a comment" with scenarios {
  with_tool(marked_as_whole, () => {
    (name, time) = each(("old", last_night), ("new", tonight))
    (listed, line_number, option) = each(
      ("01  bin/a\u{0}02  lib/b\u{0}03  lib/c\u{0}# end\n", 2, ""),
      ("01  bin/a\u{0}02  lib/b\u{0}03  lib/c\u{0}\n# end\n", 2, " --require-end"),
      ("01  bin/a\n02  lib/{"\u{0}".repeat(10)}c\n", 3, ""),
      ("01  bin/a\n# the libraries\u{0}\u{0}\u{0}\u{0}\n02  lib/b\n03  lib/c\n", 3, ""),
      (whole_listing + `\04  lib/d\n` + "\u{0}\n", 5, ""),
    )
    write_file(name, time + listed)

    since = checkpoint()
    expect_refusal(each(dry_run, real_run, who_run) + option, "{name}:{line_number}: {has_nul}")
    expect received(since) == []
  })
}

test "a name may have another control character, or the four characters that spell a NUL"
    with scenarios {
  sections = """
    New (2):
      lib/d\\\\x00
        now 04
      lib/e\\x01
        now 05
    """
  in_both = "01  bin/a\n02  lib/b\n03  lib/c\n"
  expect_mail(
    in_both,
    "{in_both}04  lib/d\\x00\n05  lib/e\u{1}\n",
    "bin ann@example.org\nlib bob@example.org\n",
    [mbox_entry("bob", "2 new", "310d4b44e38ad456", sections)],
  )
}
