// These tests run the real main on a simulated machine.
import codec
import server/scenarios {
  CommandResult, checkpoint, read_file, run_command, start_command, write_file,
}
import ./end_to_end/harness {
  Inputs, addresses, covers_nothing, dry_run, expect_refusal, header, last_night, real_run,
  received, saved_messages, saved_subjects, three_reports, tonight, who_run, wins_nothing,
  with_settings, with_tool, write_inputs,
}
import ./end_to_end/model_inputs { Digest, Name, listing }

test "bad input is named, and nothing is written" with scenarios {
  with_tool(three_reports, () => {
    write_file("bad", "{tonight}\n11 x\n")
    expect_refusal(
      "old bad owners --dry-run out",
      "bad:3: expected a digest in hex, two spaces and a path",
    )
    write_file("bad", "unowned: release@x.org\n")
    expect_refusal(
      "old new bad --dry-run out",
      "bad: the sender is missing: add a line such as from: nightly@example.org",
    )
    expect_refusal("lost new owners --dry-run out", "lost: no such file or folder")
    expect_refusal(
      "new old owners --dry-run out",
      "the run in new isn't earlier than the one in old",
    )
    expect_refusal(
      "new new owners --dry-run out",
      "the run in new isn't earlier than the one in new",
    )
  })
}

test "a wrong command line exits with 2, and neither it nor --help sends anything" with scenarios {
  with_tool(three_reports, () => {
    since = checkpoint()
    (arguments, exit_code) = each(
      ("old new", 2),
      ("{real_run} --dry-run", 2),
      ("{real_run} --dryrun out", 2),
      ("{real_run} out", 2),
      ("{real_run} --help", 0),
    )
    expect run_command(arguments).exit_code == exit_code
    expect received(since) == [] and read_file("out") is none
  })
}

const whole_listing = "aa  bin/a\nbb  lib/b\ncc  lib/c\n"

// Nothing has drifted.
const steady = Inputs {
  previous: whole_listing,
  current: whole_listing,
  rules: "bin ann@x.org\nlib bob@x.org\n",
}

const one_change = Inputs { ..steady, current: "ab  bin/a\nbb  lib/b\ncc  lib/c\n" }

const marked_as_whole = Inputs {
  ..steady,
  previous: "{whole_listing}# end\n",
  current: "{whole_listing}# end\n",
}

test "with --require-end, a digest file that doesn't end with # end is refused" with scenarios {
  with_tool(marked_as_whole, () => {
    (name, time) = each(("old", last_night), ("new", tonight))
    ending = each(
      "",
      "# end\nbb  lib/b\n",
      "# ended early\n",
      "# end\n# more\n",
      "#end\n",
      " # end\n",
      "# end \n",
      "# END\n",
      "# end\r\r\n",
      "bb",
    )
    write_file(name, each("{time}aa  bin/a\n{ending}", ""))

    since = checkpoint()
    expect_refusal(
      "{each(dry_run, real_run)} --require-end",
      "{name}: the last line isn't # end, so the file may be cut short",
    )
    expect received(since) == []
  })
}

test "files that end with # end give the same mail with --require-end as without" with scenarios {
  with_tool(one_change, () => {
    expect run_command(dry_run) == CommandResult {}
    unmarked = saved_messages()
    expect unmarked.map(message => header(message, "To")) == ["ann@x.org"]

    ending = each("# end\n", "# end\r\n\r\n", "# end\n \t\n", "# end\n# end\n")
    write_inputs(Inputs {
      ..one_change,
      previous: one_change.previous + ending,
      current: one_change.current + "# end\n",
    })

    option = each("", " --require-end")
    since = checkpoint()
    expect run_command(dry_run + option) == CommandResult {} and saved_messages() == unmarked
    expect run_command(real_run + option) == CommandResult {} and received(since) == unmarked
  })
}

test "without --require-end, a file that's cut between lines passes for a whole one"
    with scenarios {
  with_tool(Inputs { ..marked_as_whole, current: "aa  bin/a\n" }, () => {
    expect run_command(dry_run) == CommandResult {}
    expect saved_subjects() == [("bob@x.org", "Your outputs drifted on 2027-01-07: 2 vanished")]
  })
}

test "with --require-end, a digest file that's cut at any byte leads to no mail" (
  outputs: Map<Name, Digest>,
  cut: u16,
) with scenarios {
  with_tool(marked_as_whole, () => {
    (name, time) = each(("old", last_night), ("new", tonight))
    whole =
      "{time}# ended a step\n\n{listing(outputs).join("")}# end\n".replace("\n", each("\n", "\r\n"))
    write_file(name, whole[..Int(cut) % whole.size])

    since = checkpoint()
    run = run_command("{real_run} --require-end")
    expect run.exit_code == 2 and received(since) == []
    expect run.stderr.starts_with("driftmail: {name}: ")
      and run.stderr.ends_with("may be cut short\n")
  })
}

const has_nul = "the line has a NUL byte, which no file's name has"

test "what sha256sum -z prints is refused, and so is a NUL in a name or a comment" with scenarios {
  with_tool(marked_as_whole, () => {
    (name, time) = each(("old", last_night), ("new", tonight))
    (listed, line_number, option) = each(
      ("01  bin/a\u{0}02  lib/b\u{0}03  lib/c\u{0}# end\n", 2, ""),
      ("01  bin/a\u{0}02  lib/b\u{0}03  lib/c\u{0}\n# end\n", 2, " --require-end"),
      ("01  bin/a\n02  lib/{"\u{0}".repeat(10)}c\n", 3, ""),
      ("01  bin/a\n# the libraries\u{0}\u{0}\u{0}\u{0}\n02  lib/b\n03  lib/c\n", 3, ""),
      (whole_listing + `\04  lib/d\n` + "\u{0}\n", 5, ""),
    )
    write_file(name, time + listed)

    since = checkpoint()
    expect_refusal(each(dry_run, real_run, who_run) + option, "{name}:{line_number}: {has_nul}")
    expect received(since) == []
  })
}

test "a name may have another control character, or the four characters that spell a NUL"
    with scenarios {
  sections = """
    New (2):
      lib/d\\\\x00
        now 04
      lib/e\\x01
        now 05
    """
  in_both = "01  bin/a\n02  lib/b\n03  lib/c\n"
  expect_mail(
    in_both,
    "{in_both}04  lib/d\\x00\n05  lib/e\u{1}\n",
    "bin ann@example.org\nlib bob@example.org\n",
    [mbox_entry("bob", "2 new", "310d4b44e38ad456", sections)],
  )
}

test "the owner list may have a NUL in a comment, and spell one in a rule" with scenarios {
  with_tool(Inputs { ..steady, rules: "# \u{0}\nlib\\x00 bob@x.org\n" }, () => {
    expect run_command(dry_run) == CommandResult { stderr: covers_nothing(4) }
  })
}

test "a dry run warns of a slip in a rule, and writes what a real run sends" with scenarios {
  rules = "{each("/bin", "bin//", "bin:")} ann@x.org\nlib bob@x.org\n"
  with_tool(Inputs { ..one_change, rules }, () => {
    expect run_command(dry_run) == CommandResult { stderr: covers_nothing(3) }
    expect saved_messages().map(message => header(message, "To")) == ["release@x.org"]

    since = checkpoint()
    expect run_command(real_run) == CommandResult {}
    expect received(since) == saved_messages()
  })
}

test "a warning has the list's name as it was typed, and counts every line" with scenarios {
  with_tool(Inputs { ..steady, rules: "\n# rules\nlib bob@x.org\nbi ann@x.org" }, () => {
    list = each("owners", "./owners")
    expect run_command("old new {list} --dry-run out")
      == CommandResult { stderr: covers_nothing(6, list) }
    expect read_file("out") == ""
  })
}

test "a pattern follows a library to its next version, in its maintainer's one report"
    with scenarios {
  inputs = Inputs {
    previous: "aa  bin/openssl\naa  lib/libssl.so.3.1\naa  lib/libz.so.1\n",
    current: "bb  bin/openssl\ncc  lib/libssl.so.3.2\naa  lib/libz.so.1\n",
    rules: "match: lib/libssl.so* Ann@x.org\nbin/openssl ann@x.org\nlib bob@x.org\n",
  }

  with_tool(inputs, () => {
    expect run_command(dry_run) == CommandResult {}
    expect saved_subjects()
      == [("Ann@x.org", "Your outputs drifted on 2027-01-07: 1 changed, 1 vanished, 1 new")]

    since = checkpoint()
    expect run_command(real_run) == CommandResult {} and received(since) == saved_messages()
  })
}

test "a wrong pattern is named by its list and line" with scenarios {
  with_tool(Inputs { ..three_reports, rules: "match: docs/** ann@x.org\n" }, () => {
    expect_refusal(
      dry_run,
      "owners:3: ** can't be the last name: a folder covers everything below it already",
    )
  })
}

test "a dry run warns of patterns that cover or win nothing, and a real run doesn't"
    with scenarios {
  rules = "match: bin/* ann@x.org\nbin/a bob@x.org\nmatch: x* ann@x.org\n"
  with_tool(Inputs { ..steady, current: "ab  bin/a\n", rules }, () => {
    expect run_command(dry_run) == CommandResult { stderr: wins_nothing(3) + covers_nothing(5) }
    expect run_command(real_run) == CommandResult {}
  })
}

fn listing_of(paths: [Text]) -> Text { paths.map(path => "aa  {path}\n").join("") }

// Both runs have these outputs, unchanged.
fn unchanged(paths: [Text], rules: [Text]) -> Inputs {
  Inputs { previous: listing_of(paths), current: listing_of(paths), rules: rules.join("\n") }
}

test "--who lists each output once, in order, with its address and the winning line"
    with scenarios {
  in_both = listing_of([
    "lib/py/a.py", "lib/py/a.pyc", "lib/py/keep.pyc", "lib/ssl/a.so", "lib/z/a.so", "top.pyc",
  ])
  rules = """
    match: **/*.pyc ann@x.org
    match: lib/* bob@x.org
    lib/py cy@x.org
    lib/ssl di@x.org
    lib/py/keep.pyc ed@x.org
    lib/py/ cy@x.org
    """
  stdout = """
    cy@x.org\t5\tlib/py/a.py
    ann@x.org\t3\tlib/py/a.pyc
    ed@x.org\t7\tlib/py/keep.pyc
    di@x.org\t6\tlib/ssl/a.so
    bob@x.org\t4\tlib/z/a.so
    bob@x.org\t4\tlib/z/new
    release@x.org\tunowned\told
    ann@x.org\t3\ttop.pyc

    """
  inputs = Inputs { previous: "{in_both}aa  old\n", current: "{in_both}aa  lib/z/new\n", rules }
  with_tool(inputs, () => {
    since = checkpoint()
    expect run_command(who_run) == CommandResult { stdout }
    expect received(since) == []
  })
}

test "--who shows what's literal in a pattern, and spells a path as a report does" with scenarios {
  inputs = unchanged(
    [
      "bin/.sh", "bin/a.sh", "bin/a.SH", "bin/sub/a.sh", "my docs/a.pdf", "my docs/x/y/b.pdf",
      "q/a?1", "q/ab1", "s/*", "s/x", "t/a\t", "t/a9",
    ],
    [
      "match: ./bin/*.sh ann@x.org",
      "match:\t\"my docs/**/*.pdf\" bob@x.org",
      "match: q/a?* cy@x.org",
      "\"s/*\" di@x.org",
      "match: t/*9 ed@x.org",
    ],
  )
  stdout = """
    ann@x.org\t3\tbin/.sh
    release@x.org\tunowned\tbin/a.SH
    ann@x.org\t3\tbin/a.sh
    release@x.org\tunowned\tbin/sub/a.sh
    bob@x.org\t4\tmy docs/a.pdf
    bob@x.org\t4\tmy docs/x/y/b.pdf
    cy@x.org\t5\tq/a?1
    release@x.org\tunowned\tq/ab1
    di@x.org\t6\ts/*
    release@x.org\tunowned\ts/x
    ed@x.org\t7\tt/a9
    release@x.org\tunowned\tt/a\\x09

    """
  with_tool(inputs, () => { expect run_command(who_run) == CommandResult { stdout } })
}

test "--who prints a dry run's warnings" with scenarios {
  inputs = unchanged(
    ["a/tests/x", "a/tests/data/y", "a/tests/data/tests/z", "lib/libssl.so.3", "lib/libz.so.1"],
    [
      "match: lib/lib* ann@x.org",
      "match: lib/libssl* bob@x.org",
      "match: **/tests/ cy@x.org",
      "a/tests/data di@x.org",
      "doc ed@x.org",
    ],
  )
  stdout = """
    cy@x.org\t5\ta/tests/data/tests/z
    di@x.org\t6\ta/tests/data/y
    cy@x.org\t5\ta/tests/x
    ann@x.org\t3\tlib/libssl.so.3
    ann@x.org\t3\tlib/libz.so.1

    """
  with_tool(inputs, () => {
    expect run_command(who_run)
      == CommandResult { stdout, stderr: wins_nothing(4) + covers_nothing(7) }
  })
}

test "--who needs no relay, and many stars don't hold it up" with scenarios {
  paths = ["a".repeat(200), "{"d/".repeat(59)}d"]
  rules = ["match: {"*a".repeat(30)}*b ann@x.org", "match: {"**/d/".repeat(25)}e bob@x.org"]
  with_settings([], unchanged(paths, rules), () => {
    stdout = paths.map(path => "release@x.org\tunowned\t{path}\n").join("")
    expect run_command(who_run)
      == CommandResult { stdout, stderr: covers_nothing(3) + covers_nothing(4) }
  })
}

test "--who checks its inputs as any run does, and then prints no lines" with scenarios {
  with_tool(three_reports, () => {
    expect_refusal("new old owners --who", "the run in new isn't earlier than the one in old")
    expect_refusal(
      "{who_run} --require-end",
      "old: the last line isn't # end, so the file may be cut short",
    )
    write_file("owners", "{addresses}match: ann@x.org\n")
    expect_refusal(who_run, "owners:3: expected a pattern and an address after match:")
  })
}

test "--who is refused with --dry-run" with scenarios {
  with_tool(three_reports, () => {
    run = run_command("{dry_run} --who")
    expect run.exit_code == 2 and run.stdout == "" and read_file("out") is none
    expect run.stderr.contains("--who can't be used with --dry-run")
  })
}

test "--who exits with 1 if its lines can't be written" with scenarios {
  with_tool(three_reports, () => {
    process = start_command(who_run, has_piped_output: true)
    process.close_output()
    expect process.wait_for_exit(1m) == 1
  })
}

// The mbox entry for a report to this address at example.org, on the night after `last_night`.
fn mbox_entry(name: Str, counts: Str, fingerprint: Str, sections: Str) -> Text {
  (outputs, owner, introduction) = if name == "release" {
    ("Unowned", "unowned", "differ between two nightly runs, and have no maintainer")
  } else {
    ("Your", codec.hex("{name}@example.org"), "of yours differ between two nightly runs")
  }

  """
    From nightly@example.org Thu Jan  7 02:00:00 2027
    Date: Thu, 07 Jan 2027 02:00:00 +0000
    From: nightly@example.org
    To: {name}@example.org
    Subject: {outputs} outputs drifted on 2027-01-07: {counts}
    Message-ID: <{owner}.2027-01-07.{fingerprint}@example.org>
    Auto-Submitted: auto-generated
    MIME-Version: 1.0
    Content-Type: text/plain; charset=us-ascii
    Content-Transfer-Encoding: 7bit

    These outputs {introduction}.

    Previous run: 2027-01-06T02:00:00Z
    This run:     2027-01-07T02:00:00Z

    {sections}


    """
}

// A dry run saves just these entries, and a real run sends their messages.
fn expect_mail(previous: Str, current: Str, rules: Str, entries: [Text]) {
  address_lines = "from: nightly@example.org\nunowned: release@example.org\n"
  with_tool(Inputs { previous, current, rules, address_lines }, () => {
    expect run_command(dry_run) == CommandResult {} and read_file("out") == entries.join("")

    since = checkpoint()
    expect run_command(real_run) == CommandResult {} and received(since) == saved_messages()
  })
}

test "a report that has only a move is still sent" with scenarios {
  sections = """
    Moved (1):
      include/12/any
        to include/13/any
    """
  expect_mail("aa  include/12/any\n", "aa  include/13/any\n", "include ann@example.org\n", [
    mbox_entry("ann", "1 moved", "37f7d065d80b73c6", sections),
  ])
}

test "moves come last, in order of their old paths, and are counted only as moves" with scenarios {
  sections = """
    Changed (1):
      lib/a.so
        was 01
        now 11

    Vanished (1):
      lib/gone
        was 04

    Moved (2):
      lib/old/b
        to lib/new/z
      lib/old/c
        to lib/new/a
    """
  expect_mail(
    "01  lib/a.so\n02  lib/old/b\n03  lib/old/c\n04  lib/gone\n",
    "11  lib/a.so\n03  lib/new/a\n02  lib/new/z\n",
    "lib ann@example.org\n",
    [mbox_entry("ann", "1 changed, 1 vanished, 2 moved", "7b3c12b03a7fc7f6", sections)],
  )
}

test "outputs that share a digest stay as vanished and new" with scenarios {
  sections = """
    Vanished (3):
      lib/a/empty
        was 00
      lib/b/empty
        was 00
      lib/one
        was 0a

    New (3):
      lib/c/empty
        now 00
      lib/one-1
        now 0a
      lib/one-2
        now 0a

    Moved (1):
      lib/x
        to lib/y
    """
  expect_mail(
    "00  lib/a/empty\n00  lib/b/empty\n0a  lib/one\n0b  lib/x\n",
    "00  lib/c/empty\n0a  lib/one-1\n0a  lib/one-2\n0B  ./lib/y\n",
    "lib ann@example.org\n",
    [mbox_entry("ann", "3 vanished, 3 new, 1 moved", "4deeff1099d91b22", sections)],
  )
}

test "a path that's in both files is never part of a move" with scenarios {
  sections = """
    Changed (1):
      lib/app.log
        was aa
        now cc

    New (1):
      lib/app.log.1
        now aa

    Moved (1):
      lib/twin
        to lib/twin2
    """
  expect_mail(
    "aa  lib/app.log\nbb  lib/kept\nbb  lib/twin\n",
    "cc  lib/app.log\naa  lib/app.log.1\nbb  lib/kept\nbb  lib/twin2\n",
    "lib ann@example.org\n",
    [mbox_entry("ann", "1 changed, 1 new, 1 moved", "60b32bb715419cef", sections)],
  )
}

test "a pattern's outputs and unowned ones move too, and a new path can put a message first"
    with scenarios {
  expect_mail(
    "aa  lib/libssl.so.3.1\nbb  bin/tool\ncc  stray\n",
    "aa  lib/libssl.so.3.2\ndd  bin/tool\ncc  a stray\n",
    "match: lib/libssl.so* ann@example.org\nbin bob@example.org\n",
    [
      mbox_entry("release", "1 moved", "2a38ed4dd78c350a", "Moved (1):\n  stray\n    to a stray"),
      mbox_entry(
        "bob",
        "1 changed",
        "e774d2b6fe006225",
        "Changed (1):\n  bin/tool\n    was bb\n    now dd",
      ),
      mbox_entry(
        "ann",
        "1 moved",
        "8f6a47003cf03eae",
        "Moved (1):\n  lib/libssl.so.3.1\n    to lib/libssl.so.3.2",
      ),
    ],
  )
}

test "--who lists both paths of a move" with scenarios {
  inputs = Inputs {
    previous: "aa  include/12/any\n",
    current: "aa  include/13/any\n",
    rules: "include ann@x.org\n",
  }

  with_tool(inputs, () => {
    expect run_command(who_run)
      == CommandResult { stdout: "ann@x.org\t3\tinclude/12/any\nann@x.org\t3\tinclude/13/any\n" }
  })
}

test "each of two maintainers hears of a rename from one's folder to the other's" with scenarios {
  with_tool(Inputs { ..steady, previous: "aa  bin/a\n", current: "aa  lib/a\n" }, () => {
    expect run_command(dry_run) == CommandResult {}
    expect saved_subjects() == [
      ("ann@x.org", "Your outputs drifted on 2027-01-07: 1 vanished"),
      ("bob@x.org", "Your outputs drifted on 2027-01-07: 1 new"),
    ]
  })
}

test "a move's paths are escaped as any path is, and a subject can count all four kinds"
    with scenarios {
  previous = "11  bin/a\n22  bin/b\naa  bin/tab\t\nbb  lib/b\n"
  current = "33  bin/a\n44  bin/c\n" + `\aa  bin/two\nlines\\` + "\nbb  lib/b\n"
  with_tool(Inputs { ..steady, previous, current }, () => {
    expect run_command(dry_run) == CommandResult {}
    [message] = saved_messages() else panic("expected one message")
    expect header(message, "Subject")
      == "Your outputs drifted on 2027-01-07: 1 changed, 1 vanished, 1 new, 1 moved"
    expect message.lines().last_items(3)
      == ["Moved (1):", `  bin/tab\x09`, `    to bin/two\x0alines\\`]
  })
}
