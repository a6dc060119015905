// How the mail shows a renamed output.
import server/scenarios { CommandResult, run_command }
import ./exact_mail { expect_mail, mbox_entry }
import ./harness { Inputs, dry_run, header, saved_messages, saved_subjects, steady, with_tool }

test "a report that has only a move is still sent" with scenarios {
  sections = """
    Moved (1):
      include/12/any
        to include/13/any
    """
  expect_mail("aa  include/12/any\n", "aa  include/13/any\n", "include ann@example.org\n", [
    mbox_entry("ann", "1 moved", "37f7d065d80b73c6", sections),
  ])
}

test "moves come last, in order of their old paths, and are counted only as moves" with scenarios {
  sections = """
    Changed (1):
      lib/a.so
        was 01
        now 11

    Vanished (1):
      lib/gone
        was 04

    Moved (2):
      lib/old/b
        to lib/new/z
      lib/old/c
        to lib/new/a
    """
  expect_mail(
    "01  lib/a.so\n02  lib/old/b\n03  lib/old/c\n04  lib/gone\n",
    "11  lib/a.so\n03  lib/new/a\n02  lib/new/z\n",
    "lib ann@example.org\n",
    [mbox_entry("ann", "1 changed, 1 vanished, 2 moved", "7b3c12b03a7fc7f6", sections)],
  )
}

test "outputs that share a digest stay as vanished and new" with scenarios {
  sections = """
    Vanished (3):
      lib/a/empty
        was 00
      lib/b/empty
        was 00
      lib/one
        was 0a

    New (3):
      lib/c/empty
        now 00
      lib/one-1
        now 0a
      lib/one-2
        now 0a

    Moved (1):
      lib/x
        to lib/y
    """
  expect_mail(
    "00  lib/a/empty\n00  lib/b/empty\n0a  lib/one\n0b  lib/x\n",
    "00  lib/c/empty\n0a  lib/one-1\n0a  lib/one-2\n0B  ./lib/y\n",
    "lib ann@example.org\n",
    [mbox_entry("ann", "3 vanished, 3 new, 1 moved", "4deeff1099d91b22", sections)],
  )
}

test "a path that's in both files is never part of a move" with scenarios {
  sections = """
    Changed (1):
      lib/app.log
        was aa
        now cc

    New (1):
      lib/app.log.1
        now aa

    Moved (1):
      lib/twin
        to lib/twin2
    """
  expect_mail(
    "aa  lib/app.log\nbb  lib/kept\nbb  lib/twin\n",
    "cc  lib/app.log\naa  lib/app.log.1\nbb  lib/kept\nbb  lib/twin2\n",
    "lib ann@example.org\n",
    [mbox_entry("ann", "1 changed, 1 new, 1 moved", "60b32bb715419cef", sections)],
  )
}

test "a pattern's outputs and unowned ones move too, and a new path can put a message first"
    with scenarios {
  expect_mail(
    "aa  lib/libssl.so.3.1\nbb  bin/tool\ncc  stray\n",
    "aa  lib/libssl.so.3.2\ndd  bin/tool\ncc  a stray\n",
    "match: lib/libssl.so* ann@example.org\nbin bob@example.org\n",
    [
      mbox_entry("release", "1 moved", "2a38ed4dd78c350a", "Moved (1):\n  stray\n    to a stray"),
      mbox_entry(
        "bob",
        "1 changed",
        "e774d2b6fe006225",
        "Changed (1):\n  bin/tool\n    was bb\n    now dd",
      ),
      mbox_entry(
        "ann",
        "1 moved",
        "8f6a47003cf03eae",
        "Moved (1):\n  lib/libssl.so.3.1\n    to lib/libssl.so.3.2",
      ),
    ],
  )
}

test "each of two maintainers hears of a rename from one's folder to the other's" with scenarios {
  with_tool(Inputs { ..steady, previous: "aa  bin/a\n", current: "aa  lib/a\n" }, () => {
    expect run_command(dry_run) == CommandResult {}
    expect saved_subjects() == [
      ("ann@x.org", "Your outputs drifted on 2027-01-07: 1 vanished"),
      ("bob@x.org", "Your outputs drifted on 2027-01-07: 1 new"),
    ]
  })
}

test "a rename to an unowned path is no move, even if its maintainer gets the unowned report"
    with scenarios {
  bobs_sections = "Vanished (1):\n  lib/b\n    was 02\n\nNew (1):\n  lib/a\n    now 01"
  entries = [
    mbox_entry("ann", "1 vanished", "85054a26e9172096", "Vanished (1):\n  bin/a\n    was 01"),
    mbox_entry("bob", "1 vanished, 1 new", "d3088488ded1338e", bobs_sections),
    mbox_entry("release", "1 new", "5c043a1a0388433f", "New (1):\n  stray\n    now 02")
      .replace("To: release@", "To: bob@"),
  ]
  expect_mail(
    "01  bin/a\n02  lib/b\n",
    "01  lib/a\n02  stray\n",
    "bin ann@example.org\nlib bob@example.org\n",
    entries,
    unowned_to: "bob",
  )
}

test "a move's paths are escaped as any path is, and a subject can count all four kinds"
    with scenarios {
  previous = "11  bin/a\n22  bin/b\naa  bin/tab\t\nbb  lib/b\n"
  current = "33  bin/a\n44  bin/c\n" + `\aa  bin/two\nlines\\` + "\nbb  lib/b\n"
  with_tool(Inputs { ..steady, previous, current }, () => {
    expect run_command(dry_run) == CommandResult {}
    [message] = saved_messages() else panic("expected one message")
    expect header(message, "Subject")
      == "Your outputs drifted on 2027-01-07: 1 changed, 1 vanished, 1 new, 1 moved"
    expect message.lines().last_items(3)
      == ["Moved (1):", `  bin/tab\x09`, `    to bin/two\x0alines\\`]
  })
}
