const tonight = Moment.from_seconds(1_799_287_200)

test "a maintainer's report has a section for each kind of change" {
  report = Report {
    owner: :maintainer("ann@x.org"),
    entries: [
      Drift { path: "a", change: :new("11") },
      Drift { path: "b", change: :changed("22", "33") },
      Drift { path: "c", change: :vanished("44") },
      Drift { path: "d", change: :changed("55", "66") },
    ],
  }

  expect subject(report, tonight)
    == "Your outputs drifted on 2027-01-07: 2 changed, 1 vanished, 1 new"
  expect body(report, tonight - 24h, tonight) == """
    These outputs of yours differ between two nightly runs.

    Previous run: 2027-01-06T02:00:00Z
    This run:     2027-01-07T02:00:00Z

    Changed (2):
      b
        was 22
        now 33
      d
        was 55
        now 66

    Vanished (1):
      c
        was 44

    New (1):
      a
        now 11

    """
}

test "the unowned report says so, and an empty section is left out" {
  report = Report { owner: :nobody, entries: [Drift { path: "a", change: :new("11") }] }
  expect subject(report, tonight) == "Unowned outputs drifted on 2027-01-07: 1 new"
  expect body(report, tonight - 24h, tonight) == """
    These outputs differ between two nightly runs, and have no maintainer.

    Previous run: 2027-01-06T02:00:00Z
    This run:     2027-01-07T02:00:00Z

    New (1):
      a
        now 11

    """
}

test "moves come last, with both paths and no digest" {
  report = Report {
    owner: :maintainer("ann@x.org"),
    entries: [
      Drift { path: "a", change: :moved("z") },
      Drift { path: "b", change: :new("11") },
      Drift { path: "d", change: :moved("c") },
    ],
  }

  expect subject(report, tonight) == "Your outputs drifted on 2027-01-07: 1 new, 2 moved"
  expect body(report, tonight - 24h, tonight) == """
    These outputs of yours differ between two nightly runs.

    Previous run: 2027-01-06T02:00:00Z
    This run:     2027-01-07T02:00:00Z

    New (1):
      b
        now 11

    Moved (2):
      a
        to z
      d
        to c

    """
}
