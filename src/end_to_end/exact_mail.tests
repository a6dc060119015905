// Spells out a run's mail byte for byte.
import codec
import server/scenarios { CommandResult, checkpoint, read_file, run_command }
import ./harness { Inputs, dry_run, real_run, received, saved_messages, with_tool }

// The mbox entry for a report to this address at example.org, on the night after `last_night`. The
// one to "release" is the unowned report.
pub fn mbox_entry(name: Str, counts: Str, fingerprint: Str, sections: Str) -> Text {
  (outputs, owner, introduction) = if name == "release" {
    ("Unowned", "unowned", "differ between two nightly runs, and have no maintainer")
  } else {
    ("Your", codec.hex("{name}@example.org"), "of yours differ between two nightly runs")
  }

  """
    From nightly@example.org Thu Jan  7 02:00:00 2027
    Date: Thu, 07 Jan 2027 02:00:00 +0000
    From: nightly@example.org
    To: {name}@example.org
    Subject: {outputs} outputs drifted on 2027-01-07: {counts}
    Message-ID: <{owner}.2027-01-07.{fingerprint}@example.org>
    Auto-Submitted: auto-generated
    MIME-Version: 1.0
    Content-Type: text/plain; charset=us-ascii
    Content-Transfer-Encoding: 7bit

    These outputs {introduction}.

    Previous run: 2027-01-06T02:00:00Z
    This run:     2027-01-07T02:00:00Z

    {sections}


    """
}

// A dry run saves just these entries, and a real run sends their messages.
pub fn expect_mail(
  previous: Str,
  current: Str,
  rules: Str,
  entries: [Text],
  unowned_to: Str = "release",
) {
  address_lines = "from: nightly@example.org\nunowned: {unowned_to}@example.org\n"
  with_tool(Inputs { previous, current, rules, address_lines }, () => {
    expect run_command(dry_run) == CommandResult {} and read_file("out") == entries.join("")

    since = checkpoint()
    expect run_command(real_run) == CommandResult {} and received(since) == saved_messages()
  })
}
