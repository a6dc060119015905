// What a real run sends, and its settings. delivery.tests has the relays that follow a script.
import server/scenarios { CommandResult, checkpoint, run_command, set_peer, start_command, wait }
import ./harness {
  Inputs, covers_nothing, dry_run, expect_refusal, real_run, received, saved_messages,
  three_reports, with_settings, with_tool,
}

test "a dry run sends nothing, and a real run sends what it saved" with scenarios {
  with_tool(three_reports, () => {
    since = checkpoint()
    expect run_command(dry_run) == CommandResult {}
    expect received(since) == []

    expect run_command(each(real_run, "{real_run} --no-tls")) == CommandResult {}
    expect received(since) == saved_messages()
    expect since.outgoing_calls("MAIL").map(call => call.text.lines()[0]) == [
      "MAIL ann@x.org from nightly@x.org",
      "MAIL bob@x.org from nightly@x.org",
      "MAIL release@x.org from nightly@x.org",
    ]
  })
}

// A long line is folded, and the rest of it could start with whatever mbox or SMTP treats
// specially.
test "a folded path can't start a message or end one" with scenarios {
  special = each("From nightly@x.org Thu Jan  7 02:00:00 2027", ">From ", ".")
  paths = List.filled_by(80, padding => "11  é{"x".repeat(padding)}{special}\n")
  with_tool(Inputs { current: paths.join(""), rules: three_reports.rules }, () => {
    expect run_command(dry_run)
      == CommandResult { stderr: covers_nothing(3) + covers_nothing(4) + covers_nothing(5) }

    since = checkpoint()
    expect run_command(real_run) == CommandResult {}
    expect received(since) == saved_messages() and saved_messages().size == 1
  })
}

test "each message that the relay doesn't confirm is named" with scenarios {
  with_tool(three_reports, () => {
    (response, outcome) = each(
      (scenarios.PeerResponse.status(550), "not sent: the relay answered 550 as the scene has it"),
      (:status(451), "not sent: the relay answered 451 as the scene has it"),
      (
        :drop,
        "may or may not have been sent: the exchange with the relay broke off at the end of data step",
      ),
      (
        :stall,
        "may or may not have been sent: the exchange with the relay broke off at the end of data step",
      ),
    )
    set_peer("smtp", response)
    stderr = ["ann", "bob", "release"].map(name => "driftmail: {name}@x.org: {outcome}\n").join("")
    expect run_command(real_run) == CommandResult { exit_code: 1, stderr }
  })
}

test "a relay that's down is tried only once" with scenarios {
  with_tool(three_reports, () => {
    set_peer("smtp", :down)
    stderr = """
      driftmail: ann@x.org: not sent: couldn't connect to the relay: connection refused
      driftmail: bob@x.org: not sent: not tried
      driftmail: release@x.org: not sent: not tried

      """
    expect run_command(real_run) == CommandResult { exit_code: 1, stderr }
  })
}

test "a rerun after a crash sends the rest, and only exact copies of the others" with scenarios {
  with_tool(three_reports, () => {
    expect run_command(dry_run).exit_code == 0
    since = checkpoint()
    set_peer("smtp", :slow(1m))
    sent_before_crash = each(1..=3)
    process = start_command(real_run)
    wait(1m * sent_before_crash - 30s)
    process.signal(:kill)
    wait(5h)

    set_peer("smtp", :ok)
    expect run_command(real_run) == CommandResult {}
    expect received(since) == saved_messages()[..sent_before_crash] + saved_messages()
  })
}

test "two runs at once send the same messages" with scenarios {
  with_tool(three_reports, () => {
    expect run_command(dry_run).exit_code == 0
    since = checkpoint()
    for process in [start_command(real_run), start_command(real_run)] {
      expect process.wait_for_exit(1m) == 0
    }

    expect received(since).sorted() == (saved_messages() + saved_messages()).sorted()
  })
}

test "a wrong setting is refused even on a night with no drift, but not in a dry run"
    with scenarios {
  no_relay = "set SMTP to the relay's HOST:PORT, or use --dry-run"
  (environment, option, message) = each(
    ("OTHER=1", "", no_relay),
    (
      "SMTP=x.org:25 SMTP_LOGIN=a:b@y.org",
      "",
      "set SMTP_LOGIN to USER:PASSWORD@HOST, with the host that's in SMTP",
    ),
    ("SMTP=log", "", no_relay),
    ("SMTP=mail.x.org", "", no_relay),
    ("SMTP=mail.x.org:25", " --no-tls", "--no-tls is only for a relay on this machine"),
    (
      "SMTP=localhost:25 SMTP_LOGIN=a:b@localhost",
      " --no-tls",
      "SMTP_LOGIN can't be used with --no-tls",
    ),
  )
  with_settings(environment.words().list(), Inputs {}, () => {
    expect_refusal("{real_run}{option}", message)
    expect run_command(dry_run) == CommandResult {}
  })
}
