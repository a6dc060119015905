// These tests run the real main against a relay that follows a script.
import server/scenarios { CommandResult, run_command, start_command, wait }
import ./end_to_end/harness { Inputs, dry_run, saved_messages, write_inputs }
import ./fake_relay { FakeRelay, Relay, Reply, Step }
import ./main as tool

const names: List<Text> = ["ann", "bob", "cy", "di", "ed"]
const broke_off = "the exchange with the relay broke off at the"
const real_run = "old new owners --no-tls"

// Each of the five maintainers has a report. The scene gets those, as a dry run saves them.
fn with_reports(scene: fn(List<Text>)) {
  scenarios.run(
    tool.main,
    autostart: false,
    settings: ["SMTP={fake_relay.address}"],
    beside: fake_relay.serve,
    () => {
      write_inputs(Inputs {
        current: names.map(name => "11  {name}\n").join(""),
        rules: names.map(name => "{name} {name}@x.org\n").join(""),
      })

      expect run_command(dry_run) == CommandResult {}
      scene(saved_messages())
    },
  )
}

test "a relay that refuses nothing sees one connection" with scenarios, FakeRelay = Relay {} {
  with_reports(reports => {
    expect run_command(real_run) == CommandResult {}
    expect FakeRelay.received() == reports
    expect FakeRelay.connection_of_each_try() == [1, 1, 1, 1, 1]
  })
}

test "a relay that takes two messages on a connection gets all five" with scenarios {
  over_limit = Reply.refuse(each(Step.all), each(451, 452, 550, 421))
  with FakeRelay = Relay { limit: 2, over_limit } {
    with_reports(reports => {
      expect run_command(real_run) == CommandResult {}
      expect FakeRelay.received() == reports
      expect FakeRelay.connection_of_each_try() == [1, 1, 1, 2, 2, 2, 3]
    })
  }
}

test "a relay that hangs up at a connection's third RCPT or DATA gets all five" with scenarios {
  with FakeRelay = Relay { limit: 2, over_limit: :hang_up(each(Step.recipient, :data)) } {
    with_reports(reports => {
      expect run_command(real_run) == CommandResult {}
      expect FakeRelay.received() == reports
      expect FakeRelay.connection_of_each_try() == [1, 1, 1, 2, 2, 2, 3]
    })
  }
}

// Each way to leave a try without an answer, while it's certain that the report hasn't gone.
fn each_early_break() -> Reply {
  step = each(Step.sender, :recipient, :data)
  each(Reply.hang_up(step), :go_silent(step), :talk_nonsense(step))
}

test "however a used connection breaks off before a report's text, a new one brings it"
    with scenarios, FakeRelay = Relay { limit: 1, over_limit: each_early_break() } {
  with_reports(reports => {
    expect run_command(real_run) == CommandResult {}
    expect FakeRelay.received() == reports
    expect FakeRelay.connection_of_each_try() == [1, 1, 2, 2, 3, 3, 4, 4, 5]
  })
}

test "a report that breaks off in the same way on the new connection isn't tried a third time"
    with scenarios {
  reply = each_early_break()
  with FakeRelay = Relay { script: [:accept, reply, reply] } {
    with_reports(reports => {
      run = run_command(real_run)
      expect run.exit_code == 1 and run.stderr.lines().size == 1
      expect run.stderr.starts_with("driftmail: bob@x.org: not sent: {broke_off} ")
      expect FakeRelay.received() == reports[..1] + reports[2..]
      expect FakeRelay.connection_of_each_try() == [1, 1, 2, 3, 3, 3]
    })
  }
}

// Bob's address is refused on the shared connection, and again on his own.
fn refusing_bob(step: Step, code: Int) -> List<Reply> {
  [:accept, :refuse(step, code), :refuse(step, code)]
}

fn expect_all_but_bobs(reports: [Text], code: Int) {
  stderr = "driftmail: bob@x.org: not sent: the relay answered {code} no\n"
  expect run_command(real_run) == CommandResult { exit_code: 1, stderr }
  expect FakeRelay.received() == reports[..1] + reports[2..]
}

test "a bad address stops nobody else, on a relay that allows one connection at a time"
    with scenarios, FakeRelay = Relay { script: refusing_bob(:recipient, 550), lingers: 2ms } {
  with_reports(reports => expect_all_but_bobs(reports, 550))
}

test "a 530 for one address stops nobody else"
    with scenarios, FakeRelay = Relay { script: refusing_bob(:recipient, 530) } {
  with_reports(reports => expect_all_but_bobs(reports, 530))
}

test "no refusal of one report's address or text stops the others, whatever its code"
    with scenarios {
  code = each(400..600)
  with FakeRelay = Relay { script: refusing_bob(each(Step.recipient, :data, :end_of_data), code) } {
    with_reports(reports => expect_all_but_bobs(reports, code))
  }
}

test "a relay that allows one connection at a time, and two messages on it, gets all five"
    with scenarios,
      FakeRelay = Relay { limit: 2, over_limit: :refuse(:sender, 451), lingers: 2ms } {
  with_reports(reports => {
    expect run_command(real_run) == CommandResult {}
    expect FakeRelay.received() == reports
  })
}

test "a connection that the library opens by itself waits for a busy relay too" with scenarios {
  over_limit = each(Reply.refuse(:sender, 421), :hang_up(:sender))
  with FakeRelay = Relay { limit: 1, over_limit, lingers: 4s } {
    with_reports(reports => {
      expect run_command(real_run) == CommandResult {}
      expect FakeRelay.received() == reports
    })
  }
}

// What's printed if the relay turns away this report's connection for good.
fn turned_away_at(at: Int) -> Text {
  "driftmail: {names[at]}@x.org: not sent: the relay answered 421 too many connections\n"
    + names[at + 1..].map(name => "driftmail: {name}@x.org: not sent: not tried\n").join("")
}

test "a relay that stays busy is tried for five seconds, with pauses, and then the run ends"
    with scenarios, FakeRelay = Relay { script: refusing_bob(:recipient, 550), lingers: 1h } {
  with_reports(_ => {
    process = start_command(real_run)
    wait(4_900ms)
    expect process.stderr() == ""
    wait(300ms)
    expect process.exit_code() == 1 and process.stderr() == turned_away_at(1)
    expect 5 <= FakeRelay.connections_turned_away() <= 20
  })
}

test "a relay that turns away the run's first connection is tried only once"
    with scenarios, FakeRelay = Relay { busy_until: Clock.now() + 1000h } {
  with_reports(_ => {
    expect run_command(real_run) == CommandResult { exit_code: 1, stderr: turned_away_at(0) }
    expect FakeRelay.connections_turned_away() == 1
  })
}

test "a refusal that the library has tried on a new connection isn't tried a third time"
    with scenarios,
      FakeRelay = Relay { script: [:accept, :refuse(:sender, 421), :refuse(:sender, 421)] } {
  with_reports(_ => {
    stderr = "driftmail: bob@x.org: not sent: the relay answered 421 no\n"
    expect run_command(real_run) == CommandResult { exit_code: 1, stderr }
    expect FakeRelay.connection_of_each_try() == [1, 1, 2, 3, 3, 3]
  })
}

test "a silent relay is given up after three reports, and each is named as it fails"
    with scenarios, FakeRelay = Relay { limit: 0, over_limit: :go_silent(:sender) } {
  with_reports(_ => {
    process = start_command(real_run)
    var stderr = ""
    for name in ["ann", "bob", "cy"] {
      wait(4m + 50s)
      expect process.stderr() == stderr
      wait(11s)
      stderr.add("driftmail: {name}@x.org: not sent: {broke_off} sender step\n")
      expect process.stderr().starts_with(stderr)
    }

    for name in ["di", "ed"] { stderr.add("driftmail: {name}@x.org: not sent: not tried\n") }
    expect process.exit_code() == 1 and process.stderr() == stderr
    expect FakeRelay.connection_of_each_try() == [1, 2, 3]
  })
}

test "a relay that goes silent after each report gets all five"
    with scenarios, FakeRelay = Relay { ignores_reset: true } {
  with_reports(reports => {
    expect run_command(real_run) == CommandResult {}
    expect FakeRelay.received() == reports
    expect FakeRelay.connection_of_each_try() == [1, 2, 3, 4, 5]
  })
}

// The replies that the model knows, and the words for a report that ends that way.
table ModelReply | scripted: Reply              | words: Str {
  accept         | :accept                      | ""
  defer_sender   | :refuse(:sender, 451)        | "not sent: the relay answered 451 no"
  demand_login   | :refuse(:sender, 530)        | "not sent: the relay answered 530 no"
  reject_address | :refuse(:recipient, 550)     | "not sent: the relay answered 550 no"
  shut_down      | :refuse(:recipient, 421)     | "not sent: the relay answered 421 no"
  ask_for_login  | :refuse(:recipient, 530)     | "not sent: the relay answered 530 no"
  defer_data     | :refuse(:data, 452)          | "not sent: the relay answered 452 no"
  reject_text    | :refuse(:end_of_data, 554)   | "not sent: the relay answered 554 no"
  drop_address   | :hang_up(:recipient)         | "not sent: {broke_off} recipients step"
  drop_text      | :hang_up(:end_of_data)       | "may or may not have been sent: {broke_off} end of data step"
  ignore_sender  | :go_silent(:sender)          | "not sent: {broke_off} sender step"
  ignore_data    | :go_silent(:data)            | "not sent: {broke_off} data step"
  ignore_text    | :go_silent(:end_of_data)     | "may or may not have been sent: {broke_off} end of data step"
  garble_sender  | :talk_nonsense(:sender)      | "not sent: {broke_off} sender step"
  garble_text    | :talk_nonsense(:end_of_data) | "may or may not have been sent: {broke_off} end of data step"
}

fn ModelReply.keeps_text(self) -> Bool {
  self is :accept | :drop_text | :ignore_text | :garble_text
}

data Expected { connections: List<Int> = [], received: List<Text> = [], stderr: Text = "" }

// Works out from the rules what the relay should see, and what the user should be told.
fn model(reports: [Text], replies: [ModelReply]) -> Expected {
  var expected = Expected {}, connection = 1, has_given_up = false
  var unanswered = List<Bool>()
  for at, name in names {
    if has_given_up {
      expected.stderr.add("driftmail: {name}@x.org: not sent: not tried\n")
      continue
    }

    is_shared = expected.connections.has(connection)
    expected.connections.push(connection)
    if is_shared and not replies[expected.connections.size - 1].keeps_text() {
      connection += 1
      expected.connections.push(connection)
    }

    reply = replies[expected.connections.size - 1]
    if reply.keeps_text() { expected.received.push(reports[at]) }
    if reply is not :accept {
      expected.stderr.add("driftmail: {name}@x.org: {reply.words}\n")
    }

    unanswered.push(reply.scripted is :hang_up(_) | :go_silent(_) | :talk_nonsense(_))
    if reply is :shut_down or unanswered[at] { connection += 1 }
    has_given_up = reply is :demand_login or unanswered.last_items(3) == [true, true, true]
  }

  expected
}

fn expect_modeled_run(reports: [Text], replies: [ModelReply]) {
  expected = model(reports, replies)
  exit_code = if expected.stderr.is_empty() { 0 } else { 1 }
  expect run_command(real_run) == CommandResult { exit_code, stderr: expected.stderr }
  expect FakeRelay.received() == expected.received
  expect FakeRelay.connection_of_each_try() == expected.connections
}

test "whatever the relay does, each report gets the tries that the rules give it" (
  replies: [ModelReply; 10],
) with scenarios, FakeRelay = Relay { script: replies.map(reply => reply.scripted) } {
  with_reports(reports => expect_modeled_run(reports, replies))
}

type Milliseconds = Int where 0 <= it <= 4_900

test "however long the relay stays busy after a connection, up to five seconds, no report suffers" (
  replies: [ModelReply; 10],
  ms: Milliseconds,
) with scenarios {
  lingers = each(Duration.from_ms(ms), 4_900ms)
  with FakeRelay = Relay { script: replies.map(reply => reply.scripted), lingers } {
    with_reports(reports => expect_modeled_run(reports, replies))
  }
}

test "only three unanswered reports in a row end the run, in whatever order replies come"
    with scenarios {
  replies = List.filled_by(10, at => if at < 4 {
    each(ModelReply.accept, :defer_data, :drop_address)
  } else {
    :ignore_text
  })

  with FakeRelay = Relay { script: replies.map(reply => reply.scripted) } {
    with_reports(reports => expect_modeled_run(reports, replies))
  }
}

fn any_reply(kind: u8, step: Step) -> Reply {
  replies: List<Reply> = [:accept, :hang_up(step), :go_silent(step), :talk_nonsense(step)]
  (replies + [421, 451, 530, 550].map(code => Reply.refuse(step, code)))[Int(kind) % 8]
}

test "whatever the relay does, it gets no report twice, and each that it lacks is named" (
  script: List<(u8, Step)>,
)
    with scenarios,
      FakeRelay = Relay { script: script.map(((kind, step)) => any_reply(kind, step)) } {
  with_reports(reports => {
    run = run_command(real_run)
    received = FakeRelay.received()
    expect received == reports.filter(report => received.has(report))
    expect run.exit_code == if run.stderr.is_empty() { 0 } else { 1 }
    for at, name in names {
      expect run.stderr.count(" {name}@x.org: ") <= 1
      expect run.stderr.contains(" {name}@x.org: not sent: ") == not received.has(reports[at])
    }
  })
}
