// These tests run the real main against a relay that follows a script.
import extra/mbox
import server/scenarios { CommandResult, read_file, run_command, write_file }
import ./fake_relay { FakeRelay, Relay, Reply, Step }
import ./main as tool

const names: List<Text> = ["ann", "bob", "cy", "di", "ed"]
const real_run = "old new owners --no-tls"

// Each of the five maintainers has a report. The scene gets those, as a dry run saves them.
fn with_reports(scene: fn(List<Text>)) {
  scenarios.run(
    tool.main,
    autostart: false,
    settings: ["SMTP={fake_relay.address}"],
    beside: fake_relay.serve,
    () => {
      write_file("old", "# time: 2027-01-06T02:00:00Z\n")
      write_file(
        "new",
        "# time: 2027-01-07T02:00:00Z\n" + names.map(name => "11  {name}\n").join(""),
      )
      rules = names.map(name => "{name} {name}@x.org\n").join("")
      write_file("owners", "from: nightly@x.org\nunowned: release@x.org\n{rules}")
      expect run_command("old new owners --dry-run out") == CommandResult {}
      saved = mbox.parse(read_file("out") else panic("no mbox file"))
      scene(saved.map(message => message.bytes.utf8_lossy()))
    },
  )
}

test "a relay that refuses nothing sees one connection" with scenarios, FakeRelay = Relay {} {
  with_reports(reports => {
    expect run_command(real_run) == CommandResult {}
    expect FakeRelay.received() == reports
    expect FakeRelay.connection_of_each_try() == [1, 1, 1, 1, 1]
  })
}

test "a relay that takes two messages on a connection gets all five" with scenarios {
  over_limit = Reply.refuse(each(Step.all), each(451, 452, 550, 421))
  with FakeRelay = Relay { limit: 2, over_limit } {
    with_reports(reports => {
      expect run_command(real_run) == CommandResult {}
      expect FakeRelay.received() == reports
      expect FakeRelay.connection_of_each_try() == [1, 1, 1, 2, 2, 2, 3]
    })
  }
}
