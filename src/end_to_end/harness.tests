// The tests in this folder run the real main on a simulated machine. This sets that up, and reads
// what a run saved or sent.
import extra/mbox
import server/scenarios { CommandResult, mail_relay_address, read_file, run_command, write_file }
import ../main as tool

pub const real_run = "old new owners"
pub const dry_run = "old new owners --dry-run out"
pub const who_run = "old new owners --who"

// How the files old, new and owners begin.
pub const last_night = "# time: 2027-01-06T02:00:00Z\n"
pub const tonight = "# time: 2027-01-07T02:00:00Z\n"
pub const addresses = "from: nightly@x.org\nunowned: release@x.org\n"

// The rest of those files. The rules start on line 3.
pub data Inputs {
  previous: Text = "",
  current: Text = "",
  rules: Text = "",
  address_lines: Text = addresses,
}

// Ann, Bob and the unowned paths each have drift. Cy has none.
pub const three_reports = Inputs {
  previous: "11  bin/tool\n22  lib/gone.so\n33  doc/index\n",
  current: "44  bin/tool\n33  doc/index\n55  stray\n",
  rules: "bin ann@x.org\nlib bob@x.org\ndoc cy@x.org\n",
}

pub const whole_listing = "aa  bin/a\nbb  lib/b\ncc  lib/c\n"

// Nothing has drifted.
pub const steady = Inputs {
  previous: whole_listing,
  current: whole_listing,
  rules: "bin ann@x.org\nlib bob@x.org\n",
}

pub const one_change = Inputs { ..steady, current: "ab  bin/a\nbb  lib/b\ncc  lib/c\n" }

pub fn write_inputs(inputs: Inputs) {
  write_file("old", last_night + inputs.previous)
  write_file("new", tonight + inputs.current)
  write_file("owners", inputs.address_lines + inputs.rules)
}

// The machine has these inputs, and a relay that accepts everything.
pub fn with_tool(inputs: Inputs, scene: fn()) {
  with_settings(["SMTP={mail_relay_address("smtp")}"], inputs, scene)
}

pub fn with_settings(settings: [Str], inputs: Inputs, scene: fn()) {
  scenarios.run(tool.main, autostart: false, settings: settings, () => {
    write_inputs(inputs)
    scene()
  })
}

pub fn saved_messages() -> List<Text> {
  mbox.parse(read_file("out") else panic("no mbox file")).map(message => message.bytes.utf8_lossy())
}

// What the relay has received, with an mbox file's line endings.
pub fn received(since: scenarios.Checkpoint) -> List<Text> {
  since.outgoing_calls("MAIL").map(call => call.binary.utf8_lossy().replace("\r\n", "\n"))
}

pub fn header(message: Str, name: Str) -> Text {
  message.replace("\n ", " ").lines().filter_map(line => line.strip_prefix("{name}: ")).join(", ")
}

// The recipient and the subject of each saved message.
pub fn saved_subjects() -> List<(Text, Text)> {
  saved_messages().map(message => (header(message, "To"), header(message, "Subject")))
}

pub fn expect_refusal(arguments: Str, message: Str) {
  expect run_command(arguments) == CommandResult { exit_code: 2, stderr: "driftmail: {message}\n" }
  expect read_file("out") is none
}

pub fn covers_nothing(line_number: Int, list: Str = "owners") -> Text {
  "driftmail: {list}:{line_number}: warning: the rule covers no output\n"
}

pub fn wins_nothing(line_number: Int) -> Text {
  "driftmail: owners:{line_number}: warning: the pattern wins no output\n"
}
