// Compares the mail, and the warnings about plain rules, with a slow model.
import server/scenarios { CommandResult, checkpoint, read_file, run_command, write_file }
import ./harness {
  addresses, covers_nothing, dry_run, header, last_night, real_run, received, saved_messages,
  tonight, with_tool,
}
import ./model_inputs { Digest, Maintainer, Name, inputs_of, listing, path_on }

// Names the report that an output belongs in, by the start of its subject and its recipient.
fn model_report(name: Name, rules: Map<Name, Maintainer>) -> Text {
  var report = "Unowned release@x.org"
  for rule in Name.all {
    if rules.get(rule) is some(maintainer) and "{name.path}/".starts_with("{rule.path}/") {
      report = "Your {maintainer.name}@x.org"
    }
  }

  report
}

// The old and the new name of each move, in order of the old.
fn model_moves(
  before: Map<Name, Digest>,
  after: Map<Name, Digest>,
  rules: Map<Name, Maintainer>,
) -> List<(Name, Name)> {
  Digest.all
    .filter_map(digest => {
      [from] =
        Name.all.filter(name => before.get(name) == digest and not after.has(name)) else return none
      [to] =
        Name.all.filter(name => after.get(name) == digest and not before.has(name)) else return none
      if model_report(from, rules) == model_report(to, rules) { (from, to) } else { none }
    })
    .sorted_by(((from, _)) => from.path)
}

// Works out the slow way what each report lists.
fn model(
  before: Map<Name, Digest>,
  after: Map<Name, Digest>,
  rules: Map<Name, Maintainer>,
) -> Map<Text, List<Text>> {
  moved = model_moves(before, after, rules)
  var listed = Map<Text, List<Text>>()
  for (was_there, is_there) in [(true, true), (true, false), (false, true)] {
    for name in Name.all {
      if before.has(name) != was_there or after.has(name) != is_there { continue }
      if before.get(name) == after.get(name) { continue }
      if moved.any(((from, to)) => name == from or name == to) { continue }

      edit lines = listed.get_or_insert(model_report(name, rules), [])
      lines.push("  {name.path}")
      if before.get(name) is some(digest) { lines.push("    was {digest.name}") }
      if after.get(name) is some(digest) { lines.push("    now {digest.name}") }
    }
  }

  for (from, to) in moved {
    listed.get_or_insert(model_report(from, rules), [])
      .append(["  {from.path}", "    to {to.path}"])
  }

  listed
}

// What a dry run should print, if these rules are on the owner list's lines from `first_line` on.
fn model_warnings(outputs: [Name], rules: [Name], first_line: Int) -> Text {
  var warnings = ""
  for at, rule in rules {
    if not outputs.any(name => "{name.path}/".starts_with("{rule.path}/")) {
      warnings.add(covers_nothing(first_line + at))
    }
  }

  warnings
}

// What the subject should count, going by the body's headings, such as `New (2):`.
fn counts_in(message: Str) -> Text {
  message.lines()
    .filter_map(line => {
      (title, count) = (try line.strip_suffix("):")).cut_text(" (")
      " {try count} {title.lower_ascii()}"
    })
    .join(",")
}

test "the mail matches a simple model, in whatever order the lines come" (
  before: Map<Name, Digest>,
  after: Map<Name, Digest>,
  rules: Map<Name, Maintainer>,
) with scenarios {
  rule_lines = rules.map((name, maintainer) => "{name.path} {maintainer.name}@x.org\n")
  with_tool(inputs_of(before, after, rule_lines), () => {
    outputs = before.keys() + after.keys()
    expect run_command(dry_run)
      == CommandResult { stderr: model_warnings(outputs, rules.keys(), 3) }

    saved = saved_messages()
    listed = Map.of(
      saved,
      message => (
        "{header(message, "Subject").cut(' ').0} {header(message, "To")}",
        message.lines().filter(line => line.starts_with("  ")).map(line => "{line}"),
      ),
    )
    expect listed == model(before, after, rules) and listed.size == saved.size
    expect Set.of(saved.map(message => header(message, "Message-ID"))).size == saved.size

    // The messages are in order of their first paths.
    expect listed
      .map((_, report) => report.filter_map(line => path_on(line)).min() else "")
      .is_sorted()
    expect saved.all(message => header(message, "Subject").ends_with(":{counts_in(message)}"))

    since = checkpoint()
    expect run_command(real_run) == CommandResult {}
    expect received(since) == saved
    expect since.outgoing_calls("MAIL").map(call => copy call.text.lines()[0])
      == saved.map(message => "MAIL {header(message, "To")} from nightly@x.org")

    write_file("old", listing(before).reversed().join("") + last_night)
    write_file("new", listing(after).reversed().join("") + tonight)
    write_file("owners", rule_lines.reversed().join("") + addresses)
    expect run_command("old new owners --dry-run again")
      == CommandResult { stderr: model_warnings(outputs, rules.keys().reversed(), 1) }
    expect read_file("again") == read_file("out")
  })
}

test "each line of a rule that covers nothing has its own warning, even if it's repeated" (
  before: Map<Name, Digest>,
  after: Map<Name, Digest>,
  rules: List<Name>,
) with scenarios {
  (start, end) = each(("", ""), (`"./`, `/"`))
  rule_lines = rules.map(name => "{start}{name.path}{end} ann@x.org\n")
  with_tool(inputs_of(before, after, rule_lines), () => {
    stderr = model_warnings(before.keys() + after.keys(), rules, 3)
    expect run_command(dry_run) == CommandResult { stderr }
  })
}
