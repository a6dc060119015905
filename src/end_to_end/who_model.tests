// Compares --who, and the warnings about patterns, with a slow model.
import server/scenarios { CommandResult, run_command }
import ./harness {
  covers_nothing, dry_run, header, saved_messages, who_run, wins_nothing, with_tool,
}
import ./model_inputs { Digest, Maintainer, Name, inputs_of, path_on }

// Each rule, with the depth at which it covers each of `Name.all`, or 0. These are worked out by
// hand, for a, a/b, a/b/c, a/bc, ab and z.
table ModelRule | written: Str    | depths: [Int; 6] {
  a             | "a"             | [1, 1, 1, 1, 0, 0]
  a_b           | "a/b"           | [0, 2, 2, 0, 0, 0]
  z             | "z"             | [0, 0, 0, 0, 0, 1]
  a_star        | "match: a*"     | [1, 1, 1, 1, 1, 0]
  in_a          | "match: a/*"    | [0, 2, 2, 2, 0, 0]
  second_b      | "match: */b"    | [0, 2, 2, 0, 0, 0]
  end_b         | "match: **/*b"  | [0, 2, 2, 0, 1, 0]
  end_c         | "match: **/*c"  | [0, 0, 3, 2, 0, 0]
  below_a       | "match: a/**/*" | [0, 2, 3, 2, 0, 0]
}

fn ModelRule.is_pattern(self) -> Bool { @written.starts_with("match:") }

fn ModelRule.address(self) -> Text { "{Maintainer.all[Int(self) % 3].name}@x.org" }

fn model_winner(rules: [ModelRule], output: Name) -> Int? {
  for depth in [3, 2, 1] {
    for is_pattern in [false, true] {
      for at, rule in rules {
        if rule.depths[Int(output)] == depth and rule.is_pattern() == is_pattern { return at }
      }
    }
  }

  none
}

test "--who and its warnings match a model, and it names the one report that lists each drift" (
  before: Map<Name, Digest>,
  after: Map<Name, Digest>,
  rules: List<ModelRule>,
) with scenarios {
  outputs = Name.all.filter(name => before.has(name) or after.has(name))
  var stdout = "", stderr = "", drifted = List<(Text, Text)>()
  for output in outputs {
    (address, line) = match model_winner(rules, output) {
      some(at) => (rules[at].address(), "{3 + at}")
      none => ("release@x.org", "unowned")
    }

    stdout.add("{address}\t{line}\t{output.path}\n")
    if before.get(output) != after.get(output) { drifted.push((output.path, address)) }
  }

  for at, rule in rules {
    if outputs.all(output => rule.depths[Int(output)] == 0) {
      stderr.add(covers_nothing(3 + at))
    } else if rule.is_pattern() and outputs.all(output => model_winner(rules, output) != at) {
      stderr.add(wins_nothing(3 + at))
    }
  }

  rule_lines = rules.map(rule => "{rule.written} {rule.address()}\n")
  with_tool(inputs_of(before, after, rule_lines), () => {
    expect run_command(who_run) == CommandResult { stdout, stderr }
    expect run_command(dry_run) == CommandResult { stderr }

    var reported = List<(Text, Text)>()
    for message in saved_messages() {
      for line in message.lines() {
        if path_on(line) is some(path) { reported.push((path, header(message, "To"))) }
      }
    }

    expect reported.sorted() == drifted
  })
}
