// Small inputs for the generated tests, and what their models share.
import ./harness { Inputs }

// Few names, in order, so that rules nest, and some only look as if they cover a path.
pub table Name | path: Str {
  a            | "a"
  a_b          | "a/b"
  a_b_c        | "a/b/c"
  a_bc         | "a/bc"
  ab           | "ab"
  z            | "z"
}

pub type Digest = aa | bb

pub type Maintainer = ann | bob | release

pub fn listing(outputs: Map<Name, Digest>) -> List<Text> {
  outputs.map((name, digest) => "{digest.name}  {name.path}\n")
}

pub fn inputs_of(
  before: Map<Name, Digest>,
  after: Map<Name, Digest>,
  rule_lines: [Text],
) -> Inputs {
  Inputs {
    previous: listing(before).join(""),
    current: listing(after).join(""),
    rules: rule_lines.join(""),
  }
}

// The path on a report's line, which is an entry's own or the new one of a move.
pub fn path_on(line: Str) -> Text? {
  if line.starts_with("  ") and line[2] != ' ' {
    line[2..]
  } else {
    try line.strip_prefix("    to ")
  }
}
