// What the input files have in common: lines, comments, paths, and how a mistake is reported.

// A mistake in an input file. It has no line number if it's about the file as a whole.
pub data Mistake { line_number: Int? = none, reason: Text }

pub data Line { number: Int, bytes: [u8] }

pub fn Line.mistake(self, reason: Str) -> Mistake { Mistake { line_number: @number, reason } }

pub fn Line.is_comment(self) -> Bool { @bytes.trim_start().starts_with("#") }

// Returns the lines that aren't blank, without their LF or CR LF.
pub fn split(file: [u8]) -> List<Line> {
  var found = List<Line>(), number = 0
  for line in (file.strip_prefix("\u{feff}") else file).split('\n') {
    number += 1
    if not line.trim().is_empty() {
      found.push(Line { number, bytes: line.strip_suffix("\r") else line })
    }
  }

  found
}

// `find .` starts each path with ./, which doesn't make it another output. This counts any more
// slashes after that too, as in `.//bin`.
pub fn leading_dot_size(path: [u8]) -> Size {
  // Dropping that much never turns a path below this folder into one at the root.
  claim result <= path.size and path[result..].starts_with("/") == path.starts_with("/")

  if path.starts_with("./") { path.skip(1, "/") } else { 0 }
}
