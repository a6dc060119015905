// What the input files have in common: lines, comments, and how a mistake is reported.

// A mistake in an input file. It has no line number if it's about the file as a whole.
pub data Mistake { line_number: Int? = none, reason: Text }

pub data Line { number: Int, bytes: [u8] }

pub fn Line.mistake(self, reason: Str) -> Mistake { Mistake { line_number: @number, reason } }

pub spec fn is_comment(line: [u8]) -> Bool {
  opaque
  line.trim().starts_with("#")
}

pub fn Line.is_comment(self) -> Bool {
  claim result == is_comment(@bytes)

  @bytes.trim_start().starts_with("#")
}

// Every line of a file, blank or not, without its LF or CR LF or the file's byte-order mark.
pub spec fn all_in(file: [u8]) -> List<[u8]> {
  (file.strip_prefix("\u{feff}") else file).parts('\n')
    .map(line => line.strip_suffix("\r") else line)
}

pub spec fn is_blank(line: [u8]) -> Bool {
  every byte in line { byte is ' ' | '\t' | '\n' | '\r' | 0x0c }
}

// Returns the lines that aren't blank, without their LF or CR LF.
pub fn split(file: [u8]) -> List<Line> {
  // No line is lost, repeated or moved, and each has its own number.
  claim result.map(line => line.bytes) == all_in(file).filter(line => not is_blank(line))
  claim every line in result { all_in(file).get(line.number - 1) == some(line.bytes) }

  spec pieces = (file.strip_prefix("\u{feff}") else file).parts('\n')
  var found = List<Line>(), number = 0
  for line in (file.strip_prefix("\u{feff}") else file).split('\n') {
    invariant 0 <= number <= pieces.size and _rest.remaining() == pieces[number..]
    invariant found.map(kept => kept.bytes)
      == all_in(file)[..number].filter(done => not is_blank(done))

    prove is_blank(line) == is_blank(all_in(file)[number])
    number += 1
    if not line.trim().is_empty() {
      found.push(Line { number, bytes: line.strip_suffix("\r") else line })
    }
  }

  found
}
