// How a path is spelled, in a report and in the owner list.
part spelling_format, proofs/spelling

// A file's name can hold any bytes. This spells it as one line that's safe to put in a mail, and
// spells no two names alike, so the rest of the program can know an output by that spelling.
pub fn printable(name: [u8]) -> Text {
  // The name can be read back from its spelling, so no other name has that spelling.
  claim name_spelled_by(result) == some(name)
  claim is_one_line(result)

  var shown = "", at = 0
  while at < name.size {
    invariant at <= name.size and name_spelled_by(shown) == some(name[..at]) and is_one_line(shown)

    spec before = shown
    if name.decode_char(at) is some((char, size)) and not char.is_unsafe_to_print() {
      if char == '\\' { shown.add(`\\`) } else { shown.push_char(char) }
      prove if char == '\\' { name[at..at + size] == `\` }
      prove if char != '\\' { shown == before + name[at..at + size] }
      prove if char != '\\' {
        every byte in name[at..at + size] { byte != '\\' and byte >= ' ' }
      }

      proof if char != '\\' { plain_name_spells_itself(name[at..at + size]) }
      prove name_spelled_by(shown[before.size..]) == some(name[at..at + size])
      proof spellings_join(before, shown[before.size..])
      at += size
    } else {
      shown.add("\\x{Int(name[at]).hex(2)}")
      prove name_spelled_by(shown[before.size..]) == some([name[at]])
      proof spellings_join(before, shown[before.size..])
      at += 1
    }
  }

  shown
}

// Returns true if `printable` spells some name this way, so that an output could have this path.
pub fn could_be_path(path: Text) -> Bool {
  claim result == is_usual_spelling(path)

  name_behind(path) is some(name) and printable(name) == path
}

fn name_behind(path: [u8]) -> List<u8>? {
  claim result == name_spelled_by(path)

  var name = List<u8>(), at = 0
  while at < path.size {
    invariant name_spelled_by(path)
      == if name_spelled_by(path[at..]) is some(rest) { some(name + rest) } else { none }

    (byte, size) = if path[at] == '\\' { try leading_escape(path[at..]) } else { (path[at], 1) }
    name.push(byte)
    at += size
  }

  name
}

// Returns the byte that a leading `\\` or `\xNN` stands for, and the size of that escape.
pub fn leading_escape(path: [u8]) -> (u8, Size)? {
  if path.starts_with(`\\`) { return ('\\', 2) }
  if path.size < 4 or not path.starts_with(`\x`) { return none }
  high = try path[2].to_digit(16)
  low = try path[3].to_digit(16)
  (u8(16 * high + low), 4)
}

// `find .` starts each path with ./, which doesn't make it another output. This counts any more
// slashes after that too, as in `.//bin`.
pub fn leading_dot_size(path: [u8]) -> Size {
  // Dropping that much never turns a path below this folder into one at the root.
  claim result <= path.size and path[result..].starts_with("/") == path.starts_with("/")

  if path.starts_with("./") { path.skip(1, "/") } else { 0 }
}
