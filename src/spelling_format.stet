// What a path's spelling means, for the claims. Keep it apart from the code that writes or reads
// one, so that one slip can't change both.
part of spelling

// It has no line ending, and no other ASCII control character below a space.
pub spec fn is_one_line(text: [u8]) -> Bool {
  every byte in text { byte >= ' ' }
}

// Reads a path as a maintainer would in a report: `\\` is a backslash, and `\xNN` is any byte.
pub spec fn name_spelled_by(path: [u8]) -> [u8]? {
  decreases path.size
  claim if result is some(name) { name.size <= path.size }

  first = path.first() else return some([])
  if first != '\\' { return [first] + try name_spelled_by(path[1..]) }
  if path.get(1) == '\\' { return [first] + try name_spelled_by(path[2..]) }
  if path.size < 4 or path[1] != 'x' { return none }
  high = try path[2].to_digit(16)
  low = try path[3].to_digit(16)
  [u8(16 * high + low)] + try name_spelled_by(path[4..])
}

// The path is how `printable` spells some name, and not another way to spell that name.
pub spec fn is_usual_spelling(path: Text) -> Bool {
  name_spelled_by(path) is some(name) and printable(name) == path
}
