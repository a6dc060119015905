// What a digest file means, for the claims. None of this is shared with the code that reads one.
part of digests

// It has no line ending, and no other ASCII control character below a space.
pub spec fn is_one_line(text: [u8]) -> Bool {
  every byte in text { byte >= ' ' }
}

// Reads a path as a maintainer would in a report: `\\` is a backslash, and `\xNN` is any byte.
pub spec fn name_spelled_by(path: [u8]) -> [u8]? {
  decreases path.size

  first = path.first() else return some([])
  if first != '\\' { return [first] + try name_spelled_by(path[1..]) }
  if path.get(1) == '\\' { return [first] + try name_spelled_by(path[2..]) }
  if path.size < 4 or path[1] != 'x' { return none }
  high = try path[2].to_digit(16)
  low = try path[3].to_digit(16)
  [u8(16 * high + low)] + try name_spelled_by(path[4..])
}
