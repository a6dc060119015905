import codec

// Undoes `printable`, which is only possible if it spells no two names alike.
pub fn name_of(shown: [u8]) -> List<u8> {
  first = shown.first() else return []
  if first != '\\' { return concat([[first], name_of(shown[1..])]) }
  if shown[1] == '\\' { return concat([[first], name_of(shown[2..])]) }
  concat([codec.from_hex(shown[2..4]) else panic("not hex"), name_of(shown[4..])])
}

test "no two names are spelled alike" (start: List<u8>, end: Text) {
  name = concat([start, each("", `\`, `\x0a`, "\n"), end])
  expect name_of(printable(name)) == name
  expect not printable(name).char_list().any(char => char.is_unsafe_to_print())
}
