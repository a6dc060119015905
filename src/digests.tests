import codec

const header = "# time: 2027-01-07T02:00:00Z\n"

fn outputs(listing: [u8]) -> List<Text> {
  parse(concat([header, listing])).digests.map((path, digest) => "{path}={digest}")
}

fn mistake_in(file: [u8]) -> Mistake? {
  _ = parse(file) catch mistake { return mistake }
  none
}

test "reads what sha256sum prints, in text and binary mode" {
  expect outputs("aa  bin/tool\nBB *lib/a b.so\ncc  ./doc\ndd   #x \n")
    == ["bin/tool=aa", "lib/a b.so=bb", "doc=cc", " #x =dd"]
  expect outputs("") == []
}

test "skips comments, blank lines, CRs and a byte-order mark" {
  run = parse("\u{feff}# nightly\r\n\r\naa  x\r\n#time: 2027-01-07T03:00:00+01:00\r\n")
  expect run == parse("{header}aa  x\n")
  expect run.recorded_at == Moment.from_seconds(1_799_287_200)
}

test "an output may be listed twice only with the same digest" {
  expect outputs("aa  x\nAA  ./x\n") == ["x=aa"]
  expect mistake_in("{header}aa  x\nab  ./x\n")
    == Mistake { line_number: 3, reason: "x is listed already, with another digest" }
}

test "a path below the folder is never taken for one at the root" {
  expect outputs("aa  .//x\naa  /x\n") == ["x=aa", "/x=aa"]
  expect outputs("aa  .x\naa  ../x\naa  x/./y\n") == [".x=aa", "../x=aa", "x/./y=aa"]
  expect mistake_in("{header}aa  .//\n")?.reason == "the path is missing"
}

test "a name with odd bytes is spelled on one line" {
  expect outputs(`\aa  a\nb\\c\r` + "\n") == [`a\x0ab\\c\x0d=aa`]
  expect outputs(`aa  a\nb` + "\n") == [`a\\nb=aa`]
  expect outputs("aa  café\t\u{202e}\n") == [`café\x09\xe2\x80\xae=aa`]
  expect outputs(concat(["aa  caf", [0xe9], "\n"])) == [`caf\xe9=aa`]
}

test "a line that isn't a digest and a path is refused" {
  line =
    each("aa", "aa x", "aa  ", "aa  ./", "  x", "xyz  x", "SHA256 (x) = aa", `\aa  x\`, `\aa  \t`)
  expect mistake_in("{header}\n{line}\n")?.line_number == 3
}

test "the run has exactly one time" {
  expect mistake_in(each("", "aa  x\n"))?.reason
    == "the run's time is missing: add a line such as # time: 2027-01-07T02:00:00Z"
  expect mistake_in("{header}{header}")
    == Mistake { line_number: 2, reason: "the run's time is given twice" }
  expect mistake_in("# time: {each("", "today", "2027-01-07T02:00:00", "2027-02-30T02:00:00Z")}\n")
    == Mistake { line_number: 1, reason: "expected a time such as 2027-01-07T02:00:00Z" }
  expect mistake_in("# time: 1969-12-31T23:59:59Z\n")
    == Mistake { line_number: 1, reason: "the run's time is before 1970" }
}

test "a file that stops in the middle of a line is refused" {
  expect mistake_in("{header}aa  bin/to")
    == Mistake { reason: "the last line has no line ending, so the file may be cut short" }
}

test "a damaged file is read or refused, without a panic" (position: u16, byte: u8) {
  var file = concat([header, "aa  ./x\n", `\bb *y\n\\`, "\r\n"])
  file[Int(position) % file.size] = byte
  _ = mistake_in(file)
}

test "a NUL at any place in a file is named by its line" {
  var file = concat([each("", "\u{feff}"), header, "\r\naa  ./x\n \n", `\bb *y\n`, "\r\n# end\n"])
  at = each(0..=file.size)
  line_number = file[..at].split('\n').count()
  file.insert(at, 0)
  expect mistake_in(file)
    == Mistake { line_number, reason: "the line has a NUL byte, which no file's name has" }
}

// The pieces that a reader could trip on.
table Piece | bytes: Str {
  letter    | "n"
  space     | " "
  star      | "*"
  hash      | "#"
  backslash | `\`
  escape    | "x0a"
  line_feed | "\n"
  cr        | "\r"
  accent    | "é"
}

// This is how sha256sum writes a line.
fn written(name: Str, digest: Str) -> Text {
  escaped = name.replace(`\`, `\\`).replace("\n", `\n`).replace("\r", `\r`)
  "{if escaped == name { "" } else { `\` }}{digest}  ./{escaped}"
}

// The claims are about this project's account of the format, which this holds against a writer.
test "every name that sha256sum writes is read back, with its own digest" (
  names: Set<List<Piece>>,
) {
  ending = each("\n", "\r\n")
  spelled = names.keys()
    .map(pieces => pieces.map(piece => piece.bytes).join(""))
    .filter(name => not name.is_empty())
  listing = spelled.map(name => written(name, codec.hex(name)) + ending).join("")
  expect parse(header + listing).digests.map((path, digest) => (spelling.name_of(path), digest))
    == spelled.map(name => (copy name.bytes, codec.hex(name)))
}
