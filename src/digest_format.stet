// What a digest file means, for the claims. Keep it apart from the code that reads one, so that one
// slip can't change both.
part of digests

// What one line says: a file's name, as bytes, and its digest in lowercase.
pub spec data Listed { name: List<u8>, digest: List<u8> }

// A line is a digest, a space, a space or a star, and a name. If it starts with a backslash, the
// name is escaped. This is none for any other line.
pub spec fn listed_on(line: [u8]) -> Listed? {
  opaque

  claim result is none or not (lines.is_blank(line) or lines.is_comment(line))

  is_escaped = line.first() == '\\'
  (digest, some(rest)) = (if is_escaped { line[1..] } else { line }).cut(' ') else return none
  if not is_hex(digest) or not (rest.first() == ' ' or rest.first() == '*') { return none }
  name = without_leading_dot(if is_escaped { try unescaped(rest[1..]) } else { rest[1..] })
  if name.size == 0 { none } else { Listed { name, digest: digest.lower_ascii() } }
}

spec fn is_hex(digest: [u8]) -> Bool {
  digest.size > 0 and every byte in digest { byte is '0'..='9' | 'a'..='f' | 'A'..='F' }
}

spec fn unescaped(written: [u8]) -> [u8]? {
  decreases written.size

  first = written.first() else return some([])
  if first != '\\' { return [first] + try unescaped(written[1..]) }
  if written.starts_with(`\\`) { return `\` + try unescaped(written[2..]) }
  if written.starts_with(`\n`) { return "\n" + try unescaped(written[2..]) }
  if written.starts_with(`\r`) { return "\r" + try unescaped(written[2..]) }
  none
}

spec fn without_leading_dot(name: [u8]) -> [u8] {
  if name.starts_with("./") { name[1..].trim_start_chars("/") } else { name }
}

// The line gives this digest for the file that `path` spells.
pub spec fn says(line: [u8], path: [u8], digest: [u8]) -> Bool {
  listed_on(line) is some(listed)
    and name_spelled_by(path) == some(listed.name)
    and digest == listed.digest
}

// The file has a line that gives this digest for the file with this name.
pub spec fn gives(file: [u8], name: [u8], digest: [u8]) -> Bool {
  any line in lines.all_in(file) { listed_on(line) == some(Listed { name, digest }) }
}

// What follows `# time:` on a line that has that.
pub spec fn time_on(line: [u8]) -> [u8]? {
  opaque

  claim result is none or lines.is_comment(line) and not lines.is_blank(line)

  words = try line.trim().strip_prefix("#")
  (try words.trim().strip_prefix("time:")).trim()
}

pub spec fn is_valid_time(written: [u8]) -> Bool {
  time.parse(written) is some(moment) and moment >= Moment.epoch()
}

pub spec fn is_well_formed(file: [u8]) -> Bool {
  all = lines.all_in(file)
  file.ends_with("\n")
    and not file.has(0)
    and all.count(line => time_on(line) is not none) == 1
    and (every line in all { is_well_formed_line(line) })
    and every line in all {
      every other in all { not contradicts(line, other) }
    }
}

// The last line that isn't blank is exactly `# end`.
pub spec fn has_end_line(file: [u8]) -> Bool {
  lines.all_in(file).filter(line => not lines.is_blank(line)).last() is some(last)
    and last == "# end"
}

spec fn is_well_formed_line(line: [u8]) -> Bool {
  if time_on(line) is some(written) { return is_valid_time(written) }
  lines.is_blank(line) or lines.is_comment(line) or listed_on(line) is not none
}

spec fn contradicts(line: [u8], other: [u8]) -> Bool {
  listed_on(line) is some(one)
    and listed_on(other) is some(two)
    and one.name == two.name
    and one.digest != two.digest
}
