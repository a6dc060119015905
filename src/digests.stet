// Reads a digest file: what sha256sum prints, with a comment that records the time of the run.
part digest_format, proofs/digests

import time
import ./lines { Line, Mistake }
import ./spelling { is_one_line, is_usual_spelling, leading_dot_size, name_spelled_by, printable }

// One night's run. `digests` maps the printable path of each output to its lowercase digest.
pub type Run { pub readonly recorded_at: Moment, pub readonly digests: Map<Text, Text> }
  claim every path, digest in @digests { is_one_line(path) and is_one_line(digest) }

data Output { path: Text, digest: Text }

const hex_digits = ascii_set("0123456789abcdefABCDEF")

pub fn parse(file: [u8]) -> Run {
  claim succeeds == is_well_formed(file)

  // The run's time is the one that the file records.
  claim if succeeds {
    any line in lines.all_in(file) {
      time_on(line) is some(written) and time.parse(written) == result.recorded_at
    }
  }

  // No line is lost: each is blank or a comment, or else the run has its output and its digest.
  claim if succeeds {
    every line in lines.all_in(file) {
      lines.is_blank(line)
        or lines.is_comment(line)
        or any path, digest in result.digests { says(line, path, digest) }
    }
  }

  // Nothing is made up.
  claim if succeeds {
    every path, digest in result.digests {
      any line in lines.all_in(file) { says(line, path, digest) }
    }
  }

  // A name has one spelling, so it's the same output in every run.
  claim if succeeds {
    every path, _ in result.digests { is_usual_spelling(path) }
  }

  // What `sha256sum -z` prints would pass for one output with a long name.
  if file.find(0) is some(at) {
    fail Mistake {
      line_number: 1 + file[..at].count(byte => byte == '\n'),
      reason: "the line has a NUL byte, which no file's name has",
    }
  }

  // Half a line could pass for an output with a shorter path.
  if not file.is_empty() and not file.ends_with("\n") {
    fail Mistake { reason: "the last line has no line ending, so the file may be cut short" }
  }

  var recorded_at: Moment? = none, digests = Map<Text, Text>()
  found = lines.split(file)
  proof split_keeps_times(lines.all_in(file), found)
  prove every line in found { lines.all_in(file).has(line.bytes) }
  prove every line in lines.all_in(file) {
    lines.is_blank(line) or any kept in found { kept.bytes == line }
  }

  for at, line in found {
    invariant found[..at].count(done => time_on(done.bytes) is not none)
      == if recorded_at is none { 0 } else { 1 }
    invariant if recorded_at is some(moment) {
      any done in found[..at] {
        time_on(done.bytes) is some(written) and time.parse(written) == moment
      }
    }

    invariant every done in found[..at] { is_well_formed_line(done.bytes) }
    invariant every path, digest in digests {
      is_one_line(path) and is_one_line(digest) and is_usual_spelling(path)
    }

    invariant every path, digest in digests {
      any done in found[..at] { says(done.bytes, path, digest) }
    }

    invariant every done in found[..at] {
      lines.is_comment(done.bytes) or any path, digest in digests { says(done.bytes, path, digest) }
    }

    if not line.is_comment() {
      output = parse_output(line)
      if digests.get(output.path) is some(earlier) and earlier != output.digest {
        fail line.mistake("{output.path} is listed already, with another digest")
      }

      digests[output.path] = output.digest
    } else if parse_time(line) is some(moment) {
      if recorded_at is not none { fail line.mistake("the run's time is given twice") }
      recorded_at = moment
    }
  }

  Run {
    recorded_at: recorded_at else fail Mistake {
      reason: "the run's time is missing: add a line such as # time: 2027-01-07T02:00:00Z",
    },
    digests,
  }
}

// Reading hides no drift, and makes none up: two runs agree about a name just if their files do.
pub proof fn runs_agree_where_files_do(last_night: [u8], tonight: [u8], name: [u8]) {
  claim if parse(last_night) returns previous
      and parse(tonight) returns current
      and printable(name) returns path {
    (previous.digests.get(path) == current.digests.get(path)) == every digest: Text {
      gives(last_night, name, digest) == gives(tonight, name, digest)
    }
  }

  if parse(last_night) returns previous
      and parse(tonight) returns current
      and printable(name) returns path {
    if previous.digests.get(path) is some(was) { run_has_what_file_gives(tonight, name, was) }

    if current.digests.get(path) is some(now) { run_has_what_file_gives(last_night, name, now) }
  }
}

// A file that was cut between two lines is well formed. Only a last line that marks it as whole can
// show that it wasn't.
pub fn check_end(file: [u8]) {
  claim succeeds == has_end_line(file)

  if not (lines.split(file).last() is some(last) and last.bytes == "# end") {
    fail Mistake { reason: "the last line isn't # end, so the file may be cut short" }
  }
}

// What's kept of a file that was cut off only passes for whole if one of the file's own `# end`
// lines came before the cut. So a longer line, such as `# ended early`, can't be cut down to one.
pub proof fn cut_file_passes_only_after_end(kept: [u8], lost: [u8]) {
  require is_well_formed(kept), has_end_line(kept)
  claim any at in 0..lines.all_in(kept).size - 1 {
    lines.all_in(kept + lost).get(at) is some(line) and line == "# end"
  }

  text = kept.strip_prefix("\u{feff}") else kept
  start = text[..text.size - 1]
  prove text == start + ['\n'] + []
  prove ((kept + lost).strip_prefix("\u{feff}") else kept + lost) == start + ['\n'] + lost
  parts_join(start, '\n', [])
  parts_join(start, '\n', lost)

  // The lines before the cut are the same in both, and the mark is one of them.
  whole_lines = start.parts('\n').map(line => line.strip_suffix("\r") else line)
  prove lines.all_in(kept) == whole_lines + [""]
  prove lines.all_in(kept + lost)[..whole_lines.size] == whole_lines
  prove any line in whole_lines { line == "# end" }
}

// Returns none for any other comment.
fn parse_time(comment: Line) -> Moment? {
  claim if time_on(comment.bytes) is some(written) {
    succeeds == is_valid_time(written) and (fails or result == time.parse(written))
  } else {
    succeeds and result is none
  }

  words = try comment.bytes.trim().strip_prefix("#")
  value = try words.trim().strip_prefix("time:")
  moment = time.parse(value.trim())
    else fail comment.mistake("expected a time such as 2027-01-07T02:00:00Z")
  if moment < Moment.epoch() { fail comment.mistake("the run's time is before 1970") }
  moment
}

fn parse_output(line: Line) -> Output {
  claim succeeds == (listed_on(line.bytes) is not none)
  claim if succeeds {
    says(line.bytes, result.path, result.digest) and is_usual_spelling(result.path)
  }

  claim if succeeds { is_one_line(result.path) and is_one_line(result.digest) }

  // sha256sum starts a line with a backslash if it had to escape the path.
  is_escaped = line.bytes.starts_with(`\`)
  entry = if is_escaped { line.bytes[1..] } else { line.bytes }
  digest = entry[..entry.skip(0, hex_digits)]
  rest = entry[digest.size..]
  if digest.is_empty() or not (rest.starts_with("  ") or rest.starts_with(" *")) {
    fail line.mistake("expected a digest in hex, two spaces and a path")
  }

  var name = copy rest[2..]
  if is_escaped {
    name = unescape(name) else fail line.mistake("the path has a backslash that escapes nothing")
  }

  path = printable(name[leading_dot_size(name)..])
  if path.is_empty() { fail line.mistake("the path is missing") }
  Output { path, digest: digest.utf8_lossy().lower_ascii() }
}

fn unescape(written: [u8]) -> List<u8>? {
  claim result == unescaped(written)

  var name = List<u8>(), at = 0
  while at < written.size {
    invariant unescaped(written)
      == if unescaped(written[at..]) is some(rest) { some(name + rest) } else { none }

    if written[at] == '\\' {
      name.push(match try written.get(at + 1) {
        '\\' => '\\'
        'n' => '\n'
        'r' => '\r'
        else => return none
      })

      at += 2
    } else {
      name.push(written[at])
      at += 1
    }
  }

  name
}
