part of digests

proof fn run_has_what_file_gives(file: [u8], name: [u8], digest: Text) {
  claim if parse(file) returns run and printable(name) returns path {
    (run.digests.get(path) == digest) == gives(file, name, digest)
  }
}

proof fn split_keeps_times(all: [[u8]], found: [Line]) {
  require found.map(line => line.bytes) == all.filter(line => not lines.is_blank(line))
  claim all.count(line => time_on(line) is not none)
    == found.count(line => time_on(line.bytes) is not none)
}
