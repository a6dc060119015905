// What a report lists, line by line, for the claims. None of this is shared with the code that
// writes one.
part of wording

pub spec fn listing_of(entries: [Drift]) -> List<u8> { joined(listing_lines(entries)) }

pub spec fn listing_lines(entries: [Drift]) -> List<List<u8>> {
  section_lines("Changed", entries.filter(entry => entry.change is :changed(_, _)))
    + section_lines("Vanished", entries.filter(entry => entry.change is :vanished(_)))
    + section_lines("New", entries.filter(entry => entry.change is :new(_)))
    + section_lines("Moved", entries.filter(entry => entry.change is :moved(_)))
}

spec fn section_lines(title: [u8], entries: [Drift]) -> List<List<u8>> {
  if entries.size == 0 { return [] }
  ["", title + " (" + signed_decimal(entries.size) + "):"] + entries.flat_map(entry_lines)
}

pub spec fn entry_lines(entry: Drift) -> List<List<u8>> {
  match entry.change {
    :changed(was, now) => ["  " + entry.path, "    was " + was, "    now " + now]
    :vanished(was) => ["  " + entry.path, "    was " + was]
    :new(now) => ["  " + entry.path, "    now " + now]
    :moved(to) => ["  " + entry.path, "    to " + to]
  }
}

spec fn joined(lines: [[u8]]) -> List<u8> { lines.flat_map(line => line + "\n") }

pub spec fn is_indented(line: [u8]) -> Bool { line.first() == ' ' }

// None of its paths or digests has a line ending.
pub spec fn fits_its_lines(entry: Drift) -> Bool {
  every line in entry_lines(entry) { not line.has('\n') }
}
