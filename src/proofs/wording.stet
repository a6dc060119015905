part of wording

proof fn joined_lines_split_back(lines: [[u8]]) {
  require every line in lines { not line.has('\n') }
  claim joined(lines).parts('\n') == lines + [""]

  if lines.size > 0 {
    joined_lines_split_back(lines[1..])
    flat_map_join(lines[..1], lines[1..], line => line + "\n")
    prove joined(lines) == lines[0] + "\n" + joined(lines[1..])
  }
}

proof fn section_indents_its_entries(title: [u8], entries: [Drift]) {
  require title.size > 0, title[0] != ' ', not title.has('\n')
  require every entry in entries { fits_its_lines(entry) }
  claim every line in section_lines(title, entries) { not line.has('\n') }
  claim section_lines(title, entries).filter(is_indented) == entries.flat_map(entry_lines)

  entry_lines_are_indented(entries)
  filter_all(entries.flat_map(entry_lines), is_indented)
}

proof fn entry_lines_are_indented(entries: [Drift]) {
  require every entry in entries { fits_its_lines(entry) }
  claim every line in entries.flat_map(entry_lines) { is_indented(line) and not line.has('\n') }
}

proof fn sections_share_out(entries: [Drift]) {
  claim is_permutation(
    entries.filter(entry => entry.change is :changed(_, _)).flat_map(entry_lines)
      + entries.filter(entry => entry.change is :vanished(_)).flat_map(entry_lines)
      + entries.filter(entry => entry.change is :new(_)).flat_map(entry_lines)
      + entries.filter(entry => entry.change is :moved(_)).flat_map(entry_lines),
    entries.flat_map(entry_lines),
  )
}

proof fn sections_join(a: [List<u8>], b: [List<u8>], c: [List<u8>], d: [List<u8>]) {
  claim joined(a + b + c + d) == joined(a) + joined(b) + joined(c) + joined(d)
  claim (a + b + c + d).filter(is_indented)
    == a.filter(is_indented) + b.filter(is_indented) + c.filter(is_indented) + d.filter(is_indented)
}
