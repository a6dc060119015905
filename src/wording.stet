// The subject and the body of a report.
part report_format, proofs/wording

import time
import ./drift { Change, Drift }
import ./owners { Owner }
import ./reports { Report }

table Section | title: Str {
  changed     | "Changed"
  vanished    | "Vanished"
  new         | "New"
  moved       | "Moved"
}

fn Section.holds(self, entry: Drift) -> Bool {
  match entry.change {
    :changed(_, _) => self is :changed
    :vanished(_) => self is :vanished
    :new(_) => self is :new
    :moved(_) => self is :moved
  }
}

pub fn subject(report: Report, run_at: Moment) -> Text {
  counts = Section.all.filter_map(section => {
    count = report.entries.count(entry => section.holds(entry))
    if count > 0 { "{count} {section.name}" } else { none }
  })

  outputs = if report.owner is :nobody { "Unowned outputs" } else { "Your outputs" }
  "{outputs} drifted on {time.date(run_at)}: {counts.join(", ")}"
}

pub fn body(report: Report, previous_run_at: Moment, run_at: Moment) -> Text {
  claim result == introduction(report.owner, previous_run_at, run_at) + listing_of(report.entries)

  var text = introduction(report.owner, previous_run_at, run_at)
  add_section(edit text, :changed, report.entries)
  add_section(edit text, :vanished, report.entries)
  add_section(edit text, :new, report.entries)
  add_section(edit text, :moved, report.entries)
  proof sections_join(
    section_lines("Changed", report.entries.filter(entry => entry.change is :changed(_, _))),
    section_lines("Vanished", report.entries.filter(entry => entry.change is :vanished(_))),
    section_lines("New", report.entries.filter(entry => entry.change is :new(_))),
    section_lines("Moved", report.entries.filter(entry => entry.change is :moved(_))),
  )
  text
}

// Split a listing into lines, as its reader does. The indented ones are each output's own lines,
// once each, and no others. So an odd name can't remove a line or add one. A name that starts with
// spaces can still look like the line of a digest or of a move's new path.
pub proof fn listing_has_just_its_outputs(entries: [Drift]) {
  require every entry in entries { fits_its_lines(entry) }
  claim listing_of(entries).parts('\n') == listing_lines(entries) + [""]
  claim is_permutation(
    listing_of(entries).parts('\n').filter(is_indented),
    entries.flat_map(entry_lines),
  )

  changed = entries.filter(entry => entry.change is :changed(_, _))
  vanished = entries.filter(entry => entry.change is :vanished(_))
  added = entries.filter(entry => entry.change is :new(_))
  moved = entries.filter(entry => entry.change is :moved(_))
  section_indents_its_entries("Changed", changed)
  section_indents_its_entries("Vanished", vanished)
  section_indents_its_entries("New", added)
  section_indents_its_entries("Moved", moved)
  joined_lines_split_back(listing_lines(entries))
  sections_join(
    section_lines("Changed", changed),
    section_lines("Vanished", vanished),
    section_lines("New", added),
    section_lines("Moved", moved),
  )
  prove listing_lines(entries).filter(is_indented)
    == changed.flat_map(entry_lines)
      + vanished.flat_map(entry_lines)
      + added.flat_map(entry_lines)
      + moved.flat_map(entry_lines)
  prove listing_of(entries).parts('\n').filter(is_indented)
    == listing_lines(entries).filter(is_indented)
  sections_share_out(entries)
}

// This isn't given the outputs, so it can't name any.
pub fn introduction(owner: Owner, previous_run_at: Moment, run_at: Moment) -> Text {
  var text = match owner {
    :maintainer(_) => "These outputs of yours differ between two nightly runs.\n"
    :nobody => "These outputs differ between two nightly runs, and have no maintainer.\n"
  }

  text.add("\nPrevious run: {time.Timestamp.of(previous_run_at)}\n")
  text.add("This run:     {time.Timestamp.of(run_at)}\n")
  text
}

fn add_section(edit text: Text, section: Section, all: [Drift]) {
  claim text
    == old text + joined(section_lines(section.title, all.filter(entry => section.holds(entry))))

  entries = all.filter(entry => section.holds(entry))
  if entries.is_empty() { return }
  text.add("\n{section.title} ({entries.size}):\n")
  spec start = text
  for at, entry in entries {
    invariant text == start + joined(entries[..at].flat_map(entry_lines))

    text.add("  {entry.path}\n{change_lines(entry.change)}")
  }
}

fn change_lines(change: Change) -> Text {
  match change {
    :changed(was, now) => "    was {was}\n    now {now}\n"
    :vanished(was) => "    was {was}\n"
    :new(now) => "    now {now}\n"
    :moved(to) => "    to {to}\n"
  }
}
