// The subject and the body of a report.
import time
import ./drift { Change, Drift }
import ./reports { Report }

table Section | title: Str {
  changed     | "Changed"
  vanished    | "Vanished"
  new         | "New"
}

fn Section.holds(self, entry: Drift) -> Bool {
  match entry.change {
    :changed(_, _) => self is :changed
    :vanished(_) => self is :vanished
    :new(_) => self is :new
  }
}

pub fn subject(report: Report, run_at: Moment) -> Text {
  counts = Section.all.filter_map(section => {
    count = report.entries.count(entry => section.holds(entry))
    if count > 0 { "{count} {section.name}" } else { none }
  })

  outputs = if report.owner is :nobody { "Unowned outputs" } else { "Your outputs" }
  "{outputs} drifted on {time.date(run_at)}: {counts.join(", ")}"
}

pub fn body(report: Report, previous_run_at: Moment, run_at: Moment) -> Text {
  var text = match report.owner {
    :maintainer(_) => "These outputs of yours differ between two nightly runs.\n"
    :nobody => "These outputs differ between two nightly runs, and have no maintainer.\n"
  }

  text.add("\nPrevious run: {time.Timestamp.of(previous_run_at)}\n")
  text.add("This run:     {time.Timestamp.of(run_at)}\n")
  for section in Section.all {
    entries = report.entries.filter(entry => section.holds(entry))
    if not entries.is_empty() { text.add("\n{section.title} ({entries.size}):\n") }
    for entry in entries { text.add("  {entry.path}\n{digest_lines(entry.change)}") }
  }

  text
}

fn digest_lines(change: Change) -> Text {
  match change {
    :changed(was, now) => "    was {was}\n    now {now}\n"
    :vanished(was) => "    was {was}\n"
    :new(now) => "    now {now}\n"
  }
}
