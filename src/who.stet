// Lists who owns each output, for --who.
import ./digests { Run }
import ./drift
import ./messages
import ./owners { OwnerList }
import ./reports

// Has a line for each output in either run, whether it drifted or not.
pub fn listing(previous: Run, current: Run, owner_list: OwnerList) -> Text uses nothing {
  claim result == all_paths(previous, current).flat_map(path => line_for(path, owner_list).bytes)

  var text = ""
  for path in all_paths(previous, current) { text.add(line_for(path, owner_list)) }
  text
}

// Each output in a report has a line, which starts with the address that the report is sent to.
pub proof fn names_each_reports_address(previous: Run, current: Run, owner_list: OwnerList) {
  claim if messages.compose(previous, current, owner_list) returns batch {
    every at, report in reports.group(previous, current, owner_list) {
      every path: Text {
        if drift.lists(report.entries, path) {
          all_paths(previous, current).has(path)
            and if line_for(path, owner_list) returns line {
              line.bytes.starts_with(batch[at].recipient.bytes + "\t")
            }
        }
      }
    }
  }
}

fn all_paths(previous: Run, current: Run) -> List<Text> {
  claim every path: Text {
    result.has(path) == (previous.digests.has(path) or current.digests.has(path))
  }

  claim every at in 1..result.size { result[at - 1] < result[at] }

  var paths = previous.digests.keys() + current.digests.keys()
  paths.sort()
  paths.dedup()
  paths
}

fn line_for(path: Str, owner_list: OwnerList) -> Text {
  claim result.bytes.starts_with(owner_list.recipient_for(owner_list.owner_of(path)).bytes + "\t")
  claim result.bytes.ends_with("\t" + path.bytes + "\n")

  match owner_list.winner(path) {
    some(rule) => "{rule.maintainer}\t{rule.line_number}\t{path}\n"
    none => "{owner_list.unowned_to}\tunowned\t{path}\n"
  }
}
