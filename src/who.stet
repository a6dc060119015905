// Lists who owns each output, for --who.
import ./digests { Run }
import ./owners { OwnerList }

// Has a line for each output in either run, whether it drifted or not.
pub fn listing(previous: Run, current: Run, owner_list: OwnerList) -> Text uses nothing {
  var text = ""
  for path in all_paths(previous, current) { text.add(line_for(path, owner_list)) }
  text
}

fn all_paths(previous: Run, current: Run) -> List<Text> {
  var paths = previous.digests.keys() + current.digests.keys()
  paths.sort()
  paths.dedup()
  paths
}

fn line_for(path: Str, owner_list: OwnerList) -> Text {
  match owner_list.winner(path) {
    some(rule) => "{rule.maintainer}\t{rule.line_number}\t{path}\n"
    none => "{owner_list.unowned_to}\tunowned\t{path}\n"
  }
}
