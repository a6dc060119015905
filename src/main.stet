// The command: reads the three input files, and writes the run's messages to an mbox file.
import cli
import io
import system
import ./delivery
import ./digests
import ./lines { Mistake }
import ./messages { Message }
import ./owners

// Mails each maintainer one report of the outputs whose digests drifted between two nightly runs.
data Options {
  previous: cli.File,    // last night's digests
  current: cli.File,     // tonight's digests
  owner_list: cli.File,  // who maintains which paths
  dry_run: cli.File,     // write the messages to this mbox file, and send nothing
}

Options is cli.Cli {
  previous as "PREVIOUS", current as "CURRENT", owner_list as "OWNERS", dry_run as "--dry-run MBOX"
}

type Failure = bad_input(Text) | not_delivered(Text)

fn load<T: Owned>(file: cli.File, parse: fn([u8]) -> T fails Mistake) -> T {
  contents = io.read(file.path()) catch e { fail Failure.bad_input(e.unquoted()) }
  parse(contents) catch mistake {
    place = if mistake.line_number is some(number) { ":{number}" } else { "" }
    fail Failure.bad_input("{file.text()}{place}: {mistake.reason}")
  }
}

fn read_messages(options: Options) -> List<Message> {
  previous = load(options.previous, digests.parse)
  current = load(options.current, digests.parse)
  owner_list = load(options.owner_list, owners.parse)

  // Swapped files would report every change backward, and the same file twice would hide them all.
  if previous.recorded_at >= current.recorded_at {
    fail Failure.bad_input(
      "the run in {options.previous.text()} isn't earlier than the one in {options.current.text()}"
    )
  }

  messages.compose(previous, current, owner_list)
}

fn save_mbox(options: Options, mbox: Path, mail: [Message]) {
  {
    for input in [options.previous.path(), options.current.path(), options.owner_list.path()] {
      if io.is_same_file(mbox, input) {
        fail Failure.bad_input("--dry-run names one of the inputs")
      }
    }

    io.save_or_print(mbox, add => for message in mail { add(delivery.mbox_entry(message)) })
  } catch io.Error(e) {
    fail Failure.not_delivered(e.unquoted())
  }
}

fn run(options: Options) {
  mail = read_messages(options)
  save_mbox(options, options.dry_run.path(), mail)
}

fn complain(exit_code: u8, message: Str) -> u8 {
  io.report(exit_code, "driftmail: {system.unquoted_line(message)}")
}

fn main() -> u8 {
  options = cli.read<Options>("driftmail") catch e { return cli.report(e) }
  run(options) catch failure {
    return match failure {
      :not_delivered(message) => complain(1, message)
      :bad_input(message) => complain(2, message)
    }
  }

  0
}
