// The command: reads the three input files, and sends the run's messages, saves them, or says who
// owns what.
import cli
import io
import system
import ./delivery
import ./digests
import ./lines { Mistake }
import ./mbox_file
import ./messages { Message }
import ./owner_file
import ./owners
import ./relay_settings
import ./warnings
import ./who

// Mails each maintainer one report of the outputs whose digests drifted between two nightly runs.
data Options {
  previous: cli.File,    // last night's digests
  current: cli.File,     // tonight's digests
  owner_list: cli.File,  // who maintains which paths
  dry_run: cli.File?,    // write the messages to this mbox file, and send nothing
  who: Bool,             // print who owns each output, and send nothing
  require_end: Bool,     // refuse a digest file whose last line isn't "# end"
  no_tls: Bool,          // talk to a relay on this machine without TLS
} where not who or dry_run is none, "--who can't be used with --dry-run"

Options is cli.Cli {
  previous as "PREVIOUS", current as "CURRENT", owner_list as "OWNERS", dry_run as "--dry-run MBOX"
}

// A message that wasn't sent has been named already, as it failed.
type Failure = bad_input(Text) | not_written(Text) | not_sent

fn load<T: Owned>(file: cli.File, parse: fn([u8]) -> T fails Mistake) -> T {
  contents = io.read(file.path()) catch e { fail Failure.bad_input(e.unquoted()) }
  parse(contents) catch mistake {
    place = if mistake.line_number is some(number) { ":{number}" } else { "" }
    fail Failure.bad_input("{file.text()}{place}: {mistake.reason}")
  }
}

fn load_run(file: cli.File, require_end: Bool) -> digests.Run {
  load(file, contents => {
    if require_end { digests.check_end(contents) }
    digests.parse(contents)
  })
}

data Inputs { previous: digests.Run, current: digests.Run, owner_list: owners.OwnerList }

fn read_inputs(options: Options) -> Inputs {
  // The inputs are those of the three files that were named, and none is taken for another.
  // Neither digest file has a NUL, and with --require-end, both are marked as whole.
  claim if succeeds {
    any io.read(previous_path, _) returned last_night {
      any io.read(current_path, _) returned tonight {
        any io.read(owners_path, _) returned rules {
          previous_path == options.previous.path()
            and current_path == options.current.path()
            and owners_path == options.owner_list.path()
            and digests.parse(last_night) returns previous
            and digests.parse(tonight) returns current
            and not (last_night.has(0) or tonight.has(0))
            and (not options.require_end
              or digests.has_end_line(last_night) and digests.has_end_line(tonight))
            and owner_file.parse(rules) returns owner_list
            and previous.recorded_at < current.recorded_at
            and identical(result, Inputs { previous, current, owner_list })
        }
      }
    }
  }

  previous = load_run(options.previous, options.require_end)
  current = load_run(options.current, options.require_end)
  owner_list = load(options.owner_list, owner_file.parse)

  // Swapped files would report every change backward, and the same file twice would hide them all.
  if previous.recorded_at >= current.recorded_at {
    fail Failure.bad_input(
      "the run in {options.previous.text()} isn't earlier than the one in {options.current.text()}"
    )
  }

  Inputs { previous, current, owner_list }
}

fn print_warnings(list_file: cli.File, inputs: Inputs) {
  for warning in warnings.find(inputs.previous, inputs.current, inputs.owner_list) {
    complain("{list_file.text()}:{warning.line_number}: warning: {warning.problem.message}")
  }
}

fn print_owners(inputs: Inputs) {
  claim if succeeds {
    io.printed() == who.listing(inputs.previous, inputs.current, inputs.owner_list).bytes
  }

  // Other ways to print would choose their own exit code if the output were lost.
  io.write_stdout(who.listing(inputs.previous, inputs.current, inputs.owner_list)) catch e {
    fail Failure.not_written(e.unquoted())
  }
}

// This takes the inputs, so that their memory is free before the messages are saved or sent.
fn compose_batch(take inputs: Inputs) -> List<Message> {
  claim result == messages.compose(inputs.previous, inputs.current, inputs.owner_list)

  messages.compose(inputs.previous, inputs.current, inputs.owner_list)
}

fn save_mbox(options: Options, mbox: Path, batch: [Message]) {
  claim if succeeds {
    any io.save_or_print(path, _) returned _ { path == mbox }
  }

  {
    for input in [options.previous.path(), options.current.path(), options.owner_list.path()] {
      if io.is_same_file(mbox, input) {
        fail Failure.bad_input("--dry-run names one of the inputs")
      }
    }

    io.save_or_print(mbox, add => for message in batch { add(mbox_file.entry_for(message)) })
  } catch io.Error(e) {
    fail Failure.not_written(e.unquoted())
  }
}

// The settings are checked even when there's no mail, so a mistake shows before it matters.
fn mail_batch(options: Options, batch: [Message]) {
  relay = relay_settings.read(options.no_tls) catch wrong { fail Failure.bad_input(wrong.reason) }
  is_all_accepted = delivery.send_all(relay, batch, complain)
  if not is_all_accepted { fail Failure.not_sent }
}

// These inputs were read from the files that these options name.
spec fn was_read(options: Options, inputs: Inputs) -> Bool {
  any read_inputs(given) returned found { given == options and identical(found, inputs) }
}

// The messages were composed from these options' files, and all of them went where the options say.
spec fn is_delivered(options: Options) -> Bool {
  any compose_batch(inputs) returned batch {
    was_read(options, inputs)
      and if options.dry_run is some(mbox) {
        any save_mbox(_, path, saved) returned _ { path == mbox.path() and saved == batch }
      } else {
        any delivery.send_all(_, sent, _) returned true { sent == batch }
      }
  }
}

spec fn is_done(options: Options) -> Bool {
  if options.who {
    any print_owners(inputs) returned _ { was_read(options, inputs) }
  } else {
    is_delivered(options)
  }
}

fn run(options: Options) {
  claim if succeeds { is_done(options) }

  // Even a run that fails sends only what came of inputs that passed their checks.
  claim before delivery.send_all(_, sent, _) {
    any compose_batch(inputs) returned batch { was_read(options, inputs) and sent == batch }
  }

  // A dry run sends nothing.
  claim if options.dry_run is not none { mail_batch never called }
  claim never uses network except [mail_batch]

  // --who sends nothing, and saves nothing.
  claim if options.who { mail_batch never called and save_mbox never called }
  claim never uses files except [files.read, save_mbox]

  inputs = read_inputs(options)

  // A real run doesn't warn, since a rule's folder may not be built yet.
  if options.who or options.dry_run is not none { print_warnings(options.owner_list, inputs) }
  if options.who { return print_owners(inputs) }

  batch = compose_batch(inputs)
  if options.dry_run is some(mbox) {
    save_mbox(options, mbox.path(), batch)
  } else {
    mail_batch(options, batch)
  }
}

fn complain(problem: Str) { Log.line("driftmail: {system.unquoted_line(problem)}") }

fn main() -> u8 {
  // It only exits with 0 after --help, once --who has printed its lines, once the mbox file is
  // saved, or once the relay has accepted each of the run's messages.
  claim if result == 0 {
    (any cli.read<Options>(_, _, _, _, _) failed stop { stop.reason is :help })
      or any cli.read<Options>(_, _, _, _, _) returned options { is_done(options) }
  }

  // It goes through its messages once, and has no other way to send any.
  claim delivery.send_all.calls.size <= 1
  claim never uses network except [delivery.send_all, relay_settings.read]

  // With 2, nothing was sent or written.
  claim if result == 2 {
    delivery.send_all never called
      and io.save_or_print never called
      and io.write_stdout never called
  }

  options = cli.read<Options>("driftmail") catch e { return cli.report(e) }
  run(options) catch failure {
    match failure {
      :not_sent => return 1
      :not_written(problem) => {
        complain(problem)
        return 1
      }
      :bad_input(problem) => {
        complain(problem)
        return 2
      }
    }
  }

  0
}
