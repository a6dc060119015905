// Hands a run's messages to an SMTP relay. outcomes.stet has what each of its replies leads to.
import tasks
import server/mail
import ./emails
import ./messages { Message }
import ./outcomes { Attempt, Connection }

// Each unanswered message can cost minutes, so the run ends after this many in a row.
const max_unanswered = 3

spec fn went_unanswered(turn: CallOf<deliver>) -> Bool {
  turn.result is some(attempt) and attempt.outcome is :broken_off | :possibly_sent | :abandoned
}

// The relay itself has failed, or the last three messages have all gone unanswered.
spec fn is_hopeless() -> Bool {
  turns = deliver.calls
  (any deliver(_, _, _) returned attempt { attempt.outcome is :turned_away | :relay_failed })
    or turns.size >= 3
      and went_unanswered(turns[turns.size - 1])
      and went_unanswered(turns[turns.size - 2])
      and went_unanswered(turns[turns.size - 3])
}

// Returns true if the relay accepted every message, and complains of each other one as soon as it
// has failed. One maintainer's bad address doesn't hold up the others' mail.
pub fn send_all(relay: mail.Relay, batch: [Message], complain: fn(Str)) -> Bool {
  // The messages get one turn each, in order, and nothing else is sent.
  claim before deliver(_, message, _) {
    deliver.calls.size < batch.size and message == batch[deliver.calls.size]
  }

  claim never uses network except [deliver, mail.Session.close]

  // It's true just if every turn ended in an acceptance, and then each message had one.
  claim result == every deliver(_, _, _) returned attempt { attempt.outcome is :accepted }
  claim if result { deliver.calls.size == batch.size }
  claim if result {
    every message in batch {
      any deliver(_, sent, _) returned attempt { sent == message and attempt.outcome is :accepted }
    }
  }

  // It gives up as soon as going on is hopeless, and no sooner.
  claim before deliver(_, _, _) { not is_hopeless() }
  claim deliver.calls.size == batch.size or is_hopeless()

  var session = mail.new_session(relay, outcomes.time_limits), connection = Connection.first
  var is_all_accepted = true, unanswered_in_a_row = 0
  for at, message in batch {
    invariant deliver.calls.size == at and 0 <= unanswered_in_a_row < max_unanswered
    invariant (unanswered_in_a_row >= 1) == (at >= 1 and went_unanswered(deliver.calls[at - 1]))
    invariant (unanswered_in_a_row == 2)
      == (at >= 2
        and went_unanswered(deliver.calls[at - 1])
        and went_unanswered(deliver.calls[at - 2]))

    attempt = deliver(edit session, message, connection)
    if attempt.outcome is not :accepted {
      complain("{message.recipient}: {attempt.description}")
      is_all_accepted = false
    }

    connection = if attempt.outcome.stays_open { :used } else { :new }
    unanswered_in_a_row = if attempt.outcome.is_unanswered { unanswered_in_a_row + 1 } else { 0 }
    if attempt.outcome.ends_run or unanswered_in_a_row == max_unanswered {
      for skipped in batch[at + 1..] { complain("{skipped.recipient}: not sent: not tried") }
      break
    }
  }

  session.close()
  is_all_accepted
}

// A connection that's turned away doesn't use up a try.
spec fn tries_used() -> Int {
  try_once.calls.count(
    call => not (call.result is some(attempt) and attempt.outcome is :turned_away)
  )
}

// The library has said each time that the message wasn't sent, and never that the login failed.
spec fn is_safe_to_send_again() -> Bool {
  mail.Session.send_raw never failed
    and every mail.Session.send_raw(_, _, _, _, _) returned earlier {
      earlier is :rejected(receipt) | :retry(receipt) and receipt.stage is not :sign_in
    }
}

// Gives a message its turn: one try, and a second on a new connection if the first earns it.
fn deliver(edit session: mail.Session, message: Message, connection: Connection) -> Attempt {
  claim before try_once(_, sent, _) { sent == message }
  claim tries_used() <= if connection is :used { 2 } else { 1 }
  claim if connection is :first { try_once.calls.size <= 1 }
  claim never uses network except [try_once, mail.Session.close]

  // Only the last answer counts.
  claim last try_once returned attempt and attempt == result

  // A message that the relay accepted, or may have, is never sent again. Nor is a password that it
  // refused.
  claim before mail.Session.send_raw(_, _, _, _, _) { is_safe_to_send_again() }

  first = try_until_admitted(edit session, message, connection)
  if not first.earns_second_try() { return first }
  session.close()
  try_until_admitted(edit session, message, :new)
}

// How long to keep connecting to a relay that turns us away, and the pauses between, which double.
const patience = 5s
const first_pause = 10ms
const longest_pause = 500ms

// A relay that allows one connection at a time may turn us away until it has finished with our
// last. That can't be the reason for the run's first.
fn try_until_admitted(
  edit session: mail.Session,
  message: Message,
  connection: Connection,
) -> Attempt {
  claim tries_used() <= 1
  claim before mail.Session.send_raw(_, _, _, _, _) { is_safe_to_send_again() }
  claim if result.earns_second_try() { connection is :used and is_safe_to_send_again() }

  var attempt = try_once(edit session, message, connection)
  if connection is :first { return attempt }

  deadline = Clock.monotonic() + patience
  var pause = first_pause
  while attempt.outcome is :turned_away {
    invariant tries_used() == if attempt.outcome is :turned_away { 0 } else { 1 }
    invariant if attempt.outcome is :turned_away or attempt.earns_second_try() {
      is_safe_to_send_again()
    }

    time_left = deadline - Clock.monotonic()
    if time_left <= 0s or tasks.sleep(min(pause, time_left)) is not :woke { break }
    pause = min(pause * 2, longest_pause)
    attempt = try_once(edit session, message, :new)
  }

  attempt
}

// It sends the text that a dry run would save, so the library adds no date or identifier.
fn try_once(edit session: mail.Session, message: Message, connection: Connection) -> Attempt {
  claim if result.outcome is :accepted { mail.Session.send_raw returned :accepted(_) }

  // It's one mail, from the sender to the recipient alone, which the library mustn't alter.
  claim mail.Session.send_raw.calls.size <= 1
  claim before mail.Session.send_raw(_, from, to, raw, _) {
    from is some(sender)
      and sender.as_str() == message.sender
      and to.size == 1
      and to[0].as_str() == message.recipient
      and raw == mail.RawOptions {}
  }

  claim never uses network except [mail.Session.send_raw, mail.BodyWriter.write]

  started_at = Clock.monotonic()
  sent = session.send_raw(
    emails.address(message.sender),
    [emails.address(message.recipient)],
    mail.RawOptions {},
    (edit body) => {
      // Its text is written whole, once, or else the mail is given up.
      claim before mail.BodyWriter.write(_, bytes) { bytes == message.text }
      claim mail.BodyWriter.write.calls.size <= 1
      claim if succeeds { mail.BodyWriter.write returned _ }

      body.write(message.text)
    },
  ) catch e {
    return Attempt { outcome: :abandoned, connection, description: "not sent: {e}" }
  }

  outcomes.judge(sent, connection, waited: Clock.monotonic() - started_at)
}
