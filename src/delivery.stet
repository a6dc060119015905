// Hands finished messages to an SMTP relay.
import tasks
import server/mail
import ./messages { Message }
import ./owners

// Why the relay didn't confirm a message.
data Setback {
  description: Text,
  refusal: Refusal?,      // none if the relay gave no clear answer
  is_relays_fault: Bool,  // the next message would fare no better
  may_try_again: Bool,    // it certainly wasn't sent, and nothing shows that its connection was new
}

data Refusal { stage: mail.Stage, code: Int }

const session_options = mail.Options {}

// With this code, the relay also closes the connection.
const closing_code = 421

// The relay won't take a connection just now, so it has seen nothing of the message.
fn Setback.is_turned_away(self) -> Bool {
  @refusal == Refusal { stage: :greeting, code: closing_code }
}

// The connection that a message's turn starts on: the run's first, a later one that's still to be
// opened, or one that an earlier message has used.
type Connection = first | new | used

// Each unanswered message can cost minutes, so the run ends after this many in a row.
const max_unanswered = 3

spec fn went_unanswered(turn: CallOf<deliver>) -> Bool {
  turn.result is some(some(setback)) and setback.refusal is none
}

// The relay itself has failed, or the last three messages have all gone unanswered.
spec fn is_hopeless() -> Bool {
  turns = deliver.calls
  (any deliver(_, _, _) returned some(setback) { setback.is_relays_fault })
    or turns.size >= 3
      and went_unanswered(turns[turns.size - 1])
      and went_unanswered(turns[turns.size - 2])
      and went_unanswered(turns[turns.size - 3])
}

// Returns true if the relay accepted every message, and complains of each other one as soon as it
// has failed. One maintainer's bad address doesn't hold up the others' mail.
pub fn send_all(relay: mail.Relay, batch: [Message], complain: fn(Str)) -> Bool {
  // The messages get one turn each, in order, and nothing else is sent.
  claim before deliver(_, message, _) {
    deliver.calls.size < batch.size and message == batch[deliver.calls.size]
  }

  claim never uses network except [deliver, mail.Session.close]

  // It's true just if no message had a setback, and then each was sent.
  claim result == every deliver(_, _, _) returned setback { setback is none }
  claim if result { deliver.calls.size == batch.size }
  claim if result {
    every message in batch { deliver(message: message) returned none }
  }

  // It gives up as soon as going on is hopeless, and no sooner.
  claim before deliver(_, _, _) { not is_hopeless() }
  claim deliver.calls.size == batch.size or is_hopeless()

  var session = mail.new_session(relay, session_options), connection = Connection.first
  var is_all_accepted = true, unanswered_in_a_row = 0
  for at, message in batch {
    invariant deliver.calls.size == at and 0 <= unanswered_in_a_row < max_unanswered
    invariant (unanswered_in_a_row >= 1) == (at >= 1 and went_unanswered(deliver.calls[at - 1]))
    invariant (unanswered_in_a_row == 2)
      == (at >= 2
        and went_unanswered(deliver.calls[at - 1])
        and went_unanswered(deliver.calls[at - 2]))

    setback = deliver(edit session, message, connection) else {
      connection = :used
      unanswered_in_a_row = 0
      continue
    }

    complain("{message.recipient}: {setback.description}")
    is_all_accepted = false
    is_still_open = setback.refusal is some(refusal) and refusal.code != closing_code
    connection = if is_still_open { :used } else { :new }
    unanswered_in_a_row = if setback.refusal is none { unanswered_in_a_row + 1 } else { 0 }

    // Trying a wrong password once for each maintainer could lock the account.
    if setback.is_relays_fault or unanswered_in_a_row == max_unanswered {
      for skipped in batch[at + 1..] { complain("{skipped.recipient}: not sent: not tried") }
      break
    }
  }

  session.close()
  is_all_accepted
}

// How long to keep connecting to a relay that turns us away, and the pauses between, which double.
const patience = 5s
const first_pause = 10ms
const longest_pause = 500ms

spec fn is_try(call: CallOf<send>) -> Bool {
  not (call.result is some(some(setback)) and setback.is_turned_away())
}

// The library has said each time that the message wasn't sent, and never that the login failed.
spec fn is_safe_to_send_again() -> Bool {
  mail.Session.send_raw never failed
    and every mail.Session.send_raw(_, _, _, _, _) returned earlier {
      earlier is :rejected(receipt) | :retry(receipt) and receipt.stage is not :sign_in
    }
}

// Returns none if the message was accepted. A relay may limit the messages on one connection, and
// then refuse the next with any code, or not answer at all. So a message that certainly wasn't sent
// on a used connection gets one more try, on a new one.
fn deliver(edit session: mail.Session, message: Message, connection: Connection) -> Setback? {
  claim before send(_, sent) { sent == message }
  claim send.calls.count(call => is_try(call)) <= if connection is :used { 2 } else { 1 }
  claim if connection is :first { send.calls.size <= 1 }
  claim never uses network except [send, mail.Session.close]

  // Only the last answer counts.
  claim last send returned outcome and outcome == result

  // A message that the relay accepted, or may have, is never sent again. Nor is a password that it
  // refused.
  claim before mail.Session.send_raw(_, _, _, _, _) { is_safe_to_send_again() }

  var setback = try send(edit session, message)
  if connection is :first { return setback }
  if connection is :used and setback.may_try_again {
    session.close()
    setback = try send(edit session, message)
  }

  // A relay that allows one connection at a time may not have finished with our last.
  deadline = Clock.monotonic() + patience
  var pause = first_pause
  while setback.is_turned_away() {
    invariant if setback.is_turned_away() { is_safe_to_send_again() }
    invariant send.calls.count(call => is_try(call))
        + (if setback.is_turned_away() { 1 } else { 0 })
      <= if connection is :used { 2 } else { 1 }

    time_left = deadline - Clock.monotonic()
    if time_left <= 0s or tasks.sleep(min(pause, time_left)) is not :woke { break }
    pause = min(pause * 2, longest_pause)
    setback = try send(edit session, message)
  }

  setback
}

// Returns none if the message was accepted. It sends the text that a dry run would save, so the
// library adds no date or identifier.
fn send(edit session: mail.Session, message: Message) -> Setback? {
  claim if result is none { mail.Session.send_raw returned :accepted(_) }

  // It's one mail, from the sender to the recipient alone, which the library mustn't alter.
  claim mail.Session.send_raw.calls.size <= 1
  claim before mail.Session.send_raw(_, from, to, raw, _) {
    from is some(sender)
      and sender.as_str() == message.sender
      and to.size == 1
      and to[0].as_str() == message.recipient
      and raw == mail.RawOptions {}
  }

  claim never uses network except [mail.Session.send_raw, mail.BodyWriter.write]

  started_at = Clock.monotonic()
  sent = session.send_raw(
    owners.address(message.sender),
    [owners.address(message.recipient)],
    mail.RawOptions {},
    (edit body) => {
      // Its text is written whole, once, or else the mail is given up.
      claim before mail.BodyWriter.write(_, bytes) { bytes == message.text }
      claim mail.BodyWriter.write.calls.size <= 1
      claim if succeeds { mail.BodyWriter.write returned _ }

      body.write(message.text)
    },
  ) catch e {
    return Setback {
      description: "not sent: {e}",
      refusal: none,
      is_relays_fault: false,
      may_try_again: false,
    }
  }

  waited = Clock.monotonic() - started_at
  match sent {
    :accepted(_) => none
    :outcome_unknown(receipt) | :partly_accepted(receipt) =>
      setback_of(receipt, waited, may_be_sent: true)
    :rejected(receipt) | :retry(receipt) => setback_of(receipt, waited, may_be_sent: false)
  }
}

fn setback_of(receipt: mail.Receipt, waited: Duration, may_be_sent: Bool) -> Setback {
  outcome = if may_be_sent { "may or may not have been sent" } else { "not sent" }
  reason = if receipt.connect_error is some(why) {
    "couldn't connect to the relay: {why}"
  } else if receipt.code == 250 and receipt.stage is :hello | :tls | :sign_in {
    // The relay refused nothing. Its greeting lacked something that we need.
    "the relay doesn't offer TLS, or a way to sign in with a password"
  } else if receipt.code != 0 {
    "the relay answered {receipt.code} {receipt.message}".trim()
  } else {
    "the exchange with the relay broke off at the {receipt.stage.name.replace("_", " ")} step"
  }

  is_refused = not may_be_sent and receipt.code != 0
  Setback {
    description: "{outcome}: {reason}",
    refusal: if is_refused { Refusal { stage: receipt.stage, code: receipt.code } } else { none },
    // A used connection that has gone silent says nothing of how a new one would fare. And the
    // library blames the relay for any 530, which after the sender may be about this message alone.
    is_relays_fault: receipt.is_server_fault
      and receipt.stage is not :reset | :recipients | :data | :body | :end_of_data,
    may_try_again: not may_be_sent and not is_from_new_connection(receipt, waited),
  }
}

// The library opens a connection whenever it has lost one, and doesn't tell us. It also does that
// by itself if a used one answers the sender with 421, or hangs up instead. So these failures came
// on a new one.
fn is_from_new_connection(receipt: mail.Receipt, waited: Duration) -> Bool {
  // Nonsense would have left its text in the receipt, and silence would have run out the time.
  has_hung_up =
    receipt.code == 0 and receipt.message.is_empty() and waited < session_options.command_timeout
  receipt.stage is :connect | :greeting | :hello | :tls | :sign_in
    or receipt.stage is :sender and (receipt.code == closing_code or has_hung_up)
}
