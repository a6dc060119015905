// Hands finished messages to an mbox file or an SMTP relay.
import extra/mbox
import server/mail
import ./messages { Message }
import ./owners

// An mbox file has LF line endings. Its separator line has the run's time, like the Date header.
pub fn mbox_entry(message: Message) -> List<u8> {
  var entry = List<u8>()
  stored = mbox.Message {
    bytes: message.text.replace("\r\n", "\n").into_bytes(),
    sender: message.sender,
    received_at: message.date,
  }

  mbox.write(stored, edit entry)
  entry
}

// Why the relay didn't confirm a message.
data Setback {
  description: Text,
  refusal: Refusal?,      // none if the relay gave no clear answer, so that it may have the message
  is_relays_fault: Bool,  // the next message would fare no better
}

data Refusal { stage: mail.Stage, code: Int }

// With this code, the relay also closes the connection.
const closing_code = 421

// The library opens a connection whenever it has lost one, and doesn't tell us. It also does that
// by itself if a used one answers the sender with 421. So these refusals came on a new one.
fn Refusal.is_from_new_connection(self) -> Bool {
  @stage is :greeting | :hello | :tls | :sign_in or @stage is :sender and @code == closing_code
}

// Returns a line for each message that the relay didn't confirm. One maintainer's bad address
// doesn't hold up the others' mail.
pub fn send_all(relay: mail.Relay, batch: [Message]) -> List<Text> {
  // The messages get one turn each, in order, and nothing else is sent.
  claim before deliver(_, message, _) {
    deliver.calls.size < batch.size and message == batch[deliver.calls.size]
  }

  claim never uses network except [deliver, mail.Session.close]

  // If there's nothing to report, each message was sent, and none had a setback.
  claim if result.is_empty() { deliver.calls.size == batch.size and deliver never failed }
  claim if result.is_empty() {
    every message in batch { deliver(message: message) returned _ }
  }

  // A problem is only reported after a setback, and only the relay's own keeps the rest from being
  // tried.
  claim if deliver never failed { result.is_empty() }
  claim deliver.calls.size == batch.size
    or any deliver(_, _, _) failed setback { setback.is_relays_fault }
  claim before deliver(_, _, _) {
    every deliver(_, _, _) failed setback { not setback.is_relays_fault }
  }

  var session = mail.new_session(relay, mail.Options {}), problems = List<Text>()
  var is_connection_used = false
  for at, message in batch {
    deliver(edit session, message, is_connection_used) catch setback {
      problems.push("{message.recipient}: {setback.description}")

      // Trying a wrong password once for each maintainer could lock the account.
      if setback.is_relays_fault {
        for skipped in batch[at + 1..] { problems.push("{skipped.recipient}: not sent: not tried") }
        break
      }

      is_connection_used = setback.refusal is some(refusal) and refusal.code != closing_code
      continue
    }

    is_connection_used = true
  }

  session.close()
  problems
}

// A relay may limit the messages on one connection, and its code doesn't say when that's the
// reason. So any refusal on a used connection gets one more try, on a new one.
fn deliver(edit session: mail.Session, message: Message, is_connection_used: Bool) {
  claim before send(_, sent) { sent == message }
  claim send.calls.size <= if is_connection_used { 2 } else { 1 }
  claim never uses network except [send, mail.Session.close]

  // Only the last answer counts.
  claim succeeds == last send returned _

  // A message that the relay accepted, or may have, is never sent again. Nor is a password that it
  // refused.
  claim before mail.Session.send_raw(_, _, _, _, _) {
    mail.Session.send_raw never failed
      and every mail.Session.send_raw(_, _, _, _, _) returned earlier {
        earlier is :rejected(receipt) | :retry(receipt) and receipt.stage is not :sign_in
      }
  }

  send(edit session, message) catch setback {
    refusal = setback.refusal else fail setback
    if not is_connection_used or refusal.is_from_new_connection() { fail setback }
    session.close()
    send(edit session, message)
  }
}

// This sends the text that a dry run would save, so the library adds no date or identifier.
fn send(edit session: mail.Session, message: Message) {
  claim if succeeds { mail.Session.send_raw returned :accepted(_) }

  // It's one mail, from the sender to the recipient alone, which the library mustn't alter.
  claim mail.Session.send_raw.calls.size <= 1
  claim before mail.Session.send_raw(_, from, to, raw, _) {
    from is some(sender)
      and sender.as_str() == message.sender
      and to.size == 1
      and to[0].as_str() == message.recipient
      and raw == mail.RawOptions {}
  }

  claim never uses network except [mail.Session.send_raw, mail.BodyWriter.write]

  sent = session.send_raw(
    owners.address(message.sender),
    [owners.address(message.recipient)],
    mail.RawOptions {},
    (edit body) => {
      // Its text is written whole, once, or else the mail is given up.
      claim before mail.BodyWriter.write(_, bytes) { bytes == message.text }
      claim mail.BodyWriter.write.calls.size <= 1
      claim if succeeds { mail.BodyWriter.write returned _ }

      body.write(message.text)
    },
  ) catch e {
    fail Setback { description: "not sent: {e}", refusal: none, is_relays_fault: false }
  }

  match sent {
    :accepted(_) => {}
    :outcome_unknown(receipt) | :partly_accepted(receipt) =>
      fail setback_of(receipt, may_be_sent: true)
    :rejected(receipt) | :retry(receipt) => fail setback_of(receipt, may_be_sent: false)
  }
}

fn setback_of(receipt: mail.Receipt, may_be_sent: Bool) -> Setback {
  outcome = if may_be_sent { "may or may not have been sent" } else { "not sent" }
  reason = if receipt.connect_error is some(why) {
    "couldn't connect to the relay: {why}"
  } else if receipt.code == 250 and receipt.stage is :hello | :tls | :sign_in {
    // The relay refused nothing. Its greeting lacked something that we need.
    "the relay doesn't offer TLS, or a way to sign in with a password"
  } else if receipt.code != 0 {
    "the relay answered {receipt.code} {receipt.message}".trim()
  } else {
    "the exchange with the relay broke off at the {receipt.stage.name.replace("_", " ")} step"
  }

  is_refused = not may_be_sent and receipt.code != 0
  Setback {
    description: "{outcome}: {reason}",
    refusal: if is_refused { Refusal { stage: receipt.stage, code: receipt.code } } else { none },
    is_relays_fault: receipt.is_server_fault,
  }
}
