// Hands finished messages to an mbox file or an SMTP relay.
import extra/mbox
import server/mail
import ./messages { Message }
import ./owners

// An mbox file has LF line endings. Its separator line has the run's time, like the Date header.
pub fn mbox_entry(message: Message) -> List<u8> {
  var entry = List<u8>()
  stored = mbox.Message {
    bytes: message.text.replace("\r\n", "\n").into_bytes(),
    sender: message.sender,
    received_at: message.date,
  }

  mbox.write(stored, edit entry)
  entry
}

// Why the relay didn't confirm a message. If `is_relays_fault`, the next would fare no better.
data Setback { description: Text, is_relays_fault: Bool }

// Returns a line for each message that the relay didn't confirm. One maintainer's bad address
// doesn't hold up the others' mail.
pub fn send_all(relay: mail.Relay, batch: [Message]) -> List<Text> {
  // The messages are sent in order, each once, and nothing else is.
  claim before send(_, message) {
    send.calls.size < batch.size and message == batch[send.calls.size]
  }

  claim never uses network except [send, mail.Session.close]

  // If there's nothing to report, each message was sent, and none had a setback.
  claim if result.is_empty() { send.calls.size == batch.size and send never failed }
  claim if result.is_empty() {
    every message in batch { send(message: message) returned _ }
  }

  // A problem is only reported after a setback, and only the relay's own keeps the rest from being
  // tried.
  claim if send never failed { result.is_empty() }
  claim send.calls.size == batch.size or any send(_, _) failed setback { setback.is_relays_fault }
  claim before send(_, _) {
    every send(_, _) failed setback { not setback.is_relays_fault }
  }

  var session = mail.new_session(relay, mail.Options {}), problems = List<Text>()
  for at, message in batch {
    send(edit session, message) catch setback {
      problems.push("{message.recipient}: {setback.description}")

      // Trying a wrong password once for each maintainer could lock the account.
      if setback.is_relays_fault {
        for skipped in batch[at + 1..] { problems.push("{skipped.recipient}: not sent: not tried") }
        break
      }
    }
  }

  session.close()
  problems
}

// This sends the text that a dry run would save, so the library adds no date or identifier.
fn send(edit session: mail.Session, message: Message) {
  claim if succeeds { mail.Session.send_raw returned :accepted(_) }

  // It's one mail, from the sender to the recipient alone, which the library mustn't alter.
  claim mail.Session.send_raw.calls.size <= 1
  claim before mail.Session.send_raw(_, from, to, raw, _) {
    from is some(sender)
      and sender.as_str() == message.sender
      and to.size == 1
      and to[0].as_str() == message.recipient
      and raw == mail.RawOptions {}
  }

  claim never uses network except [mail.Session.send_raw, mail.BodyWriter.write]

  sent = session.send_raw(
    owners.address(message.sender),
    [owners.address(message.recipient)],
    mail.RawOptions {},
    (edit body) => {
      // Its text is written whole, once, or else the mail is given up.
      claim before mail.BodyWriter.write(_, bytes) { bytes == message.text }
      claim mail.BodyWriter.write.calls.size <= 1
      claim if succeeds { mail.BodyWriter.write returned _ }

      body.write(message.text)
    },
  ) catch e {
    fail Setback { description: "not sent: {e}", is_relays_fault: false }
  }

  match sent {
    :accepted(_) => {}
    :outcome_unknown(receipt) => fail setback_of("may or may not have been sent", receipt)
    :rejected(receipt) | :retry(receipt) | :partly_accepted(receipt) =>
      fail setback_of("not sent", receipt)
  }
}

fn setback_of(outcome: Str, receipt: mail.Receipt) -> Setback {
  reason = if receipt.connect_error is some(why) {
    "couldn't connect to the relay: {why}"
  } else if receipt.code == 250 and receipt.stage is :hello | :tls | :sign_in {
    // The relay refused nothing. Its greeting lacked something that we need.
    "the relay doesn't offer TLS, or a way to sign in with a password"
  } else if receipt.code != 0 {
    "the relay answered {receipt.code} {receipt.message}".trim()
  } else {
    "the exchange with the relay broke off at the {receipt.stage.name.replace("_", " ")} step"
  }

  Setback { description: "{outcome}: {reason}", is_relays_fault: receipt.is_server_fault }
}
