// Turns a run's reports into finished mail.
part proofs/messages

import codec
import sha256
import smtp
import time
import ./digests { Run }
import ./drift { Drift }
import ./emails { Email }
import ./owners { Owner, OwnerList }
import ./reports { Report }
import ./wording

// `text` is the whole message, with its headers and CR LF line endings.
pub data Message { sender: Email, recipient: Email, date: Moment, id: Text, text: Text }

// The mail that a message stands for: one recipient, one plain text, and nothing else.
spec fn mail_of(message: Message, subject: Text, body: Text) -> smtp.Mail {
  smtp.Mail {
    sender: smtp.Mailbox { name: "", address: emails.address(message.sender) },
    to: [smtp.Mailbox { name: "", address: emails.address(message.recipient) }],
    subject,
    text: body,
    headers: [smtp.Header { name: "Auto-Submitted", value: "auto-generated" }],
    message_id: message.id,
  }
}

// The message's text is that mail as smtp writes it, and its headers have its identifier and its
// addresses.
spec fn carries(message: Message, subject: Text, body: Text) -> Bool {
  opaque
  mail = mail_of(message, subject, body)
  headers = mail.header_text(message.date, "")
  message.text == headers + mail.body_text("", false)
    and headers.contains("\r\nMessage-ID: <" + message.id + ">\r\n")
    and headers.contains(
      "\r\nFrom: "
        + mail.sender.address.smtp_text()
        + "\r\nTo: "
        + mail.to[0].address.smtp_text()
        + "\r\n"
    )
}

// With no ports, this can't see the clock, a random number or the machine, so the same inputs
// always give the same bytes.
pub fn compose(previous: Run, current: Run, owner_list: OwnerList) -> List<Message> uses nothing {
  // No two messages share an identifier.
  claim result.all_distinct(message => message.id)

  // Each report becomes one message, addressed to its owner.
  spec expected = reports.group(previous, current, owner_list)
  claim result.size == expected.size
  claim every at, report in expected {
    result[at].recipient
      == if report.owner is :maintainer(email) { email } else { owner_list.unowned_to }
  }

  // Its text says what that report does, and has the identifier as its Message-ID.
  claim every at, report in expected {
    carries(
      result[at],
      wording.subject(report, current.recorded_at),
      wording.body(report, previous.recorded_at, current.recorded_at),
    )
  }

  claim every message in result {
    message.sender == owner_list.sender and message.date == current.recorded_at
  }

  // No path or digest can break a line, so `wording.listing_has_just_its_outputs` covers each
  // report.
  claim every report in expected {
    every entry in report.entries { wording.fits_its_lines(entry) }
  }

  prove every report in expected {
    every entry in report.entries { wording.fits_its_lines(entry) }
  } by {
    accurate_entries_fit(report.entries, previous, current)
  }

  reports.group(previous, current, owner_list)
    .map(report => write(report, previous.recorded_at, current.recorded_at, owner_list))
}

fn write(
  report: Report,
  previous_run_at: Moment,
  run_at: Moment,
  owner_list: OwnerList,
) -> Message {
  claim carries(
    result,
    wording.subject(report, run_at),
    wording.body(report, previous_run_at, run_at),
  )

  recipient = owner_list.recipient_for(report.owner)
  body = wording.body(report, previous_run_at, run_at)

  // Many mailboxes hide a message whose identifier they've seen. If a rerun has something else to
  // say, as after a fix to the owner list, the fingerprint keeps that from being hidden.
  fingerprint = codec.hex(sha256.sha256("{owner_list.sender}\n{recipient}\n{body}")[..8])
  id = identifier(report.owner, "{time.date(run_at)}.{fingerprint}@{domain_of(owner_list.sender)}")
  mail = smtp.Mail {
    sender: smtp.Mailbox { name: "", address: emails.address(owner_list.sender) },
    to: [smtp.Mailbox { name: "", address: emails.address(recipient) }],
    subject: wording.subject(report, run_at),
    text: body,
    headers: [smtp.Header { name: "Auto-Submitted", value: "auto-generated" }],
    message_id: id,
  }

  proof headers_have_identifier(mail, run_at, id)
  proof headers_have_addresses(mail, run_at)
  var text = ""
  mail.write(run_at, fingerprint, edit text) catch e { panic("a report isn't valid mail: {e}") }
  Message { sender: owner_list.sender, recipient, date: run_at, id, text }
}

// An identifier starts with its owner's whole address, and not with a hash of it, so two owners
// can't collide. It's in hex because an identifier can't hold all that an address can.
fn identifier(owner: Owner, run_part: Str) -> Text {
  match owner {
    :maintainer(email) => "{codec.hex(email)}.{run_part}"
    :nobody => "unowned.{run_part}"
  }
}

fn domain_of(email: Email) -> Text { email.cut_last('@').1 else panic("an address has a domain") }
