// What can come of one try at sending a message, and what each outcome leads to.
import server/mail

// - may_try_again: it gets a second try, if this one was on a used connection.
// - stays_open: the next message can use the same connection.
// - is_unanswered: it counts toward the messages in a row after which a run gives up.
// - ends_run: the next message would fare no better.
pub table Outcome    | may_try_again: Bool | stays_open: Bool | is_unanswered: Bool | ends_run: Bool {
  accepted           | false               | true             | false               | false
  refused            | true                | true             | false               | false
  refused_and_closed | true                | false            | false               | false
  // The exchange broke off before the text's final dot.
  broken_off         | true                | false            | true                | false
  possibly_sent      | false               | false            | true                | false
  // The library failed, and didn't say how far it had got.
  abandoned          | false               | false            | true                | false
  // The relay is busy, and has seen nothing of the message. `delivery` waits before it gives up.
  turned_away        | false               | false            | false               | true
  // Going on could try a wrong password once for each maintainer, and lock the account.
  relay_failed       | true                | false            | false               | true
}

// The run's first connection, a later one that no message has used yet, or one that has been used.
pub type Connection = first | new | used

// One try at one message, with the connection that it turned out to be on. The description tells
// the user what went wrong.
pub data Attempt { outcome: Outcome, connection: Connection, description: Text = "" }

// A relay may limit the messages on one connection, and then refuse the next with any code, or not
// answer at all.
pub fn Attempt.earns_second_try(self) -> Bool { @connection is :used and @outcome.may_try_again }

// The library's defaults, which also tell silence from a hang-up.
pub const time_limits = mail.Options {}

// Reads the library's result for a try that started on this connection, and took this long.
pub fn judge(sent: mail.SendResult, connection: Connection, waited: Duration) -> Attempt {
  match sent {
    :accepted(_) => Attempt { outcome: :accepted, connection }
    :outcome_unknown(receipt) | :partly_accepted(receipt) => Attempt {
      outcome: :possibly_sent,
      connection,
      description: "may or may not have been sent: {reason(receipt)}",
    }
    :rejected(receipt) | :retry(receipt) => Attempt {
      outcome: outcome_if_not_sent(receipt.stage, receipt.code, receipt.is_server_fault),
      connection: if connection is :used and has_reconnected(receipt, waited) {
        :new
      } else {
        connection
      },
      description: "not sent: {reason(receipt)}",
    }
  }
}

const no_code = 0
const busy_code = 421     // as a greeting
const closing_code = 421  // at any later stage

fn outcome_if_not_sent(stage: mail.Stage, code: Int, is_relay_blamed: Bool) -> Outcome {
  if stage is :greeting and code == busy_code { return :turned_away }
  if is_relay_blamed and is_same_for_every_message(stage) { return :relay_failed }
  if code == no_code { return :broken_off }
  if code == closing_code { :refused_and_closed } else { :refused }
}

// Only a failure at such a stage says how the next message would fare. The library also blames the
// relay for a 530 at the address or the text, and for a used connection that has gone silent.
fn is_same_for_every_message(stage: mail.Stage) -> Bool { is_connecting(stage) or stage is :sender }

fn is_connecting(stage: mail.Stage) -> Bool {
  stage is :connect | :greeting | :hello | :tls | :sign_in
}

// The library opens a connection whenever it has lost one, and doesn't tell us. It also does that
// by itself if a used one answers the sender with 421, or hangs up instead. So these failures came
// on a new one.
fn has_reconnected(receipt: mail.Receipt, waited: Duration) -> Bool {
  // Nonsense would have left its text in the receipt, and silence would have run out the time.
  has_hung_up =
    receipt.code == no_code and receipt.message.is_empty() and waited < time_limits.command_timeout
  is_connecting(receipt.stage)
    or receipt.stage is :sender and (receipt.code == closing_code or has_hung_up)
}

fn reason(receipt: mail.Receipt) -> Text {
  if receipt.connect_error is some(why) {
    "couldn't connect to the relay: {why}"
  } else if receipt.code == 250 and receipt.stage is :hello | :tls | :sign_in {
    // The relay refused nothing. Its greeting lacked something that we need.
    "the relay doesn't offer TLS, or a way to sign in with a password"
  } else if receipt.code != no_code {
    "the relay answered {receipt.code} {receipt.message}".trim()
  } else {
    "the exchange with the relay broke off at the {receipt.stage.name.replace("_", " ")} step"
  }
}
