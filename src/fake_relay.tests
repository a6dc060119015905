// An SMTP relay for the tests that follows a script, and records what each connection brought.
import net
import streams
import tasks

pub const address = "127.0.0.1:2525"

// The commands that send one message, in order. The last is the dot that ends its text.
pub type Step = sender | recipient | data | end_of_data

// What the relay does with one try at sending a message. It stays connected after a refusal,
// unless the code is 421.
pub type Reply =
  | accept
  | refuse(Step, code: Int)
  | hang_up(Step)
  | go_silent(Step)
  | talk_nonsense(Step)

pub data Relay {
  script: List<Reply> = [],  // the reply to each try in turn, after which it accepts the rest
  limit: Int? = none,        // how many tries a connection may have
  over_limit: Reply = :accept,
  ignores_reset: Bool = false,  // it never answers RSET, which comes between two messages
  lingers: Duration = 0s,  // how long it still counts a connection as open, once that has ended
  busy_until: Moment = Moment.epoch(),  // until then, it greets a connection with 421
  turned_away: Int = 0,  // how many it has greeted so
  tries: List<Int> = [],  // each try's connection, from 1, of those admitted
  kept: List<Text> = [],  // each text that arrived whole and wasn't refused
}

pub shared port FakeRelay = Relay {
  admit,
  end_connection,
  begin_try,
  answers_reset,
  keep,
  connection_of_each_try,
  connections_turned_away,
  received,
}

pub fn Relay.admit(edit self, now: Moment) -> Bool {
  if now < @busy_until { @turned_away += 1 }
  now >= @busy_until
}

pub fn Relay.end_connection(edit self, now: Moment) { @busy_until = now + @lingers }

pub fn Relay.begin_try(edit self, connection: Int) -> Reply {
  @tries.push(connection)
  if @limit is some(limit) and @tries.count(used => used == connection) > limit {
    return @over_limit
  }

  @script.get(@tries.size - 1) else :accept
}

pub fn Relay.answers_reset(self) -> Bool { not @ignores_reset }

pub fn Relay.keep(edit self, text: Text) { @kept.push(text) }

pub fn Relay.connection_of_each_try(self) -> List<Int> { @tries }

pub fn Relay.connections_turned_away(self) -> Int { @turned_away }

pub fn Relay.received(self) -> List<Text> { @kept }

// It takes one connection at a time, so a client has to close one before it opens the next.
pub fn serve() {
  listener = net.listen("127.0.0.1", 2525) catch e { panic("can't listen: {e}") }
  var connection = 0
  while listener.next_client() is :ok(client) {
    if not FakeRelay.admit(Clock.now()) {
      client.add("421 too many connections\r\n") catch _ {}  // The client has gone.
      continue
    }

    connection += 1
    talk(client, connection) catch _ {}  // The client has gone.
    FakeRelay.end_connection(Clock.now())
  }
}

fn talk(client: net.Conn, connection: Int) {
  var lines = streams.LineReader.new(1000), reply = Reply.accept
  client.add("220 ready\r\n")
  while client.next_line(edit lines) {
    step: Step = match lines.line().utf8_lossy().cut(' ').0 {
      "MAIL" => :sender
      "RCPT" => :recipient
      "DATA" => :data
      "RSET" if not FakeRelay.answers_reset() => continue
      "QUIT" => return
      else => {
        client.add("250 ok\r\n")
        continue
      }
    }

    if step is :sender { reply = FakeRelay.begin_try(connection) }
    if not respond(client, step, reply) or step is not :data { continue }

    var text = ""
    while client.next_line(edit lines) and lines.line() != "." {
      text.add("{lines.line().utf8_lossy().trim_prefix(".")}\n")
    }

    if reply is not :refuse(_, _) { FakeRelay.keep(text) }
    _ = respond(client, :end_of_data, reply)
  }
}

type Closed {}

// Returns true if the step is accepted.
fn respond(client: net.Conn, step: Step, reply: Reply) -> Bool {
  match reply {
    :refuse(at, code) if at == step => {
      client.add("{code} no\r\n")
      if code == 421 { fail Closed {} }
      false
    }
    :hang_up(at) if at == step => fail Closed {}
    :talk_nonsense(at) if at == step => {
      client.add("what?\r\n")
      false
    }
    :go_silent(at) if at == step => {
      while client.next() is not none {}
      fail Closed {}
    }
    else => {
      client.add(if step is :data { "354 go on\r\n" } else { "250 ok\r\n" })
      true
    }
  }
}
