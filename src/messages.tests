import ./fixtures { run_of }
import ./owner_file

const usual_owners = "from: nightly@x.org\nunowned: ann@x.org\na ann@x.org\nb bob@x.org\n"

fn composed(
  listing: Str,
  owner_list: Str = usual_owners,
  at: Str = "2027-01-07T02:00:00Z",
) -> List<Message> {
  compose(run_of("", at: "1970-01-01T00:00:00Z"), run_of(listing, at), owner_file.parse(owner_list))
}

// If this text changes, a rerun after an upgrade no longer matches the mail that was sent before.
test "a message is exactly this" {
  [message] = composed("11  a/café\n") else panic("expected one message")
  expected = """
    Date: Thu, 07 Jan 2027 02:00:00 +0000
    From: nightly@x.org
    To: ann@x.org
    Subject: Your outputs drifted on 2027-01-07: 1 new
    Message-ID: <616e6e40782e6f7267.2027-01-07.013fdbfbd31fbbc4@x.org>
    Auto-Submitted: auto-generated
    MIME-Version: 1.0
    Content-Type: text/plain; charset=utf-8
    Content-Transfer-Encoding: quoted-printable

    These outputs of yours differ between two nightly runs.

    Previous run: 1970-01-01T00:00:00Z
    This run:     2027-01-07T02:00:00Z

    New (1):
      a/caf=C3=A9
        now 11

    """
  expect message.text == expected.replace("\n", "\r\n")
}

test "a maintainer who also gets the unowned report has two identifiers" {
  [own, unowned] = composed("11  a\n11  z\n") else panic("expected two messages")
  expect own.recipient == unowned.recipient and own.id != unowned.id
  expect unowned.text.contains("\r\nMessage-ID: <unowned.2027-01-07.")
}

test "a report keeps its identifier unless it says something else" {
  first = composed("11  a\n11  b\n")
  rerun = composed("11  a\n22  b\n")
  expect rerun[0] == first[0]
  expect rerun[1].id != first[1].id
  expect composed("11  a\n", at: "2027-01-07T02:00:01Z")[0].id != first[0].id
}

test "the date is the run's, however far off" {
  expect composed("11  a\n", at: "9999-12-31T23:59:59.5Z")[0].text
    .contains("Date: Fri, 31 Dec 9999 23:59:59 +0000\r\n")
}

fn expect_valid_mail(email: Str) {
  for message in composed("11  a\n11  z\n", "from: {email}\nunowned: {email}\na {email}\n") {
    expect message.text.replace("\r\n ", " ").contains("\r\nMessage-ID: <{message.id}>\r\n")
  }
}

test "the oddest addresses still make valid mail" {
  longest = "{"a".repeat(64)}@{"b".repeat(63)}.{"c".repeat(63)}.{"d".repeat(61)}"
  expect_valid_mail(
    each("a..b@x.org", "a=b?c+d@x", "a@[192.0.2.1]", "a@[IPv6:2001:db8::1]", longest)
  )
}

test "any address that the owner list accepts makes valid mail" (position: u8, byte: u8) {
  var spelling = copy each("ann.b@mail.x.org", "a@[192.0.2.1]").bytes
  spelling[Int(position) % spelling.size] = byte
  if Email.of(spelling.utf8_lossy()) is some(email) { expect_valid_mail(email) }
}

test "a path can't add a header or make a line too long" {
  [message] = composed(`\11  a/\r\nBcc: eve@x.org\n.\n` + "é".repeat(2000) + "\n")
    else panic("expected one message")
  expect message.text.bytes.is_ascii()
  expect message.text.lines().all(line => line.size <= 998 and not line.starts_with("Bcc"))
}

// Reads a body as a mail program would, by the encoding that the headers name.
fn decoded(headers: Str, encoded: Str) -> Text {
  if headers.contains("\r\nContent-Transfer-Encoding: 7bit") {
    return encoded.replace("\r\n", "\n")
  }

  expect headers.contains("\r\nContent-Transfer-Encoding: quoted-printable")
  pieces = encoded.replace("=\r\n", "").replace("\r\n", "\n").split('=').list()
  var bytes = copy pieces[0].bytes
  for piece in pieces[1..] {
    bytes.extend(codec.from_hex(piece[..2]) else panic("not hex"))
    bytes.extend(piece[2..])
  }

  bytes.into_text() else panic("not UTF-8")
}

// The claims stop at what smtp writes for a mail. This reads that back.
test "a message has each header once, and its body decodes to the report" (text: Text) {
  name = text.replace("\u{0}", "")  // No file's name has a NUL.
  ending = each("", " ", "=41", "\nMessage-ID: <a@x.org>", "x".repeat(1000))
  listing = `\11  a/` + (name + ending).replace(`\`, `\\`).replace("\n", `\n`).replace("\r", `\r`)
  [path] = run_of("{listing}\n").digests.keys() else panic("expected one output")
  [message] = composed("{listing}\n") else panic("expected one message")
  (headers, some(encoded)) = message.text.cut_text("\r\n\r\n") else panic("no body")
  expect headers.lines().map(line => line.cut(':').0).join(" ")
    == "Date From To Subject Message-ID Auto-Submitted MIME-Version Content-Type Content-Transfer-Encoding"
  expect decoded(headers, encoded) == """
    These outputs of yours differ between two nightly runs.

    Previous run: 1970-01-01T00:00:00Z
    This run:     2027-01-07T02:00:00Z

    New (1):
      {path}
        now 11

    """
}
