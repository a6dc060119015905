#!/usr/bin/env python3
"""Sends through a small SMTP relay on a real socket, and reads the dry run with Python's mailbox."""
import base64
import itertools
import mailbox
import os
import socketserver
import ssl
import subprocess
import threading
import time
from pathlib import Path

PROGRAM = os.environ["PROGRAM"]
PORT = int(os.environ["PORT"])


def make_certificate(key, certificate):
    subprocess.run(
        "openssl req -x509 -newkey ec -pkeyopt ec_paramgen_curve:prime256v1 -nodes -days 2"
        " -subj /CN=relay -addext subjectAltName=IP:127.0.0.1 -addext basicConstraints=CA:FALSE"
        f" -keyout {key} -out {certificate}".split(),
        check=True,
        capture_output=True,
    )


make_certificate("key.pem", "cert.pem")
tls = ssl.SSLContext(ssl.PROTOCOL_TLS_SERVER)
tls.load_cert_chain("cert.pem", "key.pem")


class Relay(socketserver.StreamRequestHandler):
    timeout = 30

    def reply(self, text):
        self.connection.sendall(text.encode() + b"\r\n")

    def handle(self):
        # It talks on one connection at a time. A second waits its turn, or is turned away.
        if not self.server.turn.acquire(blocking=not self.server.turns_away):
            return self.reply("421 too many connections")
        try:
            self.talk()
        finally:
            self.server.turn.release()

    def talk(self):
        relay = self.server
        relay.connections += 1
        taken = 0
        self.reply("220 ready")
        while line := self.rfile.readline().decode().strip():
            if line.startswith("EHLO"):
                self.reply("250-hi\r\n250-STARTTLS\r\n250 AUTH PLAIN" if relay.has_tls else "250 hi")
            elif line == "STARTTLS":
                self.reply("220 go on")
                try:
                    self.connection = tls.wrap_socket(self.connection, server_side=True)
                except OSError:
                    return  # The client doesn't trust the certificate.
                self.rfile = self.connection.makefile("rb")
            elif line.startswith("AUTH PLAIN "):
                relay.logins.append(base64.b64decode(line.split()[2]))
                is_right = relay.logins[-1] == b"\0job\0secret" and relay.logins_left > 0
                relay.logins_left -= 1
                self.reply("235 ok" if is_right else "535 no")
            elif taken == 1 and line[:4] == relay.drops_second:
                return
            elif line.startswith("MAIL") and taken == relay.limit:
                self.reply("451 4.7.0 too many messages")
            elif line == f"RCPT TO:<{relay.unknown_user}>":
                self.reply("550 5.1.1 no such user")
            elif line == "DATA":
                self.reply("354 go on")
                text = b"".join(iter(self.rfile.readline, b".\r\n"))
                relay.received.append(text.replace(b"\r\n.", b"\r\n").replace(b"\r\n", b"\n"))
                self.reply("250 queued")
                taken += 1
                if taken == relay.hang_up_after:
                    return
            elif line == "QUIT":
                time.sleep(0.002)
                return
            else:
                self.reply("250 ok")


socketserver.TCPServer.allow_reuse_address = True
relay = socketserver.ThreadingTCPServer(("127.0.0.1", PORT), Relay)
relay.turn = threading.Lock()
threading.Thread(target=relay.serve_forever, daemon=True).start()


def run(
    *options,
    tonight="new",
    has_tls=False,
    unknown_user=None,
    limit=None,
    hang_up_after=None,
    drops_second=None,
    logins=9,
    turns_away=False,
    **settings,
):
    with relay.turn:  # The last run's connection has to end first.
        relay.turns_away, relay.drops_second, relay.connections = turns_away, drops_second, 0
    relay.limit, relay.hang_up_after, relay.logins_left = limit, hang_up_after, logins
    relay.has_tls, relay.unknown_user, relay.received, relay.logins = has_tls, unknown_user, [], []
    done = subprocess.run(
        [PROGRAM, "old", tonight, "owners", *options],
        env={"SMTP": f"127.0.0.1:{PORT}", **settings},
        capture_output=True,
        text=True,
        timeout=60,
    )
    print(options, done.returncode, done.stderr)
    return done.returncode, done.stderr.splitlines()


long_path = "a/" + ".é=" * 400
Path("old").write_text("# time: 2027-01-06T02:00:00Z\n")
Path("new").write_text(f"# time: 2027-01-07T02:00:00Z\n11  {long_path}\n22  b\n33  c\n", "utf-8")
Path("owners").write_text("from: nightly@x.org\nunowned: release@x.org\na ann@x.org\nb bob@x.org\n")

assert run("--dry-run", "out.mbox") == (0, []) and relay.received == []
saved = mailbox.mbox("out.mbox")
ann, bob, unowned = [saved.get_bytes(key) for key in saved.keys()]
assert f"\n  {long_path}\n" in saved[0].get_payload(decode=True).decode()

assert run("--no-tls") == (0, [])
assert relay.received == [ann, bob, unowned]

# One bad address doesn't hold up the rest.
refusal = "driftmail: bob@x.org: not sent: the relay answered 550 5.1.1 no such user"
assert run("--no-tls", unknown_user="bob@x.org") == (1, [refusal])
assert relay.received == [ann, unowned]

# Nor does a relay that turns a new connection away until it has finished with the last.
assert run("--no-tls", unknown_user="bob@x.org", turns_away=True) == (1, [refusal])
assert relay.received == [ann, unowned]
assert run("--no-tls", limit=2, turns_away=True) == (0, [])
assert relay.received == [ann, bob, unowned]

login = {"SMTP_LOGIN": "job:secret@127.0.0.1"}
trust = {"SSL_CERT_FILE": "cert.pem"}
assert run(has_tls=True, **login, **trust) == (0, [])
assert relay.received == [ann, bob, unowned] and len(relay.logins) == 1

# A wrong password is tried only once.
assert run(has_tls=True, SMTP_LOGIN="job:wrong@127.0.0.1", **trust)[0] == 1
assert relay.received == [] and len(relay.logins) == 1

# Each new connection has its own TLS and login.
endings = [{"limit": 1}] + [{"drops_second": command} for command in ["MAIL", "RCPT", "DATA"]]
for reason in endings:
    assert run(has_tls=True, **reason, **login, **trust) == (0, [])
    assert relay.received == [ann, bob, unowned] and len(relay.logins) == 3

# A password that stops working is tried only once too, whichever side closed the connection.
for reason in endings + [{"hang_up_after": 1}]:
    code, problems = run(has_tls=True, logins=1, **reason, **login, **trust)
    assert code == 1 and problems == [
        "driftmail: bob@x.org: not sent: the relay answered 535",
        "driftmail: release@x.org: not sent: not tried",
    ]
    assert relay.received == [ann] and len(relay.logins) == 2

# Neither mail nor the password goes to a relay that has no TLS, or one that isn't trusted.
code, problems = run(**login)
assert code == 1 and "doesn't offer TLS" in problems[0]
assert relay.received == [] and relay.logins == []
assert run(has_tls=True, **login)[0] == 1
assert relay.received == [] and relay.logins == []

# A wrong SSL_CERT_FILE is named before any connection is made, whether or not anything drifted.
Path("quiet").write_text("# time: 2027-01-07T02:00:00Z\n")
wrong_roots = "driftmail: SSL_CERT_FILE doesn't name a readable file of certificates"
Path("empty.pem").touch()
Path("cut.pem").write_text(Path("cert.pem").read_text()[:200])
Path("junk.pem").write_text("-----BEGIN CERTIFICATE-----\nAAAA\n-----END CERTIFICATE-----\n")
Path("dangling.pem").symlink_to("missing.pem")
Path("roots").mkdir()
wrong = ["missing.pem", "dangling.pem", "roots", "empty.pem", "cut.pem", "junk.pem", "key.pem"]
for tonight, name in itertools.product(["quiet", "new"], wrong):
    code, problems = run(tonight=tonight, has_tls=True, SSL_CERT_FILE=name)
    assert code == 2 and problems[-1] == wrong_roots and relay.connections == 0

# Runs that use no TLS ignore it, and an empty value counts as unset.
for options in [["--no-tls"], ["--dry-run", "out.mbox"], ["--who"]]:
    assert run(*options, SSL_CERT_FILE="missing.pem") == (0, [])
assert run(tonight="quiet", SSL_CERT_FILE="") == (0, [])

# A good one may be a link into another folder, and SSL_CERT_DIR still adds its own roots.
Path("roots/link.pem").symlink_to("../cert.pem")
assert run(has_tls=True, SSL_CERT_FILE="roots/link.pem") == (0, [])
make_certificate("other-key.pem", "other.pem")
Path("roots/01234567.0").write_text(Path("cert.pem").read_text())
assert run(has_tls=True, SSL_CERT_FILE="other.pem", SSL_CERT_DIR="roots") == (0, [])
