#!/usr/bin/env python3
"""Sends through a small SMTP relay on a real socket, and reads a dry run with Python's mailbox."""
import base64
import enum
import itertools
import mailbox
import os
import socketserver
import ssl
import subprocess
import threading
import time
import unittest
from dataclasses import dataclass
from pathlib import Path

PROGRAM = os.environ["PROGRAM"]
PORT = int(os.environ["PORT"])


class AtLimit(enum.Enum):
    """How a relay ends a connection's use, once it has taken all the messages that it allows."""

    REFUSE_MAIL = "answers the next MAIL with 451, and stays connected"
    HANG_UP_AT_ONCE = "hangs up just after its last acceptance, before any more commands"
    HANG_UP_AT_MAIL = "hangs up in place of answering the next MAIL"
    HANG_UP_AT_RCPT = "hangs up in place of answering the next RCPT"
    HANG_UP_AT_DATA = "hangs up in place of answering the next DATA"


HANGS_UP_AT = {
    AtLimit.HANG_UP_AT_MAIL: "MAIL",
    AtLimit.HANG_UP_AT_RCPT: "RCPT",
    AtLimit.HANG_UP_AT_DATA: "DATA",
}


@dataclass(frozen=True)
class Behavior:
    """What a relay does. By default it has no TLS, and accepts everything."""

    has_tls: bool = False  # It offers STARTTLS and a login.
    max_logins: int = 9  # After this many, it refuses even the right password.
    unknown_user: str = ""  # It refuses this recipient.
    limit: float = float("inf")  # It takes this many messages on one connection.
    at_limit: AtLimit = AtLimit.REFUSE_MAIL
    turns_away: bool = False  # While it's on one connection, another gets 421 and doesn't wait.


class Relay(socketserver.ThreadingTCPServer):
    """Talks on one connection at a time, and records what it sees of one run."""

    allow_reuse_address = True

    def __init__(self, behavior):
        super().__init__(("127.0.0.1", PORT), Conversation)
        self.behavior = behavior
        self.turn = threading.Lock()
        self.connection_count = 0
        self.login_count = 0
        self.received = []


class Conversation(socketserver.StreamRequestHandler):
    timeout = 30

    def handle(self):
        relay = self.server
        if not relay.turn.acquire(blocking=not relay.behavior.turns_away):
            return self.reply("421 too many connections")
        try:
            relay.connection_count += 1
            self.talk(relay.behavior)
        finally:
            relay.turn.release()

    def talk(self, behavior):
        taken = 0
        self.reply("220 ready")
        while line := self.rfile.readline().decode().strip():
            ending = behavior.at_limit if taken == behavior.limit else None
            if line[:4] == HANGS_UP_AT.get(ending):
                return
            elif line.startswith("EHLO"):
                with_tls = "250-hi\r\n250-STARTTLS\r\n250 AUTH PLAIN"
                self.reply(with_tls if behavior.has_tls else "250 hi")
            elif line == "STARTTLS":
                try:
                    self.start_tls()
                except OSError:
                    return  # The client doesn't trust the certificate.
            elif line.startswith("AUTH PLAIN "):
                self.check_login(base64.b64decode(line.split()[2]))
            elif line.startswith("MAIL") and ending is AtLimit.REFUSE_MAIL:
                self.reply("451 4.7.0 too many messages")
            elif line == f"RCPT TO:<{behavior.unknown_user}>":
                self.reply("550 5.1.1 no such user")
            elif line == "DATA":
                self.take_message()
                taken += 1
                if taken == behavior.limit and behavior.at_limit is AtLimit.HANG_UP_AT_ONCE:
                    return
            elif line == "QUIT":
                time.sleep(0.002)  # The client's next connection arrives while this one is open.
                return
            else:
                self.reply("250 ok")

    def reply(self, text):
        self.connection.sendall(text.encode() + b"\r\n")

    def start_tls(self):
        self.reply("220 go on")
        context = ssl.SSLContext(ssl.PROTOCOL_TLS_SERVER)
        context.load_cert_chain("cert.pem", "key.pem")
        self.connection = context.wrap_socket(self.connection, server_side=True)
        self.rfile = self.connection.makefile("rb")

    def check_login(self, credentials):
        relay = self.server
        relay.login_count += 1
        is_allowed = relay.login_count <= relay.behavior.max_logins
        self.reply("235 ok" if is_allowed and credentials == b"\0job\0secret" else "535 no")

    def take_message(self):
        self.reply("354 go on")
        text = b"".join(iter(self.rfile.readline, b".\r\n"))
        self.server.received.append(text.replace(b"\r\n.", b"\r\n").replace(b"\r\n", b"\n"))
        self.reply("250 queued")

    def finish(self):
        super().finish()
        self.connection.close()  # After STARTTLS, this isn't the socket that the server closes.


@dataclass
class Run:
    """How a run of the program ended, and what its relay saw."""

    exit_code: int
    problems: list
    received: list
    login_count: int
    connection_count: int


def run(behavior, *options, tonight="new", **settings):
    """Runs the program with these environment variables, against a relay of its own."""
    with Relay(behavior) as relay:
        threading.Thread(target=relay.serve_forever, kwargs={"poll_interval": 0.01}).start()
        try:
            done = subprocess.run(
                [PROGRAM, "old", tonight, "owners", *options],
                env={"SMTP": f"127.0.0.1:{PORT}", **settings},
                capture_output=True,
                text=True,
                timeout=60,
            )
        finally:
            relay.shutdown()
    problems = done.stderr.splitlines()
    return Run(done.returncode, problems, relay.received, relay.login_count, relay.connection_count)


def make_certificate(key, certificate):
    subprocess.run(
        "openssl req -x509 -newkey ec -pkeyopt ec_paramgen_curve:prime256v1 -nodes -days 2"
        " -subj /CN=relay -addext subjectAltName=IP:127.0.0.1 -addext basicConstraints=CA:FALSE"
        f" -keyout {key} -out {certificate}".split(),
        check=True,
        capture_output=True,
    )


PLAIN = Behavior()
WITH_TLS = Behavior(has_tls=True)
LOGIN = {"SMTP_LOGIN": "job:secret@127.0.0.1"}
TRUST = {"SSL_CERT_FILE": "cert.pem"}
LONG_PATH = "a/" + ".é=" * 400


def setUpModule():
    """In new, Ann, Bob and the unowned paths each have drift. In quiet, nobody has."""
    Path("old").write_text("# time: 2027-01-06T02:00:00Z\n")
    tonight = "# time: 2027-01-07T02:00:00Z\n"
    Path("new").write_text(f"{tonight}11  {LONG_PATH}\n22  b\n33  c\n", "utf-8")
    Path("quiet").write_text(tonight)
    addresses = "from: nightly@x.org\nunowned: release@x.org\n"
    Path("owners").write_text(f"{addresses}a ann@x.org\nb bob@x.org\n")
    make_certificate("key.pem", "cert.pem")


class RelayTest(unittest.TestCase):
    """Each test starts with the three reports, as a dry run saves them."""

    def setUp(self):
        self.expect(run(PLAIN, "--dry-run", "out.mbox"), exit_code=0, problems=[], received=[])
        self.saved = mailbox.mbox("out.mbox")
        self.addCleanup(self.saved.close)
        self.reports = [self.saved.get_bytes(key) for key in self.saved.keys()]
        self.anns, _, self.unowned = self.reports

    def expect(self, done, **fields):
        self.assertEqual({name: getattr(done, name) for name in fields}, fields)

    def expect_all_sent(self, done, **fields):
        self.expect(done, exit_code=0, problems=[], received=self.reports, **fields)

    def expect_all_but_bobs(self, done):
        refusal = "driftmail: bob@x.org: not sent: the relay answered 550 5.1.1 no such user"
        self.expect(done, exit_code=1, problems=[refusal], received=[self.anns, self.unowned])


class Sending(RelayTest):
    def test_a_long_path_is_read_back_from_the_mbox_file(self):
        self.assertIn(f"\n  {LONG_PATH}\n", self.saved[0].get_payload(decode=True).decode())

    def test_a_real_run_sends_what_a_dry_run_saved(self):
        self.expect_all_sent(run(PLAIN, "--no-tls"))

    def test_a_bad_address_stops_nobody_else(self):
        self.expect_all_but_bobs(run(Behavior(unknown_user="bob@x.org"), "--no-tls"))

    def test_a_bad_address_stops_nobody_else_if_a_second_connection_is_turned_away(self):
        behavior = Behavior(unknown_user="bob@x.org", turns_away=True)
        self.expect_all_but_bobs(run(behavior, "--no-tls"))

    def test_a_limit_keeps_no_report_out_if_a_second_connection_is_turned_away(self):
        self.expect_all_sent(run(Behavior(limit=2, turns_away=True), "--no-tls"))


class TlsAndLogin(RelayTest):
    def test_the_reports_share_one_login(self):
        self.expect_all_sent(run(WITH_TLS, **LOGIN, **TRUST), login_count=1)

    def test_a_wrong_password_is_tried_only_once(self):
        done = run(WITH_TLS, SMTP_LOGIN="job:wrong@127.0.0.1", **TRUST)
        self.expect(done, exit_code=1, received=[], login_count=1)

    def test_each_new_connection_has_its_own_tls_and_login(self):
        for at_limit in AtLimit:
            with self.subTest(at_limit):
                behavior = Behavior(has_tls=True, limit=1, at_limit=at_limit)
                self.expect_all_sent(run(behavior, **LOGIN, **TRUST), login_count=3)

    def test_a_password_that_stops_working_is_tried_only_once(self):
        problems = [
            "driftmail: bob@x.org: not sent: the relay answered 535",
            "driftmail: release@x.org: not sent: not tried",
        ]
        for at_limit in AtLimit:
            with self.subTest(at_limit):
                behavior = Behavior(has_tls=True, max_logins=1, limit=1, at_limit=at_limit)
                done = run(behavior, **LOGIN, **TRUST)
                self.expect(done, exit_code=1, problems=problems)
                self.expect(done, received=[self.anns], login_count=2)

    def test_a_relay_with_no_tls_gets_neither_mail_nor_the_password(self):
        done = run(PLAIN, **LOGIN)
        self.expect(done, exit_code=1, received=[], login_count=0)
        self.assertIn("doesn't offer TLS", done.problems[0])

    def test_an_untrusted_relay_gets_neither_mail_nor_the_password(self):
        self.expect(run(WITH_TLS, **LOGIN), exit_code=1, received=[], login_count=0)


class RootCertificates(RelayTest):
    def test_a_wrong_file_is_named_before_any_connection_even_with_no_drift(self):
        Path("empty.pem").touch()
        Path("cut.pem").write_text(Path("cert.pem").read_text()[:200])
        junk = "-----BEGIN CERTIFICATE-----\nAAAA\n-----END CERTIFICATE-----\n"
        Path("junk.pem").write_text(junk)
        Path("dangling.pem").symlink_to("missing.pem")
        Path("folder").mkdir()
        wrong = "missing.pem dangling.pem folder empty.pem cut.pem junk.pem key.pem".split()
        refusal = "driftmail: SSL_CERT_FILE doesn't name a readable file of certificates"
        for tonight, name in itertools.product(["quiet", "new"], wrong):
            with self.subTest(tonight=tonight, name=name):
                done = run(WITH_TLS, tonight=tonight, SSL_CERT_FILE=name)
                self.expect(done, exit_code=2, connection_count=0)
                self.assertEqual(done.problems[-1], refusal)

    def test_a_run_that_uses_no_tls_ignores_the_file(self):
        for options in [["--no-tls"], ["--dry-run", "ignored.mbox"], ["--who"]]:
            with self.subTest(options):
                done = run(PLAIN, *options, SSL_CERT_FILE="missing.pem")
                self.expect(done, exit_code=0, problems=[])

    def test_an_empty_value_counts_as_unset(self):
        self.expect(run(PLAIN, tonight="quiet", SSL_CERT_FILE=""), exit_code=0, problems=[])

    def test_the_file_may_be_a_link_into_another_folder(self):
        Path("links").mkdir()
        Path("links/link.pem").symlink_to("../cert.pem")
        self.expect_all_sent(run(WITH_TLS, SSL_CERT_FILE="links/link.pem"))

    def test_ssl_cert_dir_still_adds_its_own_roots(self):
        make_certificate("other-key.pem", "other.pem")
        Path("roots").mkdir()
        Path("roots/01234567.0").write_text(Path("cert.pem").read_text())
        self.expect_all_sent(run(WITH_TLS, SSL_CERT_FILE="other.pem", SSL_CERT_DIR="roots"))


if __name__ == "__main__":
    unittest.main()
