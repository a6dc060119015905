# Reviews

## 2027-01-07, at 0d150be
Three bugs, none of them in what a report says.

### Bugs, worst first
**1. A 530 for one address keeps the later maintainers from their mail, on every rerun.**
- Input: last night's file has no outputs, and tonight's has `01  a`, `02  b` and `03  c`. The rules are `a ann@example.org`, `b bob@other.example` and `c cy@example.org`, and the run has `--no-tls`. The relay takes mail for its own domain without a login. It answers Bob's `RCPT` with `530 5.7.1 Authentication required for relaying`, and stays connected.
- Right answer: Ann and Cy get their reports, Bob is named, and the exit code is 1. NOTES.md says "A refused message doesn't stop the others", and the connection didn't fail at the greeting, at TLS or at a login. With 550 in place of 530, that's what happens.
- What it did: only Ann got hers. It printed Bob's refusal and `cy@example.org: not sent: not tried`, and exited with 1. A rerun mailed Ann again, and again skipped Cy. A 530 to `DATA` or to the final dot does the same, and no other code in 420–459 or 500–559 does.
- The model in src/delivery.tests expects this (`ask_for_login`). If the owner wants it, NOTES.md is what's wrong.

**2. With patterns that start with `**`, a million moves take over a minute.**
- Input: `include/12/file0` to `file999999`, each with its own digest, are renamed into `include/13`. The list has `include a@x.org`, and a hundred lines `match: **/*.eN uN@x.org`, for N from 0 to 99.
- Right answer: the mail in seconds. The ticket says that moves go "for any owner list, with patterns or without. A million moves should take seconds." README.md's tenth of a second per pattern and million outputs comes to about 24 s.
- What it did: the dry run took 72 s, against 3.6 s without the patterns and 11.5 s with ten. With a million changed outputs in place of the moves, it took 34 s. README.md now gives these costs.

**3. A wrong `SSL_CERT_FILE` passes the check of the settings.**
- Input: a real run with `SMTP=127.0.0.1:1 SSL_CERT_FILE=missing.pem`, on a night with no drift.
- Right answer: exit code 2, and the setting's name. NOTES.md says "A real run checks its settings even if it has no mail to send", and README.md gives 2 for a wrong setting. A malformed `SMTP_LOGIN` does get 2.
- What it did: it printed nothing, and exited with 0. On a night with drift, and a relay that offers TLS, it named the missing file and sent nothing, but exited with 1, for which README.md says "Rerun it".

### For the owner to decide
These are known gaps. Each was tried.
- **Should a rename that outgrows its rule be a move?** With the rule `include/12 ann@x.org`, renaming that folder to `include/13` gives Ann "1 vanished" and the unowned report "1 new". So the ticket's own example isn't helped if the rule names the versioned folder, and neither mail points to the other. This is the open question in NOTES.md.
- **Do many patterns with the same start need to be quick?** With a thousand like `lib/*/pkg7`, a dry run of a million outputs took 84 s with nothing drifted, and one of 100,000 moves took 50 s. A thousand with different starts cost next to nothing.
- **Should a NUL in a digest file be refused?** No file's name has one. What `sha256sum -z` prints, with `echo "# end"` after it, is read as one output with a long name, and all the others as gone, with exit code 0. `--require-end` only stops that if no line ending comes before the `# end`.

Three gaps that the owner has settled are as documented: a digest file that's cut between lines passes without `--require-end`, an owner list that's cut at `ann@example.co` mails that domain, and a rename from `b` to `b` with an unescaped CR shows no drift.

### Tried, with no other bug found
- 3,000 random nights against a separate model of owners, patterns, warnings, `--who`, moves, subjects, bodies and the order of messages. Names had stars, quotes, line breaks, `From ` and invalid UTF-8, and 709 nights had moves.
- 2,000 runs against a relay that refuses, hangs up or talks nonsense at random steps, with and without pipelining. No report went twice or differed from the dry run's, and just the unconfirmed ones were named. Also limits per connection, odd passwords over TLS, a refusal in the middle of a large report, and signals during a run.
- Slips in the owner list, the longest addresses, and times at the edges.
- Links, pipes, slow pipes, a full disk, closed output, joined files, the tool's output as its input, and eight dry runs into one file at once.
- A million moves with one, 20,000 and 200,000 maintainers (under 5 s each), patterns with a thousand stars, and README.md's example.

Not tried: a relay that stays silent until the time limits, and TLS on port 465.

## 2027-01-07, second review, at 86e5afa
One new bug, in sending. The code hasn't changed since the review above, so its three bugs are still open.

### Bug
**4. With a relay that allows a client one connection at a time, one bad address keeps all the later maintainers from their mail, on every rerun.**
- Input: last night's file has no outputs, and tonight's has `01  a` to `05  e`. Those belong to ann, bob, cy, di and ed at example.org, and the run has `--no-tls`. The relay answers Bob's `RCPT` with `550 5.1.1 no such user`. It takes 2 ms over a `QUIT`, and counts a connection as open until it answers that. While one is open, it greets another with `421 4.7.0 too many connections`.
- Right answer: the other four get their reports, Bob is named with his 550, and the exit code is 1. NOTES.md says "A refused message doesn't stop the others". It also lets a run end at a failed greeting, but here the relay is healthy, and only turns the tool away because the tool's own last connection is still open. Python's smtplib, making the same second try, delivered all four in 20 runs of 20.
- What it did: only Ann got hers, in 20 runs of 20, and STARTTLS made no difference. The second connection arrived before the first one's `QUIT` was answered. It printed `bob@example.org: not sent: the relay answered 421 4.7.0 too many connections`, and named the other three as not tried. The 550 was never shown, so nothing says that the address is wrong. With no delay at `QUIT`, 1 run in 20 stopped.
- A limit on messages does the same. If that relay takes every address, but answers a connection's third `MAIL` with 451, only Ann and Bob get theirs. The ticket "Mend four ways…" asks that all five arrive, with exit code 0.

### For the owner to decide
- **Should a report get a second try if a used connection dies before any of its text has gone?** Only a refusal gets one, as the ticket asked, and so the same people can miss their mail on every rerun. A relay that hangs up at a connection's third `RCPT` or `DATA` always kept out Cy, of the five above. One that goes silent after each message that it accepts kept out every second maintainer, at five minutes each. That run never gives up, since each acceptance starts the count again, so 100 maintainers would take over four hours. Each lost report was named as "not sent", with exit code 1, so a second try couldn't make a copy.

### Tried, with no other bug found
- What the last review left out. A relay that's silent at each step, from the greeting to `QUIT`, with the real time limits: the longest run gave up after 30 minutes. Also answers just inside and outside the limits, a reply that never ends, and a 38 MB report read slowly or not at all.
- TLS on port 465, TLS 1.2, IPv6, a certificate for another host, a relay that asks for the client's, and a reply slipped in after `STARTTLS`. Relays with only `HELO` or `AUTH LOGIN`, with no `RSET`, or with odd codes after the final dot.
- Every Unicode code point in a name, through a dry run and a relay, and then copied from the report into rules and patterns. 687 odd addresses, as sender and as maintainer.
- 200,000 warnings or failures, with standard error read late. Standard error full or closed. Mistyped options, none of which sent mail. Leap seconds and fractions of a second.
- Tonight's file rewritten or replaced during 600 runs with `--require-end`, and 100 dry runs with a kill aimed at the save. None gave mixed or partial mail.
- With the release build: README.md's example, Debian's package lists (91,399 files, 1,918 moves) against a separate model of moves, and a digest file of 2.2 GB (35 s and 10 GB).

Not tried: a real mail server, since every relay here was a script. As the issue asked, I didn't check what README.md calls proved.
