# driftmail

A project that promises reproducible builds should get the same outputs, bit for bit, whenever it builds the same sources. To check that, it can run a nightly job that records a digest of every output. driftmail compares tonight's digests with last night's, and mails each maintainer one report of their outputs that changed, vanished, are new or moved. Outputs that nobody maintains go in a report of their own. A maintainer with no drift gets no mail, so a quiet night sends nothing.

Everything in a message comes from the three input files, and the tool keeps no state. So if the nightly job crashes, a rerun sends all of the mail again, with the same bytes and the same identifiers.

## Try it
Build the tool with `stet release -o out/driftmail`, and keep the files in out/ together. Then run these commands from the project's folder. They record two nights of a small build, and write the mail to a file in place of sending it.

    mkdir -p demo/build/bin && cd demo
    record() {
      echo "# time: $1" && (cd build && find . -type f -exec sha256sum {} +) && echo "# end"
    }

    echo one > build/bin/tool
    record 2027-01-06T02:00:00Z > last-night
    echo two > build/bin/tool; echo three > build/stray
    record 2027-01-07T02:00:00Z > tonight

    cat > owners <<'END'
    from:     nightly@example.org
    unowned:  release@example.org
    bin/      ann@example.org
    "my docs" bob@example.org
    END

    ../out/driftmail last-night tonight owners --require-end --dry-run mail.mbox
    cat mail.mbox

The file has two messages. Ann owns bin/, so the first is hers:

    From nightly@example.org Thu Jan  7 02:00:00 2027
    Date: Thu, 07 Jan 2027 02:00:00 +0000
    From: nightly@example.org
    To: ann@example.org
    Subject: Your outputs drifted on 2027-01-07: 1 changed
    Message-ID: <616e6e406578616d706c652e6f7267.2027-01-07.5e3bcb693019ee0b@example.org>
    Auto-Submitted: auto-generated
    MIME-Version: 1.0
    Content-Type: text/plain; charset=us-ascii
    Content-Transfer-Encoding: 7bit

    These outputs of yours differ between two nightly runs.

    Previous run: 2027-01-06T02:00:00Z
    This run:     2027-01-07T02:00:00Z

    Changed (1):
      bin/tool
        was 2c8b08da5ce60398e1f19af0e5dccc744df274b826abe585eaba68c525434806
        now 27dd8ed44a83ff94d557f9fd0412ed5a8cbca69ea04922d88c01184a07300a5a

No rule covers `stray`, so the second message tells release@example.org that it's new. Nothing was built in Bob's folder, so he gets no mail, and the run warns of his rule on standard error:

    driftmail: owners:4: warning: the rule covers no output

## Send the mail
Leave out `--dry-run`, and name your relay:

    SMTP=mail.example.org:587 SMTP_LOGIN=user:password@mail.example.org \
      ../out/driftmail last-night tonight owners --require-end

TLS is required, and `SMTP_LOGIN` is optional. `SSL_CERT_FILE` can name your own root certificates, in a PEM file. If that can't be loaded, a real run exits with 2 before it connects, even on a night with no drift. An empty value counts as unset. For a relay on this machine that has no TLS, pass `--no-tls`.

| Exit code | Meaning |
|-|-|
| 0 | The relay accepted every report, or the mbox file or the lines of `--who` were written. |
| 1 | Some weren't confirmed, and standard error names each, or the mbox file or the lines of `--who` couldn't be written. Rerun it. |
| 2 | An input, an option or a setting is wrong. Nothing was sent or written. |

The reports share a connection. Since a relay may limit the messages on one, a report that's refused on a used connection gets one more try on a new one. So does one that gets no answer there, if it certainly wasn't sent. Only the last try counts, and a run gives up once three reports in a row have had no answer.

A relay may also allow just one connection at a time. So if any connection but the run's first is greeted with 421, the tool keeps connecting, with pauses, for about five seconds. That uses up none of the report's tries. If the relay still turns it away, the run ends.

## The digest files
A digest file is what `sha256sum` or one of its siblings prints, with one `# time:` line that gives the run's time in RFC 3339. Any other line that starts with `#` is a comment. Tonight's time is the date of the mail, so have a rerun keep it. Last night's time has to be earlier, so swapped files, or one file given twice, are refused. On the first night, use a file with just an earlier time and `# end` as last night's. A file with a NUL byte anywhere is refused, so don't record with `sha256sum -z`.

With `--require-end`, the last line that isn't blank must be exactly `# end` in both digest files, or the run exits with 2. So have your job write that line only if recording succeeded. Without the option, `# end` is an ordinary comment, and a file that was cut between two lines can't be told from a whole one. Its missing outputs are then mailed as vanished, or as new if it's last night's, with exit code 0. One may even pass for half of a move.

## The owner list
The owner list names the sender, the address for the report of unowned paths, and a maintainer for each file or folder. A rule covers the path that it names, and everything below that. A path with spaces goes in quotes, and a line that starts with `#` is a comment.

**A pattern** follows `match:`, and is written as a path is. It covers each path that it matches from the start, and everything below that.

    match: lib/libssl.so*     ann@example.org
    match: "my docs/**/*.pdf" bob@example.org

Slashes divide it into names. `*` stands for any characters within one name, or none, even in quotes. `**` as a whole name stands for any number of names, or none, and can't come last. All else is literal, including `?` and `[`, and case matters. Without `match:` there are no wildcards, and a path with a star goes in quotes.

**The deepest rule wins,** counted in names, and a pattern counts at the deepest that it matches. At equal depth a plain rule beats a pattern, and an earlier pattern beats a later one. So `**/*.pyc` beats `lib/py` for `lib/py/a.pyc`, and `lib/ssl` beats `lib/*` for `lib/ssl/a.so`.

**A dry run warns** of each rule or pattern that covers no output in either digest file, as with `/bin` or `bin:` for `bin`. An unchanged output counts, and so does one that another rule wins. A pattern that covers some outputs but wins none, in either file, gets the warning `the pattern wins no output` instead. A plain rule never gets that one. Warnings change neither the mbox file nor the exit code. A real run prints none, since a folder may not be built yet.

**To see who owns what,** run the tool with `--who`:

    ../out/driftmail last-night tonight owners --who

This prints a line for each output in either digest file, drifted or not, sorted by path. It has the address that the output's report would go to, the number of the winning line or `unowned`, and the path, with tabs between them:

    ann@example.org	3	bin/tool
    release@example.org	unowned	stray

It sends nothing, writes no file and needs no relay. It checks its inputs as any run does, and prints a dry run's warnings. It can't be used with `--dry-run`.

## Renamed outputs
A vanished output and a new one with the same digest are shown as one move, in a report's last section. The subject counts it only as a move, as in `1 changed, 1 moved`.

    Moved (1):
      include/12/any
        to include/13/any

A path that's in both digest files is never part of a move, so a copy is just new. In two cases, renamed outputs stay as vanished and new:
- **Several vanished outputs, or several new ones, have that digest,** as empty files do. They count whoever owns them, but changed and unchanged outputs don't.
- **The two paths have different owners,** or just one is unowned. Each is then in its own report.

## What is proved
These rules are proved for every input, as long as the run doesn't crash or run out of memory. The proofs take Stet's libraries at their word. Those about owners, senders and recipients hold for the owner list as it was read, and the next section lists that gap with all the others.

**Reading a digest file.** These rules are about the format that src/digest_format.stet describes.
- A well-formed file is accepted, unless `--require-end` refuses it. Any other file is refused, so a file with a NUL never leads to mail.
- The run's time is the one in the file. No line is lost, and no output is made up.
- With `--require-end`, mail is only sent if both files end with `# end`, and a file that's cut off anywhere before its only `# end` line is refused.
- Two names are never read as one, unless they differ only by a leading `./` and any slashes after it, or by an unescaped CR at the end of the line.
- An output counts as drifted exactly when the two files disagree about it, in whatever order their lines come.
- No path or digest has a line break.

**Who owns an output.**
- Of the rules and patterns that cover its path, the deepest wins. In a tie a plain rule wins, or else the earliest pattern. If none covers it, it's unowned.
- A pattern is tried on every path that starts with its text before the first star. Given which names match, `**` skips any number of them, the pattern counts at the deepest that it reaches, and the search for that always ends.
- Each plain rule's path is spelled as a report would spell it.
- The search for plain rules that cover no output finds exactly those.

**The reports.**
- An output whose digest is unchanged is in no report.
- Each changed, vanished or new output is listed once, with the right digests, in its owner's report or else the unowned one. A move lists both of its paths.
- A move's old path is only in last night's file, its new path is only in tonight's, and their digests are equal. No other vanished or new output has that digest.
- Each such pair is shown as a move, unless its paths have different owners.
- No report is empty, and no maintainer has two, even if the list writes their address in different cases. The unowned report is a separate one, even if it goes to a maintainer's address.
- A report is sorted by path, with each move at its old one. The reports are in order of their first paths, counting both of a move's.

**The messages.**
- They're composed from the three files that were named, and last night's run is the earlier one.
- Each report becomes one message, in order, from the sender to its owner alone.
- After its introduction, a body has just its report's outputs, each once, in order and under the right heading. src/report_format.stet describes those lines.
- A message is what the `smtp` library writes for that body, dated at the run's time.
- No two messages from a run have the same Message-ID.

**`--who`.**
- If it exits with 0, apart from `--help`, it has printed one line for each output in the two files, in order.
- For each output in a report, including both paths of a move, its line starts with the address that the report is sent to.
- It sends nothing and writes no file.

**Sending and saving.**
- The messages are handed to the mail library in order, each with its own text, sender and recipient. Nothing else is sent.
- A run stops early exactly when a report's last try counts as a failure of the relay itself, or three in a row count as unanswered.
- A message is only handed over again if the library said that it wasn't sent, and never after a refused login.
- No message is handed over more than twice, apart from the times that count as being turned away.
- Apart from `--help`, a real run exits with 0 only if the library says that the relay accepted every message.
- A dry run doesn't use the network. Apart from `--help`, it exits with 0 only if the mbox file was saved.
- After exit code 2, no mail was sent, no mbox file was written and `--who` printed no lines.

The compiler also checks that composing the messages can't see the clock, random numbers or anything else outside the inputs, and that finding an owner sees only the path and the owner list.

## What is only tested
Anything that the section above doesn't say is at most tested. The mail, `--who`, the warnings and the second tries are each compared with a simple model, on generated inputs. These are the gaps in the proofs:
- **Reading the owner list.** This is the largest gap, since the proofs wouldn't notice a line that was lost or misread.
- **Digest files.** Tests show that the format is what `sha256sum` really prints, that a name's other unsafe characters are escaped, that a NUL's line is named, and that `--require-end` changes nothing for files that have their `# end`.
- **Patterns.** Tests cover splitting at slashes and matching `*` within a name. They show that a pattern can't match a path that doesn't start with its text before the first star, and that one with many stars is quick.
- **Warnings and `--who`.** Tests cover the warnings about patterns, the printing of all warnings, and the number of the winning line.
- **The messages.** Tests cover the subject with its counts and the introduction. They show that a message has each header just once, that it decodes back to its body, and that its identifier has the run's date and the report's fingerprint.
- **Reruns.** Tests show that the mbox file has what a real run sends, and that a rerun after a crash sends the same. They also show that reordering the files' lines changes no byte of the mail. The exception is an owner list that writes one address in different cases, since the first is used.
- **A relay's failures.** Tests cover which failures count as the relay's own or as no answer, and that only a greeting of 421 counts as being turned away. They cover which failures get a second try, that it's on a new connection, and that the wait after a 421 ends. Every relay in the tests is a script, and not a real mail server.
- **Settings and exit codes.** Tests cover TLS, the login and the check of `SSL_CERT_FILE`. They show that a good run exits with 0, which failures get 1 or 2, and what's on standard error and when.

One rule is checked on every run: `smtp` has to accept each report as valid mail. If it didn't, the tool would crash before it sent or saved anything. No test has found such a report.

## Speed
The tool works in memory. Three million outputs that had all drifted took 10 to 15 seconds and under 3 GB, and a million moves take about 4 seconds. A million outputs and a thousand patterns like `lib/libssl.so*` take about 2 seconds.

Patterns that share their text before the first star are tried one by one. In a dry run of a million outputs, each pattern like `**/*.pyc` adds about 0.15 seconds if nothing drifted, 0.3 if all of them changed, and 0.7 if all of them moved.
