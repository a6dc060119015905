# driftmail

Compares tonight's digests of a build's outputs with last night's, and mails each maintainer one report of theirs that changed, vanished or are new. Everything in a message comes from the three input files, so a rerun sends identical mail.

Build it with `stet release -o out/driftmail`, and keep the files in out/ together.

## Try it

    mkdir -p demo/build/bin && cd demo
    record() { echo "# time: $1"; (cd build && find . -type f -exec sha256sum {} +); }

    echo one > build/bin/tool
    record 2027-01-06T02:00:00Z > last-night
    echo two > build/bin/tool; echo three > build/stray
    record 2027-01-07T02:00:00Z > tonight

    cat > owners <<'END'
    from:     nightly@example.org
    unowned:  release@example.org
    bin/      ann@example.org
    "my docs" bob@example.org
    END

    ../out/driftmail last-night tonight owners --dry-run mail.mbox
    cat mail.mbox

**A digest file** is what `sha256sum` or one of its siblings prints, with one `# time:` line that gives the run's time in RFC 3339. That's the date of the mail, so have a rerun keep it. On the first night, use a file with just an earlier time as last night's.

**The owner list** names the sender, the address for the report of unowned paths, and a maintainer for each file or folder. The longest rule that covers a path wins. There are no wildcards, and a path with spaces goes in quotes. In both files, a line that starts with `#` is a comment.

## Send it
Leave out `--dry-run`, and name your relay:

    SMTP=mail.example.org:587 SMTP_LOGIN=user:password@mail.example.org \
      ../out/driftmail last-night tonight owners

TLS is required, and `SMTP_LOGIN` is optional. `SSL_CERT_FILE` can name your own root certificates. For a relay on this machine that has no TLS, pass `--no-tls`.

| Exit code | Meaning |
|-|-|
| 0 | The relay accepted every report, or the mbox file was written. |
| 1 | Some weren't confirmed, and standard error names each, or the mbox file couldn't be written. Rerun it. |
| 2 | An input, an option or a setting is wrong. Nothing was sent or written. |

## What's proved and what's tested
Proved, for any digests and owner list once they've been read:
- An output whose digest is unchanged is in no report.
- Each changed, vanished or new output is in exactly one report, once, with the right digests. That's the report of the maintainer with the longest rule for it, or the unowned report if there's no such rule.
- No maintainer has two reports, no report is empty, and each becomes one message.
- No two messages from a run are given the same identifier.
- A dry run doesn't use the network.
- A message counts as sent only if the relay accepted it.

The compiler also checks that composing the messages can't see the clock, random numbers or anything else outside the inputs.

Only tested:
- Reading the files, which includes telling that two spellings are one path or one maintainer.
- Writing a report and its identifier into the text of a message, and the mbox file. The whole path from files to mbox is compared with a simple model on generated inputs, with their lines in two orders.
- That a real run sends a dry run's messages to the right people, also after a crash, and the exit codes.

It works in memory. Three million outputs that had all drifted took 10 seconds and under 3 GB.
