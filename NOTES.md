# Notes

## Rules that must always hold
1. The same two digest files and owner list always yield byte-identical messages.
2. An output whose digest is unchanged never appears in a report.
3. Each changed, vanished, new or moved output appears in exactly one report: its maintainer's, or the report of unowned paths. That goes for both paths of a move.
4. A maintainer gets one report of their own from a run, however many of their outputs drifted.
5. No two messages from one run share an identifier.
6. A dry run sends nothing, and writes the messages that a real run would send.
7. A run never ends in success unless the relay accepted every report.
8. No run sends a report again that the relay accepted or may have accepted, or tries a refused login again.
9. A digest file with a NUL never leads to mail. With `--require-end`, nor does one that's cut off anywhere before its only `# end` line.
10. `--who` sends nothing and writes no file. For every output that drifted, it names the address of the one report that lists it.
11. An output's owner depends only on its path and the owner list.
12. No pattern makes a run hang, however many stars it has.
13. A move's old path is only in last night's file, its new path is only in tonight's, and their digests are equal.

## Other rules
These add to what SPEC.md and README.md say.

### Digest files
- A time before 1970 is refused, and mail shows times in UTC.
- A digest is hex of any length, in either case. After a switch of hash, every output counts as changed.
- A path may be listed twice only with the same digest.
- A file whose last line has no line ending is refused as cut short. That goes for `# end` too, which LF or CR LF has to end.
- An unescaped CR at the end of a line is part of its line ending. So a name that ends with a CR is only told from the name without it if it's escaped, as a recent `sha256sum` does.
- A file's first NUL is named before its other mistakes, unless `--require-end` refuses the file.

### Paths
- Paths are compared as they're spelled, apart from a leading `./`, with any more slashes after it, and a rule's final `/`. So `.//bin` is `bin`, and `/bin` isn't.
- Every slash divides two names, even if one is empty. So `/bin` has two names, and `*/bin` covers it.
- A report shows a backslash in a path as `\\`, and each byte of a control character or of invalid UTF-8 as `\xNN`. The owner list spells a path in the same way, and a rule that's spelled otherwise is refused. To a pattern, each such escape is one character, so `*9` doesn't cover `a\x09`, and `\xc3*` doesn't cover `é`.

### The owner list
- It needs no final line ending, and isn't checked for a NUL.
- Addresses are ASCII, with no display name. Those that differ only in case are one maintainer, whose mail goes to the first spelling among the rules and patterns.
- A rule's quotes go around its whole path. A quote in the name itself is written twice, as in `"the ""old"" docs"`, and any other quote is refused.
- `match:` only starts a pattern if a space or a tab follows it. So `match:x` and `"match:"` are plain rules.
- A rule can't cover everything (`.` or `/`), since the `unowned:` address does that job. A pattern is refused if it's missing, has no star or only stars and slashes, or has `**` joined to other characters.
- A rule or a pattern may be repeated only for the same maintainer. Patterns are compared as paths are, so `a/**/b` and `a/**/**/b` are two patterns. If what's repeated covers no output, each of its lines gets that warning. Otherwise a pattern's later lines get the warning that they win no output, since the first beats them.

### Reports
- A rename between a maintainer's path and an unowned one is no move, even if that maintainer is the `unowned:` address. One between two rules of the same maintainer is a move.
- An identifier is the maintainer's address in hex (or `unowned`), the run's date and a fingerprint of the report, at the sender's domain. So if a rerun's report says something else, it has a new identifier and isn't hidden as a copy.
- A report is never split or shortened, even if it's too large for the relay.

### Sending
- **Second tries.** A report with no answer certainly wasn't sent if its final dot hadn't gone. The second try has the same bytes, and only the last try is printed or counts toward giving up. If a connection is lost between two reports, the mail library opens another without saying so, and a report that fails on that one may get the extra try too. An empty line in reply to the sender can't be told from a hang-up on that one, so it gets none.
- **The wait after a 421.** Its five seconds start at the first 421, and afresh for each connection that's needed. Its pauses double from 10 ms to half a second.
- **Giving up.** A run ends at once if a new connection can't be made, or fails at the greeting, at TLS or at the login, even during that wait. The only exception is the 421 that it waits out. It also ends if a report's last try had a 530 ("login required") for the sender. No other refusal stops the other reports, so a 530 for the address or the text counts as a 550 does.
- **No answer.** Silence, a hang-up and a reply that makes no sense all count as no answer. An acceptance or a refusal starts the count of three in a row again. Each wait for an answer is up to 5 minutes, or 10 for a report's last.
- **Settings.** A real run checks its settings even if it has no mail to send. `--no-tls`, `--dry-run` and `--who` ignore `SSL_CERT_FILE`. In other runs it has to name a regular file with a path in UTF-8, and at least one certificate that can be parsed. The TLS library adds its own line to say why a file is refused, or that some of its certificates were skipped.

### What a run prints and saves
- A run that succeeds prints nothing but the lines of `--who`, and its warnings or a dry run's.
- Each failed report is named once on standard error, as soon as it has failed. Those that are given up are named as not tried.
- `--who` exits with 1 if its reader goes away before its lines are written, as `head` may.
- A dry run replaces the mbox file whole, with an empty one if nothing drifted, and refuses to replace an input. The file has LF line endings, where SMTP has CR LF, and quotes a line that starts with `From ` as mboxrd does.
