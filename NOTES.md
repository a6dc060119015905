# Notes

## Open questions
None.

## Rules that must always hold
1. The same two digest files and owner list always yield byte-identical messages.
2. An output whose digest is unchanged never appears in a report.
3. Each changed, vanished, new or moved output appears in exactly one report: its maintainer's, or the report of unowned paths. That goes for both paths of a move.
4. A maintainer gets one report of their own from a run, however many of their outputs drifted.
5. No two messages from one run share an identifier.
6. A dry run sends nothing, and writes the messages that a real run would send.
7. A run never ends in success unless the relay accepted every report.
8. No run sends a report again that the relay accepted or may have accepted, or tries a refused login again.
9. With `--require-end`, a digest file that's cut off anywhere before its only `# end` line never leads to mail.
10. For every output that drifted, `--who` names the address of the one report that lists it.
11. An output's owner depends only on its path and the owner list.
12. A list with no `match:` line gives the same warnings as it did before there were patterns, and on a night with no moves the same messages, byte for byte.
13. No pattern makes a run hang, however many stars it has.
14. `--who` sends nothing and writes no file.
15. A move's old path is only in last night's file, its new path is only in tonight's, and their digests are equal.
16. A night on which no vanished output shares a digest with a new one gives the same messages as it did before there were moves, byte for byte.
17. A digest file with a NUL never leads to mail.

## Other rules
- A maintainer with no drift gets no mail, so a quiet night sends nothing.
- A maintainer who is also the `unowned:` address gets two mails: their own report, and the unowned one.
- The tool keeps no state, so a rerun sends everything again, with the same identifiers.
- The owner list needs no final line ending.
- Last night's time has to be earlier than tonight's, so swapped files, or one file given twice, are refused. So is a time before 1970. Mail shows times in UTC.
- A digest file whose last line has no line ending is refused as cut short. That goes for `# end` too, which LF or CR LF has to end.
- A digest file's first NUL is named before its other mistakes, unless `--require-end` refuses the file. The owner list has no such check.
- An unescaped CR at the end of a line is part of its line ending, and no part of a name. So a name that ends with a CR is only told from the name without it if it's escaped, as a recent `sha256sum` does.
- A digest is hex of any length, in either case. After a switch of hash, every output counts as changed.
- A path may be listed twice only with the same digest, and a rule or a pattern only with the same maintainer. Patterns are compared as rules are, so `a/**/b` and `a/**/**/b` are two patterns.
- Paths are compared as they're spelled, apart from a leading `./`, with any more slashes after it, and a rule's final `/`. So `.//bin` is `bin`, and `/bin` isn't.
- A report shows a backslash in a path as `\\`, and each byte of a control character or of invalid UTF-8 as `\xNN`. The owner list spells such a path in the same way, and a rule that's spelled otherwise is refused.
- A rule's quotes go around its whole path. A quote in the name itself is written twice, as in `"the ""old"" docs"`, and any other quote is refused.
- A rule can't cover everything (`.` or `/`). The `unowned:` address does that job.
- `match:` only starts a pattern if a space or a tab follows it. So `match:x` and `"match:"` are plain rules.
- A pattern is refused if it's missing, has no star or only stars and slashes, or has `**` as its last name or joined to other characters.
- Every slash divides two names, even if one is empty. So `/bin` has two names, and `*/bin` covers it.
- A pattern is matched against a path as a report shows it, and each `\\` or `\xNN` there is one character. So `*9` doesn't cover `a\x09`, and `\xc3*` doesn't cover `é`.
- Addresses are ASCII, with no display name. Those that differ only in case are one maintainer, whose mail goes to the first spelling among the rules and patterns.
- Each section of a report is sorted by path, and moves by their old path. Messages are in order of their first path, which may be either path of a move.
- A digest that several vanished outputs have, or several new ones, makes no move, even if they're in different reports. Changed and unchanged outputs with that digest don't matter.
- Both paths of a move belong in the same report, though different rules may win them. So a rename between a maintainer's path and an unowned one is no move, even if that maintainer is the `unowned:` address.
- An identifier is the maintainer's address in hex (or `unowned`), the run's date and a fingerprint of the report, at the sender's domain. So if a rerun's report says something else, it has a new identifier and isn't hidden as a copy.
- A report is never split or shortened, even if it's too large for the relay.
- A refused message doesn't stop the others, unless its last try had a 530 ("login required") for the sender. A 530 for the address or the text counts as a 550 does.
- If a new connection can't be made, or fails at the greeting, at TLS or at the login, the run ends at once and the rest aren't tried. The one exception is the wait after a 421 that README.md gives.
- That wait's five seconds start at the first 421, and afresh for each connection that's needed. Its pauses double from 10 ms to half a second. If a connection fails in another way during it, the run ends at once.
- A run also gives up once three reports in a row have ended without an answer, whether the relay went silent or hung up. An acceptance or a refusal starts the count again, and a reply that makes no sense counts as none. Each wait for an answer is up to 5 minutes, or 10 for a report's last.
- Each failed report is named once on standard error, as soon as it has failed. Those that are given up are named as not tried.
- Reports share a connection. One that's refused on a connection that an earlier report has used, or that gets no answer there before its final dot has gone, gets one more try, with the same bytes, on a new one. Only the last try is printed, or counts toward the three in a row.
- If a connection is lost between two reports, the mail library opens another without saying so. A report that fails on that one may get the extra try too. An empty line in reply to the sender can't be told from a hang-up on that one, so it gets none.
- A rule or a pattern that's written on two lines, and covers no output, gets a warning for each.
- The second line of a pattern that's repeated for the same maintainer gets a warning, since the first beats it, so it wins no output.
- A run that succeeds prints nothing but the lines of `--who`, and its warnings or a dry run's. A real run checks its settings even if it has no mail to send.
- `--no-tls`, `--dry-run` and `--who` ignore `SSL_CERT_FILE`. In other runs it has to name a regular file with a path in UTF-8, and at least one certificate that can be parsed. The TLS library adds its own line to say why a file is refused, or that some of its certificates were skipped.
- `--who` exits with 1 if its reader goes away before its lines are written, as `head` may.
- A dry run replaces the mbox file whole, with an empty one if nothing drifted, and refuses to replace an input. The file has LF line endings, where SMTP has CR LF, and quotes a line that starts with `From ` as mboxrd does.
