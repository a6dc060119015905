# Notes

## Open questions
- **Does a maintainer with no drift get a mail?** The spec says "mails each maintainer one report", and also that the mail is about what drifted. For now they get none, so a quiet night sends nothing.
- **Who gets the report of unowned paths?** The owner list names an address. If that is also a maintainer's, it gets two mails: its own report, and the unowned one.
- **Should a rerun skip the mail that already went out?** For now the tool keeps no state and sends it all again, with the same identifiers. Many mailboxes hide such a copy, but not all.

## Rules that must always hold
1. The same two digest files and owner list always yield byte-identical messages.
2. An output whose digest is unchanged never appears in a report.
3. Each changed, vanished or new output appears in exactly one report: its maintainer's, or the report of unowned paths.
4. A maintainer gets one report from a run, however many of their outputs drifted.
5. No two messages from one run share an identifier.
6. A dry run sends nothing, and writes the messages that a real run would send.
7. A run never ends in success unless the relay accepted every report.
