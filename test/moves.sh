#!/bin/sh
# A folder of a million outputs is renamed, and so is one of 100,000 that all have one digest.
set -eu

# Prints a run at time $1, whose outputs are in the folders for version $2.
record() {
  echo "# time: $1"
  awk -v version="$2" 'BEGIN {
    for (i = 0; i < 1000000; i++) printf "%064d  include/%d/file%d\n", i + 1, version, i
    for (i = 0; i < 100000; i++) printf "%064d  empty/%d/file%d\n", 0, version, i
  }'
}

record 2027-01-06T02:00:00Z 12 > old
record 2027-01-07T02:00:00Z 13 > new
printf 'from: nightly@x.org\nunowned: release@x.org\ninclude ann@x.org\n' > owners
"$PROGRAM" old new owners --dry-run out.mbox

grep '^Subject: ' out.mbox > subjects
diff - subjects <<'END'
Subject: Unowned outputs drifted on 2027-01-07: 100000 vanished, 100000 new
Subject: Your outputs drifted on 2027-01-07: 1000000 moved
END

awk '/ include/ { print $2 }' old | LC_ALL=C sort |
  awk -F/ '{ printf "  %s\n    to include/13/%s\n", $0, $3 }' > expected
grep ' include/' out.mbox | cmp - expected
