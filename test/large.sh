#!/bin/sh
# A whole distribution drifts at once: 300,000 outputs, 30,000 rules and 3,000 maintainers.
set -eu

# Prints a run at time $1, whose outputs have numbers from $2 up to $3, and digests that depend on $4.
record() {
  echo "# time: $1"
  awk -v from="$2" -v to="$3" -v salt="$4" 'BEGIN {
    for (i = from; i < to; i++) printf "%064d  pool/p%d/file%d\n", i + salt, i % 31000, i
  }'
  echo '# end'
}

record 2027-01-06T02:00:00Z 0 290000 0 > old
record 2027-01-07T02:00:00Z 10000 300000 1 > new
printf 'from: nightly@x.org\nunowned: release@x.org\n' > owners
awk 'BEGIN { for (i = 0; i < 30000; i++) printf "pool/p%d/ m%d@x.org\n", i, i % 3000 }' >> owners
echo 'pool/p31000/ m0@x.org' >> owners

"$PROGRAM" old new owners --require-end --dry-run out.mbox 2> warnings

echo 'driftmail: owners:30003: warning: the rule covers no output' | diff - warnings
test "$(grep -c '^  pool/' out.mbox)" = 300000
test "$(grep '^  pool/' out.mbox | sort -u | wc -l)" -eq 300000
test "$(grep -c '^To: ' out.mbox)" = 3001
test "$(grep '^Message-ID: ' out.mbox | sort -u | wc -l)" -eq 3001
