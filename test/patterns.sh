#!/bin/sh
# A million outputs in one folder, with a thousand patterns, and then patterns with many stars.
set -eu

# Prints a run at time $1, in which the first output of each library has version $2.
record() {
  echo "# time: $1"
  awk -v version="$2" 'BEGIN {
    for (i = 0; i < 1000000; i++)
      printf "aa  lib/lib%d.so.%d.%d\n", i % 1001, i < 1001 ? version : 0, i
  }'
}

record 2027-01-06T02:00:00Z 1 > old
record 2027-01-07T02:00:00Z 2 > new
printf 'from: nightly@x.org\nunowned: release@x.org\n' > addresses
cp addresses owners
awk 'BEGIN { for (i = 0; i < 1000; i++) printf "match: lib/lib%d.so* m%d@x.org\n", i, i }' >> owners

timeout 60 "$PROGRAM" old new owners --dry-run out.mbox 2> warnings
test ! -s warnings
test "$(grep -c '^To: ' out.mbox)" = 1001
test "$(grep -c '^Subject: .*: 1 vanished, 1 new$' out.mbox)" = 1001

timeout 60 "$PROGRAM" old new owners --who > listed
test "$(wc -l < listed)" -eq 1001001
cut -f 3 listed | LC_ALL=C sort -cu
grep -qx "$(printf 'm999@x.org\t1002\tlib/lib999.so.2.999')" listed

# A reader that goes away doesn't pass for success.
{ "$PROGRAM" old new owners --who 2> error || echo $? > code; } | head -n 1 > first
test "$(cat code)" = 1

# Prints $1, $2 times.
repeat() { awk -v text="$1" -v count="$2" 'BEGIN { while (count-- > 0) printf "%s", text }'; }

sed 's/^aa/bb/; 1s/07T/08T/' new > later
echo "aa  $(repeat a 500000)" >> later
echo "aa  $(repeat d/ 100000)d" >> later
{
  cat addresses
  echo "match: $(repeat '*a' 100000)*b* ann@x.org"
  echo "match: $(repeat '**/d/' 50000)e ann@x.org"
  echo "match: $(repeat '**/' 100000)e ann@x.org"
} > starry

timeout 60 "$PROGRAM" new later starry --dry-run out.mbox 2> warnings
test "$(grep '^To: ' out.mbox)" = 'To: release@x.org'
test "$(grep -c 'warning: the rule covers no output$' warnings)" = 3
