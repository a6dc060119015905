#!/bin/sh
# Runs the built program, $PROGRAM, on what sha256sum really prints. It starts in an empty folder.
set -eu

record() {
  echo "# time: $1" && (cd build && find . -type f -exec sha256sum {} +) && echo "# end"
}

mkdir -p build/bin build/lib
echo 1 > build/bin/tool
echo 1 > build/bin/steady
echo 1 > 'build/lib/back\slash'
record 2027-01-06T02:00:00Z > old

echo 2 > build/bin/tool
rm 'build/lib/back\slash'
echo 1 > "build/$(printf 'two\nlines')"
record 2027-01-07T02:00:00Z > new

printf 'from: nightly@x.org\nunowned: release@x.org\nbin/ ann@x.org\nlib/ bob@x.org\n' > owners
"$PROGRAM" old new owners --require-end --dry-run first.mbox

grep -E '^(To: |(Changed|Vanished|New) |  [^ ])' first.mbox > listed
diff - listed <<'END'
To: ann@x.org
Changed (1):
  bin/tool
To: bob@x.org
Vanished (1):
  lib/back\\slash
To: release@x.org
New (1):
  two\x0alines
END

# Nothing about the machine or the order of the lines may show in the mail.
sort -r new > shuffled
TZ=Asia/Tokyo LC_ALL=C "$PROGRAM" old shuffled owners --dry-run /dev/stdout | cmp - first.mbox

# A recording that fails isn't marked as whole.
mkdir broken
printf '#!/bin/sh\necho "11  $1"\nexit 1\n' > broken/sha256sum
chmod +x broken/sha256sum
(PATH="$PWD/broken:$PATH" && record 2027-01-07T02:00:00Z > cut) || true
code=0
"$PROGRAM" old cut owners --require-end --dry-run cut.mbox 2> error || code=$?
test "$code" = 2
test ! -e cut.mbox
grep -q '^driftmail: cut: .* may be cut short$' error
