#!/bin/sh
# Has the compiler check that no call of the package can use the heap.
#
# `claim never allocates` refuses any port that waits, whatever its provider does. So this makes a
# copy of the package whose ports don't wait, and puts the claim on each of its public calls.

set -eu

copy=$(mktemp -d)
trap 'rm -rf "$copy"' EXIT
cp ./*.stet "$copy"

sed 's/ within forever//' drive.stet > "$copy/drive.stet"
sed '/^ *:timed_out | :canceled | :malformed =>/d' mount.stet > "$copy/mount.stet"
awk '
  /^pub fn / { is_signature = 1 }
  is_signature && sub(/ \{ ?/, " {\n  claim never allocates\n  ") {
    is_signature = 0
    sub(/ }$/, "\n}")
  }
  { print }
' floppyset.stet > "$copy/floppyset.stet"

cd "$copy"
[ "$(grep -c 'claim never allocates' floppyset.stet)" = "$(grep -c '^pub fn ' floppyset.stet)" ]
calls=$(sed -n 's/^pub fn \([A-Za-z_.]*\).*/\1/p' floppyset.stet)
stet prove $calls > report 2>&1 || { cat report; exit 1; }

# The check has to notice a list, even one that's made far down and after a port was called.
sed -i 's/=> fail :protected$/=> { _ = List.filled(block, 0) }/' mount.stet
stet prove $calls 2>&1 | grep -q 'error: may-allocate: `DiskSet.apply`'
