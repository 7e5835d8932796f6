#!/bin/sh
# Adds the package to new programs as README.md says, and uses it there. It takes about 10 minutes.
#
# `stet prove` can't stand in for this. Adding the package proves its claims again, with a shorter
# search than `--thorough` and without proofs/found, so a long proof may pass here and fail there.

set -eu

package=$(cd "$(dirname "$0")/.." && pwd)
before_rebuilds=b858ce3
work=$(mktemp -d)
trap 'rm -rf "$work"' EXIT

# Each program has an empty cache, since a new user has none of this machine's proofs.
start_program() {
  export STET_CACHE="$work/$1.cache"
  stet new "$work/$1" tool empty > /dev/null
  cd "$work/$1"
}

expect_proved() {
  echo "stet $*"
  if stet "$@" > "$work/report" 2>&1 && ! grep -qiE 'not proved( yet)?:' "$work/report"; then
    return
  fi

  cat "$work/report"
  exit 1
}

readme_block() {
  awk -v wanted="$1" '/^```/ { fences++; next } fences == 2 * wanted - 1' "$package/README.md"
}

start_program new
expect_proved add "$package" radio/floppyset

# Each example is followed by what it prints.
for block in 1 3; do
  readme_block "$block" > src/main.stet
  stet build -o "$work/example"
  "$work/example" > "$work/printed"
  readme_block $((block + 1)) | diff - "$work/printed"
done

expect_proved prove deps

mkdir "$work/earlier"
git -C "$package" archive "$before_rebuilds" | tar -x -C "$work/earlier"
start_program upgraded
expect_proved add "$work/earlier" radio/floppyset
expect_proved add "$package" radio/floppyset

echo passed
