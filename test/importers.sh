#!/bin/sh
# Programs that add the package as README.md says can be released. Their releases prove the driver's
# guards again, for their own buffer sizes and boards, so a release of this project can't show that.
# The releases that would take this past a minute are left to slow/importers.sh.
set -eu

project=$PWD
scratch=$(mktemp -d)
trap 'rm -rf "$scratch"' EXIT

fail() {
  echo "$1" >&2
  exit 1
}

quietly() {
  report=$("$@" 2>&1) || fail "$* failed: $report"
}

# The package is added from a copy, since other scripts write to this folder while this one runs.
mkdir "$scratch/serialport"
cp -R ./*.stet claims "$scratch/serialport"
cd "$scratch"
quietly stet new app tool empty
cd app
quietly stet add ../serialport acme/serialport

# Releases and runs README.md's first example, with these buffer sizes.
release_example() {
  awk '/^```stet/ { inside = 1; next } inside && /^```/ { exit } inside' "$project/README.md" |
    sed "s/Driver<256, 256>/Driver<$1>/" > src/main.stet
  grep -q "Driver<$1>" src/main.stet || fail "the example has no buffer sizes to change"
  quietly stet release
  printed=$(out/main)
  [ "$printed" = "received hi
parity_error(63) at 2" ] || fail "with buffers of $1, the example printed: $printed"
}

release_example '256, 256'

cp "$project"/test/importer/src/*.stet src
sed 's|^import \./|import acme/|' "$project/every_call.stet" > src/every_call.stet
quietly stet release src/firmware.stet --lib c --freestanding -o out/firmware
"$project/test/guards.sh" src/each_size.stet

if [ "${1:-}" = --all ]; then
  quietly stet release src/each_size.stet --lib c --freestanding -o out/each_size
  for sizes in '64, 48' '16, 16' '1_048_576, 4096'; do release_example "$sizes"; done
fi
