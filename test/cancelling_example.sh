#!/bin/sh
# README.md's example for cancelling sends the whole fresh command, though a speed change is waiting.
# tests/cancelling.tests checks the speed at which each byte leaves.
set -eu

mkdir -p tmp

# Prints the section's nth block of code or output.
block() {
  awk -v n="$1" '
    /^#+ / { inside = /Giving up on a message/ }
    inside && /^```/ { fences++; next }
    inside && fences == 2 * n - 1' README.md
}

# Inside the package, its name has no scope.
block 1 | sed 's|^import acme/|import |' > tmp/cancelling_example.stet
printed=$(stet run tmp/cancelling_example.stet)
rm tmp/cancelling_example.stet

expected="dropped 84 of 100
sent 0123456789012345new"

if [ "$printed" != "$expected" ] || [ "$(block 2)" != "$expected" ]; then
  echo "the example printed: $printed" >&2
  echo "README.md shows: $(block 2)" >&2
  exit 1
fi
