#!/bin/sh
# every_call.stet leaves out none of the driver's calls.
set -eu

fail() {
  echo "$1" >&2
  exit 1
}

calls=$(sed -nE 's/^(pub|export) (inline )?fn Driver\.([a-z0-9_]+).*/\3/p' serialport.stet)
[ -n "$calls" ] || fail "found no calls in serialport.stet"

for call in $calls; do
  grep -qF ".$call(" every_call.stet || fail "every_call.stet doesn't call $call"
done
