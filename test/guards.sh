#!/bin/sh
# A guard that only follows from the claims is proved in this project, but an importer's release may
# not manage it. So each has to follow from the types and the code around it. This checks the driver,
# or the file that it's given.
set -eu

if ! report=$(stet check -v "${1:-serialport.stet}" 2>&1); then
  echo "$report" >&2
  exit 1
fi

! echo "$report" | grep 'left to the prover of claims' >&2
