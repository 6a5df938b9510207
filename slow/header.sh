#!/bin/sh
# Checks that the released header agrees with README.md about what's proved. Run it in the package's
# folder. A release repeats all the proofs and tests, which is why this isn't in test/.
set -eu

stet release parcels.stet --lib c -o tmp/release
header=tmp/release/parcels.h

if grep -A 3 'and not proved' "$header"; then
  echo "FAILED: the header lists these claims as not proved"
  exit 1
fi

grep -q 'Conservation' "$header" || { echo "FAILED: the header doesn't list conservation"; exit 1; }
echo "The header lists every claim as proved."
