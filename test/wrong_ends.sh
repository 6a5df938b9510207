#!/bin/sh
# Checks that the proofs notice if an order's ends are found wrongly, which would refuse good orders.
# It puts that slip into a copy of the source. It runs in the package's folder.
set -eu

copy=$(mktemp -d)
trap 'rm -rf "$copy"' EXIT
cp -R package.stet parcels.stet oil orders plant terminal "$copy"

# Both ends are always berth 0.
sed -E '/^fn (Source|Destination)\.place\(/,/^}/s/=> :(tank|berth)\(.*\)$/=> :berth(0)/' orders/plan.stet > "$copy/orders/plan.stet"
[ "$(grep -c '=> :berth(0)$' "$copy/orders/plan.stet")" = 4 ] || { echo "FAILED: the slip no longer fits the source"; exit 1; }

cd "$copy"
stet prove Plan.new > proof.txt 2>&1 || true
grep 'NOT READY: the claim at orders/plan.stet' proof.txt || { cat proof.txt; echo "FAILED: the proofs let every order be refused"; exit 1; }
