#!/bin/sh
# Builds the library for C, and runs the programs in hosts/c and the two in README.md. It runs in the
# package's folder.
set -eu

# This isn't a release, so its header calls every claim unproved. Keep it away from dist/.
stet build --lib c parcels.stet -o tmp/hosts/c

compile() {
  source=$1
  shift
  cc -Wall -Wextra -Werror "$@" -iquote tmp/hosts/c "$source" tmp/hosts/c/parcels_rt.c tmp/hosts/c/libparcels.a -pthread -o "tmp/hosts/$(basename "$source" .c)"
}

sanitizers="-g -fsanitize=address,undefined -fno-sanitize-recover=all"

compile hosts/c/tests.c $sanitizers
tmp/hosts/tests

compile hosts/c/rehearse.c $sanitizers
tmp/hosts/rehearse > tmp/hosts/rehearse.txt
diff hosts/c/rehearse.expected tmp/hosts/rehearse.txt

compile hosts/c/guards.c $sanitizers
tmp/hosts/guards

# Prints the nth block in README.md that's marked as this language.
readme_block() {
  awk -v language="$1" -v nth="$2" '
    $0 == "```" { is_inside = 0 }
    is_inside { print }
    $0 == "```" language { is_inside = (++seen == nth) }
  ' README.md
}

for nth in 1 2; do
  example=tmp/hosts/readme$nth
  readme_block c $nth > $example.c
  [ -s $example.c ] || { echo "FAILED: README.md has no example $nth"; exit 1; }
  compile $example.c $sanitizers
  $example > $example.txt
  readme_block text $nth | diff - $example.txt
done

compile hosts/c/routes.c -O2
tmp/hosts/routes

compile hosts/c/large.c -O2
tmp/hosts/large
