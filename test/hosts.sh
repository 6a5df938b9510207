#!/bin/sh
# Builds the library for C, and runs the programs in hosts/c and the one in README.md. It runs in the
# package's folder.
set -eu

# This isn't a release, so its header calls every claim unproved. Keep it away from dist/.
stet build --lib c parcels.stet -o tmp/hosts/c

compile() {
  source=$1
  shift
  cc -Wall -Wextra -Werror "$@" -iquote tmp/hosts/c "$source" tmp/hosts/c/parcels_rt.c tmp/hosts/c/libparcels.a -pthread -o "tmp/hosts/$(basename "$source" .c)"
}

sanitizers="-g -fsanitize=address,undefined -fno-sanitize-recover=all"

compile hosts/c/tests.c $sanitizers
tmp/hosts/tests

compile hosts/c/rehearse.c $sanitizers
tmp/hosts/rehearse > tmp/hosts/rehearse.txt
diff hosts/c/rehearse.expected tmp/hosts/rehearse.txt

compile hosts/c/guards.c $sanitizers
tmp/hosts/guards

sed -n '/^```c$/,/^```$/{/^```/!p;}' README.md > tmp/hosts/readme.c
[ -s tmp/hosts/readme.c ] || { echo "FAILED: README.md has no example of guarded calls"; exit 1; }
compile tmp/hosts/readme.c $sanitizers
tmp/hosts/readme > tmp/hosts/readme.txt
echo "complete at 00:06 with 1000000 heavy and 0 sour" | diff - tmp/hosts/readme.txt

compile hosts/c/routes.c -O2
tmp/hosts/routes

compile hosts/c/large.c -O2
tmp/hosts/large
