#!/bin/sh
# Builds the library for C, and runs the programs in hosts/c. It runs in the package's folder.
set -eu

# This isn't a release, so its header calls every claim unproved. Keep it away from dist/.
stet build --lib c parcels.stet -o tmp/hosts/c

compile() {
  name=$1
  shift
  cc -Wall -Wextra -Werror "$@" -iquote tmp/hosts/c "hosts/c/$name.c" tmp/hosts/c/parcels_rt.c tmp/hosts/c/libparcels.a -pthread -o "tmp/hosts/$name"
}

sanitizers="-g -fsanitize=address,undefined -fno-sanitize-recover=all"

compile tests $sanitizers
tmp/hosts/tests

compile rehearse $sanitizers
tmp/hosts/rehearse > tmp/hosts/rehearse.txt
diff hosts/c/rehearse.expected tmp/hosts/rehearse.txt

compile large -O2
tmp/hosts/large
