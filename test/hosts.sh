#!/bin/sh
# Builds the library for C, and runs the programs in hosts/c. It runs in the package's folder.
set -eu

stet build --lib c parcels.stet -o dist/c

compile() {
  name=$1
  shift
  cc -Wall -Wextra -Werror "$@" -iquote dist/c "hosts/c/$name.c" dist/c/parcels_rt.c dist/c/libparcels.a -pthread -o "dist/$name"
}

sanitizers="-g -fsanitize=address,undefined -fno-sanitize-recover=all"

compile tests $sanitizers
dist/tests

compile rehearse $sanitizers
dist/rehearse > dist/rehearse.txt
diff hosts/c/rehearse.expected dist/rehearse.txt

compile large -O2
dist/large
