#!/bin/sh
set -e

# Adds the package to a new program, and runs and proves README.md's examples there. An importer
# proves the decoder's claims again, without proofs/found/, so a proof that only just passes here can
# fail for them. Run this from the package's folder after changing a proof. It takes a few minutes.
. test/support/new_importer.sh

# Prints one of README.md's blocks, given its language and its number among those.
block() {
  awk -v fence='```'"$1" -v wanted="$2" \
    '/^```/ { inside = $0 == fence && ++count == wanted; next } inside' "$package/README.md"
}

# Saves an example as this file, and checks that it prints what README.md shows.
check_example() {
  block stet "$1" > "$2"
  expected=$(block text "$1")
  test -n "$expected"
  test "$(stet run "$2")" = "$expected"
  stet needs "$2" --fix
  stet prove "$2"
}

mkdir tools
check_example 1 tools/pack.stet
check_example 2 src/main.stet
check_example 3 src/main.stet
check_example 4 src/main.stet
stet prove deps
