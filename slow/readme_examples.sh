#!/bin/sh
set -e

# Adds the package to a new program, and runs and proves README.md's examples there. An importer
# proves the decoder's claims again, without proofs/found/, so a proof that only just passes here can
# fail for them. Run this from the package's folder after changing a proof. It takes a few minutes.
. test/support/new_importer.sh

use_example() {
  awk -v wanted="$1" '/^```/ { inside = /stet/ && ++count == wanted; next } inside' \
    "$package/README.md" > src/main.stet
}

use_example 1
stet run | grep 'became 15000'
stet prove
use_example 2
test "$(stet run)" = "1106 bytes, and not 7714
The last entry is 65535"
stet prove
use_example 3
test "$(stet run)" = "A table of 15000 bytes ends at 115
A table of 16384 bytes ends at 263"
stet prove
use_example 4
test "$(stet run)" = "1141 bytes, and the decoder asks for 74"
stet prove
stet prove deps
