#!/bin/sh
set -e

# Adds the package to a new program, and runs and proves README.md's example there. An importer
# proves the decoder's claims again, without proofs/found/, so a proof that only just passes here can
# fail for them. Run this from the package's folder after changing a proof. It takes a few minutes.
package=$PWD
program=$(mktemp -d)
trap 'rm -rf "$program"' EXIT
cd "$program"
stet new . tool empty
stet add "$package" local/tinywindow
rm -f src/main.tests
sed -n '/^```stet$/,/^```$/p' "$package/README.md" | grep -v '^```' > src/main.stet
stet run | grep 'became 15000'
stet prove
stet prove deps
