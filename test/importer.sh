#!/bin/sh
set -e

# Adds the package to a program that has firmware's strict `must` lines, and releases that. The
# package's own proofs can't show that this works, since an importer's release checks it again, and
# uses fewer of its claims.
package=$PWD
program=$(mktemp -d)
trap 'rm -rf "$program"' EXIT
cd "$program"
stet new . tool empty
stet add "$package" local/tinywindow
rm -f src/main.tests
cat > src/main.stet <<'END'
must terminate

import local/tinywindow { Decoder }

fn main() {
  var decoder = Decoder(), output = [u8(0); 64]
  Console.print(decoder.decode([0x48, 1], edit output).status.name)
}
END
stet release
test "$(out/main)" = "finished"
