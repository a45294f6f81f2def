#!/bin/sh
set -e

# Adds the package to a program that has firmware's strict `must` lines, and releases that. The
# package's own proofs can't show that this works, since an importer's release checks it again, and
# uses fewer of its claims.
. test/support/new_importer.sh
cat > src/main.stet <<'END'
must not panic
must terminate

import local/tinywindow { Decoder }

fn main() {
  data = "abcabcabc"
  stream = tinywindow.encode(data, tinywindow.tune(data, memory_limit: 300).settings)
  settings = tinywindow.settings_of(stream) else fail tinywindow.DecodeError.truncated
  Console.print("{settings.window_size()} {settings.decoder_memory()}")
  Console.print("{settings.min_length()} {settings.max_length()}")

  var decoder = Decoder.new(), output = [u8(0); 64]
  decoder.reset_to(settings)
  decoder.reset()
  progress = decoder.decode(stream, edit output)
  Console.print("{output[..progress.produced] == data} {tinywindow.decode(stream) == data}")
}
END

# A `must` line covers only what the program calls, so it has to call every public function.
names=$(stet doc --quiet "$package/tinywindow.stet" | sed -nE 's/^pub fn ([A-Za-z]+\.)?([a-z_]+)\(.*/\2/p')
test -n "$names"
for name in $names; do
  grep -q "\.$name(" src/main.stet || { echo "the program doesn't call $name"; exit 1; }
done

stet release
test "$(out/main | tail -n 1)" = "true true"
