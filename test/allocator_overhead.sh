#!/bin/sh
set -e

# Measures what decoders really take with Stet's built-in allocator, and fails if that's more than
# README.md promises. Run it from the package's folder.
if [ "$(uname -sm)" != "Linux x86_64" ]; then
  echo "this measures x86-64, and reads Linux's /proc" > "${SKIP_FILE:?this needs Linux on x86-64}"
  exit 0
fi

# The bound is read from README.md, so that it can't promise more than is measured.
percent=$(sed -nE 's/.*really takes at most ([0-9]+)% more.*/\1/p' README.md)
if ! grep -qF "memory_limit: budget * 100 / $((100 + percent)))" README.md; then
  echo "README.md has to give a bound, and a hard budget that goes by it"
  exit 1
fi

mkdir -p tmp
stet build measure/allocator_overhead.stet -o tmp/allocator_overhead
status=0

# Takes window_bits, and then any stride and passes.
check() {
  figures=$(tmp/allocator_overhead "$@")
  reported=${figures% *} taken=${figures#* }
  bound=$((reported * (100 + percent) / 100))
  verdict=ok
  if [ "$taken" -gt "$bound" ]; then verdict="OVER THE BOUND" status=1; fi

  # A measurement that missed the decoders would meet any bound.
  if [ "$taken" -lt $((reported * 95 / 100)) ]; then verdict="TOO LOW TO BE TRUE" status=1; fi
  echo "window $1${2:+, stride $2, passes $3}: reports $reported, takes $taken, bound $bound: $verdict"
}

# This is every size of block. Two passes with a smaller stride give a size that one pass does.
for window_bits in $(seq 4 15); do
  check "$window_bits"
  for stride in $(seq 1 16); do check "$window_bits" "$stride" 1; done
  for stride in $(seq 9 16); do check "$window_bits" "$stride" 2; done
done

# The gamma table's decoders for 1,100 and 300 bytes.
check 10 2 2
check 8 2 2

exit $status
