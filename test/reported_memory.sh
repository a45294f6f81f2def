#!/bin/sh
set -e

# Checks, at every setting, that a built decoder's state and the one block that it asks for are
# exactly decoder_memory() bytes, that it allocates nothing after setup, even for a reset with other
# settings, and that max_bytes limits what `decode` allocates. It's measured from C, which can see a
# type's size and replace the allocator.
mkdir -p tmp
built=tmp/reported_memory
stet build measure/probe.stet --lib c -o $built
cc -O1 -iquote $built measure/reported_memory.c $built/probe_rt.c $built/libprobe.a -pthread \
  -o $built/measure
$built/measure
