#!/bin/sh
# Checks that a new heap already has all of its memory, however it's then filled. It takes an
# optimized build, since that's where a write of zeros to fresh pages could be left out.
set -e
if [ ! -r /proc/self/smaps_rollup ]; then
  echo "It reads the process's memory from Linux's /proc." > "$SKIP_FILE"
  exit 0
fi

mkdir -p tmp
program=tmp/resident_memory.stet
trap 'rm -f "$program"' EXIT
cat > "$program" <<'END'
import /test/support/resident_memory

fn main() -> u8 { resident_memory.run() }
END
stet build "$program" -o tmp/resident_memory

for capacity in 3000000 40000000 268435456; do
  for block_size in 0 1000 65504 $((capacity - 32)); do
    tmp/resident_memory $capacity $block_size
  done
done
