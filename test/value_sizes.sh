#!/bin/sh
# Compares bytes per entry with the allocator in an optimized build, which packs some entries that
# the tests' own build pads. The program is written here, since `stet prove` would otherwise prove
# every claim again for each of its types.
set -e
mkdir -p tmp

cat > tmp/value_sizes.stet <<END
import tasks
import ../test/memory { compare_when_full, limits }

fn main() {
  tasks.isolated(limits: limits, () => {
    compare_when_full(u8(1), 1)
  })
}
END

stet build tmp/value_sizes.stet -o tmp/value_sizes
tmp/value_sizes
