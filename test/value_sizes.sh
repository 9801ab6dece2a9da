#!/bin/sh
# Compares bytes per entry with the allocator in an optimized build, which packs some entries that
# the tests' own build pads. The program is written here, since `stet prove` would otherwise prove
# every claim again for each of its types.
set -e
mkdir -p tmp

# Each size adds a second to the build. The last that's packed is 17, and 25 would be the next.
sizes="$(seq 0 18) 25"
arrays=$(for size in $sizes; do echo "    compare_when_full([u8(1); $size], $size)"; done)

cat > tmp/value_sizes.stet <<END
import tasks
import ../test/memory {
  compare_after_each_call, compare_after_merge, compare_after_shrinking,
  compare_after_shrinking_by_itself, compare_in_floods, compare_million_keys, compare_when_full,
  limits,
}

data Reading { is_live: Bool, count: Int, channel: u8 }
data Empty {}
data Labeled { label: Int, items: [Int; 64] }

fn main() {
  tasks.isolated(limits: limits, () => {
    compare_million_keys()
    compare_after_merge()
    compare_after_shrinking()
    compare_after_shrinking_by_itself()
    compare_after_each_call(u32(1), 4)
$arrays
    compare_when_full(some(1), 9)
    compare_when_full(Reading { is_live: true, count: 1, channel: 1 }, 10)
    compare_when_full(Empty {}, 0)
    compare_when_full([u8(1); 255], 255)
    compare_when_full([u8(1); 256], 256)
    compare_when_full([1; 33], 264)
    compare_when_full([1; 36], 288)
    compare_when_full([1; 40], 320)
    compare_when_full([1; 64], 512)
    compare_when_full([1; 128], 1024)
    compare_when_full(Labeled { label: 1, items: [1; 64] }, 576)
    compare_in_floods(u8(1), 1)
    compare_in_floods(u32(1), 4)
    compare_in_floods([u8(1); 10], 10)
    compare_in_floods([u8(1); 256], 256)
  })
}
END

stet build tmp/value_sizes.stet -o tmp/value_sizes
tmp/value_sizes
