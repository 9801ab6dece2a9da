#!/bin/sh
# Compares bytes per entry with the allocator for values of many shapes, whose sizes are measured
# and not given here. The program is written here for the same reason as in value_sizes.sh.
set -e
mkdir -p tmp

# These lie on both sides of 256 bytes, and are multiples of each power of two.
sizes="192 224 248 256 257 260 272 288 320 384 1056 4096"
arrays=$(for size in $sizes; do echo "    compare_any_value([u8(1); $size])"; done)

cat > tmp/value_shapes.stet <<END
import tasks
import ../test/memory { compare_any_value, limits }

data Empty {}
data Pair<A: Plain, B: Plain> { first: A, second: B }

fn compare_pair<A: Plain, B: Plain>(first: A, second: B) {
  compare_any_value(Pair { first, second })
}

fn main() {
  tasks.isolated(limits: limits, () => {
$arrays
    compare_any_value(Empty {})
    compare_any_value(some([1; 32]))
    compare_any_value([(1, 1); 16])
    compare_any_value([[F32(1); 8]; 8])
    compare_pair(1, u8(1))
    compare_pair([u32(1); 2], u16(1))
    compare_pair(1, [1; 32])
    compare_pair(1, [1; 36])
    compare_pair(1, [1; 64])
    compare_pair([1; 33], [1; 31])
    compare_pair([1; 16], [1; 17])
    compare_pair(Pair { first: [1; 16], second: [1; 15] }, u8(1))
    compare_pair(Pair { first: 1, second: [1; 32] }, 1)
  })
}
END

stet build tmp/value_shapes.stet -o tmp/value_shapes
tmp/value_shapes
