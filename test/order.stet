// Checks that the order of entries is the same on every run.
import ../hopscotch { HopscotchMap, Options }
import ./helpers { aimed_keys, check }

// A rehash reads the overflow list from a Map, whose hash has a new seed in each run of this
// script. If you change where keys are placed, record the new checksums.
fn repeat_order(removal_stride: Int, recorded: Int) {
  options = Options { expected_size: 20_000 }
  var map = HopscotchMap<Int>.new(options)
  keys = aimed_keys(options, 500, 15_000)
  for key in keys { map.put(key, 0) }
  for index in 0..keys.size by removal_stride { map.remove(keys[index]) }
  check(map.crowding().overflow_size > 9000, "the first rehash has a long overflow list to read")

  // The first two doublings take a new hash, and the next two keep it.
  var checksum = 0
  for n in 1..200_000 {
    capacity = map.capacity()
    map.put(-n, 0)
    if map.capacity() == capacity { continue }
    for entry in map.entries() { checksum = checksum *% 1_000_003 +% entry.key }
  }

  check(checksum == recorded, "the order is as recorded, and not {checksum}")
}

// As in `repeat_order`, the overflow list is long, and its Map has a new seed in each run.
fn repeat_order_after_resizes(recorded: Int) {
  options = Options { expected_size: 20_000 }
  var map = HopscotchMap<Int>.new(options)
  for key in aimed_keys(options, 500, 15_000) { map.put(key, 0) }

  var checksum = 0
  map.shrink()
  for entry in map.entries() { checksum = checksum *% 1_000_003 +% entry.key }
  map.make_room(50_000)
  for entry in map.entries() { checksum = checksum *% 1_000_003 +% entry.key }
  check(checksum == recorded, "the order after resizes is as recorded, and not {checksum}")
}

fn main() {
  repeat_order_after_resizes(-6_243_137_608_336_851_034)
  repeat_order(15, -1_649_859_365_129_306_777)  // A doubling comes first.
  repeat_order(3, 376_961_651_673_255_925)      // These removals earn a new hash before that.
}
