// Checks that a doubling ends the pile-up from a merge of two maps that share a hash.
import random
import ../hopscotch { HopscotchMap, Options }
import ./helpers { check, keys_from, map_of_range, merge }

// The two maps began with the same keys, so they share a hash.
fn merge_until_doubling(source: HopscotchMap<Int>, size: Size) {
  var map = map_of_range(0, size), keys = keys_from(0, size)
  for entry in source.entries() {
    if map.put(entry.key, entry.value) is none { keys.push(entry.key) }
    if map.capacity() > 1_048_576 { break }
  }

  check(map.capacity() == 2_097_152, "a merge doubles the table")
  check(map.size == 943_720 and map.insertions.count == 943_720, "a merge counts its keys")
  check(keys.all(key => map.get(key) == key), "a merge loses nothing")
  overflowed = map.crowding().overflow_size
  check(overflowed < 100, "a doubling ends a pile-up, and doesn't leave {overflowed} keys")
}

// With a smaller source the pile-up fits in the doubled table, so only refilling that shows whether
// it's gone. A new map has about 300 keys overflowed by then.
fn refill_after_merge(source_size: Size) {
  var map = map_of_range(0, 880_000)
  for entry in map_of_range(0, source_size).entries() {
    if map.capacity() == 1_048_576 { map.put(entry.key, entry.value) }
  }

  while map.size < 1_887_000 { map.put(-map.size, 0) }
  overflowed = map.crowding().overflow_size
  check(map.capacity() == 2_097_152, "a refilled table has doubled once")
  check(overflowed < 1000, "a pile-up doesn't come back, with {overflowed} keys")
}

fn overflow_when_new(map: HopscotchMap<Int>, seed: u64) -> Int {
  options = Options { expected_size: map.capacity(), grow_at_percent: 100, seed }
  var fresh = HopscotchMap<Int>.new(options)
  merge(edit fresh, map)
  fresh.crowding().overflow_size
}

// A map's last keys before a doubling come from the walk of one that began as it did. The same key
// doubles both, so they share a hash after that, whether or not it's the one that they had.
fn double_after_drawn_merges() {
  var rng = random.new(1)
  for round in 0..36 {
    expected_size = [1000, 8000, 60_000][round % 3]
    options = Options { expected_size, grow_at_percent: 50 + rng.below(51), seed: rng.next() }
    capacity = HopscotchMap<Int>.new(options).capacity() << (round % 2)
    limit = (capacity * options.grow_at_percent).ceil_div(100)
    var source = map_of_range(0, limit + 1, options)
    source.clear()
    for n in 1..if rng.chance(0.5) { 2 * limit } else { 6 * limit } { source.put(-n, -n) }

    var map = map_of_range(0, limit - (limit >> (1 + rng.below(9))), options)
    merge(edit map, source, up_to: limit)
    map.put(limit, limit)
    check(map.capacity() == 2 * capacity and map.size == limit + 1, "a drawn merge doubles once")
    check(map.entries().all(entry => map.get(entry.key) == entry.key), "a doubling keeps its keys")
    overflowed = map.crowding().overflow_size
    check(
      overflowed <= overflow_when_new(map, rng.next()),
      "{map.capacity()} homes overflow as they would in a new map, and not by {overflowed} keys",
    )
  }
}

fn main() {
  double_after_drawn_merges()
  for source_size in [1_200_000, 1_700_000] { refill_after_merge(source_size) }
  source = map_of_range(0, 10_000_000)
  for size in [900_000, 940_000] { merge_until_doubling(source, size) }
}
