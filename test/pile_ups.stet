// Checks that copies and merges pile keys up only if two maps share a hash, and that a doubling, a
// resize or a clearing ends the pile-up.
import random
import ../hopscotch { HopscotchMap, Options }
import ./helpers { check, holds_range, keys_from, large_size, map_of_range, merge }

// The two maps began with the same keys, so they share a hash.
fn merge_until_doubling(source: HopscotchMap<Int>, size: Size) {
  var map = map_of_range(0, size), keys = keys_from(0, size)
  for entry in source.entries() {
    if map.put(entry.key, entry.value) is none { keys.push(entry.key) }
    if map.capacity() > 1_048_576 { break }
  }

  check(map.capacity() == 2_097_152, "a merge doubles the table")
  check(map.size == 943_720 and map.insertions.count == 943_720, "a merge counts its keys")
  check(keys.all(key => map.get(key) == key), "a merge loses nothing")
  overflowed = map.crowding().overflow_size
  check(overflowed < 100, "a doubling ends a pile-up, and doesn't leave {overflowed} keys")
}

// With a smaller source the pile-up fits in the doubled table, so only refilling that shows whether
// it's gone. A new map has about 300 keys overflowed by then.
fn refill_after_merge(source_size: Size) {
  var map = map_of_range(0, 880_000)
  for entry in map_of_range(0, source_size).entries() {
    if map.capacity() == 1_048_576 { map.put(entry.key, entry.value) }
  }

  while map.size < 1_887_000 { map.put(-map.size, 0) }
  overflowed = map.crowding().overflow_size
  check(map.capacity() == 2_097_152, "a refilled table has doubled once")
  check(overflowed < 1000, "a pile-up doesn't come back, with {overflowed} keys")
}

fn overflow_when_new(map: HopscotchMap<Int>, seed: u64) -> Int {
  options = Options { expected_size: map.capacity(), grow_at_percent: 100, seed }
  var fresh = HopscotchMap<Int>.new(options)
  merge(edit fresh, map)
  fresh.crowding().overflow_size
}

// A map's last keys before a doubling come from the walk of one that began as it did. The same key
// doubles both, so they share a hash after that, whether or not it's the one that they had.
fn double_after_drawn_merges() {
  var rng = random.new(1)
  for round in 0..36 {
    expected_size = [1000, 8000, 60_000][round % 3]
    options = Options { expected_size, grow_at_percent: 50 + rng.below(51), seed: rng.next() }
    capacity = HopscotchMap<Int>.new(options).capacity() << (round % 2)
    limit = (capacity * options.grow_at_percent).ceil_div(100)
    var source = map_of_range(0, limit + 1, options)
    source.clear()
    for n in 1..if rng.chance(0.5) { 2 * limit } else { 6 * limit } { source.put(-n, -n) }

    var map = map_of_range(0, limit - (limit >> (1 + rng.below(9))), options)
    merge(edit map, source, up_to: limit)
    map.put(limit, limit)
    check(map.capacity() == 2 * capacity and map.size == limit + 1, "a drawn merge doubles once")
    check(map.entries().all(entry => map.get(entry.key) == entry.key), "a doubling keeps its keys")
    overflowed = map.crowding().overflow_size
    check(
      overflowed <= overflow_when_new(map, rng.next()),
      "{map.capacity()} homes overflow as they would in a new map, and not by {overflowed} keys",
    )
  }
}

// A walk meets the keys in the order of their hashes.
fn copy_in_walk_order() {
  source = map_of_range(0, large_size, values: :complements)
  var copied = HopscotchMap<Int>.new()
  merge(edit copied, source)
  check(holds_range(copied, 0, large_size), "a copy has every key")
  check(copied.insertions.failed_shuffles < large_size / 1000, "a copy's keys don't pile up")
}

// The two maps start with the same options, and the copy is large from its first key.
fn copy_into_sized_map() {
  options = Options { expected_size: large_size / 16 }
  var copied = HopscotchMap<Int>.new(options)
  merge(edit copied, map_of_range(0, large_size, options, :complements))
  check(holds_range(copied, 0, large_size), "a sized copy has every key")
  check(copied.insertions.failed_shuffles < large_size / 1000, "a sized copy's keys don't pile up")
}

// Maps that began with the same keys share a hash, so new keys pile up until the next doubling.
fn merge_into_own_beginning() {
  var merged = map_of_range(0, large_size / 16, values: :complements)
  room = merged.capacity() - merged.size
  merge(edit merged, map_of_range(0, large_size, values: :complements))
  check(holds_range(merged, 0, large_size), "a merge into its own beginning has every key")
  check(merged.insertions.failed_shuffles < room, "one doubling ends a pile-up")
  check(merged.crowding().overflow_size < large_size / 1000, "a doubling clears a pile-up away")
}

// Here the two tables do share a hash, so the front of one is overfull until it grows.
fn merge_equal_tables() {
  options = Options { expected_size: large_size / 2 + large_size / 8 }
  var merged = map_of_range(0, large_size / 2, options, :complements)
  merge(edit merged, map_of_range(large_size / 2, large_size, options, :complements))
  check(holds_range(merged, 0, large_size), "a merge has every key")
}

fn shrink_to_end_of_walk() {
  var map = map_of_range(0, 1_000_000)
  walk = map.entries().map(entry => entry.key)
  for key in walk[..990_000] { map.remove(key) }
  map.shrink()
  check(map.capacity() == 11_112 and map.size == 10_000, "the end of a walk is fitted too")
  check(walk[990_000..].all(key => map.get(key) == key), "the end of a walk is kept")
  check(map.crowding().overflow_size <= 100, "the end of a walk doesn't pile up")
}

fn merge_shrunk_tables() {
  options = Options { expected_size: 2_000_000 }
  var map = map_of_range(0, 700_000, options), other = map_of_range(700_000, 1_400_000, options)
  map.shrink(room_for: 1_000_000)
  other.shrink(room_for: 1_000_000)
  check(map.capacity() == 1_111_112 and other.capacity() == 1_111_112, "shrinking keeps room")
  merge(edit map, other, up_to: 1_000_000)
  check(map.size == 1_000_000 and map.capacity() == 1_111_112, "the room that was kept is enough")
  check(map.crowding().overflow_size < 1000, "shrunk tables don't crowd each other")
}

fn resize_and_clear_pile_up() {
  options = Options { expected_size: 1_000_000 }
  var map = map_of_range(0, 700_000, options)
  merge(edit map, map_of_range(700_000, 1_400_000, options), up_to: 1_000_000)
  check(map.crowding().overflow_size == 124_432, "tables that share a hash crowd each other")
  (keys, totals) = (map.entries().map(entry => entry.key), map.insertions)

  var copied = copy map
  copied.make_room(2_000_000)
  check(copied.capacity() == 2_222_224, "making room ignores a pile-up")
  check(copied.size == 1_000_000 and keys.all(key => copied.get(key) == key), "a pile-up is kept")
  check(copied.crowding().overflow_size < 1000, "making room spreads a pile-up out")

  var cursor = map.cursor()
  for _ in 0..10 { _ = map.next(edit cursor) }
  map.clear()
  check(map.can_resume(cursor) and map.next(edit cursor) is none, "a cursor finds nothing more")
  check(map.size == 0 and not keys.any(key => map.has(key)), "clearing removes every key")
  crowding = map.crowding()
  check(crowding.flagged_homes == 0 and crowding.overflow_size == 0, "clearing ends a pile-up")
  check(map.capacity() == 1_111_112 and map.insertions == totals, "clearing keeps the rest")
}

fn main() {
  double_after_drawn_merges()
  for source_size in [1_200_000, 1_700_000] { refill_after_merge(source_size) }
  source = map_of_range(0, 10_000_000)
  for size in [900_000, 940_000] { merge_until_doubling(source, size) }
  copy_in_walk_order()
  copy_into_sized_map()
  merge_into_own_beginning()
  merge_equal_tables()
  shrink_to_end_of_walk()
  merge_shrunk_tables()
  resize_and_clear_pile_up()
}
