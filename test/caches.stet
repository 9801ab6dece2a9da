// Checks that a cache's keys stay out of the overflow list, however roomy its table is.
import random
import ../hopscotch { HopscotchMap, Insertions, Options }
import ./helpers { check, large_size, map_of_range }

// Stores the keys up to `end`, and keeps `size` of them by evicting a new walk's first entry.
pub fn run_cache(options: Options, size: Size, end: Size) -> ignorable HopscotchMap<Int> {
  var map = HopscotchMap<Int>.new(options), is_evicted = List.filled(end, false)
  (capacity, limit) = (map.capacity(), max(size / 8, 500))

  // Counting reads the whole table, so it waits until enough shuffles have failed to matter.
  var safe_failures = limit
  for key in 0..end {
    if map.size == size and map.entries().first() is some(entry) {
      map.remove(entry.key)
      is_evicted[entry.key] = true
    }

    map.put(key, key)
    if map.insertions.failed_shuffles <= safe_failures and key < end - 1 { continue }
    overflowed = map.crowding().overflow_size
    check(overflowed <= limit, "few of {size} keys overflow in {capacity} homes, not {overflowed}")
    safe_failures = map.insertions.failed_shuffles + limit - overflowed
  }

  check(map.capacity() == capacity, "a cache keeps its capacity")
  check(map.size == size and map.insertions.count == end, "a cache counts its keys")
  for key, is_gone in is_evicted {
    check(map.get(key) == if is_gone { none } else { key }, "a cache has what it didn't evict")
  }

  map
}

// A cache fills anything from all of its table to a 64th. Its keys can only pile up once it has had
// about as many as there are homes.
fn run_drawn_caches() {
  var rng = random.new(1)
  for round in 0..42 {
    size = 400 + rng.below(6000)
    expected_size = size << (round % 7)
    grow_at_percent = if round < 7 { 100 } else { 50 + rng.below(51) }
    end = 4 * expected_size * 100 / grow_at_percent
    run_cache(Options { expected_size, grow_at_percent, seed: rng.next() }, size, end)
  }
}

// A new hash that came one key sooner or later would change these figures.
fn repeat_recorded_cache() {
  map = run_cache(Options { expected_size: 100_000 }, size: 5000, end: 2_000_000)
  walk = map.entries().map(entry => entry.key)
  check(walk[..3] == [1_999_999, 1_952_622, 1_955_496], "a cache's order is as recorded")
  check(map.crowding().overflow_size == 1, "a cache's overflow list is as recorded")
  totals = Insertions { count: 2_000_000, moves: 55_163, most_moves: 94, failed_shuffles: 8001 }
  check(map.insertions == totals, "a cache's totals are as recorded")
}

// A cache makes room by dropping the first tenth of a walk, which is all at the table's front.
fn evict_in_walk_order() {
  cache_size = large_size / 8
  var map = map_of_range(0, cache_size, Options { expected_size: cache_size }, :complements)
  capacity = map.capacity()
  for key in cache_size..3 * cache_size {
    if map.size == cache_size {
      check(map.crowding().overflow_size <= capacity / 10, "an eviction's survivors don't pile up")
      for entry in map.entries().list()[..cache_size / 10] { map.remove(entry.key) }
    }

    map.put(key, ~key)
  }

  check(map.capacity() == capacity, "an eviction doesn't grow the table")
  check(map.entries().count() == cache_size, "a cache is full again after an eviction")
  check(map.entries().all(entry => map.get(entry.key) == ~entry.key), "a cache finds its keys")
}

fn main() {
  run_drawn_caches()
  repeat_recorded_cache()
  for size in [10_000, 1000] {
    run_cache(Options { expected_size: 100_000 }, size, end: 2_000_000)
  }

  evict_in_walk_order()
}
