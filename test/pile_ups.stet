// Checks that keys which pile up in a large table don't stay in its overflow list.
import random
import ../hopscotch { HopscotchMap, Options }
import ./large { check }

// Stores the keys up to `end`, and keeps `size` of them by evicting a new walk's first entry.
fn run_cache(options: Options, size: Size, end: Size) {
  var map = HopscotchMap<Int>.new(options), is_evicted = List.filled(end, false)
  (capacity, limit) = (map.capacity(), max(size / 8, 500))

  // Counting reads the whole table, so it waits until enough shuffles have failed to matter.
  var safe_failures = limit
  for key in 0..end {
    if map.size == size and map.entries().first() is some(entry) {
      map.remove(entry.key)
      is_evicted[entry.key] = true
    }

    map.put(key, key)
    if map.insertions.failed_shuffles <= safe_failures and key < end - 1 { continue }
    overflowed = map.crowding().overflow_size
    check(overflowed <= limit, "few of {size} keys overflow in {capacity} homes, not {overflowed}")
    safe_failures = map.insertions.failed_shuffles + limit - overflowed
  }

  check(map.capacity() == capacity, "a cache keeps its capacity")
  check(map.size == size and map.insertions.count == end, "a cache counts its keys")
  for key, is_gone in is_evicted {
    check(map.get(key) == if is_gone { none } else { key }, "a cache has what it didn't evict")
  }
}

// A cache fills anything from all of its table to a 64th. Its keys can only pile up once it has had
// about as many as there are homes.
fn run_drawn_caches() {
  var rng = random.new(1)
  for round in 0..42 {
    size = 400 + rng.below(6000)
    expected_size = size << (round % 7)
    grow_at_percent = if round < 7 { 100 } else { 50 + rng.below(51) }
    end = 4 * expected_size * 100 / grow_at_percent
    run_cache(Options { expected_size, grow_at_percent, seed: rng.next() }, size, end)
  }
}

fn with_keys(end: Size, options: Options = Options {}) -> HopscotchMap<Int> {
  var map = HopscotchMap<Int>.new(options)
  for key in 0..end { map.put(key, key) }
  map
}

// The two maps began with the same keys, so they share a hash.
fn merge_until_doubling(source: HopscotchMap<Int>, size: Size) {
  var map = with_keys(size), keys = List.filled_by(size, key => key)
  for entry in source.entries() {
    if map.put(entry.key, entry.value) is none { keys.push(entry.key) }
    if map.capacity() > 1_048_576 { break }
  }

  check(map.capacity() == 2_097_152, "a merge doubles the table")
  check(map.size == 943_720 and map.insertions.count == 943_720, "a merge counts its keys")
  check(keys.all(key => map.get(key) == key), "a merge loses nothing")
  overflowed = map.crowding().overflow_size
  check(overflowed < 100, "a doubling ends a pile-up, and doesn't leave {overflowed} keys")
}

fn overflow_when_new(map: HopscotchMap<Int>, seed: u64) -> Int {
  options = Options { expected_size: map.capacity(), grow_at_percent: 100, seed }
  var fresh = HopscotchMap<Int>.new(options)
  for entry in map.entries() { fresh.put(entry.key, entry.value) }
  fresh.crowding().overflow_size
}

// A map's last keys before a doubling come from the walk of one that began as it did. The same key
// doubles both, so they share a hash after that, whether or not it's the one that they had.
fn double_after_drawn_merges() {
  var rng = random.new(1)
  for round in 0..36 {
    expected_size = [1000, 8000, 60_000][round % 3]
    options = Options { expected_size, grow_at_percent: 50 + rng.below(51), seed: rng.next() }
    capacity = HopscotchMap<Int>.new(options).capacity() << (round % 2)
    limit = (capacity * options.grow_at_percent).ceil_div(100)
    var source = with_keys(limit + 1, options)
    source.clear()
    for n in 1..if rng.chance(0.5) { 2 * limit } else { 6 * limit } { source.put(-n, -n) }

    var map = with_keys(limit - (limit >> (1 + rng.below(9))), options)
    for entry in source.entries() {
      if map.size < limit { map.put(entry.key, entry.value) }
    }

    map.put(limit, limit)
    check(map.capacity() == 2 * capacity and map.size == limit + 1, "a drawn merge doubles once")
    check(map.entries().all(entry => map.get(entry.key) == entry.key), "a doubling keeps its keys")
    overflowed = map.crowding().overflow_size
    check(
      overflowed <= overflow_when_new(map, rng.next()),
      "{map.capacity()} homes overflow as they would in a new map, and not by {overflowed} keys",
    )
  }
}

fn main() {
  double_after_drawn_merges()
  source = with_keys(10_000_000)
  for size in [900_000, 940_000] { merge_until_doubling(source, size) }
  run_drawn_caches()
  run_cache(Options { expected_size: 1_000_000 }, size: 50_000, end: 20_000_000)
  for size in [10_000, 5000, 1000] {
    run_cache(Options { expected_size: 100_000 }, size, end: 2_000_000)
  }
}
