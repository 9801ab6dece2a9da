// Runs large maps through the loads that hurt hash tables. Work that grew with the square of the
// size would take hours here.
import ../hopscotch { HopscotchMap, Options }
import ./helpers { add_range, check, holds_range, large_size, map_of_range, merge, time_of }

// A walk meets the keys in the order of their hashes.
fn copy_in_walk_order() {
  source = map_of_range(0, large_size, values: :complements)
  var copied = HopscotchMap<Int>.new()
  merge(edit copied, source)
  check(holds_range(copied, 0, large_size), "a copy has every key")
  check(copied.insertions.failed_shuffles < large_size / 1000, "a copy's keys don't pile up")
}

// The two maps start with the same options, and the copy is large from its first key.
fn copy_into_sized_map() {
  options = Options { expected_size: large_size / 16 }
  var copied = HopscotchMap<Int>.new(options)
  merge(edit copied, map_of_range(0, large_size, options, :complements))
  check(holds_range(copied, 0, large_size), "a sized copy has every key")
  check(copied.insertions.failed_shuffles < large_size / 1000, "a sized copy's keys don't pile up")
}

// Maps that began with the same keys share a hash, so new keys pile up until the next doubling.
fn merge_into_own_beginning() {
  var merged = map_of_range(0, large_size / 16, values: :complements)
  room = merged.capacity() - merged.size
  merge(edit merged, map_of_range(0, large_size, values: :complements))
  check(holds_range(merged, 0, large_size), "a merge into its own beginning has every key")
  check(merged.insertions.failed_shuffles < room, "one doubling ends a pile-up")
  check(merged.crowding().overflow_size < large_size / 1000, "a doubling clears a pile-up away")
}

// Here the two tables do share a hash, so the front of one is overfull until it grows.
fn merge_equal_tables() {
  options = Options { expected_size: large_size / 2 + large_size / 8 }
  var merged = map_of_range(0, large_size / 2, options, :complements)
  merge(edit merged, map_of_range(large_size / 2, large_size, options, :complements))
  check(holds_range(merged, 0, large_size), "a merge has every key")
}

fn make_room_for_import() {
  var map = map_of_range(0, 1000)
  map.make_room(1_000_000)
  check(map.capacity() == 1_111_112, "making room gives the fitted capacity")
  add_range(edit map, 1000, 1_000_000)
  check(map.capacity() == 1_111_112, "the room is enough")

  cursor = map.cursor()
  for total in [0, 1_000_001] { map.make_room(total) }
  check(map.capacity() == 1_111_112 and map.can_resume(cursor), "there's room already")
  map.make_room(1_000_002)
  check(map.capacity() == 2_222_224, "making room at least doubles the table")
  for key in 0..1_000_000 { check(map.get(key) == key, "making room loses nothing") }
}

fn make_room_for_each_key() {
  var map = HopscotchMap<Int>.new()
  for key in 0..large_size {
    map.make_room(key + 1)
    map.put(key, ~key)
  }

  check(holds_range(map, 0, large_size), "making room for each key loses nothing")
  check(map.capacity() == 1 << 22, "making room for each key only doubles the table")
}

fn shrink_after_peak() {
  var map = map_of_range(0, 1_000_000)
  check(map.capacity() == 2_097_152, "a million keys double the table to this size")
  totals = map.insertions
  map.retain((key, edit _) => key % 100 == 0)
  map.shrink()
  check(map.capacity() == 11_112 and map.size == 10_000, "shrinking gives the fitted capacity")
  check(map.insertions == totals and totals.count == 1_000_000, "shrinking keeps the totals")
  for key in 0..1_000_000 {
    check(map.get(key) == if key % 100 == 0 { key } else { none }, "shrinking keeps just the rest")
  }

  map.put(1, 1)
  check(map.capacity() == 11_112, "a shrunk table takes keys until it's full enough")
  map.put(2, 2)
  check(map.capacity() == 22_224, "a shrunk table doubles as usual")
}

fn shrink_to_end_of_walk() {
  var map = map_of_range(0, 1_000_000)
  walk = map.entries().map(entry => entry.key)
  for key in walk[..990_000] { map.remove(key) }
  map.shrink()
  check(map.capacity() == 11_112 and map.size == 10_000, "the end of a walk is fitted too")
  check(walk[990_000..].all(key => map.get(key) == key), "the end of a walk is kept")
  check(map.crowding().overflow_size <= 100, "the end of a walk doesn't pile up")
}

fn merge_shrunk_tables() {
  options = Options { expected_size: 2_000_000 }
  var map = map_of_range(0, 700_000, options), other = map_of_range(700_000, 1_400_000, options)
  map.shrink(room_for: 1_000_000)
  other.shrink(room_for: 1_000_000)
  check(map.capacity() == 1_111_112 and other.capacity() == 1_111_112, "shrinking keeps room")
  merge(edit map, other, up_to: 1_000_000)
  check(map.size == 1_000_000 and map.capacity() == 1_111_112, "the room that was kept is enough")
  check(map.crowding().overflow_size < 1000, "shrunk tables don't crowd each other")
}

fn resize_and_clear_pile_up() {
  options = Options { expected_size: 1_000_000 }
  var map = map_of_range(0, 700_000, options)
  merge(edit map, map_of_range(700_000, 1_400_000, options), up_to: 1_000_000)
  check(map.crowding().overflow_size == 124_432, "tables that share a hash crowd each other")
  (keys, totals) = (map.entries().map(entry => entry.key), map.insertions)

  var copied = copy map
  copied.make_room(2_000_000)
  check(copied.capacity() == 2_222_224, "making room ignores a pile-up")
  check(copied.size == 1_000_000 and keys.all(key => copied.get(key) == key), "a pile-up is kept")
  check(copied.crowding().overflow_size < 1000, "making room spreads a pile-up out")

  var cursor = map.cursor()
  for _ in 0..10 { _ = map.next(edit cursor) }
  map.clear()
  check(map.can_resume(cursor) and map.next(edit cursor) is none, "a cursor finds nothing more")
  check(map.size == 0 and not keys.any(key => map.has(key)), "clearing removes every key")
  crowding = map.crowding()
  check(crowding.flagged_homes == 0 and crowding.overflow_size == 0, "clearing ends a pile-up")
  check(map.capacity() == 1_111_112 and map.insertions == totals, "clearing keeps the rest")
}

fn thin_out_after_peak(shrinks_when_sparse: Bool) {
  var map = map_of_range(0, 1_000_000, Options { shrinks_when_sparse })
  check(map.capacity() == 2_097_152, "the option doesn't change how a table grows")
  for key in 0..1_000_000 {
    if key % 100 != 0 { map.remove(key) }
  }

  map.put(1, 1)
  capacity = if shrinks_when_sparse { 22_223 } else { 2_097_152 }
  check(map.capacity() == capacity, "a sparse map shrinks just if it has the option")
  check(map.size == 10_001 and map.insertions.count == 1_000_001, "only new keys are counted")
  check(map.crowding().overflow_size <= 100, "few keys overflow in a thinned map")
  for key in 0..1_000_000 {
    is_kept = key % 100 == 0 or key == 1
    check(map.get(key) == if is_kept { key } else { none }, "a thinned map has just the rest")
  }
}

fn hover_after_shrinking() {
  var map = map_of_range(0, 1000, Options { shrinks_when_sparse: true })
  for key in 0..=538 { map.remove(key) }
  map.put(1000, 1000)
  for key in 539..=541 { map.remove(key) }
  map.put(1001, 1001)
  for key in 1002..=1_001_001 {
    map.remove(key - 460)
    map.put(key, key)
    check(map.capacity() == 1020, "a steady size keeps its capacity")
  }

  check(map.size == 460, "a steady turnover keeps the size")
  for key in 1_000_542..=1_001_001 { check(map.get(key) == key, "the newest keys are kept") }
}

fn shrink_to_expected_size() {
  var map = HopscotchMap<Int>.new(Options { expected_size: 100_000, shrinks_when_sparse: true })
  map.put(0, 0)
  check(map.capacity() == 111_112, "a new map keeps its expected size")
  add_range(edit map, 1, 300_000)
  check(map.capacity() == 444_448, "a map outgrows its expected size")
  for key in 0..299_990 { map.remove(key) }
  map.put(0, 0)
  check(map.capacity() == 111_112, "a sparse map shrinks to its expected size")
}

// From the second round on, the table already has the capacity that's asked for.
fn clear_and_shrink_for_each_batch() {
  var map = map_of_range(0, 1_000_000, Options { shrinks_when_sparse: true })
  for _ in 0..4 {
    map.clear()
    map.shrink(room_for: 100_000)
    check(map.capacity() == 111_112, "shrinking leaves room for a batch")
    for key in 0..100_000 {
      map.put(key, key)
      check(map.capacity() == 111_112, "the room for each batch is kept")
    }
  }

  map.clear()
  map.put(0, 0)
  check(map.capacity() == 32, "the room for a batch is kept only until it's cleared")
}

// Each shrinking finds the keys in just the last part of the table, and all of them together have
// to take about as long as the doublings did.
fn drain_in_walk_order() {
  var map = HopscotchMap<Int>.new(Options { shrinks_when_sparse: true })
  filling = time_of(() => add_range(edit map, 0, large_size))
  deadline = Clock.monotonic() + filling * 20
  var shrinkings = 0
  while map.entries().first() is some(entry) {
    capacity = map.capacity()
    map.remove(entry.key)
    map.put(-1, -1)
    map.remove(-1)
    if map.capacity() == capacity { continue }
    shrinkings += 1
    check(map.crowding().overflow_size <= map.size / 1000, "a drained map's keys don't pile up")
    check(Clock.monotonic() < deadline, "a map drains in time")
  }

  check(map.capacity() == 32 and shrinkings == 17, "a draining map halves at each shrinking")
}

// Each try gets a copy, and the best leaves out the machine's other work.
fn time_to_change(map: HopscotchMap<Int>, change: fn(edit HopscotchMap<Int>)) -> Duration {
  var best = 1h
  for _ in 0..5 {
    var copied = copy map
    best = min(best, time_of(() => change(edit copied)))
  }

  best
}

fn rebuild_by_hand(edit map: HopscotchMap<Int>, expected_size: Size) {
  var rebuilt = HopscotchMap<Int>.new(Options { expected_size, seed: 1 })
  for entry in map.entries() { rebuilt.put(entry.key, entry.value) }
  map = rebuilt
}

// A resize is allowed twice the time, since the machine may be noisy.
fn beat_doing_it_by_hand() {
  count = 100_000
  map = map_of_range(0, count, Options { expected_size: 2 * count })
  growing = time_to_change(map, (edit copied) => copied.make_room(4 * count))
  growing_by_hand = time_to_change(map, (edit copied) => rebuild_by_hand(edit copied, 4 * count))
  check(growing < growing_by_hand * 2, "making room takes about as long as rebuilding")

  shrinking = time_to_change(map, (edit copied) => copied.shrink())
  shrinking_by_hand = time_to_change(map, (edit copied) => rebuild_by_hand(edit copied, count))
  check(shrinking < shrinking_by_hand * 2, "shrinking takes about as long as rebuilding")

  clearing = time_to_change(map, (edit copied) => copied.clear())
  removing = time_to_change(map, (edit copied) => for key in 0..count { copied.remove(key) })
  check(clearing < removing, "clearing is quicker than removing every key")

  // This table has ten times the slots, so wiping them all would take longer.
  sparse = map_of_range(0, 10, Options { expected_size: 20 * count })
  check(
    time_to_change(sparse, (edit copied) => copied.clear()) < clearing,
    "few keys clear quickly",
  )
}

fn main() {
  copy_in_walk_order()
  copy_into_sized_map()
  merge_into_own_beginning()
  merge_equal_tables()
  make_room_for_import()
  make_room_for_each_key()
  shrink_after_peak()
  shrink_to_end_of_walk()
  merge_shrunk_tables()
  resize_and_clear_pile_up()
  thin_out_after_peak(shrinks_when_sparse: true)
  thin_out_after_peak(shrinks_when_sparse: false)
  hover_after_shrinking()
  shrink_to_expected_size()
  clear_and_shrink_for_each_batch()
  drain_in_walk_order()
  beat_doing_it_by_hand()
}
