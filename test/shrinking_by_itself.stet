// Checks large maps that shrink by themselves.
import ../hopscotch { HopscotchMap, Options }
import ./helpers { add_range, check, large_size, map_of_range, time_of }

fn thin_out_after_peak(shrinks_when_sparse: Bool) {
  var map = map_of_range(0, 1_000_000, Options { shrinks_when_sparse })
  check(map.capacity() == 2_097_152, "the option doesn't change how a table grows")
  for key in 0..1_000_000 {
    if key % 100 != 0 { map.remove(key) }
  }

  map.put(1, 1)
  capacity = if shrinks_when_sparse { 22_223 } else { 2_097_152 }
  check(map.capacity() == capacity, "a sparse map shrinks just if it has the option")
  check(map.size == 10_001 and map.insertions.count == 1_000_001, "only new keys are counted")
  check(map.crowding().overflow_size <= 100, "few keys overflow in a thinned map")
  for key in 0..1_000_000 {
    is_kept = key % 100 == 0 or key == 1
    check(map.get(key) == if is_kept { key } else { none }, "a thinned map has just the rest")
  }
}

fn hover_after_shrinking() {
  var map = map_of_range(0, 1000, Options { shrinks_when_sparse: true })
  for key in 0..=538 { map.remove(key) }
  map.put(1000, 1000)
  for key in 539..=541 { map.remove(key) }
  map.put(1001, 1001)
  for key in 1002..=1_001_001 {
    map.remove(key - 460)
    map.put(key, key)
    check(map.capacity() == 1020, "a steady size keeps its capacity")
  }

  check(map.size == 460, "a steady turnover keeps the size")
  for key in 1_000_542..=1_001_001 { check(map.get(key) == key, "the newest keys are kept") }
}

fn shrink_to_expected_size() {
  var map = HopscotchMap<Int>.new(Options { expected_size: 100_000, shrinks_when_sparse: true })
  map.put(0, 0)
  check(map.capacity() == 111_112, "a new map keeps its expected size")
  add_range(edit map, 1, 300_000)
  check(map.capacity() == 444_448, "a map outgrows its expected size")
  for key in 0..299_990 { map.remove(key) }
  map.put(0, 0)
  check(map.capacity() == 111_112, "a sparse map shrinks to its expected size")
}

// From the second round on, the table already has the capacity that's asked for.
fn clear_and_shrink_for_each_batch() {
  var map = map_of_range(0, 1_000_000, Options { shrinks_when_sparse: true })
  for _ in 0..4 {
    map.clear()
    map.shrink(room_for: 100_000)
    check(map.capacity() == 111_112, "shrinking leaves room for a batch")
    for key in 0..100_000 {
      map.put(key, key)
      check(map.capacity() == 111_112, "the room for each batch is kept")
    }
  }

  map.clear()
  map.put(0, 0)
  check(map.capacity() == 32, "the room for a batch is kept only until it's cleared")
}

// Each shrinking finds the keys in just the last part of the table, and all of them together have
// to take about as long as the doublings did.
fn drain_in_walk_order() {
  var map = HopscotchMap<Int>.new(Options { shrinks_when_sparse: true })
  filling = time_of(() => add_range(edit map, 0, large_size))
  deadline = Clock.monotonic() + filling * 20
  var shrinkings = 0
  while map.entries().first() is some(entry) {
    capacity = map.capacity()
    map.remove(entry.key)
    map.put(-1, -1)
    map.remove(-1)
    if map.capacity() == capacity { continue }
    shrinkings += 1
    check(map.crowding().overflow_size <= map.size / 1000, "a drained map's keys don't pile up")
    check(Clock.monotonic() < deadline, "a map drains in time")
  }

  check(map.capacity() == 32 and shrinkings == 17, "a draining map halves at each shrinking")
}

fn main() {
  thin_out_after_peak(shrinks_when_sparse: true)
  thin_out_after_peak(shrinks_when_sparse: false)
  hover_after_shrinking()
  shrink_to_expected_size()
  clear_and_shrink_for_each_batch()
  drain_in_walk_order()
}
