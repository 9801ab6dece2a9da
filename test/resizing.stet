// Checks the capacities and times of `make_room`, `shrink` and `clear` in large maps.
import ../hopscotch { HopscotchMap, Options }
import ./helpers { add_range, check, holds_range, large_size, map_of_range, time_of }

fn make_room_for_import() {
  var map = map_of_range(0, 1000)
  map.make_room(1_000_000)
  check(map.capacity() == 1_111_112, "making room gives the fitted capacity")
  add_range(edit map, 1000, 1_000_000)
  check(map.capacity() == 1_111_112, "the room is enough")

  cursor = map.cursor()
  for total in [0, 1_000_001] { map.make_room(total) }
  check(map.capacity() == 1_111_112 and map.can_resume(cursor), "there's room already")
  map.make_room(1_000_002)
  check(map.capacity() == 2_222_224, "making room at least doubles the table")
  for key in 0..1_000_000 { check(map.get(key) == key, "making room loses nothing") }
}

fn make_room_for_each_key() {
  var map = HopscotchMap<Int>.new()
  for key in 0..large_size {
    map.make_room(key + 1)
    map.put(key, ~key)
  }

  check(holds_range(map, 0, large_size), "making room for each key loses nothing")
  check(map.capacity() == 1 << 22, "making room for each key only doubles the table")
}

fn shrink_after_peak() {
  var map = map_of_range(0, 1_000_000)
  check(map.capacity() == 2_097_152, "a million keys double the table to this size")
  totals = map.insertions
  map.retain((key, edit _) => key % 100 == 0)
  map.shrink()
  check(map.capacity() == 11_112 and map.size == 10_000, "shrinking gives the fitted capacity")
  check(map.insertions == totals and totals.count == 1_000_000, "shrinking keeps the totals")
  for key in 0..1_000_000 {
    check(map.get(key) == if key % 100 == 0 { key } else { none }, "shrinking keeps just the rest")
  }

  map.put(1, 1)
  check(map.capacity() == 11_112, "a shrunk table takes keys until it's full enough")
  map.put(2, 2)
  check(map.capacity() == 22_224, "a shrunk table doubles as usual")
}

// Each try gets a copy, and the best leaves out the machine's other work.
fn time_to_change(map: HopscotchMap<Int>, change: fn(edit HopscotchMap<Int>)) -> Duration {
  var best = 1h
  for _ in 0..5 {
    var copied = copy map
    best = min(best, time_of(() => change(edit copied)))
  }

  best
}

fn rebuild_by_hand(edit map: HopscotchMap<Int>, expected_size: Size) {
  var rebuilt = HopscotchMap<Int>.new(Options { expected_size, seed: 1 })
  for entry in map.entries() { rebuilt.put(entry.key, entry.value) }
  map = rebuilt
}

// A resize is allowed twice the time, since the machine may be noisy.
fn beat_doing_it_by_hand() {
  count = 100_000
  map = map_of_range(0, count, Options { expected_size: 2 * count })
  growing = time_to_change(map, (edit copied) => copied.make_room(4 * count))
  growing_by_hand = time_to_change(map, (edit copied) => rebuild_by_hand(edit copied, 4 * count))
  check(growing < growing_by_hand * 2, "making room takes about as long as rebuilding")

  shrinking = time_to_change(map, (edit copied) => copied.shrink())
  shrinking_by_hand = time_to_change(map, (edit copied) => rebuild_by_hand(edit copied, count))
  check(shrinking < shrinking_by_hand * 2, "shrinking takes about as long as rebuilding")

  clearing = time_to_change(map, (edit copied) => copied.clear())
  removing = time_to_change(map, (edit copied) => for key in 0..count { copied.remove(key) })
  check(clearing < removing, "clearing is quicker than removing every key")

  // This table has ten times the slots, so wiping them all would take longer.
  sparse = map_of_range(0, 10, Options { expected_size: 20 * count })
  check(
    time_to_change(sparse, (edit copied) => copied.clear()) < clearing,
    "few keys clear quickly",
  )
}

fn main() {
  make_room_for_import()
  make_room_for_each_key()
  shrink_after_peak()
  beat_doing_it_by_hand()
}
