// What `make_room`, `shrink` and `clear` do to a map's capacity and entries.
import random
import ../fixed_table { audit, keys_for }
import ../hopscotch { GrowthPercent, HopscotchMap, Options, table_of }
import ./helpers {
  Track, crowded_map, fitted_capacity, grows_before, keys_from, keys_met, map_of_range, own_values,
  track_at,
}

test "making room keeps every entry and the totals, and empties the overflow list" (seed: u64) {
  var (map, model) = crowded_map(seed)
  before = map.insertions
  expect map.crowding().overflow_size > 0

  map.make_room(1000)
  expect map.capacity() == 1112 and map.crowding().overflow_size == 0
  expect audit(table_of(map)) == model and map.size == model.size and map.insertions == before
}

test "room is made just when the map would otherwise grow, and is then enough" (
  count: u8,
  percent: GrowthPercent,
) {
  map = map_of_range(0, count, Options { grow_at_percent: percent })
  limit = map.capacity() * percent / 100
  for total in [0, Int(count), limit, limit + 1, limit + 2, 2 * limit + 2, 3 * limit] {
    var roomy = copy map
    roomy.make_room(total)
    expect not grows_before(roomy, total)
    if grows_before(map, total) {
      expect roomy.capacity() == max(fitted_capacity(total, percent), 2 * map.capacity())
      expect not roomy.can_resume(map.cursor())
    } else {
      expect roomy.capacity() == map.capacity() and roomy.can_resume(map.cursor())
      expect roomy.entries().list() == map.entries().list()
    }
  }
}

test "shrinking gives the fitted capacity, from which the table doubles as usual" (
  count: u8,
  room_for: u8,
  percent: GrowthPercent,
) {
  var map = map_of_range(0, count, Options { expected_size: 200, grow_at_percent: percent })
  (before, totals) = (map.capacity(), map.insertions)
  map.shrink(room_for)
  capacity = min(before, fitted_capacity(max(count, room_for), percent))
  expect map.capacity() == capacity and map.insertions == totals
  expect audit(table_of(map)) == own_values(keys_from(0, count))

  limit = (capacity * percent).ceil_div(100)
  expect not grows_before(map, limit) and grows_before(map, limit + 1)
}

test "shrinking keeps the keys that had overflowed, and ignores how they collide" (seed: u64) {
  var (map, model) = crowded_map(seed)
  expect map.crowding().overflow_size > 0
  map.shrink()
  expect map.capacity() == fitted_capacity(model.size, 90) and audit(table_of(map)) == model
}

// A table that's wholly full can't place all of its keys, under any hash.
test "keys that overflow during a resize are kept, and aren't counted as insertions" {
  var map = map_of_range(0, 5000, Options { grow_at_percent: 100 })
  before = map.insertions
  map.shrink()
  expect map.capacity() == 5000 and map.crowding().overflow_size > 0 and map.insertions == before
  expect audit(table_of(map)) == own_values(keys_from(0, 5000))
}

test "clearing keeps the capacity and the totals, until the map is shrunk" {
  var map = map_of_range(0, 1000, Options { expected_size: 1_000_000, grow_at_percent: 50 })
  map.shrink(room_for: 5000)
  expect map.capacity() == 10_000
  map.shrink(room_for: 10)
  expect map.capacity() == 2000

  map.clear()
  expect map.size == 0 and map.capacity() == 2000 and map.insertions.count == 1000
  map.shrink()
  expect map.capacity() == 32
}

// Removing the first part of a walk leaves flagged homes that have no entry near them.
test "clearing is like removing every key" (seed: u64, removed: u8, steps: u8) {
  var (map, model) = crowded_map(seed)
  for entry in map.entries().list().first_items(2 * Int(removed)) { map.remove(entry.key) }
  var emptied = copy map, cursor = map.cursor()
  _ = keys_met(map, edit cursor, steps)
  for key, _ in model { emptied.remove(key) }

  map.clear()
  expect map.size == 0 and audit(table_of(map)).is_empty() and map.crowding() == emptied.crowding()
  expect map.can_resume(cursor) and map.next(edit cursor) is none

  for key, value in model {
    expect map.put(key, value) is none and emptied.put(key, value) is none
  }

  expect map.entries().list() == emptied.entries().list() and map.insertions == emptied.insertions
}

// Keys are aimed at the hash of the moment, so that resizing and clearing meet overflowed ones.
test "it behaves like a Map as it's resized and cleared" (seed: u64, percent: GrowthPercent) {
  var rng = random.new(seed), model = Map<Int, Track>()
  var map = HopscotchMap<Track>.new(Options { grow_at_percent: percent, seed })
  for step in 0..8 {
    for key in keys_for(table_of(map), rng.below(map.capacity()), rng.below(50)) {
      expect map.put(key, track_at(step)) == model.put(key, track_at(step))
    }

    for key in model.keys() {
      if rng.chance(0.2) { expect map.remove(key) == model.swap_remove(key) }
    }

    (capacity, totals, cursor) = (map.capacity(), map.insertions, map.cursor())
    match rng.below(5) {
      0 | 1 => map.make_room(rng.below(200))
      2 | 3 => map.shrink(room_for: rng.below(100))
      else => {
        map.clear()
        model.clear()
      }
    }

    expect audit(table_of(map)) == model and map.size == model.size and map.insertions == totals
    expect map.can_resume(cursor) == (map.capacity() == capacity)
  }
}
