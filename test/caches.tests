// Keys that pile up as others are removed get the table a new hash, but not over and over.
import ../fixed_table { audit, keys_for }
import ../hopscotch { GrowthPercent, HopscotchMap, Insertions, Options, table_of }
import ./helpers { own_values }

test "a cache that evicts the first entry of a walk keeps its keys near their homes" {
  var map = HopscotchMap<Int>.new(Options { expected_size: 5000 })
  for key in 0..25_000 {
    if map.size == 5000 and map.entries().first() is some(entry) { map.remove(entry.key) }
    map.put(key, key)
  }

  expect map.crowding().overflow_size < 500
  expect map.size == 5000 and audit(table_of(map)).size == 5000
}

type Twentieths = Int where 1 <= it <= 20

// Each round removes one stretch of the walk, of any length and at any place, and then refills.
test "few keys overflow, whichever part of a walk is evicted" (
  place: u8,
  twentieths: Twentieths,
  percent: GrowthPercent,
  seed: u64,
) {
  set_time_limit(120s)
  size = 4000
  batch = size * twentieths / 20
  start = (size - batch) * Int(place) / 255
  var map = HopscotchMap<Int>.new(Options { expected_size: size, grow_at_percent: percent, seed })
  var model = Map<Int, Int>()
  capacity = map.capacity()
  for key in 0..3 * size {
    if map.size == size {
      for entry in map.entries().list()[start..start + batch] {
        expect map.remove(entry.key) == model.swap_remove(entry.key)
      }
    }

    map.put(key, ~key)
    model[key] = ~key
    if key % 500 == 499 { expect map.crowding().overflow_size <= capacity / 8 }
  }

  expect map.capacity() == capacity and audit(table_of(map)) == model
}

// Keys that are aimed at each new hash in turn would otherwise keep the table rehashing.
test "a pile-up gets a new hash only after enough removals, which count once" {
  var map = HopscotchMap<Int>.new(Options { expected_size: 2000 }), model = Map<Int, Int>()
  for round in 1..=2 {
    for key in keys_for(table_of(map), 0, 400) {
      map.put(key, round)
      model[key] = round
    }

    // Each of these keys is new, and is removed at once.
    for key in -257..0 {
      map.put(key, 0)
      map.remove(key)
    }

    expect map.crowding().overflow_size > 360
    before = map.insertions
    map.put(-1000 * round, 0)
    model[-1000 * round] = 0
    expect map.crowding().overflow_size == 0 and map.capacity() == 2223
    expect map.insertions == Insertions { ..before, count: before.count + 1 }
    expect audit(table_of(map)) == model
  }
}

// A new hash reads the whole table, however few keys it has.
test "a few keys that pile up in a roomy table get a new hash only after as many removals" {
  var map = HopscotchMap<Int>.new(Options { expected_size: 16_000, grow_at_percent: 100 })
  overflowed = each(499, 500)
  keys = keys_for(table_of(map), 0, 31 + overflowed)
  for key in keys { map.put(key, key) }
  for key in -1001..0 {
    map.put(key, 0)
    map.remove(key)
  }

  expect map.crowding().overflow_size == overflowed
  map.put(-1, -1)
  expect map.crowding().overflow_size == if overflowed == 500 { 0 } else { 499 }
  expect map.capacity() == 16_000 and audit(table_of(map)) == own_values(keys + [-1])
}
