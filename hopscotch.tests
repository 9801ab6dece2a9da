// A map gives back what was stored in it. The tests of its other rules are in test/, by subject.
import random
import ./fixed_table { audit }
import ./test/helpers { Point, Track, crowded_keys, keys_from, track_at }

// Lets the tests in test/ audit a map's table, and aim keys at its hash.
pub fn table_of<V: Plain>(map: HopscotchMap<V>) -> read FixedTable<V> { map.table }

test "a key gives back the value that was last stored" {
  var map = HopscotchMap<Int>.new()
  expect map.get(7) is none and not map.has(7)
  expect map.put(7, 1) is none
  expect map.put(7, 2) == 1
  expect map.get(7) == 2 and map.has(7) and map.size == 1
}

test "a value can be changed in place" {
  var map = HopscotchMap<Point>.new()
  map.get_or_insert(1, Point { x: 1.0, y: 2.0 }).x += 10.0
  map.get_or_insert(1, Point { x: 0.0, y: 0.0 }).x += 10.0
  if edit map.get(1) is some(point) { point.y = 5.0 }
  expect map.get(1) == Point { x: 21.0, y: 5.0 } and map.size == 1
}

test "a removed key is gone, and can be stored again" {
  var map = HopscotchMap<Int>.new()
  expect map.remove(7) is none
  map.put(7, 1)
  expect map.remove(7) == 1 and map.remove(7) is none
  expect map.get(7) is none and map.size == 0
  expect map.put(7, 2) is none and map.get(7) == 2
}

// Generated lists of steps are too short to fill a neighborhood, so a seed chooses the steps.
fn compare_with_map<V: Plain + Equal>(
  seed: u64,
  percent: GrowthPercent,
  value_for: fn(Int) -> V,
  change: fn(edit V),
) {
  var rng = random.new(seed), model = Map<Int, V>()
  var map = HopscotchMap<V>.new(Options { expected_size: 150, grow_at_percent: percent, seed })
  keys = crowded_keys(map)
  for step in 0..800 {
    key = keys[rng.below(keys.size)]
    (size, capacity) = (map.size, map.capacity())
    match rng.below(4) {
      0 => expect map.remove(key) == model.swap_remove(key)
      1 => {
        change(edit map.get_or_insert(key, value_for(step)))
        change(edit model.get_or_insert(key, value_for(step)))
      }
      else => {
        expect map.put(key, value_for(step)) == model.get(key)
        model[key] = value_for(step)
      }
    }

    expect map.size == model.size and map.get(key) == model.get(key)
    expect map.capacity() == capacity or size * 100 >= capacity * percent
    if step % 20 == 0 { expect audit(map.table) == model }
  }

  expect keys.all(key => map.get(key) == model.get(key))

  map.retain((key, edit value) => {
    change(edit value)
    key % 3 != 0
  })

  for key in model.keys() { change(edit model[key]) }
  model.retain((key, _) => key % 3 != 0)
  expect audit(map.table) == model and map.size == model.size
  expect Map.of_pairs(map.entries().map(entry => (entry.key, entry.value))) == model
}

test "it behaves like a Map" (seed: u64, percent: GrowthPercent) {
  compare_with_map<Int>(seed, percent, step => step, (edit count) => count += 1)
}

test "it behaves like a Map of bytes" (seed: u64, percent: GrowthPercent) {
  compare_with_map<u8>(seed, percent, step => u8.wrap(step), (edit byte) => byte = byte +% 1)
}

test "it behaves like a Map of wide records" (seed: u64, percent: GrowthPercent) {
  compare_with_map<Track>(seed, percent, track_at, (edit track) => track.history[6] += 1)
}

test "an absent value is stored like any other" {
  var map = HopscotchMap<Int?>.new()
  absent: Int? = none
  map.put(1, absent)
  expect map.has(1) and not map.has(2) and map.size == 1
  expect map.get(1) is some(none) and map.get(2) is none
  expect map.get_or_insert(1, 5) is none
  expect map.remove(1) is some(none)
  expect map.remove(1) is none and map.size == 0
}

data Empty {}

test "a map of empty records serves as a set" {
  var map = HopscotchMap<Empty>.new()
  for key in keys_from(0, 1000) + keys_from(0, 1000) { map.put(key, Empty {}) }
  expect map.size == 1000 and map.insertions.count == 1000 and map.capacity() == 2048

  map.retain((key, edit _) => key % 2 == 0)
  map.shrink()
  expect map.capacity() == 556
  expect map.entries().map(entry => entry.key).sorted() == List.filled_by(500, n => 2 * n)
}
