import bytes
import random
import ./fixed_table { audit, keys_for, one_key_each }
import ./test/helpers { Point, Track, crowded_keys, keys_from, map_of_range, track_at }

// Lets the tests in test/ audit a map's table, and aim keys at its hash.
pub fn table_of<V: Plain>(map: HopscotchMap<V>) -> read FixedTable<V> { map.slots }

test "a key gives back the value that was last stored" {
  var map = HopscotchMap<Int>.new()
  expect map.get(7) is none and not map.has(7)
  expect map.put(7, 1) is none
  expect map.put(7, 2) == 1
  expect map.get(7) == 2 and map.has(7) and map.size == 1
}

test "a value can be changed in place" {
  var map = HopscotchMap<Point>.new()
  map.get_or_insert(1, Point { x: 1.0, y: 2.0 }).x += 10.0
  map.get_or_insert(1, Point { x: 0.0, y: 0.0 }).x += 10.0
  if edit map.get(1) is some(point) { point.y = 5.0 }
  expect map.get(1) == Point { x: 21.0, y: 5.0 } and map.size == 1
}

test "a removed key is gone, and can be stored again" {
  var map = HopscotchMap<Int>.new()
  expect map.remove(7) is none
  map.put(7, 1)
  expect map.remove(7) == 1 and map.remove(7) is none
  expect map.get(7) is none and map.size == 0
  expect map.put(7, 2) is none and map.get(7) == 2
}

// Generated lists of steps are too short to fill a neighborhood, so a seed chooses the steps.
fn compare_with_map<V: Plain + Equal>(
  seed: u64,
  percent: GrowthPercent,
  value_for: fn(Int) -> V,
  change: fn(edit V),
) {
  var rng = random.new(seed), model = Map<Int, V>()
  var map = HopscotchMap<V>.new(Options { expected_size: 150, grow_at_percent: percent, seed })
  keys = crowded_keys(map)
  for step in 0..800 {
    key = keys[rng.below(keys.size)]
    (size, capacity) = (map.size, map.capacity())
    match rng.below(4) {
      0 => expect map.remove(key) == model.swap_remove(key)
      1 => {
        change(edit map.get_or_insert(key, value_for(step)))
        change(edit model.get_or_insert(key, value_for(step)))
      }
      else => {
        expect map.put(key, value_for(step)) == model.get(key)
        model[key] = value_for(step)
      }
    }

    expect map.size == model.size and map.get(key) == model.get(key)
    expect map.capacity() == capacity or size * 100 >= capacity * percent
    if step % 20 == 0 { expect audit(map.slots) == model }
  }

  expect keys.all(key => map.get(key) == model.get(key))

  map.retain((key, edit value) => {
    change(edit value)
    key % 3 != 0
  })

  for key in model.keys() { change(edit model[key]) }
  model.retain((key, _) => key % 3 != 0)
  expect audit(map.slots) == model and map.size == model.size
  expect Map.of_pairs(map.entries().map(entry => (entry.key, entry.value))) == model
}

test "it behaves like a Map" (seed: u64, percent: GrowthPercent) {
  compare_with_map<Int>(seed, percent, step => step, (edit count) => count += 1)
}

test "it behaves like a Map of bytes" (seed: u64, percent: GrowthPercent) {
  compare_with_map<u8>(seed, percent, step => u8.wrap(step), (edit byte) => byte = byte +% 1)
}

test "it behaves like a Map of wide records" (seed: u64, percent: GrowthPercent) {
  compare_with_map<Track>(seed, percent, track_at, (edit track) => track.history[6] += 1)
}

test "an empty map has no averages to report" {
  map = HopscotchMap<Int>.new()
  expect map.insertions.moves_per_insertion() is none and map.bytes_per_entry(8) is none
  expect map.crowding().homes_by_key_count[0] == map.capacity()
}

test "moves are counted for new keys, even when a shuffle fails" {
  var map = HopscotchMap<Int>.new(Options { expected_size: 180 })
  colliding = keys_for(map.slots, 5, 32)
  for key in colliding[..31] + one_key_each(map.slots, 36, 81) { map.put(key, 0) }
  map.put(colliding[0], 1)
  expect map.insertions == Insertions { count: 76 }

  map.put(colliding[31], 0)                  // This fails after two moves, and leaves slot 36 free.
  map.put(keys_for(map.slots, 40, 2)[1], 0)  // This takes one move.
  expect map.insertions == Insertions { count: 78, moves: 3, most_moves: 2, failed_shuffles: 1 }
  expect map.insertions.moves_per_insertion() == 3.0 / 78.0
}

// The keys are aimed at both hashes that the doubling tries. Under the second, which it has to
// keep, 29 of them fail to shuffle their way in.
test "a doubling's own shuffles aren't counted" {
  var map = HopscotchMap<Int>.new(Options { expected_size: 180 })
  var doubled = copy map.slots
  doubled.double(-1)
  first_keys = keys_for(doubled, 0, 32)
  doubled.reseed(-1)
  first_home = if doubled.address(-1).home < 200 { 210 } else { 0 }
  keys = first_keys
    + keys_for(doubled, first_home, 60)
    + one_key_each(doubled, first_home + 31, first_home + 119)
  for key in keys { map.put(key, 0) }

  before = map.insertions
  map.put(-1, 0)
  expect map.capacity() == 400 and map.crowding().overflow_size == 29
  expect map.insertions == Insertions { ..before, count: 181 }
}

test "crowding shows keys that share a home" {
  var map = HopscotchMap<Int>.new(Options { expected_size: 90 })
  for key in keys_for(map.slots, 5, 40) { map.put(key, 0) }

  crowding = map.crowding()
  expect crowding.homes_by_key_count[0] == 99 and crowding.homes_by_key_count[31] == 1
  expect crowding.keys_by_distance == [1; 31] and crowding.full_neighborhoods == 1
  expect crowding.flagged_homes == 1 and crowding.overflow_size == 9
}

test "bytes per entry counts free slots and the overflow list" {
  var map = HopscotchMap<Int>.new(Options { expected_size: 90 })
  for key in keys_for(map.slots, 5, 40) { map.put(key, 0) }

  // The nine keys that overflow have room for 16, in the Map's pairs, its index and the order.
  overflow = 16 * (24 + 16 + 16) + 8 * 24 + 32
  expect map.bytes_per_entry(8) == F64(131 * 21 + 8 + overflow) / 40.0
}

// The runtime's own measure also has the map's fixed fields, and rounds each of the three lists up
// by as much as 4 KB. With this many entries, an error of one byte in a slot is far more than that.
fn agrees_with_runtime<V: Plain>(value: V, value_size: Size) -> Bool {
  var map = HopscotchMap<V>.new(Options { expected_size: 40_000 })
  for key in 0..40_000 { map.put(key, value) }
  measured = bytes.memory_size(map) else return false
  per_entry = map.bytes_per_entry(value_size) else return false
  0.0 <= F64(measured) - per_entry * 40_000.0 <= 3.0 * 4096.0 + 1024.0
}

test "bytes per entry agrees with the runtime, for values of several sizes" {
  expect agrees_with_runtime(u8(1), 8)  // This measure pads an entry that a real build would pack.
  expect agrees_with_runtime(1, 8)
  expect agrees_with_runtime([u32(1); 3], 12)
  expect agrees_with_runtime(i128(1), 16)
  expect agrees_with_runtime([1; 8], 64)
}

test "a table that has doubled in place holds no memory that bytes per entry leaves out" {
  map = map_of_range(0, 40_000)
  measured = bytes.memory_size(map) else 0
  expect 0.0
    <= F64(measured) - (map.bytes_per_entry(8) else 0.0) * 40_000.0
    <= 3.0 * 4096.0 + 1024.0
}

test "an absent value is stored like any other" {
  var map = HopscotchMap<Int?>.new()
  absent: Int? = none
  map.put(1, absent)
  expect map.has(1) and not map.has(2) and map.size == 1
  expect map.get(1) is some(none) and map.get(2) is none
  expect map.get_or_insert(1, 5) is none
  expect map.remove(1) is some(none)
  expect map.remove(1) is none and map.size == 0
}

data Empty {}

test "a map of empty records serves as a set" {
  var map = HopscotchMap<Empty>.new()
  for key in keys_from(0, 1000) + keys_from(0, 1000) { map.put(key, Empty {}) }
  expect map.size == 1000 and map.insertions.count == 1000 and map.capacity() == 2048

  map.retain((key, edit _) => key % 2 == 0)
  map.shrink()
  expect map.capacity() == 556
  expect map.entries().map(entry => entry.key).sorted() == List.filled_by(500, n => 2 * n)
}
