// The figures that a map reports. memory.stet compares bytes per entry with the allocator.
import bytes
import ../fixed_table { keys_for, one_key_each }
import ../hopscotch { HopscotchMap, Insertions, Options, table_of }
import ./helpers { map_of_range }

test "an empty map has no averages to report" {
  map = HopscotchMap<Int>.new()
  expect map.insertions.moves_per_insertion() is none and map.bytes_per_entry(8) is none
  expect map.crowding().homes_by_key_count[0] == map.capacity()
}

test "moves are counted for new keys, even when a shuffle fails" {
  var map = HopscotchMap<Int>.new(Options { expected_size: 180 })
  colliding = keys_for(table_of(map), 5, 32)
  for key in colliding[..31] + one_key_each(table_of(map), 36, 81) { map.put(key, 0) }
  map.put(colliding[0], 1)
  expect map.insertions == Insertions { count: 76 }

  map.put(colliding[31], 0)  // This fails after two moves, and leaves slot 36 free.
  map.put(keys_for(table_of(map), 40, 2)[1], 0)  // This takes one move.
  expect map.insertions == Insertions { count: 78, moves: 3, most_moves: 2, failed_shuffles: 1 }
  expect map.insertions.moves_per_insertion() == 3.0 / 78.0
}

// The keys are aimed at both hashes that the doubling tries. Under the second, which it has to
// keep, 29 of them fail to shuffle their way in.
test "a doubling's own shuffles aren't counted" {
  var map = HopscotchMap<Int>.new(Options { expected_size: 180 })
  var doubled = copy table_of(map)
  doubled.double(-1)
  first_keys = keys_for(doubled, 0, 32)
  doubled.reseed(-1)
  first_home = if doubled.address(-1).home < 200 { 210 } else { 0 }
  keys = first_keys
    + keys_for(doubled, first_home, 60)
    + one_key_each(doubled, first_home + 31, first_home + 119)
  for key in keys { map.put(key, 0) }

  before = map.insertions
  map.put(-1, 0)
  expect map.capacity() == 400 and map.crowding().overflow_size == 29
  expect map.insertions == Insertions { ..before, count: 181 }
}

test "crowding shows keys that share a home" {
  var map = HopscotchMap<Int>.new(Options { expected_size: 90 })
  for key in keys_for(table_of(map), 5, 40) { map.put(key, 0) }

  crowding = map.crowding()
  expect crowding.homes_by_key_count[0] == 99 and crowding.homes_by_key_count[31] == 1
  expect crowding.keys_by_distance == [1; 31] and crowding.full_neighborhoods == 1
  expect crowding.flagged_homes == 1 and crowding.overflow_size == 9
}

test "bytes per entry counts free slots and the overflow list" {
  var map = HopscotchMap<Int>.new(Options { expected_size: 90 })
  for key in keys_for(table_of(map), 5, 40) { map.put(key, 0) }

  // The nine keys that overflow have room for 16, in the Map's pairs, its index and the order.
  overflow = 16 * (24 + 16 + 16) + 8 * 24 + 32
  expect map.bytes_per_entry(8) == F64(131 * 21 + 8 + overflow) / 40.0
}

// The runtime's own measure also has the map's fixed fields, and rounds each of the three lists up
// by as much as 4 KB. With this many entries, an error of one byte in a slot is far more than that.
fn agrees_with_runtime<V: Plain>(value: V, value_size: Size) -> Bool {
  var map = HopscotchMap<V>.new(Options { expected_size: 40_000 })
  for key in 0..40_000 { map.put(key, value) }
  measured = bytes.memory_size(map) else return false
  per_entry = map.bytes_per_entry(value_size) else return false
  0.0 <= F64(measured) - per_entry * 40_000.0 <= 3.0 * 4096.0 + 1024.0
}

test "bytes per entry agrees with the runtime, for values of several sizes" {
  expect agrees_with_runtime(u8(1), 8)  // This measure pads an entry that a real build would pack.
  expect agrees_with_runtime(1, 8)
  expect agrees_with_runtime([u32(1); 3], 12)
  expect agrees_with_runtime(i128(1), 16)
  expect agrees_with_runtime([1; 8], 64)
}

test "a table that has doubled in place holds no memory that bytes per entry leaves out" {
  map = map_of_range(0, 40_000)
  measured = bytes.memory_size(map) else 0
  expect 0.0
    <= F64(measured) - (map.bytes_per_entry(8) else 0.0) * 40_000.0
    <= 3.0 * 4096.0 + 1024.0
}
