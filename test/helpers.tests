// What the map's tests share, besides the helpers that the scripts use too.
import ../fixed_table { keys_for }
import ../hopscotch { Cursor, GrowthPercent, table_of }

pub const shrinking = Options { shrinks_when_sparse: true }

pub fn own_values(keys: [Int]) -> Map<Int, Int> { Map.of(keys, key => (key, key)) }

pub fn fitted_capacity(count: Size, percent: GrowthPercent) -> Int {
  HopscotchMap<Int>.new(Options { expected_size: count, grow_at_percent: percent }).capacity()
}

// Finds out by trying it on a copy. The map mustn't have negative keys.
pub fn grows_before(take map: HopscotchMap<Int>, total: Int) -> Bool {
  capacity = map.capacity()
  while map.size < total { map.put(~map.size, 0) }
  map.capacity() != capacity
}

pub fn remove_range(edit map: HopscotchMap<Int>, start: Int, end: Int) {
  for key in start..end { expect map.remove(key) == key }
}

// Takes up to `count` steps, and returns the keys that it meets.
pub fn keys_met(map: HopscotchMap<Int>, edit cursor: Cursor, count: Int) -> List<Int> {
  var keys = List<Int>()
  while keys.size < count and map.next(edit cursor) is some(entry) { keys.push(entry.key) }
  keys
}

// Half of these keys share a few homes, so that most runs have shuffles that fail.
pub fn crowded_keys<V: Plain>(map: HopscotchMap<V>) -> List<Int> {
  [0, 20, 45, map.capacity() - 1].flat_map(home => keys_for(table_of(map), home, 40))
    + keys_from(-80, 80)
}

// A map with keys both in its slots and in its overflow list, and a Map with the same entries.
pub fn crowded_map(seed: u64) -> (HopscotchMap<Int>, Map<Int, Int>) {
  var map = HopscotchMap<Int>.new(Options { expected_size: 330, seed })
  model = Map.of(crowded_keys(map) + [Int.min_value(), Int.max_value()], key => (key, key / 3))
  for key, value in model { map.put(key, value) }
  (map, model)
}

pub data Point { x: F32, y: F32 }

// This has padding, and its entry is wider than a cache line.
pub data Track { is_live: Bool, position: Point, history: [Int; 7] }

pub fn track_at(step: Int) -> Track {
  Track { is_live: step % 2 == 0, position: Point { x: F32(step), y: 0.5 }, history: [~step; 7] }
}

pub data Stop {}
