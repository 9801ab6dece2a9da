// Returns the first few keys that a table sends to this home.
pub fn keys_for<V: Plain>(fixed: FixedTable<V>, home: Int, count: Int) -> List<Int> {
  var keys = List<Int>(), key = 0
  while keys.size < count {
    if fixed.hasher.address(key).home == home { keys.push(key) }
    key += 1
  }

  keys
}

// Checks where each key lies, by looking at every slot and not by a lookup. Returns all the
// entries.
pub fn audit<V: Plain>(fixed: FixedTable<V>) -> Map<Int, V> {
  var found = Map<Int, V>()
  var neighbors = List.filled(fixed.tags.size, u32(0)), flags = List.filled(fixed.tags.size, false)
  for slot, tag in fixed.tags {
    if tag == free_tag { continue }
    Entry { key, value } = fixed.entries[slot]
    address = fixed.hasher.address(key)
    expect 0 <= slot - address.home <= 30 and tag == address.tag and not found.has(key)
    neighbors[address.home] |= u32(1) << (slot - address.home)
    found[key] = value
  }

  for ((home, key), value) in fixed.overflow.pairs() {
    expect home == fixed.hasher.address(key).home and not found.has(key)
    flags[home] = true
    found[key] = value
  }

  expect fixed.bitmaps.map(bitmap => bitmap.neighbors()) == neighbors
  expect fixed.bitmaps.map(bitmap => bitmap.has_overflow()) == flags
  found
}

// In these tests a key's value is its complement.
fn insert_all(edit fixed: FixedTable<Int>, keys: [Int]) {
  for key in keys { fixed.insert(Entry { key, value: ~key }) }
}

fn holds_exactly(fixed: FixedTable<Int>, keys: [Int]) -> Bool {
  audit(fixed) == Map.of(keys, key => (key, ~key)) and keys.all(key => fixed.get(key) == ~key)
}

test "no key is special" {
  keys = [0, -1, 1, Int.min_value(), Int.max_value()]
  var fixed = FixedTable<Int>.new(8, 0)
  expect keys.all(key => fixed.get(key) is none)
  insert_all(edit fixed, keys)
  expect holds_exactly(fixed, keys) and fixed.get(2) is none
}

test "a home's 32nd key goes in the overflow list, at either end of the table" {
  var fixed = FixedTable<Int>.new(64, 0)
  keys = keys_for(fixed, each(0, 63), 33)
  insert_all(edit fixed, keys[..31])
  expect fixed.overflow.size == 0

  insert_all(edit fixed, keys[31..32])
  expect fixed.overflow.size == 1
  expect holds_exactly(fixed, keys[..32]) and fixed.get(keys[32]) is none
}

test "a key isn't mistaken for a neighbor with the same home and tag" {
  var fixed = FixedTable<Int>.new(1, 0)
  tag = fixed.hasher.address(0).tag
  twins = keys_for(fixed, 0, 2000).filter(key => fixed.hasher.address(key).tag == tag)
  insert_all(edit fixed, twins[..3])
  expect holds_exactly(fixed, twins[..3]) and fixed.get(twins[3]) is none
}

test "a table holds any number of keys" (homes: u8, count: u8, seed: u64) {
  var fixed = FixedTable<Int>.new(Int(homes) + 1, seed)
  keys = List.filled_by(count, key => key)
  insert_all(edit fixed, keys)
  expect holds_exactly(fixed, keys) and fixed.get(count) is none
}
