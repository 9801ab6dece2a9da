import random
import ./occupancy { audit_index }
import ./overflow { listed }

// Returns the first few keys that a table sends to this home.
pub fn keys_for<V: Plain>(fixed: FixedTable<V>, home: Int, count: Int) -> List<Int> {
  var keys = List<Int>(), key = 0
  while keys.size < count {
    if fixed.hasher.address(key).home == home { keys.push(key) }
    key += 1
  }

  keys
}

// Checks where each key lies, by looking at every slot and not by a lookup. Returns all the
// entries.
pub fn audit<V: Plain>(fixed: FixedTable<V>) -> Map<Int, V> {
  var found = Map<Int, V>()
  var neighbors = List.filled(fixed.tags.size, u32(0)), flags = List.filled(fixed.tags.size, false)
  for slot, tag in fixed.tags {
    if tag == free_tag { continue }
    Entry { key, value } = fixed.entries[slot]
    address = fixed.hasher.address(key)
    expect 0 <= slot - address.home <= 30 and tag == address.tag and not found.has(key)
    neighbors[address.home] |= u32(1) << (slot - address.home)
    found[key] = value
  }

  for ((home, key), value) in listed(fixed.overflow) {
    expect home == fixed.hasher.address(key).home and not found.has(key)
    flags[home] = true
    found[key] = value
  }

  expect fixed.bitmaps.map(bitmap => bitmap.neighbors()) == neighbors
  expect fixed.bitmaps.map(bitmap => bitmap.has_overflow()) == flags
  audit_index(fixed.blocks, fixed.tags)
  found
}

// In these tests a key's value is its complement.
fn insert(edit fixed: FixedTable<Int>, key: Int) -> Placement {
  fixed.insert(fixed.address(key), key, ~key)
}

fn look_up(fixed: FixedTable<Int>, key: Int) -> Int? { fixed.get(fixed.address(key), key) }

fn insert_all(edit fixed: FixedTable<Int>, keys: [Int]) {
  for key in keys { _ = insert(edit fixed, key) }
}

fn holds_exactly(fixed: FixedTable<Int>, keys: [Int]) -> Bool {
  audit(fixed) == Map.of(keys, key => (key, ~key)) and keys.all(key => look_up(fixed, key) == ~key)
}

test "no key is special" {
  keys = [0, -1, 1, Int.min_value(), Int.max_value()]
  var fixed = FixedTable<Int>.new(8, 0)
  expect keys.all(key => look_up(fixed, key) is none)
  insert_all(edit fixed, keys)
  expect holds_exactly(fixed, keys) and look_up(fixed, 2) is none
}

test "a home's 32nd key goes in the overflow list, at either end of the table" {
  var fixed = FixedTable<Int>.new(64, 0)
  keys = keys_for(fixed, each(0, 63), 33)
  insert_all(edit fixed, keys[..31])
  expect fixed.overflow.size() == 0

  insert_all(edit fixed, keys[31..32])
  expect fixed.overflow.size() == 1
  expect holds_exactly(fixed, keys[..32]) and look_up(fixed, keys[32]) is none
}

test "a key isn't mistaken for a neighbor with the same home and tag" {
  var fixed = FixedTable<Int>.new(1, 0)
  tag = fixed.hasher.address(0).tag
  twins = keys_for(fixed, 0, 2000).filter(key => fixed.hasher.address(key).tag == tag)
  insert_all(edit fixed, twins[..3])
  expect holds_exactly(fixed, twins[..3]) and look_up(fixed, twins[3]) is none
}

test "a table holds any number of keys" (homes: u8, count: u8, seed: u64) {
  var fixed = FixedTable<Int>.new(Int(homes) + 1, seed)
  keys = List.filled_by(count, key => key)
  insert_all(edit fixed, keys)
  expect holds_exactly(fixed, keys) and look_up(fixed, count) is none
}

// Returns one key for each home in a range. In an empty table they fill exactly those slots.
pub fn one_key_each(fixed: FixedTable<Int>, first_home: Int, end: Int) -> List<Int> {
  List.filled_by(end - first_home, n => keys_for(fixed, first_home + n, 1)[0])
}

test "a shuffle brings a free slot home, 30 slots at a time" {
  (run, moves) = each((30, 0), (31, 1), (60, 1), (61, 2), (100, 3))
  var fixed = FixedTable<Int>.new(128, 0)
  keys = one_key_each(fixed, 0, run)
  insert_all(edit fixed, keys)

  key = keys_for(fixed, 0, 2)[1]
  expect insert(edit fixed, key) == Placement { moves, overflowed: false }
  expect holds_exactly(fixed, keys + [key])
}

test "a shuffle that fails partway loses nothing" {
  var fixed = FixedTable<Int>.new(128, 0)
  colliding = keys_for(fixed, 5, 32)
  keys = colliding[..31] + one_key_each(fixed, 36, 81)
  insert_all(edit fixed, keys)

  // The free slot hops from 81 to 51 to 36, and none of home 5's keys may move there.
  key = colliding[31]
  expect insert(edit fixed, key) == Placement { moves: 2, overflowed: true }
  expect holds_exactly(fixed, keys + [key])
}

test "a key overflows if the nearest free slot is beyond the search" {
  (run, overflowed) = each((2047, false), (2048, true))
  var fixed = FixedTable<Int>.new(2100, 0)
  keys = one_key_each(fixed, 0, run)
  insert_all(edit fixed, keys)

  key = keys_for(fixed, 0, 2)[1]
  expect insert(edit fixed, key).overflowed == overflowed
  expect holds_exactly(fixed, keys + [key])
}

test "shuffles keep nearly every key out of the overflow list at 90% full" {
  var fixed = FixedTable<Int>.new(10_000, each(u64(0), 1, 2))
  keys = List.filled_by(9000, key => key)
  insert_all(edit fixed, keys)
  expect holds_exactly(fixed, keys) and fixed.overflow.size() < 20
}

test "a home stays flagged until its own last overflowing key is removed" {
  var fixed = FixedTable<Int>.new(128, 0)
  (low, high) = (keys_for(fixed, 5, 33), keys_for(fixed, 70, 32))
  insert_all(edit fixed, low + high)

  expect fixed.remove(low[31]) == ~low[31] and fixed.remove(low[31]) is none
  expect fixed.bitmaps[5].has_overflow()
  expect fixed.remove(low[32]) == ~low[32]
  expect not fixed.bitmaps[5].has_overflow()
  expect holds_exactly(fixed, low[..31] + high)
}

test "an overflowing key is still found once its neighborhood is empty" {
  var fixed = FixedTable<Int>.new(64, 0)
  keys = keys_for(fixed, 5, 32)
  insert_all(edit fixed, keys)
  for key in keys[..31] { expect fixed.remove(key) == ~key }
  expect holds_exactly(fixed, keys[31..]) and look_up(fixed, keys[0]) is none
}

test "a gap before the home is used when nothing can move forward" {
  var fixed = FixedTable<Int>.new(128, 0)
  (earlier, later) = (keys_for(fixed, 4, 2), keys_for(fixed, 5, 31))
  insert_all(edit fixed, earlier + later[..30])
  _ = fixed.remove(earlier[0])

  key = later[30]
  expect insert(edit fixed, key) == Placement { moves: 1, overflowed: false }
  expect holds_exactly(fixed, earlier[1..] + later)
}

test "a shuffle starts from the side where a free slot has less far to come" {
  // The gap at slot 10 is 5 slots before home 15's neighborhood, which ends at slot 45.
  (first_free, uses_gap) = each((49, false), (50, true))
  var fixed = FixedTable<Int>.new(128, 0)
  earlier = keys_for(fixed, 10, 6)
  later = one_key_each(fixed, 16, first_free)
  insert_all(edit fixed, earlier + later)
  _ = fixed.remove(earlier[0])

  key = keys_for(fixed, 15, 1)[0]
  expect insert(edit fixed, key) == Placement { moves: 1, overflowed: false }
  expect (fixed.tags[10] != free_tag) == uses_gap
  expect holds_exactly(fixed, earlier[1..] + later + [key])
}

// Whether keys with these homes can each have a slot of their own, at most 30 slots from home.
fn can_all_fit(homes: [Int]) -> Bool {
  var slot = -1
  for home in homes.sorted() {
    slot = max(slot + 1, home)
    if slot - home > 30 { return false }
  }

  true
}

test "a key overflows only if no arrangement has room for it" (seed: u64) {
  var rng = random.new(seed), fixed = FixedTable<Int>.new(150, seed)
  var placed = List<Int>(), overflowing = List<Int>()
  for key in 0..500 {
    if placed.size > 165 { _ = fixed.remove(placed.swap_remove(rng.below(placed.size))) }
    fits = can_all_fit((placed + [key]).map(each_key => fixed.hasher.address(each_key).home))
    expect insert(edit fixed, key).overflowed == not fits
    if fits { placed.push(key) } else { overflowing.push(key) }
  }

  expect holds_exactly(fixed, placed + overflowing)
}

test "a steady turnover at 90% full keeps the overflow list short" {
  var rng = random.new(1), fixed = FixedTable<Int>.new(10_000, 0)
  var keys = List.filled_by(9000, key => key)
  insert_all(edit fixed, keys)
  for key in 9000..60_000 {
    _ = fixed.remove(replace(edit keys[rng.below(9000)], key))
    insert_all(edit fixed, [key])
  }

  expect holds_exactly(fixed, keys) and fixed.overflow.size() < 30
}

test "a doubling keeps every entry, under either kind of hash" (homes: u8, count: u8, seed: u64) {
  var fixed = FixedTable<Int>.new(Int(homes) + 1, seed)
  keys = List.filled_by(count, key => key)
  insert_all(edit fixed, keys)
  for key in 0..count by 5 { _ = fixed.remove(key) }

  fixed.rehash(each(fixed.hasher.split(), fixed.hasher.split().reseeded(count)))
  expect fixed.home_count() == 2 * (Int(homes) + 1)
  expect holds_exactly(fixed, keys.filter(key => key % 5 != 0))
}

test "a new hash for the same homes keeps every entry" (homes: u8, count: u8, seed: u64) {
  var fixed = FixedTable<Int>.new(Int(homes) + 1, seed)
  keys = List.filled_by(count, key => key)
  insert_all(edit fixed, keys)
  for key in 0..count by 5 { _ = fixed.remove(key) }

  fixed.reseed(count)
  expect fixed.home_count() == Int(homes) + 1
  expect holds_exactly(fixed, keys.filter(key => key % 5 != 0))
}

test "a doubling keeps keys that still fill their neighborhood after it" {
  var fixed = FixedTable<Int>.new(128, 0)
  larger = FixedTable<Int> { ..FixedTable<Int>.new(256, 0), hasher: fixed.hasher.split() }
  home = each(0, 100, 251)
  keys = keys_for(larger, home, 40) + keys_for(larger, home + 4, 20)
  insert_all(edit fixed, keys)

  fixed.rehash(larger.hasher)
  expect holds_exactly(fixed, keys) and fixed.overflow.size() == 25
}

test "only a large table that has doubled before keeps its hash, and not if keys have piled up" {
  var fixed = FixedTable<Int>.new(min_homes_to_keep_hash / 4, 0)
  fixed.double(0)
  expect not fixed.can_double_with_same_hash()
    and not FixedTable<Int>.new(min_homes_to_keep_hash, 0).can_double_with_same_hash()

  fixed.double(0)
  for key in 0..4096 { fixed.overflow.add(0, key, 0) }
  expect fixed.can_double_with_same_hash()

  fixed.overflow.add(0, 4096, 0)
  expect not fixed.can_double_with_same_hash()
}

// At 100% full, hundreds of keys wait in the overflow list. Home 0's wait too, since their new
// neighborhood is the last to be emptied.
test "a table that's large enough to keep its hash passes the audit after it doubles" {
  set_time_limit(120s)
  var fixed = FixedTable<Int>.new(min_homes_to_keep_hash / 2, 0)
  fixed.double(0)
  count = min_homes_to_keep_hash * each(50, 100) / 100
  keys = keys_for(fixed, 0, 8) + List.filled_by(count, n => -1 - n)
  insert_all(edit fixed, keys)
  for key in keys.filter(key => key % 100 == 0) { _ = fixed.remove(key) }

  split = fixed.hasher.split()
  fixed.double(0)
  expect fixed.hasher == split
  expect holds_exactly(fixed, keys.filter(key => key % 100 != 0))
}

test "a walk takes the slots in order and then the overflow list" (
  homes: u8,
  count: u8,
  seed: u64,
) {
  var fixed = FixedTable<Int>.new(Int(homes) + 1, seed)
  insert_all(edit fixed, List.filled_by(count, key => key))

  var plain = List<Int>()
  for slot, tag in fixed.tags {
    if tag != free_tag { plain.push(fixed.entries[slot].key) }
  }

  plain.append(listed(fixed.overflow).map(((rank, _)) => rank.1))

  var walked = List<Int>(), position = Position.start()
  while fixed.next(edit position) is some(entry) { walked.push(entry.key) }

  var offered = List<Int>(), size: Size = count, offers = no_offers<Int>()
  fixed.retain(edit size, edit offers, (key, edit _) => {
    offered.push(key)
    key % 3 != 0
  })

  kept = plain.filter(key => key % 3 != 0)
  expect walked == plain and offered == plain
  expect holds_exactly(fixed, kept) and size == kept.size
}

test "crowding agrees with a count of the keys where they lie" (homes: u8, count: u8, seed: u64) {
  var fixed = FixedTable<Int>.new(Int(homes) + 1, seed)
  insert_all(edit fixed, List.filled_by(count, key => key))

  var expected = Crowding {}, key_counts = List.filled(fixed.home_count(), 0)
  for slot, entry in fixed.entries {
    if fixed.tags[slot] == free_tag { continue }
    home = fixed.hasher.address(entry.key).home
    key_counts[home] += 1
    expected.keys_by_distance[slot - home] += 1
  }

  for home, key_count in key_counts {
    expected.homes_by_key_count[key_count] += 1
    if fixed.tags[home..][..31].all(tag => tag != free_tag) { expected.full_neighborhoods += 1 }
  }

  expected.overflow_size = count - key_counts.sum()
  expected.flagged_homes = Set.of(listed(fixed.overflow).map(((rank, _)) => rank.0)).size
  expect fixed.crowding() == expected
}

// The plain version, which takes one home at a time.
fn plain_crowding(fixed: FixedTable<Int>) -> Crowding {
  var crowding = Crowding { overflow_size: fixed.overflow.size() }
  for home, bitmap in fixed.bitmaps[..fixed.home_count()] {
    var neighbors = bitmap.neighbors()
    crowding.homes_by_key_count[neighbors.count_ones()] += 1
    crowding.flagged_homes += Int(bitmap.has_overflow())
    crowding.full_neighborhoods += Int(fixed.free_neighbors(home) == 0)
    while neighbors != 0 {
      crowding.keys_by_distance[neighbors.trailing_zeros()] += 1
      neighbors &= neighbors - 1
    }
  }

  crowding
}

test "crowding agrees with the plain version" (homes: u8, percent: u8, seed: u64) {
  var fixed = FixedTable<Int>.new(3 * Int(homes) + 1, seed)
  count = fixed.home_count() * Int(percent) / 200
  insert_all(edit fixed, List.filled_by(count, key => key))
  for key in 0..count by 20 { _ = fixed.remove(key) }
  expect fixed.crowding() == plain_crowding(fixed)
}

test "crowding counts a long run of homes that all mark the same neighbor" {
  var fixed = FixedTable<Int>.new(each(223, 224, 225, 600), 0)
  insert_all(edit fixed, one_key_each(fixed, 0, fixed.home_count()))
  expect fixed.crowding() == plain_crowding(fixed)
  expect fixed.crowding().keys_by_distance[0] == fixed.home_count()
}
