// Compares bytes per entry with what the allocator has handed out, which includes spare room.
// value_sizes.sh makes the same comparisons in an optimized build.
import random
import tasks
import ../demo/value_size { memory_left, size_of }
import ../hopscotch { HopscotchMap, Options }
import ./helpers { aimed_keys, check, first_hasher, map_of_range, merge }

// The allocator rounds its blocks up, and its count lags by a few KB either way.
const fixed_cost = 32 * 1024

data Misreported { value_size: Size, reported: Int, allocated: Int, overflow_size: Int }

fn reported_bytes<V: Plain>(map: HopscotchMap<V>, value_size: Size) -> Int {
  per_entry = map.bytes_per_entry(value_size) else panic("the map is empty")
  (per_entry * F64(map.size)).round().to_int() else panic("the figure isn't finite")
}

// The figure may be off by the fixed cost, or by a percentage if that's more.
fn compare<V: Plain>(map: HopscotchMap<V>, value_size: Size, allocated: Int, percent: Int = 3) {
  reported = reported_bytes(map, value_size)
  if (allocated - reported).abs() > max(fixed_cost, allocated * percent / 100) {
    overflow_size = map.crowding().overflow_size
    fail Misreported { value_size, reported, allocated, overflow_size }
  }
}

// Returns keys for the first 1,000 homes, which have 1,030 slots in reach.
fn flood(options: Options, overflowed: Size) -> List<Int> {
  aimed_keys(options, home_count: 1000, count: 1030 + overflowed)
}

// The keys are the caller's, so that only the map allocates or frees here.
fn flood_and_recover<V: Plain>(value: V, value_size: Size, options: Options, keys: [Int]) {
  at_first = memory_left()
  var map = HopscotchMap<V>.new(options)
  for key in keys { map.put(key, value) }
  compare(map, value_size, at_first - memory_left())

  // The list gives its room back each time that it halves.
  for batch in keys[1..].chunks(keys.size / 50) {
    for key in batch { map.remove(key) }
    compare(map, value_size, at_first - memory_left())
  }

  // A doubling leaves nothing behind.
  capacity = map.capacity()
  while map.capacity() == capacity { map.put(-map.size, value) }
  compare(map, value_size, at_first - memory_left(), percent: 0)
}

pub fn compare_in_floods<V: Plain>(value: V, value_size: Size) {
  // A Map has the most spare room just past a power of two.
  for overflowed in [0, 1025, 4097, 10_000, 32_769, 65_537, 124_432, 131_073] {
    options = Options { expected_size: 2 * overflowed + 10_000 }
    flood_and_recover(value, value_size, options, flood(options, overflowed))
  }
}

// Each round adds or removes a drawn stretch of the keys, so the list grows and shrinks by turns.
fn churn(edit rng: random.Rng, options: Options, keys: [Int]) {
  at_first = memory_left()
  var map = HopscotchMap<Int>.new(options)
  for key in -keys.size..0 { map.put(key, 0) }
  for _ in 0..30 {
    start = rng.below(keys.size)
    stretch = keys[start..].first_items(rng.below(keys.size))
    (adds, stride) = (rng.chance(0.5), 1 + rng.below(2))
    for at in 0..stretch.size by stride {
      if adds { map.put(stretch[at], 0) } else { map.remove(stretch[at]) }
    }

    compare(map, 8, at_first - memory_left())
    compare_copy(map, keys)
  }
}

// A copy's Map has no spare room at first, and then doubles from there. README.md has the limit.
fn compare_copy(map: HopscotchMap<Int>, keys: [Int]) {
  at_first = memory_left()
  var copied = copy map
  for added in [0, 100] {
    for key in keys[..added] { copied.put(key, 0) }
    (reported, allocated) = (reported_bytes(copied, 8), at_first - memory_left())
    overflow_size = copied.crowding().overflow_size
    if (allocated - reported).abs() > fixed_cost + 3 * 24 * overflow_size {
      fail Misreported { value_size: 8, reported, allocated, overflow_size }
    }
  }
}

// How much room a sorted structure has to spare can depend on the order in which its keys came.
fn compare_in_churns() {
  var rng = random.new(1)
  for round in 0..24 {
    count = 1000 + rng.below(40_000)
    options = Options { expected_size: 2 * (1030 + count) * (1 + rng.below(4)), seed: rng.next() }
    hasher = first_hasher(options)
    var keys = flood(options, count)
    if round % 3 > 0 { keys.sort_by_int(key => hasher.address(key).home) }
    if round % 3 > 1 { keys.reverse() }
    churn(edit rng, options, keys)
  }
}

// With this many keys, an error of one byte in a slot is far more than the fixed cost.
pub fn compare_when_full<V: Plain>(value: V, value_size: Size) {
  at_first = memory_left()
  var map = HopscotchMap<V>.new(Options { expected_size: 100_000 })
  for key in 0..100_000 { map.put(key, value) }
  compare(map, value_size, at_first - memory_left(), percent: 0)
}

// Passes the size that the documentation asks for, and allows just the errors that README.md does.
pub fn compare_any_value<V: Plain>(value: V) {
  value_size = size_of(value)
  for expected_size in [1, 300, 3000, 30_000] {
    for overflowed in [0, expected_size / 2] {
      options = Options { expected_size }
      compare_filled(value, value_size, options, flood(options, overflowed))
    }
  }
}

fn compare_filled<V: Plain>(value: V, value_size: Size, options: Options, keys: [Int]) {
  at_first = memory_left()
  var map = HopscotchMap<V>.new(options)
  for key in keys.first_items(options.expected_size) { map.put(key, value) }
  allocated = at_first - memory_left()

  may_be_high = value_size >= 256 and value_size % 32 == 0
  excess = reported_bytes(map, value_size) - allocated
  if may_be_high and 0 <= excess <= allocated * 21 / 100 + fixed_cost { return }
  compare(map, value_size, allocated)
}

const for_a_million = Options { expected_size: 1_000_000 }

// Two maps of the same size share a hash, so an eighth of the merged keys overflow.
pub fn compare_after_merge() {
  merge_and_thin(map_of_range(700_000, 1_400_000, for_a_million))
}

fn merge_and_thin(other: HopscotchMap<Int>) {
  at_first = memory_left()
  var map = map_of_range(0, 700_000, for_a_million)
  merge(edit map, other, up_to: 1_000_000)
  check(map.crowding().overflow_size == 124_432, "an eighth overflow")
  compare(map, 8, at_first - memory_left())

  for key in 0..1_400_000 by 3 { map.remove(key) }
  compare(map, 8, at_first - memory_left())
}

pub fn compare_million_keys() {
  at_first = memory_left()
  map = map_of_range(0, 1_000_000, for_a_million)
  compare(map, 8, at_first - memory_left())
  check(
    23_300_000 <= reported_bytes(map, 8) <= 23_600_000,
    "a million keys take 23.3 to 23.6 bytes each",
  )
}

pub fn compare_after_shrinking() {
  at_first = memory_left()
  var map = map_of_range(0, 1_000_000)
  map.retain((key, edit _) => key % 100 == 0)
  map.shrink()
  compare(map, 8, at_first - memory_left(), percent: 0)
  check(230_000 <= reported_bytes(map, 8) <= 250_000, "a shrunk map takes 23 to 25 bytes an entry")
}

pub fn compare_after_shrinking_by_itself() {
  at_first = memory_left()
  var map = map_of_range(0, 1_000_000, Options { shrinks_when_sparse: true })
  for key in 0..1_000_000 {
    if key % 100 != 0 { map.remove(key) }
  }

  map.put(1, 1)
  allocated = at_first - memory_left()
  compare(map, 8, allocated, percent: 0)
  check(allocated < 1_000_000, "a thinned map holds less than 1 MB")
}

// Each of these calls does away with a long overflow list, so nothing of it may be left.
type FloodEnding = make_room | shrink | clear

pub fn compare_after_each_call<V: Plain>(value: V, value_size: Size) {
  options = Options { expected_size: 100_000 }
  keys = flood(options, 40_000)
  for call in FloodEnding.all { end_flood(value, value_size, options, keys, call) }
}

fn end_flood<V: Plain>(
  value: V,
  value_size: Size,
  options: Options,
  keys: [Int],
  call: FloodEnding,
) {
  at_first = memory_left()
  var map = HopscotchMap<V>.new(options)
  for key in keys { map.put(key, value) }
  match call {
    :make_room => map.make_room(300_000)
    :shrink => map.shrink()
    :clear => map.clear()
  }

  map.put(-1, value)  // An empty map has no figure.
  compare(map, value_size, at_first - memory_left(), percent: 0)
}

// The task is stopped if it ever holds 2% more than the two tables, whose slots take 21 bytes.
fn resize_within_both_tables(capacity: Size, new_capacity: Size, room: Size) {
  memory = 21 * (capacity + new_capacity) * 102 / 100
  tasks.isolated(limits: tasks.Limits { memory }, () => {
    var map = map_of_range(0, 900_000, Options { expected_size: capacity * 9 / 10 })
    map.make_room(room)
    map.shrink(room_for: room)
    check(map.capacity() == new_capacity, "the map is resized")
  })
}

fn stop_reason(total: Size, makes_room: Bool) -> tasks.StopReason? {
  tasks.isolated(limits: limits, () => {
    var map = HopscotchMap<Int>.new(Options { expected_size: if makes_room { 0 } else { total } })
    map.make_room(total)
  }) catch e {
    return e.reason
  }

  none
}

// The runtime logs each of these stops.
fn ask_for_too_much() {
  for total in [1 << 40, Size.largest()] {
    reason = stop_reason(total, makes_room: true)
    check(
      reason is not none and reason == stop_reason(total, makes_room: false),
      "too much room fails as such an expected size does",
    )
  }
}

// The allocator only gives its count to a task that has a limit.
pub const limits = tasks.Limits { memory: 1 << 30 }

fn main() {
  tasks.isolated(limits: limits, () => {
    compare_million_keys()
    compare_after_merge()
    compare_in_churns()
    compare_in_floods([0; 1], 8)
    compare_in_floods([0; 4], 32)
    compare_after_shrinking()
    compare_after_shrinking_by_itself()
    compare_after_each_call([0; 1], 8)
  })

  resize_within_both_tables(1_000_000, 2_000_000, room: 1_800_000)
  resize_within_both_tables(2_000_000, 1_000_000, room: 0)
  ask_for_too_much()
}
