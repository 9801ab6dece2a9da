// Compares bytes per entry with what the allocator has handed out, which includes spare room.
// value_sizes.sh makes the same comparisons in an optimized build.
import runtime
import tasks
import ../hashing { Hasher }
import ../hopscotch { HopscotchMap, Options }

// The allocator rounds its blocks up, and its count lags by a few KB either way.
const fixed_cost = 32 * 1024

data Misreported { value_size: Size, reported: Int, allocated: Int, limit: Int }

fn memory_left() -> Int {
  runtime.read(:memory_left) else panic("the task has no memory limit")
}

// The limits are those in NOTES.md. A list that has only grown may have room for twice its keys.
// Removals may halve it before it gives any back, and the room that they free isn't reported.
fn compare<V: Plain>(
  map: HopscotchMap<V>,
  value_size: Size,
  allocated: Int,
  after_removals: Bool = false,
) {
  per_entry = map.bytes_per_entry(value_size) else panic("the map is empty")
  reported = (per_entry * F64(map.size)).round().to_int() else panic("the figure isn't finite")
  per_key = if after_removals { 168 + 5 * value_size } else { 72 + 2 * value_size }
  limit = fixed_cost + map.crowding().overflow_size * per_key
  if not (-fixed_cost <= allocated - reported <= limit) {
    fail Misreported { value_size, reported, allocated, limit }
  }
}

// Returns keys for the first 1,000 homes, which have 1,030 slots in reach.
fn flood(options: Options, overflowed: Size) -> List<Int> {
  hasher = Hasher(HopscotchMap<Int>.new(options).capacity(), options.seed)
  var keys = List<Int>(), candidate = 0
  while keys.size < 1030 + overflowed {
    if hasher.address(candidate).home < 1000 { keys.push(candidate) }
    candidate += 1
  }

  keys
}

// The keys are the caller's, so that only the map allocates or frees here.
fn flood_and_recover<V: Plain>(value: V, value_size: Size, options: Options, keys: [Int]) {
  at_first = memory_left()
  var map = HopscotchMap<V>.new(options)
  for key in keys { map.put(key, value) }
  compare(map, value_size, at_first - memory_left())

  // The list gives its room back each time that it halves.
  for batch in keys[1..].chunks(keys.size / 50) {
    for key in batch { map.remove(key) }
    compare(map, value_size, at_first - memory_left(), after_removals: true)
  }

  // A doubling leaves nothing behind.
  capacity = map.capacity()
  while map.capacity() == capacity { map.put(-map.size, value) }
  compare(map, value_size, at_first - memory_left())
}

pub fn compare_in_floods<V: Plain>(value: V, value_size: Size) {
  // A Map has the most spare room just past a power of two.
  for overflowed in [0, 1025, 4097, 10_000, 32_769, 65_537, 124_432, 131_073] {
    options = Options { expected_size: 2 * overflowed + 10_000 }
    flood_and_recover(value, value_size, options, flood(options, overflowed))
  }
}

// With this many keys, an error of one byte in a slot is far more than the fixed cost.
pub fn compare_when_full<V: Plain>(value: V, value_size: Size) {
  at_first = memory_left()
  var map = HopscotchMap<V>.new(Options { expected_size: 100_000 })
  for key in 0..100_000 { map.put(key, value) }
  compare(map, value_size, at_first - memory_left())
}

fn is_within_3_percent(map: HopscotchMap<Int>, allocated: Int) -> Bool {
  ((map.bytes_per_entry(8) else 0.0) * F64(map.size) / F64(allocated) - 1.0).abs() <= 0.03
}

fn with_keys(start: Int, end: Int) -> HopscotchMap<Int> {
  var map = HopscotchMap<Int>.new(Options { expected_size: 1_000_000 })
  for key in start..end { map.put(key, key) }
  map
}

data Unmet { expectation: Text }

// The two maps share a hash, so 124,432 of the merged keys overflow.
pub fn compare_after_merge() {
  merged = with_keys(700_000, 1_400_000).entries().list()
  at_first = memory_left()
  var map = with_keys(0, 700_000)
  for entry in merged[..300_000] { map.put(entry.key, entry.value) }
  if map.crowding().overflow_size != 124_432 { fail Unmet { expectation: "an eighth overflow" } }
  if not is_within_3_percent(map, at_first - memory_left()) {
    fail Unmet { expectation: "the figure is right after a merge" }
  }

  for key in 0..1_400_000 by 3 { map.remove(key) }
  if not is_within_3_percent(map, at_first - memory_left()) {
    fail Unmet { expectation: "the figure is right after removals" }
  }
}

pub fn compare_million_keys() {
  at_first = memory_left()
  map = with_keys(0, 1_000_000)
  if not is_within_3_percent(map, at_first - memory_left())
      or not (23.3 <= (map.bytes_per_entry(8) else 0.0) <= 23.6) {
    fail Unmet { expectation: "a million keys take 23.3 to 23.6 bytes each" }
  }
}

// The allocator only gives its count to a task that has a limit.
pub const limits = tasks.Limits { memory: 1 << 30 }

fn main() {
  tasks.isolated(limits: limits, () => {
    compare_million_keys()
    compare_after_merge()
    compare_in_floods([0; 1], 8)
    compare_in_floods([0; 4], 32)
  })
}
