// Which calls end a walk, and whose cursors a map accepts.
import random
import sim
import tasks
import ../hopscotch { GrowthPercent, HopscotchMap, Options }
import ./helpers { keys_from, keys_met, map_of_range }

test "a new key ends a walk, even if the size is what it was" {
  var map = HopscotchMap<Int>.new()
  map.put(1, 1)
  cursor = map.cursor()
  map.remove(1)
  expect map.can_resume(cursor)

  map.put(2, 2)
  expect not map.can_resume(cursor)
  sim.allow_panics(1)
  expect tasks.isolated(() => {
    var stale = copy cursor
    map.next(edit stale)
  }) fails tasks.StopReport { .. }
}

test "get_or_insert ends a walk only if its key is new" {
  var map = HopscotchMap<Int>.new()
  map.put(1, 1)
  cursor = map.cursor()
  map.get_or_insert(1, 0) += 1
  expect map.can_resume(cursor) and map.insertions.count == 1

  map.get_or_insert(2, 0) += 1
  expect not map.can_resume(cursor) and map.insertions.count == 2
}

test "only a call that changes the capacity ends a walk, even if another changes it back" {
  var map = map_of_range(0, 29), cursor = map.cursor()
  order = map.entries().map(entry => entry.key)
  first_ten = keys_met(map, edit cursor, 10)
  map.make_room(29)
  map.shrink()
  map.shrink(room_for: 1000)
  map.shrink(room_for: Size.largest())
  expect map.capacity() == 32 and first_ten + keys_met(map, edit cursor, 100) == order

  map.remove(28)
  cursor = map.cursor()
  map.make_room(30)
  expect map.capacity() == 64 and not map.can_resume(cursor)
  map.shrink()
  expect map.capacity() == 32 and not map.can_resume(cursor)
}

test "a map with as many other keys refuses a cursor" {
  (map, other) = (map_of_range(0, 1000), map_of_range(1000, 2000))
  var cursor = map.cursor()
  first_half = keys_met(map, edit cursor, 500)
  expect map.can_resume(cursor) and not other.can_resume(cursor)
  sim.allow_panics(1)
  expect tasks.isolated(() => {
    var stray = copy cursor
    other.next(edit stray)
  }) fails tasks.StopReport { .. }

  expect (first_half + keys_met(map, edit cursor, 1000)).sorted() == keys_from(0, 1000)
}

test "a copy accepts the original's cursors until either gets a new key" {
  var map = map_of_range(0, 1000)
  var copied = copy map, cursor = map.cursor()
  first_half = keys_met(map, edit cursor, 500)
  expect (first_half + keys_met(copied, edit cursor, 1000)).sorted() == keys_from(0, 1000)

  map.put(5000, 0)
  copied.put(6000, 0)
  expect not map.can_resume(copied.cursor()) and not copied.can_resume(map.cursor())
}

test "a resized copy and its original refuse each other's cursors" {
  map = map_of_range(0, 1000)
  var copied = copy map, cursor = map.cursor()
  first_half = keys_met(map, edit cursor, 500)
  copied.make_room(5000)
  expect copied.capacity() == 5556 and map.capacity() == 2048
  expect not copied.can_resume(cursor) and not map.can_resume(copied.cursor())
  expect (first_half + keys_met(map, edit cursor, 1000)).sorted() == keys_from(0, 1000)
}

test "copies accept each other's cursors only if they took the same keys to the same capacity" {
  var one = map_of_range(0, 100), other = copy one
  one.remove(1)
  one.make_room(1000)

  (removed, total) = each((1, 1000), (1, 1001), (2, 1000))
  other.remove(removed)
  other.make_room(total)
  expect other.can_resume(one.cursor()) == (removed == 1 and total == 1000)
}

test "maps with different seeds refuse each other's cursors" {
  one = map_of_range(0, 1000, Options { seed: 1 })
  other = map_of_range(0, 1000, Options { seed: 2 })
  expect not one.can_resume(other.cursor()) and not other.can_resume(one.cursor())
}

test "maps that had the same keys refuse each other's cursors if their capacities differ" {
  large = map_of_range(0, 1000)
  var small = HopscotchMap<Int>.new()
  for key in 0..1000 {
    small.put(key, key)
    if key >= 10 { small.remove(key) }
  }

  expect large.capacity() == 2048 and small.capacity() == 32
  var cursor = large.cursor()
  first_half = keys_met(large, edit cursor, 500)
  expect not small.can_resume(cursor) and not large.can_resume(small.cursor())
  expect (first_half + keys_met(large, edit cursor, 1000)).sorted() == keys_from(0, 1000)
}

type Call = put(Int) | get_or_insert(Int) | remove(Int)

// Returns the map that these calls make, and the keys that were new to it, in order.
fn map_after(options: Options, calls: [Call]) -> (HopscotchMap<Int>, List<Int>) {
  var map = HopscotchMap<Int>.new(options), new_keys = List<Int>()
  for value, call in calls {
    if call is :put(key) | :get_or_insert(key) and not map.has(key) { new_keys.push(key) }
    match call {
      :put(key) => map.put(key, value)
      :get_or_insert(key) => map.get_or_insert(key, value) += 1
      :remove(key) => map.remove(key)
    }
  }

  (map, new_keys)
}

type Difference =
  | seed(u64)
  | expected_size(u8)
  | grow_at_percent(GrowthPercent)
  | shrinks_when_sparse
  | replace(u8, Call)
  | insert(u8, Call)
  | swap(u8, u8)

// Two maps that were drawn separately would hardly ever be alike, so one is made from the other.
test "a cursor is accepted just where the options, the new keys and the capacity are the same" (
  seed: u64,
  calls: List<Call>,
  differences: List<Difference>,
) {
  (map, new_keys) = map_after(Options { seed }, calls)
  for difference in differences {
    var options = Options { seed }, changed = copy calls
    match difference {
      :seed(other_seed) => options.seed = other_seed
      :expected_size(size) => options.expected_size = size
      :grow_at_percent(percent) => options.grow_at_percent = percent
      :shrinks_when_sparse => options.shrinks_when_sparse = true
      :insert(at, call) => changed.insert(at % (calls.size + 1), call)
      :replace(at, call) => if not calls.is_empty() { changed[at % calls.size] = call }
      :swap(at, to) => if not calls.is_empty() { changed.swap(at % calls.size, to % calls.size) }
    }

    (other, other_keys) = map_after(options, changed)
    are_alike =
      options == Options { seed } and other_keys == new_keys and other.capacity() == map.capacity()
    expect other.can_resume(map.cursor()) == are_alike
    expect map.can_resume(other.cursor()) == are_alike
  }
}

// The maps get the same keys, but each keeps its own share of them.
test "a cursor from a map with other removals is refused, or else walks without a panic" (
  seed: u64,
  shares: [u8; 2],
  steps: u8,
) {
  var rng = random.new(seed), maps = List.filled(2, HopscotchMap<Int>.new(Options { seed }))
  for key in 0..200 {
    for index, share in shares {
      maps[index].put(key, key)
      if rng.below(255) < share { maps[index].remove(key) }
    }
  }

  var cursor = maps[0].cursor()
  _ = keys_met(maps[0], edit cursor, steps)
  if maps[1].can_resume(cursor) {
    expect keys_met(maps[1], edit cursor, 1000).all(key => maps[1].has(key))
  }

  expect maps[1].can_resume(cursor) == (maps[0].capacity() == maps[1].capacity())
}
