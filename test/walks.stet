// Checks that a walk finds its first entry quickly, however much of the table is empty.
import random
import ../hopscotch { HopscotchMap, Options }
import ./helpers { check, keys_from, large_size, map_of_range, time_of }

fn first_key(map: HopscotchMap<Int>, uses_cursor: Bool) -> Int? {
  if not uses_cursor { return map.entries().first()?.key }
  var cursor = map.cursor()
  map.next(edit cursor)?.key
}

// Takes a new walk's first entry until there's none, and adds a key after every second removal. The
// time limit goes by how long the map took to fill, so that it suits any machine and any build.
fn empty_work_list(added: Size) {
  count = 800_000
  var map = HopscotchMap<Int>.new()
  filling = time_of(() => map = map_of_range(0, count, values: :complements))
  walk = map.entries().map(entry => entry.key)

  deadline = Clock.monotonic() + filling * 20
  var taken = List<Int>(), new_key = count
  while first_key(map, uses_cursor: taken.size % 3 == 0) is some(key) {
    map.remove(key)
    taken.push(key)
    if taken.size % 2 == 0 and new_key < count + added {
      map.put(new_key, 0)
      new_key += 1
    }

    if taken.size % 1000 == 0 {
      check(Clock.monotonic() < deadline, "a work list empties in time")
    }
  }

  check(added > 0 or taken == walk, "a work list gives its keys in the order of one walk")
  check(taken.sorted() == keys_from(0, count + added), "each key is taken once")
}

// The best of several tries leaves out the machine's other work.
fn time_to_start(map: HopscotchMap<Int>, expected: Int?) -> Duration {
  var best = 1h
  for _ in 0..5 {
    best = min(best, time_of(() => {
      for n in 0..200 {
        check(first_key(map, n % 2 == 0) == expected, "a walk starts in order")
      }
    }))
  }

  best
}

// Each round clears a drawn part of a walk, in one of the two ways that entries can go, and then
// adds a few keys. The last rounds leave a table that's wholly or nearly empty.
fn start_walks_anywhere(expected_size: Size, count: Size) {
  var rng = random.new(count), map = map_of_range(0, count, Options { expected_size }, :complements)
  limit = time_to_start(map_of_range(0, 1, values: :complements), 0) * 20
  for round in 1..=12 {
    walk = map.entries().map(entry => entry.key)
    kept = if round % 6 == 0 { 0 } else { rng.below(walk.size / 2 + 1) }
    cleared = Set.of(walk[..walk.size - kept])
    if rng.chance(0.5) {
      map.retain((key, edit _) => not cleared.has(key))
    } else {
      for key in cleared { map.remove(key) }
    }

    check(time_to_start(map, walk.get(walk.size - kept)) < limit, "a walk starts quickly")
    for n in 0..rng.below(20) { map.put(-20 * round - n, 0) }
  }
}

fn main() {
  start_walks_anywhere(expected_size: 0, count: large_size / 8)
  start_walks_anywhere(expected_size: large_size, count: large_size / 8)
  start_walks_anywhere(expected_size: 2 * large_size, count: 10)
  empty_work_list(added: 0)
  empty_work_list(added: 400_000)
}
