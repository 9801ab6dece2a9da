// What the scripts and tests in this folder share. It has no `main`, so it isn't a script itself.
import ../hashing { Hasher }
import ../hopscotch { HopscotchMap, Options }

// Work that grew with the square of this size would take hours.
pub const large_size = 2_000_000

data Unmet { expectation: Text }

// Scripts can't use `expect`.
pub fn check(holds: Bool, expectation: Str) {
  if not holds { fail Unmet { expectation } }
}

pub fn time_of<E>(work: fn() fails E) -> Duration fails E {
  start = Clock.monotonic()
  work()
  Clock.monotonic() - start
}

pub fn keys_from(start: Int, end: Int) -> List<Int> { List.filled_by(end - start, n => start + n) }

// What to store with each key. A complement would show if a key were returned as its value.
pub type Values = own_keys | complements

pub fn add_range(edit map: HopscotchMap<Int>, start: Int, end: Int, values: Values = :own_keys) {
  for key in start..end {
    map.put(key, if values is :complements { ~key } else { key })
  }
}

pub fn map_of_range(
  start: Int,
  end: Int,
  options: Options = Options {},
  values: Values = :own_keys,
) -> HopscotchMap<Int> {
  var map = HopscotchMap<Int>.new(options)
  add_range(edit map, start, end, values)
  map
}

// Whether a map has just these keys, each with its complement.
pub fn holds_range(map: HopscotchMap<Int>, start: Int, end: Int) -> Bool {
  for key in start..end {
    if map.get(key) != ~key { return false }
  }

  map.size == end - start
    and map.entries().count() == map.size
    and not map.has(start - 1)
    and not map.has(end)
}

// Merges in a walk's order, until the map has `up_to` keys or the walk ends.
pub fn merge(edit map: HopscotchMap<Int>, source: HopscotchMap<Int>, up_to: Size = Size.largest()) {
  for entry in source.entries() {
    if map.size < up_to { map.put(entry.key, entry.value) }
  }
}

// The hash that a new map with these options starts with.
pub fn first_hasher(options: Options) -> Hasher {
  Hasher(HopscotchMap<Int>.new(options).capacity(), options.seed)
}

// An attacker who knows a new map's options aims every key at its first few homes.
pub fn aimed_keys(options: Options, home_count: Int, count: Int) -> List<Int> {
  hasher = first_hasher(options)
  var keys = List<Int>(), candidate = 0
  while keys.size < count {
    if hasher.address(candidate).home < home_count { keys.push(candidate) }
    candidate += 1
  }

  keys
}
