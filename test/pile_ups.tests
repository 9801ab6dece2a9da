// A doubling or a resize spreads out keys that had piled up, and makes no pile-up of its own.
import ../fixed_table { audit, keys_for, one_key_each }
import ../hopscotch { HopscotchMap, Options, table_of }
import ./helpers { map_of_range, own_values }

test "a doubling takes another hash if just one key would overflow, and only then" {
  var map = HopscotchMap<Int>.new(Options { expected_size: 180 })
  var doubled = copy table_of(map)
  doubled.double(-1)
  colliding = keys_for(doubled, if doubled.address(-1).home < 200 { 399 } else { 0 }, each(31, 32))
  keys = colliding + one_key_each(doubled, 100, 280 - colliding.size) + [-1]
  for key in keys { map.put(key, key) }

  expect map.capacity() == 400 and map.crowding().overflow_size == 0
  expect audit(table_of(map)) == own_values(keys)
  expect keys.all(key => table_of(map).address(key) == doubled.address(key))
    == (colliding.size == 31)
}

// The later rounds return to a capacity that the map has had before, with no new key in between.
test "few keys overflow after a resize, whichever part of a walk was removed" (
  place: u8,
  seed: u64,
) {
  var map = map_of_range(0, 3600, Options { expected_size: 3600, seed })
  for kept in [1800, 900] {
    start = (map.size - kept) * Int(place) / 255
    survivors = Set.of(map.entries().map(entry => entry.key)[start..start + kept])
    map.retain((key, edit _) => survivors.has(key))
    map.shrink(room_for: 1800)
    map.make_room(3600)
    map.shrink(room_for: 1800)
    expect map.capacity() == 2000 and map.crowding().overflow_size <= 50
    expect audit(table_of(map)).size == kept
  }
}

test "copies that kept different keys and were then resized don't crowd each other" {
  var evens = map_of_range(0, 14_000), odds = copy evens
  evens.retain((key, edit _) => key % 2 == 0)
  odds.retain((key, edit _) => key % 2 != 0)
  evens.shrink(room_for: 10_000)
  odds.shrink(room_for: 10_000)
  for entry in odds.entries().list()[..3000] { evens.put(entry.key, entry.value) }
  expect evens.capacity() == 11_112 and evens.crowding().overflow_size <= 50
}
