// A walk meets each entry once, whatever is removed or changed on the way.
import random
import ../fixed_table { audit }
import ../hopscotch { HopscotchMap, table_of }
import ./helpers { Stop, crowded_map, keys_from, keys_met, map_of_range }

test "an empty map has no entries" {
  var map = HopscotchMap<Int>.new(), cursor = map.cursor()
  map.retain((_, edit _) => false)
  expect map.entries().count() == 0 and map.next(edit cursor) is none
}

test "entries lists each one once" (seed: u64) {
  (map, model) = crowded_map(seed)
  pairs = map.entries().map(entry => (entry.key, entry.value))
  expect pairs.size == model.size and Map.of_pairs(pairs) == model
}

test "retain visits each entry once, and keeps its changes" (seed: u64, modulus: u8) {
  var (map, model) = crowded_map(seed)
  var visited = List<Int>()
  map.retain((key, edit value) => {
    visited.push(key)
    value += 1
    key % (Int(modulus) + 1) != 0
  })

  expect visited.sorted() == model.keys().sorted()
  model.retain((key, _) => key % (Int(modulus) + 1) != 0)
  expect audit(table_of(map)) == Map.of_pairs(model.map((key, value) => (key, value + 1)))
  expect map.size == model.size
}

test "retain leaves a sound map if its closure fails" {
  var (map, model) = crowded_map(0)
  var calls = 0
  expect map.retain((_, edit _) => {
    calls += 1
    if calls > 10 { fail Stop {} }
    false
  }) fails Stop {}

  expect map.size == model.size - 10 and audit(table_of(map)).size == map.size
}

test "retain makes the removals that came before a failure, wherever in the walk that is" {
  var (map, model) = crowded_map(0)
  var calls_left = each(0, 1, 63, 64, 65, 200, model.size - 1)
  expect map.retain((key, edit _) => {
    if calls_left == 0 { fail Stop {} }
    calls_left -= 1
    if key % 2 == 0 { _ = model.swap_remove(key) }
    key % 2 != 0
  }) fails Stop {}

  expect audit(table_of(map)) == model and map.size == model.size
}

test "a cursor meets each entry once, whichever keys are removed on the way" (seed: u64) {
  var (map, model) = crowded_map(seed)
  var rng = random.new(seed), cursor = map.cursor(), unvisited = Set.of(model.keys())
  keys = model.keys()
  while map.next(edit cursor) is some(entry) {
    expect unvisited.has(entry.key) and model.get(entry.key) == entry.value
    _ = unvisited.swap_remove(entry.key)

    key = if rng.chance(0.5) { entry.key } else { keys[rng.below(keys.size)] }
    if rng.chance(0.7) {
      expect map.remove(key) == model.swap_remove(key)
      _ = unvisited.swap_remove(key)
    } else if model.has(key) {
      map.put(key, -1)
      model[key] = -1
    }
  }

  expect unvisited.is_empty() and map.next(edit cursor) is none
  expect audit(table_of(map)) == model
}

test "a cursor skips the keys that were removed in another's walk" {
  var map = map_of_range(0, 1000), first = map.cursor(), second = map.cursor(), met = List<Int>()
  _ = keys_met(map, edit first, 500)
  while map.next(edit second) is some(entry) {
    met.push(entry.key)
    if entry.key % 2 != 0 { map.remove(entry.key) }
  }

  expect met.sorted() == keys_from(0, 1000)
  expect keys_met(map, edit first, 1000) == met[500..].filter(key => key % 2 == 0)
  expect map.next(edit first) is none and map.can_resume(first)

  map.put(1, 1)
  expect not map.can_resume(first) and not map.can_resume(second)
}
