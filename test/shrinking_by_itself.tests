// When a map with `shrinks_when_sparse` shrinks, and which room it keeps.
import random
import ../fixed_table { audit, keys_for }
import ../hopscotch { GrowthPercent, HopscotchMap, Insertions, Options, table_of }
import ./helpers {
  Stop, add_range, fitted_capacity, grows_before, keys_from, keys_met, map_of_range, own_values,
  remove_range, shrinking,
}

test "a map shrinks by itself once it's under a quarter as full as it may get" {
  var map = map_of_range(0, 1000, shrinking)
  remove_range(edit map, 0, 539)
  map.put(1000, 1000)
  expect map.capacity() == 2048

  remove_range(edit map, 539, 542)
  map.put(1001, 1001)
  expect map.size == 460 and map.capacity() == 1020
  expect audit(table_of(map)) == own_values(keys_from(542, 1002))
}

test "a map that's just a quarter as full as it may get isn't sparse" {
  var map = map_of_range(0, 1000, Options { ..shrinking, grow_at_percent: 50 })
  size = each(255, 256)
  remove_range(edit map, size, 1000)
  map.put(-1, -1)
  expect map.capacity() == if size == 256 { 2048 } else { 1020 }
}

test "a cleared map shrinks by itself, and then doubles as usual" {
  var map = map_of_range(0, 10_000, Options { ..shrinking, grow_at_percent: 50 })
  expect map.capacity() == 32_768
  map.clear()
  map.put(5, 5)
  expect map.size == 1 and map.capacity() == 32 and map.insertions.count == 10_001

  add_range(edit map, 6, 21)
  expect map.capacity() == 32
  map.put(21, 21)
  expect map.capacity() == 64 and audit(table_of(map)) == own_values(keys_from(5, 22))
}

test "the removals of a retain that fails let a map shrink by itself" {
  var map = map_of_range(0, 1000, shrinking), calls = 0
  expect map.retain((_, edit _) => {
    calls += 1
    if calls > 900 { fail Stop {} }
    false
  }) fails Stop {}

  expect map.size == 100 and map.capacity() == 2048
  map.put(1000, 1000)
  expect map.size == 101 and map.capacity() == 223
}

test "a sparse map that was shrunk below its expected size doesn't go back to it" {
  var map = map_of_range(0, 1000, Options { ..shrinking, expected_size: 100_000 })
  map.shrink()
  expect map.capacity() == 1112
  remove_range(edit map, 0, 990)
  map.put(1000, 1000)
  expect map.capacity() == 1112
}

test "a walk goes on as removals leave the map sparse, and only a new key shrinks it" {
  var map = map_of_range(0, 1000, shrinking), cursor = map.cursor(), met = List<Int>()
  while map.next(edit cursor) is some(entry) {
    met.push(entry.key)
    if entry.key >= 100 { map.remove(entry.key) }
    map.put(0, 0)
    _ = map.get_or_insert(1, 0)
  }

  expect met.sorted() == keys_from(0, 1000) and map.capacity() == 2048

  map.get_or_insert(100, 99) += 1
  expect map.capacity() == 223 and not map.can_resume(cursor)
  expect audit(table_of(map)) == own_values(keys_from(0, 101))
}

test "shrinking by itself keeps the keys that had overflowed, and counts only the new key" (
  seed: u64,
) {
  var map = map_of_range(-2000, 0, Options { ..shrinking, seed })
  colliding = keys_for(table_of(map), 9, 100).filter(key => key > 0)
  for key in colliding { map.put(key, key) }
  remove_range(edit map, -2000, 0)
  expect map.crowding().overflow_size > 0

  before = map.insertions
  map.put(0, 0)
  expect map.capacity() == fitted_capacity(2 * colliding.size, 90)
  expect audit(table_of(map)) == own_values(colliding + [0]) and map.crowding().overflow_size == 0
  expect map.insertions == Insertions { ..before, count: before.count + 1 }
}

test "the room that shrinking leaves is kept until a key is removed" {
  var map = map_of_range(0, 1000, shrinking)
  map.retain((key, edit _) => key < 10)
  map.shrink(room_for: 900)
  expect map.remove(-1) is none
  map.put(10, 10)
  expect map.capacity() == 1000

  map.remove(10)
  map.put(10, 10)
  expect map.capacity() == 32
}

test "calls that remove nothing don't give up the room that shrinking left" {
  var map = map_of_range(0, 1000, shrinking)
  map.clear()
  map.shrink(room_for: 900)
  map.clear()
  map.put(1, 1)
  expect map.capacity() == 1000

  map.retain((_, edit value) => {
    value += 1
    true
  })

  map.remove(7)
  map.put(2, 2)
  expect map.capacity() == 1000

  map.retain((key, edit _) => key != 2)
  map.put(3, 3)
  expect map.capacity() == 32 and map.size == 2 and map.get(1) == 2
}

test "a shrink that leaves the capacity alone keeps that room too, and ends no walk" {
  var map = map_of_range(0, 100_000, shrinking)
  expect map.capacity() == 131_072
  remove_range(edit map, 10, 100_000)
  var cursor = map.cursor()
  map.shrink(room_for: 500_000)
  expect map.capacity() == 131_072 and keys_met(map, edit cursor, 100).sorted() == keys_from(0, 10)

  map.put(10, 10)
  expect map.capacity() == 131_072

  map.remove(0)
  map.put(11, 11)
  expect map.size == 11 and map.capacity() == 32
}

test "a map doesn't shrink by itself out of room that was made, until a key takes it past that" {
  var map = HopscotchMap<Int>.new(shrinking)
  map.make_room(900)
  map.make_room(100)
  for count in [10, 900, 901] {
    for key in 0..count {
      map.put(key, key)
      expect map.capacity() == 1000 or map.size == 901
    }

    map.clear()
  }

  map.put(0, 0)
  expect map.capacity() == 32
}

test "a sparse map shrinks to the room that it had already, whether asked before or after" {
  var map = map_of_range(0, 1000, shrinking)
  is_asked_before = each(true, false)
  if is_asked_before { map.make_room(450) }
  remove_range(edit map, 10, 1000)
  if not is_asked_before { map.make_room(450) }
  map.put(10, 10)
  expect map.capacity() == 500 and not grows_before(map, 450)
}

test "room that the expected size covers doesn't keep a sparse map larger than that" {
  var map = map_of_range(0, 10, Options { ..shrinking, expected_size: 1000 })
  map.shrink(room_for: 900)
  map.make_room(1000)
  expect map.capacity() == 2000
  map.remove(0)
  map.put(0, 0)
  expect map.capacity() == 1112 and not grows_before(map, 1000)
}

test "only a shrink that makes the table smaller gives up the room that was made" {
  var map = map_of_range(0, 10, shrinking)
  map.make_room(900)
  room_for = each(899, 900)
  map.shrink(room_for)
  map.remove(0)
  map.put(0, 0)
  expect map.capacity() == if room_for == 900 { 1000 } else { 32 }
}

test "each copy of a map has its own hold on the room that was made" {
  var map = HopscotchMap<Int>.new(shrinking)
  map.make_room(900)
  add_range(edit map, 0, 10)
  var shrunk = copy map, cleared = copy map

  shrunk.shrink()
  expect shrunk.size == 10 and shrunk.capacity() == 32

  cleared.clear()
  cleared.put(20, 20)
  expect cleared.size == 1 and cleared.capacity() == 1000

  expect audit(table_of(map)) == own_values(keys_from(0, 10))
  map.remove(0)
  map.put(10, 10)
  expect map.capacity() == 1000
}

test "making a little more room each time doesn't make the table grow and shrink by turns" {
  var map = map_of_range(0, 10, shrinking), capacities = List<Int>()
  for total in 900..1200 {
    map.make_room(total)
    capacities.push(map.capacity())
    map.remove(0)
    map.put(0, 0)
    capacities.push(map.capacity())
  }

  capacities.dedup()
  expect capacities == [1000, 2000]
}

// The rules for the capacity, with no resizes but the map's own. It decides at each removal, where
// the map decides at each new key.
type CapacityModel { options: Options, capacity: Int, is_due: Bool = false }

fn CapacityModel.note_removal(edit self, size: Size) {
  is_sparse = F64(size) < F64(@capacity * @options.grow_at_percent) / 400.0
  if @options.shrinks_when_sparse and is_sparse { @is_due = true }
}

fn CapacityModel.note_new_key(edit self, size: Size) {
  percent = @options.grow_at_percent
  if replace(edit @is_due, false) {
    @capacity = min(@capacity, fitted_capacity(max(2 * size, @options.expected_size), percent))
  }

  if size * 100 >= @capacity * percent { @capacity *= 2 }
}

test "the capacity follows the rules, however keys come and go" (
  seed: u64,
  percent: GrowthPercent,
  expected_size: u8,
  shrinks_when_sparse: Bool,
) {
  options = Options { expected_size, grow_at_percent: percent, seed, shrinks_when_sparse }
  var rng = random.new(seed), map = HopscotchMap<Int>.new(options), model = Map<Int, Int>()
  var rules = CapacityModel { options, capacity: map.capacity() }
  for _ in 0..20 {
    (size, share) = (map.size, rng.float())
    removed = Set.of(model.keys().filter(_ => rng.chance(share)))
    match rng.below(8) {
      0..=2 => for _ in 0..1 + rng.below(400) {
        key = Int.wrap(rng.next())
        rules.note_new_key(map.size)
        if rng.chance(0.5) { map.put(key, ~key) } else { _ = map.get_or_insert(key, ~key) }
        model[key] = ~key
        expect map.capacity() == rules.capacity
      }
      3..=4 => for key in removed { expect map.remove(key) == model.swap_remove(key) }
      5..=6 => {
        map.retain((key, edit _) => not removed.has(key))
        model.retain((key, _) => not removed.has(key))
      }
      else => {
        map.clear()
        model.clear()
      }
    }

    if map.size < size { rules.note_removal(map.size) }
    expect map.capacity() == rules.capacity and audit(table_of(map)) == model
  }
}
