// Checks that neither a turnover nor a flood of colliding keys makes a large table grow.
import ../hopscotch { GrowthPercent, HopscotchMap, Options }
import ./helpers { aimed_keys, check, holds_range, large_size, map_of_range }

fn turn_over(percent: GrowthPercent, most_overflow: Int) {
  options = Options { expected_size: large_size, grow_at_percent: percent }
  var map = map_of_range(0, large_size, options, :complements)
  capacity = map.capacity()
  for key in large_size..2 * large_size {
    map.remove(key - large_size)
    map.put(key, ~key)
  }

  check(holds_range(map, large_size, 2 * large_size), "a turnover keeps the newest keys")
  check(map.capacity() == capacity, "a turnover doesn't grow the table")
  check(map.crowding().overflow_size <= most_overflow, "few keys overflow in a turnover")
}

fn flood() {
  options = Options { expected_size: 200_000 }
  var map = HopscotchMap<Int>.new(options)
  capacity = map.capacity()
  keys = aimed_keys(options, 500, 200_000)
  for key in keys { map.put(key, ~key) }
  check(map.capacity() == capacity, "a flood doesn't grow the table")
  check(map.crowding().overflow_size == 200_000 - 530, "a flood fills just the slots in reach")
  check(keys.all(key => map.get(key) == ~key), "a flood loses nothing")

  map.retain((_, edit _) => false)
  check(map.size == 0 and map.crowding().flagged_homes == 0, "a flood can be cleared away")
}

fn main() {
  turn_over(90, large_size / 500)
  turn_over(100, large_size / 25)
  flood()
}
