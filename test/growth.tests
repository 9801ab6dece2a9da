// When the table doubles, and that colliding keys never make it do so.
import ../fixed_table { audit, keys_for }
import ../hopscotch { GrowthPercent, HopscotchMap, Options, table_of }
import ./helpers { add_range, keys_from, map_of_range, own_values }

test "the table doubles for the first new key that finds it full enough" {
  percent = each(50, 90, 100)
  var map = map_of_range(0, percent, Options { expected_size: percent, grow_at_percent: percent })
  map.put(0, 0)
  expect map.capacity() == 100

  map.put(percent, percent)
  expect map.capacity() == 200
  expect audit(table_of(map)) == own_values(keys_from(0, percent + 1))
}

test "a map holds its expected size without growing" (count: u8, percent: GrowthPercent) {
  var map = HopscotchMap<Int>.new(Options { expected_size: count, grow_at_percent: percent })
  capacity = map.capacity()
  add_range(edit map, 0, count)
  expect map.capacity() == capacity
}

test "colliding keys don't make the table grow" {
  var map = HopscotchMap<Int>.new(Options { expected_size: 180 })
  keys = keys_for(table_of(map), 9, 180)
  for key in keys { map.put(key, key) }
  expect map.capacity() == 200
  expect audit(table_of(map)) == own_values(keys)
}

test "keys that are aimed at one home after every doubling get no more memory than others" {
  var attacked = HopscotchMap<Int>.new(), ordinary = HopscotchMap<Int>.new()
  var model = Map<Int, Int>()
  while attacked.size < 300 {
    for key in keys_for(table_of(attacked), 0, attacked.capacity()) {
      if model.has(key) { continue }
      attacked.put(key, key)
      model[key] = key
      ordinary.put(model.size, 0)
      expect attacked.capacity() == ordinary.capacity()
    }

    expect audit(table_of(attacked)) == model
  }
}
