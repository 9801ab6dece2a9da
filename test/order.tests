// The order of entries depends only on the options and the calls that were made.
import ./helpers { map_of_range, remove_range, shrinking }

test "the order is as recorded, before and after a map shrinks by itself" {
  var map = map_of_range(0, 1000, shrinking)
  remove_range(edit map, 8, 1000)
  expect map.entries().map(entry => entry.key) == [4, 5, 1, 3, 6, 2, 0, 7]

  map.put(8, 8)
  expect map.capacity() == 32
  expect map.entries().map(entry => entry.key) == [7, 2, 8, 3, 1, 6, 0, 5, 4]
}
