import sorted { SortedMap }
import ./ranks { in_order }

// Returns the entries in order, having checked that lookups and the order know the same keys.
pub fn listed<V: Plain>(list: Overflow<V>) -> List<(Rank, V)> {
  expect in_order(list.order).map(rank => rank.1).sorted() == list.values.keys().sorted()
  in_order(list.order).map(rank => (rank, list.values[rank.1]))
}

// The plain version is one sorted map. Each step adds its key, or removes it if it's there.
test "it behaves like a map that's sorted by home and key" (steps: List<i8>) {
  var list = Overflow<Int>.new(), plain = SortedMap<Rank, Int>.new()
  for value, step in steps {
    key = Int(step) % 12
    home = key.floor_mod(5)
    expect list.find(key).map(index => list.value_at(index)) == plain.get((home, key))
    removed = list.remove(home, key)
    expect removed == plain.remove((home, key))
    if removed is none {
      list.add(home, key, value)
      _ = plain.put((home, key), value)
    }

    next = plain.iter().greater_than((home, key)).first()
    expect list.after((home, key)) == next.map(entry => (entry.key, entry.value))
    expect list.has_home(home) == plain.keys().any(rank => rank.0 == home)
    expect listed(list) == plain.iter().map((rank, stored) => (rank, stored))
    expect list.size() == plain.size
  }
}
