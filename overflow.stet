// The overflow list, which holds the keys that no shuffle could bring near their homes.

import sorted { SortedSet }

// A place in the list's order: a key's home, and then the key.
pub type Rank = (Int, Int)

pub const before_first: Rank = (-1, 0)

// In a packed table a few lookups in a hundred end here, and a search of `order` costs several
// cache misses. So lookups use a Map, whose hash has a random seed that nobody can aim at.
pub type Overflow<V: Plain> {
  values: Map<Int, V> = Map(),
  order: SortedSet<Rank> = SortedSet.new(),
}

pub fn Overflow.new() -> Overflow<V> { Overflow {} }

pub fn Overflow.size(self) -> Size { @values.size }

// Returns an index for `value_at`, which is good until the next removal.
pub fn Overflow.find(self, key: Int) -> Int? { @values.position(key) }

pub fn Overflow.value_at(self, index: Int) -> edit V { @values.value_at(index) }

pub fn Overflow.add(edit self, home: Int, key: Int, value: V) {
  @values.put(key, value)
  _ = @order.add((home, key))
}

pub fn Overflow.remove(edit self, home: Int, key: Int) -> V? {
  value = try @values.swap_remove(key)
  _ = @order.remove((home, key))
  value
}

pub fn Overflow.has_home(self, home: Int) -> Bool {
  @order.iter().at_least((home, Int.min_value())).first() is some(rank) and rank.0 == home
}

// Returns the first entry after a rank, whose own key needn't be in the list.
pub fn Overflow.after(self, rank: Rank) -> (Rank, V)? {
  next = try @order.iter().greater_than(rank).first()
  (next, @values[next.1])
}

// Takes the entries in an order that depends only on the calls that were made.
pub fn Overflow.map<V: Plain, R>(self, f: fn(Int, V) -> R) -> List<R> { @values.map(f) }

// The bytes in its entries and their ranks, without any spare room or the Map's index.
pub fn Overflow.memory_size(self, entry_size: Int) -> Int { @size() * (entry_size + 16) }
