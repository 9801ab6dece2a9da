// The overflow list, which holds the keys that no shuffle could bring near their homes.

import sorted { SortedMap }

// A place in the list's order: a key's home, and then the key.
pub type Rank = (Int, Int)

pub const before_first: Rank = (-1, 0)

// The room for fewer keys than this isn't worth giving back.
const min_peak_to_shrink = 64

// In a packed table a few lookups in a hundred end here, and a search of `order` costs several
// cache misses. So lookups use a Map, whose hash has a random seed that nobody can aim at.
pub type Overflow<V: Plain> {
  values: Map<Int, V> = Map(),
  order: SortedMap<Rank, ()> = SortedMap.new(),  // A SortedSet has no claims for a proof to use.
  peak_size: Size = 0,                           // Since the list last gave back its spare room.
  homes: ProofOnly<SpecMap<Int, Int>> = proof_only(SpecMap<Int, Int>()),
}

// The two structures have the same keys, and each key has one rank.
pub spec fn Overflow.is_sound(self) -> Bool {
  opaque

  claim if result {
    every key: Int { (@value_of(key) is none) == (@home_of(key) is none) }
  }

  @order.is_valid()
    and (every key: Int { @values.has(key) == @homes.has(key) })
    and (every key, home in @homes { @order.has((home, key)) })
    and (every entry in @order.entries() { @homes.get(entry.key.1) == entry.key.0 })
}

pub spec fn Overflow.value_of(self, key: Int) -> V? { @values.get(key) }

// The home that a key was added with.
pub spec fn Overflow.home_of(self, key: Int) -> Int? { @homes.get(key) }

pub fn Overflow.new() -> Overflow<V> {
  claim result.is_sound() and result.size() == 0
  claim every key: Int { result.value_of(key) is none and result.home_of(key) is none }

  Overflow {}
}

pub fn Overflow.size(self) -> Size { @values.size }

// Returns an index for `value_at`, which is good until the next removal.
pub fn Overflow.find(self, key: Int) -> Int? { @values.position(key) }

pub fn Overflow.value_at(self, index: Int) -> edit V { @values.value_at(index) }

pub fn Overflow.add(edit self, home: Int, key: Int, value: V) {
  claim if (old self).is_sound() and (old self).value_of(key) is none {
    @is_sound() and @size() == (old self).size() + 1
  }

  claim identical(@value_of(key), some(value)) and @home_of(key) == home
  claim @differs_only_at(key, old self)

  @values.put(key, value)
  _ = @order.put((home, key), ())
  @peak_size = max(@peak_size, @values.size)
  @homes = proof_only(@homes.with_entry(key, home))
}

pub fn Overflow.remove(edit self, home: Int, key: Int) -> V? {
  claim if (old self).is_sound() and (old self).home_of(key) == home {
    @is_sound() and @size() == (old self).size() - 1 and @home_of(key) is none
  }

  claim identical(result, (old self).value_of(key)) and @value_of(key) is none
  claim @differs_only_at(key, old self)

  value = try @values.swap_remove(key)
  _ = @order.remove((home, key))
  @homes = proof_only(@homes.without(key))

  // Otherwise a flood that has been cleared away would go on holding memory that isn't reported.
  if @peak_size >= min_peak_to_shrink and @values.size <= @peak_size / 2 {
    @values.shrink_to_fit()
    @order = rebuilt(@order)
    @peak_size = @values.size
  }

  value
}

// A SortedMap can't be shrunk, and keeps its blocks until they're nearly empty.
fn rebuilt(order: SortedMap<Rank, ()>) -> SortedMap<Rank, ()> {
  claim result.is_valid()
  claim if order.is_valid() {
    every rank: Rank { result.has(rank) == order.has(rank) }
  }

  var compact = SortedMap<Rank, ()>.new()
  for entry in order.iter() {
    invariant compact.is_valid()
    invariant if order.is_valid() {
      every rank: Rank {
        order.has(rank) == (compact.has(rank) or any later in _rest.entries() { later.key == rank })
      }
    }

    _ = compact.put(entry.key, ())
  }

  compact
}

pub spec fn Overflow.differs_only_at(self, key: Int, before: Overflow<V>) -> Bool {
  every other: Int {
    if other != key {
      identical(@value_of(other), before.value_of(other))
        and @home_of(other) == before.home_of(other)
    }
  }
}

pub spec fn Overflow.has_same_keys(self, other: Overflow<V>) -> Bool {
  claim if result and other.is_sound() { @is_sound() }

  identical(@order, other.order)
    and identical(@homes, other.homes)
    and @size() == other.size()
    and every key: Int { @values.has(key) == other.values.has(key) }
}

pub fn Overflow.has_home(self, home: Int) -> Bool {
  claim if @is_sound() {
    result == any key: Int { @home_of(key) == home }
  }

  @order.iter().at_least((home, Int.min_value())).first() is some(entry) and entry.key.0 == home
}

// Returns the first entry after a rank, whose own key needn't be in the list.
pub fn Overflow.after(self, rank: Rank) -> (Rank, V)? {
  claim if @is_sound() and result is some((next, value)) {
    rank < next and @home_of(next.1) == next.0 and identical(@value_of(next.1), some(value))
  }

  claim every key: Int {
    if @is_sound() and @home_of(key) is some(home) and rank < (home, key) {
      result is some((next, _)) and next <= (home, key)
    }
  }

  next = (try @order.iter().greater_than(rank).first()).key
  (next, @values[next.1])
}

// Takes the entries in an order that depends only on the calls that were made.
pub fn Overflow.map<V: Plain, R>(self, f: fn(Int, V) -> R) -> List<R> { @values.map(f) }

// The bytes in its entries and their ranks, without any spare room or the Map's index.
pub fn Overflow.memory_size(self, entry_size: Int) -> Int { @size() * (entry_size + 16) }
