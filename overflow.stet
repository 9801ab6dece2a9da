// The overflow list, which holds the keys that no shuffle could bring near their homes.

import ./ranks { Rank, Ranks }

// The room for fewer keys than this isn't worth giving back.
const min_peak_to_shrink = 64

const small_index_slots = 65_536

// In a packed table a few lookups in a hundred end here, and a search of `order` costs several
// cache misses. So lookups use a Map, whose hash has a random seed that nobody can aim at.
pub type Overflow<V: Plain> {
  values: Map<Int, V> = Map(),
  order: Ranks = Ranks.new(),
  // The Map's size when it last gave back its spare room, and its greatest size since.
  shrunk_size: Size = 0,
  peak_size: Size = 0,
  homes: ProofOnly<SpecMap<Int, Int>> = proof_only(SpecMap<Int, Int>()),
}

// The two structures have the same keys, and each key has one rank.
pub spec fn Overflow.is_sound(self) -> Bool {
  opaque

  claim if result {
    every key: Int { (@value_of(key) is none) == (@home_of(key) is none) }
  }

  @order.is_valid()
    and (every key: Int { @values.has(key) == @homes.has(key) })
    and (every key, home in @homes { @order.has((home, key)) })
    and every rank: Rank {
      if @order.has(rank) { @homes.get(rank.1) == rank.0 }
    }
}

pub spec fn Overflow.value_of(self, key: Int) -> V? { @values.get(key) }

pub spec fn Overflow.contents(self) -> SpecMap<Int, V> { SpecMap.of(@values) }

// The home that a key was added with.
pub spec fn Overflow.home_of(self, key: Int) -> Int? { @homes.get(key) }

pub fn Overflow.new() -> Overflow<V> {
  claim result.is_sound() and result.size() == 0
  claim every key: Int { result.value_of(key) is none and result.home_of(key) is none }

  Overflow {}
}

pub fn Overflow.size(self) -> Size { @values.size }

// Returns an index for `value_at`, which is good until the next removal.
pub fn Overflow.find(self, key: Int) -> Int? { @values.position(key) }

pub fn Overflow.key_at(self, index: Int) -> Int { @values.key_at(index) }

pub fn Overflow.value_at(self, index: Int) -> edit V { @values.value_at(index) }

pub fn Overflow.add(edit self, home: Int, key: Int, value: V) {
  claim if (old self).is_sound() and (old self).value_of(key) is none {
    @is_sound() and @size() == (old self).size() + 1
  }

  claim identical(@value_of(key), some(value)) and @home_of(key) == home
  claim @differs_only_at(key, old self)

  @values.put(key, value)
  @order.add((home, key))
  @peak_size = max(@peak_size, @values.size)
  @homes = proof_only(@homes.with_entry(key, home))
}

pub fn Overflow.remove(edit self, home: Int, key: Int) -> V? {
  claim if (old self).is_sound() and (old self).home_of(key) == home {
    @is_sound() and @size() == (old self).size() - 1 and @home_of(key) is none
  }

  claim identical(result, (old self).value_of(key)) and @value_of(key) is none
  claim @differs_only_at(key, old self)

  value = try @values.swap_remove(key)
  @order.remove((home, key))
  @homes = proof_only(@homes.without(key))

  // Otherwise a flood that has been cleared away would go on holding its memory.
  if @peak_size >= min_peak_to_shrink and @values.size <= @peak_size / 2 {
    @values.shrink_to_fit()
    @shrunk_size = @values.size
    @peak_size = @values.size
  }

  value
}

pub spec fn Overflow.differs_only_at(self, key: Int, before: Overflow<V>) -> Bool {
  every other: Int {
    if other != key {
      identical(@value_of(other), before.value_of(other))
        and @home_of(other) == before.home_of(other)
    }
  }
}

pub spec fn Overflow.has_same_keys(self, other: Overflow<V>) -> Bool {
  claim if result and other.is_sound() { @is_sound() }

  identical(@order, other.order)
    and identical(@homes, other.homes)
    and @size() == other.size()
    and every key: Int { @values.has(key) == other.values.has(key) }
}

pub fn Overflow.has_home(self, home: Int) -> Bool {
  claim if @is_sound() {
    result == any key: Int { @home_of(key) == home }
  }

  @order.after((home - 1, Int.max_value())) is some((next_home, _)) and next_home == home
}

// Returns the first entry after a rank, whose own key needn't be in the list.
pub fn Overflow.after(self, rank: Rank) -> (Rank, V)? {
  claim if result is some((next, _)) { rank < next }
  claim if @is_sound() and result is some((next, value)) {
    @home_of(next.1) == next.0 and identical(@value_of(next.1), some(value))
  }

  claim every key: Int {
    if @is_sound() and @home_of(key) is some(home) and rank < (home, key) {
      result is some((next, _)) and next <= (home, key)
    }
  }

  next = try @order.after(rank)
  (next, @values[next.1])
}

// Takes the entries in an order that depends only on the calls that were made.
pub fn Overflow.map<V: Plain, R>(self, f: fn(Int, V) -> R) -> List<R> { @values.map(f) }

// The bytes that it holds, spare room included. `pair_size` is for a key, its hash and a value.
//
// A Map can't be asked for its room, so these rules were found by measuring, and test/memory.stet
// checks them. Its list of pairs doubles when it's full. Its index has 4-byte slots, and is at most
// half full, or a quarter while it's small.
pub fn Overflow.memory_size(self, pair_size: Int) -> Int {
  if @peak_size == 0 { return 0 }
  pair_room = doubled_to_fit(max(@shrunk_size, 1), @peak_size)
  index_room = doubled_to_fit(1, max(@peak_size, @shrunk_size + 1))
  index_slots = max(2 * index_room, min(4 * index_room, small_index_slots))
  pair_room * pair_size + index_slots * 4 + @order.memory_size()
}

fn doubled_to_fit(start: Size, needed: Int) -> Int {
  require start > 0

  var room: Int = start
  while room < needed { room *= 2 }
  room
}
