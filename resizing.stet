// Builds a table of another size. Unlike a doubling, it works from one table into another, since
// the new one may be the smaller.

part of fixed_table

// Returns a table with the same entries, and the hash of a new table with this size and seed.
pub fn FixedTable.resized(self, home_count: Size, seed: u64) -> FixedTable<V> {
  require home_count > 0
  claim result.home_count() == home_count
  claim if @is_sound() { result.has_kept(self) }

  var target = FixedTable<V>.new(home_count, seed)

  // Even if every key has been removed, the next insertion shouldn't have to wait for this.
  if @entries.first() is some(filler) { target.entries = List.filled(target.tags.size, filler) }

  var position = Position.start()
  spec var in_slots = @slots_by_key
  spec var overflowed = @overflow.contents()
  while @next(edit position) is some(entry) {
    decreases @way_left(position)
    invariant if @is_sound() { target.holds_those_behind(self, position) }
    invariant if @is_sound() {
      target.key_count() + in_slots.size() + overflowed.size() == @key_count()
    }

    invariant every key: Int {
      if @is_sound() {
        Int(in_slots.has(key)) + Int(overflowed.has(key)) == Int(@is_ahead(position, key))
      }
    }

    _ = target.insert(target.address(entry.key), entry.key, entry.value)
    spec in_slots = in_slots.without(entry.key)
    spec overflowed = overflowed.without(entry.key)
  }

  prove in_slots.size() == 0 or in_slots.has(in_slots.entry_list()[0].key)
  prove overflowed.size() == 0 or overflowed.has(overflowed.entry_list()[0].key)
  target
}

// The table is sound, and has just the entries that a walk over another has passed.
spec fn FixedTable.holds_those_behind(self, source: FixedTable<V>, position: Position) -> Bool {
  @is_sound() and every key: Int {
    if source.is_ahead(position, key) {
      @value_of(key) is none
    } else {
      identical(@value_of(key), source.value_of(key))
    }
  }
}

// Returns a hash of the keys that doesn't depend on where they lie.
pub fn FixedTable.hash_of_keys(self, salt: u64) -> u64 {
  // A walk is slow in the overflow list, where it has to keep to an order. So this one skips it.
  var sum: u64 = 0, position = Position { ..Position.start(), last_overflow: after_last }
  while @next(edit position) is some(entry) {
    decreases @way_left(position)

    sum +%= splitmix.mix(u64.wrap(entry.key) ^ salt)
  }

  for index in 0..@overflow.size() {
    sum +%= splitmix.mix(u64.wrap(@overflow.key_at(index)) ^ salt)
  }

  sum
}
