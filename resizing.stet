// Builds a table of another size. Unlike a doubling, it works from one table into another, since
// the new one may be the smaller.

part of fixed_table

// Returns a table with the same entries, and the hash of a new table with this size and seed.
pub fn FixedTable.resized(self, home_count: Size, seed: u64) -> FixedTable<V> {
  require home_count > 0

  var target = FixedTable<V>.new(home_count, seed)

  // Even if every key has been removed, the next insertion shouldn't have to wait for this.
  if @entries.first() is some(filler) { target.entries = List.filled(target.tags.size, filler) }

  var position = Position.start()
  while @next(edit position) is some(entry) {
    _ = target.insert(target.address(entry.key), entry.key, entry.value)
  }

  target
}

// Returns a hash of the keys that doesn't depend on where they lie.
pub fn FixedTable.hash_of_keys(self, salt: u64) -> u64 {
  // A walk is slow in the overflow list, where it has to keep to an order. So this one skips it.
  var sum: u64 = 0, position = Position { ..Position.start(), last_overflow: after_last }
  while @next(edit position) is some(entry) { sum +%= splitmix.mix(u64.wrap(entry.key) ^ salt) }
  for index in 0..@overflow.size() {
    sum +%= splitmix.mix(u64.wrap(@overflow.key_at(index)) ^ salt)
  }

  sum
}
