// Says when a table takes a new hash. That happens at four times:
// 1. As it doubles, unless `can_double_with_same_hash`.
// 2. Once more just after that, if `is_crowded_after_doubling`.
// 3. Before a new key, at the same size, if `needs_reseed`.
// 4. At every resize, since that builds another table.

part of fixed_table

// A table with fewer homes than this fits in the cache, where a new hash costs little.
const min_homes_to_keep_hash = 65_536

// With the same hash, a doubling reads and writes memory in order, which is far faster. But if two
// tables share a hash, keys that are copied in the larger one's order pile up at the front of the
// smaller. So a table first gets a hash that depends on its own keys. It takes a new one if its
// keys have piled up anyway, or were aimed to collide.
fn FixedTable.can_double_with_same_hash(self) -> Bool {
  @has_doubled and @home_count() >= min_homes_to_keep_hash and not @is_overflow_long_for_homes()
}

// In a half-full table, this limit is eight standard deviations above a stretch's average.
const stretch_size = 8192
const max_stretch_keys = stretch_size / 2 + 512

// A table that has just doubled is at most half full. So no key overflows by chance, and no long
// stretch is much fuller than that. The keys of one that is would overflow as the table filled.
fn FixedTable.is_crowded_after_doubling(self) -> Bool {
  @overflow.size() > 0
    or @tags.chunks(stretch_size).any(tags => tags.count(tag => tag != free_tag) > max_stretch_keys)
}

// A walk goes in the order of the hash. So a cache that evicts the first keys that it meets empties
// the front of the table and overfills the rest, and never gets a doubling to clear that up.
//
// The removals are those since the last new hash of this kind. Every new key asks this, so it
// counts them only if the list is long.
pub inline fn FixedTable.needs_reseed(self, key_count: Size, count_removals: fn() -> Int) -> Bool {
  (@is_overflow_long_for_homes() or @is_overflow_long_for_keys(key_count))
    and @have_removals_earned_reseed(count_removals())
}

// Even a full table overflows less than this, unless its keys have piled up in some part of it. A
// list of up to 256 keys costs little, however small the table.
fn FixedTable.is_overflow_long_for_homes(self) -> Bool {
  @overflow.size() > max(256, @home_count() / 16)
}

// A roomy table may have too few keys for the test above, even if they all overflow. Asking at a
// tenth keeps a cache safely under the eighth that it's promised. A list of under 500 keys costs
// little, however few are in the slots.
fn FixedTable.is_overflow_long_for_keys(self, key_count: Size) -> Bool {
  @overflow.size() >= 500 and 10 * @overflow.size() >= key_count
}

// Each new hash has to be earned by removals, so colliding keys can't bring on one after another.
// Its cost goes by the table's size and not by the keys, and so does the number of removals.
fn FixedTable.have_removals_earned_reseed(self, removals: Int) -> Bool {
  removals > max(256, @home_count() / 16)
}
