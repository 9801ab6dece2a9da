// Doubles a table in place, so that there are never two lists of entries.

part of fixed_table

// How many slots ahead it looks, to have each key's new home in the cache when it gets there.
const prefetch_distance = 16

// A table with fewer homes than this fits in the cache, where a new hash costs little.
const large_home_count = 65_536

// Doubles the table for a new key.
pub fn FixedTable.double(edit self, new_key: Int) {
  claim @home_count() == 2 * (old self).home_count()

  @rehash(if @keeps_its_hash() { @hasher.split() } else { @hasher.reseeded(new_key) })
  @has_doubled = true
}

// With the same hash, a doubling reads and writes memory in order, which is far faster. But if two
// tables share a hash, keys that are copied in the larger one's order pile up at the front of the
// smaller. So a table first gets a hash that depends on its own keys. It takes a new one if its
// keys have piled up anyway, or were aimed to collide. Even a full table overflows less than this.
fn FixedTable.keeps_its_hash(self) -> Bool {
  @has_doubled and @home_count() >= large_home_count and @overflow.size() <= @home_count() / 16
}

// Moves every entry to where the hasher of a larger table sends it.
//
// The old slots are emptied from last to first. An entry can go straight to its new neighborhood,
// unless that's among the slots that are still to be emptied, or is full. Then it waits until the
// end. Under a split hash hardly any wait, and under a new one a quarter do.
simd fn FixedTable.rehash(edit self, hasher: Hasher) {
  require hasher.home_count >= @home_count()
  claim @home_count() == hasher.home_count

  var waiting = @overflow.map((key, value) => Entry { key, value })
  old_tags = @enlarge(hasher)
  for start in reverse 0..old_tags.size by block_size {
    var unvisited = occupied(old_tags, start)
    while unvisited != 0 {
      offset = unvisited.bit_width() - 1
      unvisited ^= u64(1) << offset
      slot = start + offset
      if @entries.get(slot - prefetch_distance) is some(later) { @prefetch(later.key) }

      Entry { key, value } = @entries[slot]
      address = @address(key)
      free = @free_neighbors(address.home)
      if address.home >= slot and free != 0 {
        @fill(address.home + free.trailing_zeros(), address, key, value)
      } else {
        waiting.push(Entry { key, value })
      }
    }
  }

  for index, entry in waiting {
    if waiting.get(index + prefetch_distance) is some(later) { @prefetch(later.key) }
    _ = @insert(@address(entry.key), entry.key, entry.value)
  }
}

// Adds the new homes and marks every slot as free, but leaves the entries where they lie. Returns
// the old tags.
fn FixedTable.enlarge(edit self, hasher: Hasher) -> List<u8> {
  require hasher.home_count >= @home_count()
  claim @home_count() == hasher.home_count

  @hasher = hasher
  @overflow = Overflow.new()
  slot_count = @home_count() + window_size - 1
  @bitmaps = []  // This frees the old list before the new one is made.
  @bitmaps = List.filled(slot_count, Bitmap.empty())
  if @entries.first() is some(filler) {
    @entries.reserve_exact(slot_count - @entries.size)
    @entries.grow_to(slot_count, filler)
  }

  replace(edit @tags, List.filled(slot_count, free_tag))
}

inline fn FixedTable.prefetch(self, key: Int) {
  home = @address(key).home
  @bitmaps.prefetch(home)
  @tags.prefetch(home)
  @entries.prefetch(home)
}
