// Doubles a table or changes its hash in place, so that there are never two lists of entries.
// reseeding.stet says when the hash changes.

part of fixed_table

// How many slots ahead it looks, to have each key's new home in the cache when it gets there.
const prefetch_distance = 16

// Doubles the table for a new key.
pub fn FixedTable.double(edit self, new_key: Int) {
  claim @home_count() == 2 * (old self).home_count()
  claim if (old self).is_sound() { @has_kept(old self) }

  split = @hasher.split()
  @rehash(if @can_double_with_same_hash() { split } else { split.reseeded(new_key) })
  @has_doubled = true

  // This happens just once, or keys that were aimed at each hash in turn could keep it going.
  if @is_crowded_after_doubling() { @reseed(new_key) }
}

// Spreads the keys over the same homes again, by a hash that depends on a new key.
pub fn FixedTable.reseed(edit self, new_key: Int) {
  claim @home_count() == (old self).home_count()
  claim if (old self).is_sound() { @has_kept(old self) }

  @rehash(@hasher.reseeded(new_key))
}

// Moves every entry to where another hasher sends it, whose table may be larger.
//
// The old slots are emptied from last to first. An entry can go straight to its new neighborhood,
// unless that's among the slots that are still to be emptied, or is full. Then it waits until the
// end. Under a split hash hardly any wait. Under a new one a quarter do, or half at the same size.
simd fn FixedTable.rehash(edit self, hasher: Hasher) {
  require hasher.home_count >= @home_count()
  claim @home_count() == hasher.home_count
  claim if (old self).is_sound() { @has_kept(old self) }

  spec before = self
  spec var unmoved = @slots_by_key
  var waiting = @overflow_entries()
  old_tags = @enlarge(hasher)
  for block in reverse 0..old_tags.size.ceil_div(block_size) {
    invariant if before.is_sound() { @shares_out(before, unmoved, waiting) }
    invariant if before.is_sound() { @has_spared(before, unmoved, block * block_size) }

    start = block * block_size
    var unvisited = occupied(old_tags, start)
    spec var end = start + block_size
    while unvisited != 0 {
      invariant start <= end <= start + block_size
      invariant every n in 0..64 {
        has_bit(unvisited, n) == (start + n < end and is_occupied(old_tags, start + n))
      }

      invariant if before.is_sound() { @shares_out(before, unmoved, waiting) }
      invariant if before.is_sound() { @has_spared(before, unmoved, end) }

      slot = start + take_highest_bit(edit unvisited)
      if @entries.get(slot - prefetch_distance) is some(later) { @prefetch(later.key) }

      prove if before.is_sound() { @has_spared(before, unmoved, slot + 1) }
      @move_or_defer(slot, edit waiting, proof_only(before), proof_only(unmoved))
      spec unmoved = if before.key_in(slot) is some(key) { unmoved.without(key) } else { unmoved }
      spec end = slot
    }
  }

  prove unmoved.size() == 0 or unmoved.has(unmoved.entry_list()[0].key)
  prove if before.is_sound() { unmoved.size() == 0 }
  @insert_waiting(waiting)
  @blocks.tidy(0, @tags)
}

// Clears a mask's highest bit, and returns its position.
inline fn take_highest_bit(edit mask: u64) -> Int {
  require mask != 0
  claim has_bit(old mask, result) and every n in result..64 { not has_bit(mask, n) }
  claim every n in 0..64 { has_bit(mask, n) == (has_bit(old mask, n) and n != result) }

  position = mask.bit_width() - 1
  mask ^= u64(1) << position
  position
}

fn FixedTable.overflow_entries(self) -> List<Entry<V>> {
  claim result.size == @overflow.size() and has_distinct_keys(result)
  claim every entry in result { identical(@overflow.value_of(entry.key), some(entry.value)) }
  claim every key: Int { @overflow.value_of(key) is none or lists(result, key) }

  @overflow.map((key, value) => Entry { key, value })
}

// Takes the entry from the last old slot that hasn't been emptied.
inline fn FixedTable.move_or_defer(
  edit self,
  slot: Int,
  edit waiting: List<Entry<V>>,
  before: ProofOnly<FixedTable<V>>,
  unmoved: ProofOnly<SpecMap<Int, Int>>,
) {
  claim if before.is_sound()
      and before.key_in(slot) is some(key)
      and (old self).shares_out(before, unmoved, old waiting)
      and (old self).has_spared(before, unmoved, slot + 1) {
    @shares_out(before, unmoved.without(key), waiting)
      and @has_spared(before, unmoved.without(key), slot)
  }

  Entry { key, value } = @entries[slot]
  address = @address(key)
  free = @free_neighbors(address.home)
  if address.home >= slot and free != 0 {
    @fill(address.home + free.trailing_zeros(), address, key, value)
  } else {
    waiting.push(Entry { key, value })
  }
}

inline fn FixedTable.insert_waiting(edit self, waiting: [Entry<V>]) {
  spec are_new = (old self).is_sound()
    and has_distinct_keys(waiting)
    and every entry in waiting { (old self).value_of(entry.key) is none }

  claim if are_new { @has_gained_all(old self, waiting) }

  for index, entry in waiting {
    if waiting.get(index + prefetch_distance) is some(later) { @prefetch(later.key) }
    _ = @insert(@address(entry.key), entry.key, entry.value)
  }
}

// Adds any new homes and marks every slot as free, but leaves the entries where they lie. Returns
// the old tags.
fn FixedTable.enlarge(edit self, hasher: Hasher) -> List<u8> {
  require hasher.home_count >= @home_count()
  claim @home_count() == hasher.home_count and result == old @tags
  claim if (old self).is_sound() { @is_sound() }
  claim @lists_every_block()
  claim @key_count() == 0 and every key: Int { @value_of(key) is none }
  claim @entries.size >= old @entries.size
    and every slot, entry in old @entries { identical(@entries[slot], entry) }

  @hasher = hasher
  @slots_by_key = proof_only(SpecMap<Int, Int>())
  @overflow = Overflow.new()
  slot_count = hasher.home_count + window_size - 1
  @bitmaps = []  // This frees the old list before the new one is made.
  @bitmaps = List.filled(slot_count, Bitmap.empty())
  @blocks = BlockIndex.listing_all(slot_count)
  if @entries.first() is some(filler) {
    @entries.reserve_exact(slot_count - @entries.size)
    @entries.grow_to(slot_count, filler)
  }

  replace(edit @tags, List.filled(slot_count, free_tag))
}

inline fn FixedTable.prefetch(self, key: Int) {
  home = @address(key).home
  @bitmaps.prefetch(home)
  @tags.prefetch(home)
  @entries.prefetch(home)
}

// Partway through a rehash, for a doubling or a new hash, each of the old entries is in just one of
// three places: the new table, its old slot or the waiting list.
spec fn FixedTable.shares_out(
  self,
  before: FixedTable<V>,
  unmoved: SpecMap<Int, Int>,
  waiting: [Entry<V>],
) -> Bool {
  @is_sound()
    and @lists_every_block()
    and @key_count() + unmoved.size() + waiting.size == before.key_count()
    and has_distinct_keys(waiting)
    and (every entry in waiting {
      identical(before.value_of(entry.key), some(entry.value))
        and @value_of(entry.key) is none
        and not unmoved.has(entry.key)
    })
    and every key: Int {
      if @value_of(key) is none {
        before.value_of(key) is none or unmoved.has(key) or lists(waiting, key)
      } else {
        identical(@value_of(key), before.value_of(key)) and not unmoved.has(key)
      }
    }
}

spec fn FixedTable.lists_every_block(self) -> Bool {
  every slot in 0..@tags.size { @blocks.has_slot(slot) }
}

// The unmoved keys are those in the old slots before `end`, and nothing has been written over them.
spec fn FixedTable.has_spared(
  self,
  before: FixedTable<V>,
  unmoved: SpecMap<Int, Int>,
  end: Int,
) -> Bool {
  @entries.size >= before.entries.size
    and (every slot, entry in before.entries { slot >= end or identical(@entries[slot], entry) })
    and every key: Int {
      unmoved.has(key) == (before.slots_by_key.get(key) is some(slot) and slot < end)
    }
}

spec fn FixedTable.has_gained_all(self, before: FixedTable<V>, added: [Entry<V>]) -> Bool {
  @is_sound()
    and @key_count() == before.key_count() + added.size
    and (every entry in added { identical(@value_of(entry.key), some(entry.value)) })
    and every key: Int {
      lists(added, key) or identical(@value_of(key), before.value_of(key))
    }
}

spec fn lists<V: Plain>(entries: [Entry<V>], key: Int) -> Bool {
  any entry in entries { entry.key == key }
}

spec fn has_distinct_keys<V: Plain>(entries: [Entry<V>]) -> Bool {
  every j in 0..entries.size {
    every i in 0..j { entries[i].key != entries[j].key }
  }
}
