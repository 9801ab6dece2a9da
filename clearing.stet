// Removes every entry. It goes by the index, so a large table with few keys is quick to clear.

part of fixed_table

pub fn FixedTable.clear(edit self) {
  claim if (old self).is_sound() { @is_sound() }
  claim @key_count() == 0 and every key: Int { @value_of(key) is none }

  // A flagged home needn't have any entry near it.
  for index in 0..@overflow.size() {
    invariant every home: Int {
      if (old self).is_sound() and @is_flagged(home) {
        any later in index..@overflow.size() { @hasher.home_of(@overflow.key_at(later)) == home }
      }
    }

    invariant @is_wiped_before(old self, 0)

    @bitmaps[@address(@overflow.key_at(index)).home] = Bitmap.empty()
  }

  var end: Size = 0
  while end < @tags.size and @blocks.first_from(end) is some(start) {
    invariant if (old self).is_sound() { @is_wiped_before(old self, end) }
    invariant every home: Int {
      if (old self).is_sound() { not @is_flagged(home) }
    }

    prove if (old self).is_sound() { @is_wiped_before(old self, start) }
    @wipe_block(start)
    end = start + block_size
  }

  @overflow = Overflow.new()
  @slots_by_key = proof_only(SpecMap<Int, Int>())
  @blocks = BlockIndex.new(@tags.size)
}

// Frees a block's slots, and empties every bitmap that could mark one of its entries.
inline fn FixedTable.wipe_block(edit self, start: Size) {
  claim every slot, tag in @tags {
    tag == if start <= slot < start + block_size { free_tag } else { (old @tags)[slot] }
  }

  claim every home: Int {
    if @is_flagged(home) { (old self).is_flagged(home) }
  }

  claim every home: Int {
    every slot: Int {
      if @marks(home, slot) {
        (old self).marks(home, slot)
          and not (start <= slot < start + block_size and is_occupied(old @tags, slot))
      }
    }
  }

  slots = occupied(@tags, start)
  if slots == 0 { return }
  (first, end) = (start + slots.trailing_zeros(), start + slots.bit_width())
  prove every slot in start..start + block_size {
    if is_occupied(@tags, slot) { has_bit(slots, slot - start) and first <= slot < end }
  }

  @tags[first..end].fill(free_tag)
  @bitmaps[first_home_reaching(first)..end].fill(Bitmap.empty())
}

// The slots before `end` are free and unmarked. The rest have their old tags, and no new marks.
spec fn FixedTable.is_wiped_before(self, before: FixedTable<V>, end: Int) -> Bool {
  @tags.size == before.tags.size
    and (every slot, tag in @tags {
      tag == if slot < end { free_tag } else { before.tags[slot] }
    })
    and every home: Int {
      every slot: Int {
        if @marks(home, slot) { before.marks(home, slot) and slot >= end }
      }
    }
}
