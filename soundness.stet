// What a table holds, and the rules of its layout. The table's claims are written in these terms,
// which are never compiled.

part of fixed_table

// Every key is stored once: in a slot that its home's bitmap marks, or else in the overflow list
// with its home flagged. Nothing else is marked or flagged.
pub spec fn FixedTable.is_sound(self) -> Bool {
  opaque
  @has_every_slot()
    and @knows_each_slot()
    and @marks_each_key()
    and @marks_only_keys()
    and @flags_overflow()
    and @blocks.covers(@tags)
}

spec fn FixedTable.has_every_slot(self) -> Bool {
  @tags.size == @home_count() + window_size - 1
    and (@entries.size == 0 or @entries.size == @tags.size)
}

// `slots_by_key` lists just the occupied slots, so no key is in two of them.
spec fn FixedTable.knows_each_slot(self) -> Bool {
  (every slot: Int {
    if @key_in(slot) is some(key) { @slots_by_key.get(key) == slot }
  })
    and every key: Int {
      if @slots_by_key.get(key) is some(slot) { @key_in(slot) == key }
    }
}

spec fn FixedTable.marks_each_key(self) -> Bool {
  every slot in 0..@tags.size {
    if @tags[slot] != free_tag {
      @key_in(slot) is some(key)
        and @marks(@hasher.home_of(key), slot)
        and @tags[slot] == @hasher.tag_of(key)
    }
  }
}

spec fn FixedTable.marks_only_keys(self) -> Bool {
  every home: Int {
    every slot: Int {
      if @marks(home, slot) { @key_in(slot) is some(key) and @hasher.home_of(key) == home }
    }
  }
}

spec fn FixedTable.flags_overflow(self) -> Bool {
  @overflow.is_sound()
    and (every key: Int {
      if @overflow.home_of(key) is some(home) {
        home == @hasher.home_of(key) and @is_flagged(home) and not @slots_by_key.has(key)
      }
    })
    and every home: Int {
      if @is_flagged(home) {
        any key: Int { @overflow.home_of(key) == home }
      }
    }
}

spec fn FixedTable.key_in(self, slot: Int) -> Int? {
  if 0 <= slot < @tags.size and slot < @entries.size and @tags[slot] != free_tag {
    @entries[slot].key
  } else {
    none
  }
}

// Whether a slot is in a home's neighborhood, and marked in its bitmap.
spec fn FixedTable.marks(self, home: Int, slot: Int) -> Bool {
  0 <= home < @bitmaps.size and @bitmaps[home].has(slot - home)
}

spec fn FixedTable.is_flagged(self, home: Int) -> Bool {
  0 <= home < @bitmaps.size and @bitmaps[home].has_overflow()
}

// The value that's stored with a key, wherever it lies. This doesn't use the hash or the bitmaps.
pub spec fn FixedTable.value_of(self, key: Int) -> V? {
  if @slots_by_key.get(key) is some(slot) and 0 <= slot < @entries.size {
    @entries[slot].value
  } else {
    @overflow.value_of(key)
  }
}

pub spec fn FixedTable.has_overflowed(self, key: Int) -> Bool {
  @overflow.value_of(key) is not none
}

pub spec fn FixedTable.key_count(self) -> Int { @slots_by_key.size() + @overflow.size() }

// The table is sound and holds the same entries as before, though they may have moved.
pub spec fn FixedTable.has_kept(self, before: FixedTable<V>) -> Bool {
  @is_sound()
    and @key_count() == before.key_count()
    and every key: Int { identical(@value_of(key), before.value_of(key)) }
}

// The table is sound, and holds one entry more than before.
pub spec fn FixedTable.has_gained(self, before: FixedTable<V>, key: Int, value: V) -> Bool {
  @is_sound()
    and @key_count() == before.key_count() + 1
    and identical(@value_of(key), some(value))
    and every other: Int {
      other == key or identical(@value_of(other), before.value_of(other))
    }
}

// The table is sound and doesn't hold this key. Every other entry is as it was, and hasn't moved.
pub spec fn FixedTable.has_lost(self, before: FixedTable<V>, key: Int) -> Bool {
  @is_sound()
    and @key_count() == before.key_count() - Int(before.value_of(key) is not none)
    and @value_of(key) is none
    and every other: Int {
      if other != key {
        identical(@value_of(other), before.value_of(other))
          and @slots_by_key.get(other) == before.slots_by_key.get(other)
      }
    }
}

// Only values have changed.
pub spec fn FixedTable.has_same_layout(self, before: FixedTable<V>) -> Bool {
  // A user's project proves this again without the saved proofs, and needs the steps for that.
  claim if result and before.is_sound() { @is_sound() and @key_count() == before.key_count() } by {
    prove every slot: Int { @key_in(slot) == before.key_in(slot) }
    prove @has_every_slot() and @blocks.covers(@tags)
    prove @knows_each_slot()
    prove @marks_each_key()
    prove @marks_only_keys()
    prove @flags_overflow()
  }

  identical(self, FixedTable { ..before, entries: @entries, overflow: @overflow })
    and @overflow.has_same_keys(before.overflow)
    and @entries.size == before.entries.size
    and every slot, entry in @entries { entry.key == before.entries[slot].key }
}

pub spec fn FixedTable.can_add(self, key: Int) -> Bool { @is_sound() and @value_of(key) is none }

spec fn FixedTable.is_free(self, slot: Int) -> Bool {
  0 <= slot < @tags.size and @tags[slot] == free_tag
}

spec fn is_neighbor(home: Int, slot: Int) -> Bool { 0 <= slot - home < neighborhood_size }

// An address is only good for one hash, so a doubling, a resize or a new hash makes it stale.
pub spec fn FixedTable.is_address_of(self, key: Int, address: Address) -> Bool {
  @hasher.is_address_of(key, address)
}

spec fn FixedTable.is_location_of(self, key: Int, location: Location) -> Bool {
  match location {
    :slot(slot) => @slots_by_key.get(key) == slot and @key_in(slot) == key
    :overflow(index) => not @slots_by_key.has(key) and @overflow.find(key) == index
    :nowhere => not @slots_by_key.has(key) and @overflow.value_of(key) is none
  }
}

// The spec's rule, in terms of the memory itself and not of the definitions above.
pub proof fn every_key_is_near_home_or_flagged<V: Plain>(fixed: FixedTable<V>, key: Int) {
  spec home = fixed.hasher.address(key).home
  spec is_overflowed = fixed.overflow.find(key) is not none

  require fixed.is_sound()

  claim every slot, tag in fixed.tags {
    if tag != free_tag and fixed.entries[slot].key == key {
      0 <= slot - home <= 30
        and has_bit(fixed.bitmaps[home].bits, slot - home)
        and identical(fixed.value_of(key), some(fixed.entries[slot].value))
        and not is_overflowed
        and every earlier in 0..slot {
          fixed.tags[earlier] == free_tag or fixed.entries[earlier].key != key
        }
    }
  }

  claim if is_overflowed { fixed.bitmaps[home].has_overflow() }
}
