// Offers each entry to a caller's function, in a walk's order, and removes those that it rejects.

part of fixed_table

// A claim can't name the calls of `keep`, so `offer` records them for proofs. A call that fails
// counts as keeping its entry.
pub spec data Offer<V: Plain> { is_repeat: Bool, given: V, left: V, is_kept: Bool }

pub type Offers<V: Plain> = ProofOnly<SpecMap<Int, Offer<V>>>

pub fn no_offers<V: Plain>() -> Offers<V> { proof_only(SpecMap<Int, Offer<V>>()) }

// Removes the entries for which `keep` returns false, and takes one off `size` for each.
pub fn FixedTable.retain<V: Plain, E>(
  edit self,
  edit size: Size,
  edit offers: Offers<V>,
  keep: fn(Int, edit V) -> Bool fails E,
) fails E {
  spec is_ready = (old self).is_sound() and (old offers).is_empty()

  claim if is_ready {
    @is_sound() and size - @key_count() == old size - (old self).key_count()
  }

  claim if is_ready {
    every key: Int {
      is_outcome((old self).value_of(key), offers.get(key), @value_of(key))
    }
  }

  claim size <= old size
  claim if is_ready { @has_moved_nothing(old self) }
  claim if is_ready and succeeds {
    every key: Int { offers.has(key) == ((old self).value_of(key) is not none) }
  }

  for block in 0..@tags.size.ceil_div(block_size) {
    invariant if is_ready { @follows(old self, offers, 0, 0) }
    invariant if is_ready {
      (old self).has_offered(offers, block * block_size, 0, before_first)
    }

    // The removals wait for the end of the block, so that nothing branches on what `keep` says.
    start = block * block_size
    var unvisited = occupied(@tags, start), rejected: u64 = 0
    while unvisited != 0 {
      invariant if is_ready { @follows(old self, offers, start, rejected) }
      invariant if is_ready {
        (old self).has_offered(offers, start + block_size, unvisited, before_first)
      }

      invariant every n in 0..64 {
        if has_bit(unvisited, n) or has_bit(rejected, n) { is_occupied(@tags, start + n) }
      }

      offset = take_lowest_bit(edit unvisited)
      @entries.prefetch(start + offset + read_ahead)
      is_kept = @offer_slot(start + offset, edit offers, keep) catch e {
        prove if is_ready { @follows(old self, offers, start, rejected) }
        @vacate_all(start, rejected, edit size)
        fail e
      }

      set_bit(edit rejected, offset, not is_kept)
    }

    @vacate_all(start, rejected, edit size)
  }

  var last = before_first
  while @overflow.after(last) is some((rank, _)) {
    invariant if is_ready { @follows(old self, offers, 0, 0) }
    invariant if is_ready { (old self).has_offered(offers, @tags.size, 0, last) }

    (home, key) = rank
    if not @offer_overflowed(key, edit offers, keep) {
      _ = @remove_from_overflow(home, key)
      size -= 1
    }

    last = rank
  }
}

// A key is offered at most once, with its value, and ends up as `keep` said. Otherwise it's left
// alone.
pub spec fn is_outcome<V: Plain>(before: V?, offered: Offer<V>?, after: V?) -> Bool {
  if offered is some(call) {
    not call.is_repeat
      and identical(before, some(call.given))
      and identical(after, if call.is_kept { some(call.left) } else { none })
  } else {
    identical(after, before)
  }
}

// No entry has moved, and each has its outcome once the rejected slots of one block are freed.
spec fn FixedTable.follows(
  self,
  before: FixedTable<V>,
  offers: SpecMap<Int, Offer<V>>,
  start: Int,
  rejected: u64,
) -> Bool {
  @is_sound() and @has_moved_nothing(before) and every key: Int {
    is_outcome(
      before.value_of(key),
      offers.get(key),
      if @is_among(key, start, rejected) { none } else { @value_of(key) },
    )
  }
}

spec fn FixedTable.has_moved_nothing(self, before: FixedTable<V>) -> Bool {
  identical(@hasher, before.hasher) and every key: Int {
    @value_of(key) is none or @slots_by_key.get(key) == before.slots_by_key.get(key)
  }
}

// The keys that have been offered are those that a walk has passed, at a Position with these
// fields.
spec fn FixedTable.has_offered(
  self,
  offers: SpecMap<Int, Offer<V>>,
  block_end: Int,
  unvisited: u64,
  last_overflow: Rank,
) -> Bool {
  every key: Int {
    offers.has(key)
      == if @slots_by_key.get(key) is some(slot) {
        slot < block_end and not has_bit(unvisited, slot - (block_end - block_size))
      } else {
        @overflow.home_of(key) is some(home) and (home, key) <= last_overflow
      }
  }
}

// Whether a key is in slot `start + n`, for a bit n that's set.
spec fn FixedTable.is_among(self, key: Int, start: Int, slots: u64) -> Bool {
  @slots_by_key.get(key) is some(slot) and has_bit(slots, slot - start)
}

inline fn FixedTable.offer_slot<V: Plain, E>(
  edit self,
  slot: Int,
  edit offers: Offers<V>,
  keep: fn(Int, edit V) -> Bool fails E,
) -> Bool fails E {
  claim @has_same_layout(old self)
  claim if (old self).is_sound() and (old self).key_in(slot) is some(key) {
    @has_recorded(old self, key, old offers, offers, if succeeds { result } else { true })
  }

  edit entry = @entries[slot]
  offer(entry.key, edit entry.value, edit offers, keep)
}

inline fn FixedTable.offer_overflowed<V: Plain, E>(
  edit self,
  key: Int,
  edit offers: Offers<V>,
  keep: fn(Int, edit V) -> Bool fails E,
) -> Bool fails E {
  claim @has_same_layout(old self)
  claim if (old self).is_sound() {
    @has_recorded(old self, key, old offers, offers, if succeeds { result } else { true })
  }

  index = @overflow.find(key) else panic("a key in the overflow list can't be found")
  offer(key, edit @overflow.value_at(index), edit offers, keep)
}

// Every call of `keep` has to be made here, or the claims won't see it.
inline fn offer<V: Plain, E>(
  key: Int,
  edit value: V,
  edit offers: Offers<V>,
  keep: fn(Int, edit V) -> Bool fails E,
) -> Bool fails E {
  is_kept = keep(key, edit value) catch e {
    offers = proof_only(with_offer(offers, key, old value, value, true))
    fail e
  }

  offers = proof_only(with_offer(offers, key, old value, value, is_kept))
  is_kept
}

spec fn with_offer<V: Plain>(
  offers: SpecMap<Int, Offer<V>>,
  key: Int,
  given: V,
  left: V,
  is_kept: Bool,
) -> SpecMap<Int, Offer<V>> {
  offers.with_entry(key, Offer { is_repeat: offers.has(key), given, left, is_kept })
}

// One key has been offered, and no other's value has changed.
spec fn FixedTable.has_recorded(
  self,
  before: FixedTable<V>,
  key: Int,
  earlier: SpecMap<Int, Offer<V>>,
  offers: SpecMap<Int, Offer<V>>,
  is_kept: Bool,
) -> Bool {
  before.value_of(key) is some(given)
    and @value_of(key) is some(left)
    and identical(offers, with_offer(earlier, key, given, left, is_kept))
    and every other: Int {
      other == key or identical(@value_of(other), before.value_of(other))
    }
}

// Frees slot `start + n` for each bit n that's set.
inline fn FixedTable.vacate_all(edit self, start: Size, slots: u64, edit size: Size) {
  spec is_ready = (old self).is_sound() and every n in 0..64 {
    if has_bit(slots, n) { is_occupied(old @tags, start + n) }
  }

  claim if is_ready { size - @key_count() == old size - (old self).key_count() }
  claim if is_ready { @has_vacated(old self, start, slots, 0) }
  claim size <= old size

  var remaining = slots
  while remaining != 0 {
    invariant if is_ready { @has_vacated(old self, start, slots, remaining) }
    invariant every n in 0..64 {
      if is_ready and has_bit(remaining, n) { has_bit(slots, n) and is_occupied(@tags, start + n) }
    }

    slot = start + take_lowest_bit(edit remaining)
    @vacate(@address(@entries[slot].key).home, slot)
    size -= 1
  }

  @blocks.tidy(start, @tags)
}

spec fn FixedTable.has_vacated(
  self,
  before: FixedTable<V>,
  start: Int,
  slots: u64,
  remaining: u64,
) -> Bool {
  @is_sound() and every key: Int {
    if before.is_among(key, start, slots) and not before.is_among(key, start, remaining) {
      @value_of(key) is none
    } else {
      identical(@value_of(key), before.value_of(key))
        and @slots_by_key.get(key) == before.slots_by_key.get(key)
    }
  }
}

inline fn set_bit(edit mask: u64, position: Int, is_set: Bool) {
  claim every n: Int {
    has_bit(mask, n) == (has_bit(old mask, n) or (is_set and n == position))
  }

  mask |= u64(Int(is_set)) << position
}
