// Walks over a table's entries. They take the slots in order, and then the overflow list.
//
// A test of each slot's tag would be mispredicted at every free slot. So a walk gets a mask of the
// occupied slots in a block, and visits its bits. The table's index lets it skip empty blocks.

part of fixed_table

// How many slots ahead a walk prefetches.
const read_ahead = 128

// How far a walk has got. Its place in the overflow list is a rank and not an index, so that
// removals don't shift it.
pub type Position { block_end: Size, unvisited: u64, last_overflow: Rank }

pub fn Position.start() -> Position {
  Position { block_end: 0, unvisited: 0, last_overflow: before_first }
}

spec fn Position.has_yet_to_visit(self, slot: Int) -> Bool {
  slot >= @block_end or has_bit(@unvisited, slot - (@block_end - block_size))
}

// The slots that it has noted all exist in any table with this many homes.
pub spec fn Position.fits(self, home_count: Int) -> Bool {
  every n in 0..64 {
    if has_bit(@unvisited, n) {
      0 <= @block_end - block_size + n < home_count + window_size - 1
    }
  }
}

// Whether the table holds a key that a walk has yet to reach.
pub spec fn FixedTable.is_ahead(self, position: Position, key: Int) -> Bool {
  if @slots_by_key.get(key) is some(slot) {
    position.has_yet_to_visit(slot)
  } else {
    @overflow.home_of(key) is some(home) and position.last_overflow < (home, key)
  }
}

// A step returns an entry that was ahead, and passes no other. It returns none only if there's
// none.
pub spec fn FixedTable.is_step(self, from: Position, to: Position, met: Entry<V>?) -> Bool {
  if met is some(entry) {
    @is_ahead(from, entry.key)
      and identical(@value_of(entry.key), some(entry.value))
      and every key: Int {
        @is_ahead(to, key) == (@is_ahead(from, key) and key != entry.key)
      }
  } else {
    every key: Int { not @is_ahead(from, key) and not @is_ahead(to, key) }
  }
}

// Each step of a walk makes this smaller, so the walk comes to an end. It's a number with four
// 64-bit digits, and a step lowers one and leaves those before it alone.
spec fn FixedTable.way_left(self, position: Position) -> Int {
  (home, key) = position.last_overflow
  base = Int(u64.max_value()) + 1
  in_slots = max(@tags.size - position.block_end, 0) * base + Int(position.unvisited)
  (in_slots * base + (Int.max_value() - home)) * base + (Int.max_value() - key)
}

// Clears a mask's lowest bit, and returns its position.
inline fn take_lowest_bit(edit mask: u64) -> Int {
  require mask != 0
  claim has_bit(old mask, result) and mask < old mask
  claim every n: Int { has_bit(mask, n) == (has_bit(old mask, n) and n != result) }

  position = mask.trailing_zeros()
  mask &= mask - 1
  position
}

// Returns the entry at or after a position, and steps past it.
pub inline fn FixedTable.next(self, edit position: Position) -> Entry<V>? {
  proved require position.fits(@home_count())
  claim if @is_sound() { @is_step(old position, position, result) }
  claim result is none or @way_left(position) < @way_left(old position)
  claim position.fits(@home_count())

  loop {
    decreases @way_left(position)
    invariant @way_left(position) <= @way_left(old position)
    invariant every slot: Int {
      if @is_sound() and is_occupied(@tags, slot) {
        position.has_yet_to_visit(slot) == (old position).has_yet_to_visit(slot)
      }
    }

    if position.unvisited != 0 {
      slot = position.block_end - block_size + take_lowest_bit(edit position.unvisited)
      prove 0 <= slot < @tags.size  // This holds even if the position came from another table.
      @entries.prefetch(slot + read_ahead)

      // It may have been removed since the mask was made.
      if @tags[slot] != free_tag { return @entries[slot] }
    } else if position.block_end < @tags.size {
      start = @blocks.first_from(position.block_end) else @tags.size
      position.unvisited = occupied(@tags, start)
      position.block_end = start + block_size
    } else {
      (rank, value) = try @overflow.after(position.last_overflow)
      position.last_overflow = rank
      return Entry { key: rank.1, value }
    }
  }
}
