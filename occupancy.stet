// Says which of a table's slots hold entries, a block at a time, going by their tags.

import masks
import ./block_set { BlockSet }

pub const free_tag: u8 = 0
pub const block_size = 64

// Bit n is set if slot `start + n` exists and holds an entry.
pub inline fn occupied(tags: [u8], start: Size) -> u64 {
  claim every n in 0..64 { has_bit(result, n) == is_occupied(tags, start + n) }

  if start + block_size > tags.size { return occupied_at_end(tags, start) }
  block = tags[start..start + block_size]
  ~masks.bitmask_x64(n => block[n] == free_tag)
}

fn occupied_at_end(tags: [u8], start: Size) -> u64 {
  claim every n in 0..64 { has_bit(result, n) == is_occupied(tags, start + n) }

  masks.bitmask_x64(n => start + n < tags.size and tags[start + n] != free_tag)
}

pub spec fn is_occupied(tags: [u8], slot: Int) -> Bool {
  0 <= slot < tags.size and tags[slot] != free_tag
}

// Lists every block that holds an entry, so that a walk can skip the rest.
//
// A removal would take twice as long if it checked its whole block. So a block that's been emptied
// stays listed until it's the first, and only a removal from before `first_end` has any work to do.
pub type BlockIndex { listed: BlockSet, first_end: Size = Size.largest() }

// A walk would miss the entries of a block that wasn't listed.
pub spec fn BlockIndex.covers(self, tags: [u8]) -> Bool {
  @is_valid() and every slot in 0..tags.size { tags[slot] == free_tag or @has_slot(slot) }
}

pub spec fn BlockIndex.is_valid(self) -> Bool { @listed.is_valid() }

pub spec fn BlockIndex.has_slot(self, slot: Int) -> Bool {
  opaque
  slot >= 0 and @listed.has(slot / block_size)
}

pub fn BlockIndex.new(slot_count: Size) -> BlockIndex {
  claim result.is_valid()

  BlockIndex { listed: BlockSet.new(slot_count.ceil_div(block_size)) }
}

// Returns an index that lets any slot be filled.
pub fn BlockIndex.listing_all(slot_count: Size) -> BlockIndex {
  claim result.is_valid() and every slot in 0..slot_count { result.has_slot(slot) }

  var index = BlockIndex.new(slot_count)
  for block in 0..slot_count.ceil_div(block_size) {
    invariant index.is_valid() and every slot in 0..block * block_size { index.has_slot(slot) }

    index.list(block * block_size)
  }

  index
}

pub inline fn BlockIndex.lists(self, slot: Size) -> Bool {
  claim result == @has_slot(slot)

  @listed.contains(slot / block_size)
}

// Lists a slot's block, which has to be done before the slot is filled.
pub fn BlockIndex.list(edit self, slot: Size) {
  claim if (old self).is_valid() { @is_valid() }
  claim @has_slot(slot)
  claim every other: Int {
    if (old self).has_slot(other) { @has_slot(other) }
  }

  if @lists(slot) { return }
  block = slot / block_size
  @listed.add(block)
  @first_end = min(@first_end, (block + 1) * block_size)
}

// Has to follow a removal from a slot's block, or walks would be slow to start.
pub inline fn BlockIndex.tidy(edit self, slot: Size, tags: [u8]) {
  claim if (old self).covers(tags) { @covers(tags) }

  if slot < @first_end { @unlist_empty_front(tags) }
}

fn BlockIndex.unlist_empty_front(edit self, tags: [u8]) {
  claim if (old self).covers(tags) { @covers(tags) }

  var start: Size = 0
  while start < tags.size and @listed.first_from(start / block_size) is some(block) {
    invariant if (old self).covers(tags) { @covers(tags) }

    start = (block + 1) * block_size
    if occupied(tags, block * block_size) != 0 {
      @first_end = start
      return
    }

    @listed.remove(block)
  }

  @first_end = Size.largest()
}

// Returns the first slot from this one on whose block is listed.
pub fn BlockIndex.first_from(self, start: Size) -> Size? {
  claim if result is some(first) { first >= start }
  claim every slot: Int {
    if @is_valid() and @has_slot(slot) and slot >= start { result is some(first) and first <= slot }
  }

  max(start, block_size * try @listed.first_from(start / block_size))
}

pub fn BlockIndex.memory_size(self) -> Int { @listed.memory_size() }
