// A hopscotch table whose size is fixed until its owner doubles or resizes it. It takes any number
// of keys, since those that don't fit near their homes go in the overflow list.

part clearing, counting, growing, reseeding, resizing, retaining, soundness, walking

import masks
import splitmix
import ./bitmap { Bitmap, neighborhood_size, whole_neighborhood }
import ./hashing { Address, Hasher }
import ./occupancy { BlockIndex, block_size, free_tag, is_occupied, occupied }
import ./overflow { Overflow }
import ./ranks { Rank, after_last, before_first }
import ./reports { Crowding }

// A lookup compares this many tags at once, which covers a neighborhood.
const window_size = 32

// How many slots an insertion searches each way for a free one. This bounds its work in a packed
// table, where a slot that's farther away could seldom be brought all the way home.
const search_limit = 2048

pub data Entry<V: Plain> { key: Int, value: V }

// How an insertion went: how many other entries it moved, and whether it used the overflow list.
pub data Placement { moves: Int, overflowed: Bool }

// Where an entry lies, and whose bitmap marks it.
data Resident { home: Int, slot: Int }

type Location = slot(Size) | overflow(Int) | nowhere

// A slot is one index of `bitmaps`, `tags` and `entries`. They're separate lists so that a lookup
// for a missing key seldom reads more than the two small ones.
//
// Neighborhoods don't wrap around. Instead the last home is followed by slots that are nobody's.
pub type FixedTable<V: Plain> {
  hasher: Hasher,
  has_doubled: Bool = false,
  bitmaps: List<Bitmap>,
  tags: List<u8>,
  blocks: BlockIndex,
  // A free slot's entry means nothing. There's no V to fill this list with until the first
  // insertion, so it's empty until then.
  entries: List<Entry<V>> = [],
  overflow: Overflow<V> = Overflow.new(),
  // This has no values, so a caller's edit in place can't put it out of date.
  slots_by_key: ProofOnly<SpecMap<Int, Int>> = proof_only(SpecMap<Int, Int>()),
} where bitmaps.size == tags.size
  claim @tags.size == @hasher.home_count + window_size - 1

pub fn FixedTable.new(home_count: Size, seed: u64) -> FixedTable<V> {
  require home_count > 0
  claim result.home_count() == home_count
  claim result.is_sound() and result.key_count() == 0
  claim every key: Int { result.value_of(key) is none }

  slot_count = home_count + window_size - 1
  FixedTable {
    hasher: Hasher(home_count, seed),
    bitmaps: List.filled(slot_count, Bitmap.empty()),
    tags: List.filled(slot_count, free_tag),
    blocks: BlockIndex.new(slot_count),
  }
}

pub fn FixedTable.home_count(self) -> Size { @hasher.home_count }

pub inline fn FixedTable.address(self, key: Int) -> Address { @hasher.address(key) }

pub inline fn FixedTable.get(self, address: Address, key: Int) -> edit V? {
  match @locate(address, key) {
    :slot(slot) => @entries[slot].value
    :overflow(index) => @overflow.value_at(index)
    :nowhere => none
  }
}

// The bitmap says which neighbors to examine, and the tags rule out nearly all of those that hold
// another key. So the first slot that's read is almost always the right one.
//
// Only that case and a plain miss are dealt with here. The fewer instructions a lookup has, the
// more lookups the processor can have waiting for memory at once.
inline fn FixedTable.locate(self, address: Address, key: Int) -> Location {
  claim if @is_sound() and @hasher.is_address_of(key, address) { @is_location_of(key, result) }

  home = address.home

  // In a large table, a hit gains more from these than a miss loses. With 8-byte values they fetch
  // two cache lines, and a third would cost about what it saves.
  @entries.prefetch(home)
  @entries.prefetch(home + 4)
  candidates = @candidates(address)
  if candidates != 0 {
    slot = home + candidates.trailing_zeros()
    if @entries[slot].key == key { return :slot(slot) }
  } else if not @bitmaps[home].has_overflow() {
    return :nowhere
  }

  @search(key)
}

fn FixedTable.search(self, key: Int) -> Location {
  claim if @is_sound() { @is_location_of(key, result) }

  address = @address(key)
  var candidates = @candidates(address)
  while candidates != 0 {
    invariant every distance in 0..32 {
      if has_bit(candidates, distance) { @marks(address.home, address.home + distance) }
    }

    invariant if @is_sound() and @slots_by_key.get(key) is some(slot) {
      has_bit(candidates, slot - address.home)
    }

    slot = address.home + candidates.trailing_zeros()
    if @entries[slot].key == key { return :slot(slot) }
    candidates &= candidates - 1
  }

  if not @bitmaps[address.home].has_overflow() { return :nowhere }
  if @overflow.find(key) is some(index) { :overflow(index) } else { :nowhere }
}

// Returns a bitmap of the neighbors that hold a key with this home and tag.
inline fn FixedTable.candidates(self, address: Address) -> u32 {
  claim every distance in 0..32 {
    has_bit(result, distance)
      == (@marks(address.home, address.home + distance)
        and @tags[address.home + distance] == address.tag)
  }

  @window_tagged(address.home, address.tag) & @bitmaps[address.home].neighbors()
}

// Returns a bitmap of the free slots in a home's neighborhood.
inline fn FixedTable.free_neighbors(self, home: Size) -> u32 {
  claim result == 0
    or (@is_free(home + result.trailing_zeros()) and result.trailing_zeros() < neighborhood_size)

  @window_tagged(home, free_tag) & whole_neighborhood
}

// Bit n is set if slot `start + n` has this tag.
inline fn FixedTable.window_tagged(self, start: Size, tag: u8) -> u32 {
  claim start + window_size <= @tags.size
  claim every distance in 0..32 {
    has_bit(result, distance) == (@tags[start + distance] == tag)
  }

  window = @tags[start..start + window_size]
  masks.bitmask_x32(distance => window[distance] == tag)
}

// Stores a key that isn't in the table. It takes no Entry, since one that's built on the stack and
// then copied whole has to wait for every earlier store, and those are cache misses.
pub inline fn FixedTable.insert(edit self, address: Address, key: Int, value: V) -> Placement {
  claim result.moves == FixedTable.move_into.calls.size

  claim if (old self).can_add(key) and @hasher.is_address_of(key, address) {
    @has_gained(old self, key, value) and result.overflowed == @has_overflowed(key)
  }

  free = @free_neighbors(address.home)
  slot = address.home + free.trailing_zeros()

  // No block is listed before the first insertion, so that one takes the slow way too.
  if free == 0 or not @blocks.lists(slot) { return @insert_slowly(key, value) }

  @fill(slot, address, key, value)
  Placement { moves: 0, overflowed: false }
}

// Puts the key just where `insert` would. It works out the address itself, and can shuffle.
pub fn FixedTable.insert_slowly(edit self, key: Int, value: V) -> Placement {
  claim result.moves == FixedTable.move_into.calls.size

  claim if (old self).can_add(key) {
    @has_gained(old self, key, value) and result.overflowed == @has_overflowed(key)
  }

  if @entries.is_empty() { @entries = List.filled(@tags.size, Entry { key, value }) }
  prove if (old self).is_sound() { @has_kept(old self) }

  address = @address(key)
  home = address.home
  var moves = 0
  free_slot = @shuffle_for(home, edit moves)
  if free_slot is some(slot) {
    @blocks.list(slot)
    prove if (old self).is_sound() { @has_kept(old self) }
    @fill(slot, address, key, value)
  } else {
    @add_to_overflow(home, key, value)
  }

  Placement { moves, overflowed: free_slot is none }
}

inline fn FixedTable.fill(edit self, free_slot: Int, address: Address, key: Int, value: V) {
  claim if (old self).can_add(key)
      and @hasher.is_address_of(key, address)
      and (old self).is_free(free_slot)
      and @blocks.has_slot(free_slot) {
    @has_gained(old self, key, value)
  }

  @entries[free_slot].key = key
  @entries[free_slot].value = value
  @tags[free_slot] = address.tag
  @bitmaps[address.home].mark(free_slot - address.home)
  @slots_by_key = proof_only(@slots_by_key.with_entry(key, free_slot))
}

inline fn FixedTable.add_to_overflow(edit self, home: Size, key: Int, value: V) {
  claim if (old self).can_add(key) and home == @hasher.home_of(key) {
    @has_gained(old self, key, value)
  }

  @overflow.add(home, key, value)
  @bitmaps[home].set_overflow(true)
}

// Moves entries to free a slot in a home's neighborhood, or returns none if that can't be done.
// Each move leaves a sound table, so there's nothing to undo after a failure.
//
// It starts from the side where a free slot has less far to come. Under turnover that takes a
// quarter fewer moves than always starting forward, and it leaves keys nearer their homes.
fn FixedTable.shuffle_for(edit self, home: Size, edit moves: Int) -> Int? {
  claim moves == old moves + FixedTable.move_into.calls.size

  // It loses nothing, whether or not it frees a slot.
  claim if (old self).is_sound() { @has_kept(old self) }
  claim if (old self).is_sound() and result is some(slot) {
    @is_free(slot) and is_neighbor(home, slot)
  }

  // Each hop needs the last one's answer, so their cache misses would come one after another.
  for offset in [-48, -32, -16, 16, 32, 48, 64] { @bitmaps.prefetch(home + offset) }
  for offset in [-64, 64, 128] { @tags.prefetch(home + offset) }

  after = @free_after(home)
  gap = if after is some(slot) { slot - home - (neighborhood_size - 1) } else { search_limit }
  if gap <= 0 { return after }

  if @free_before(home, gap) is some(before) {
    @hop_forward(before, home, edit moves) else @hop_back(try after, home, edit moves)
  } else {
    if after is some(slot) and @hop_back(slot, home, edit moves) is some(room) { return room }
    @hop_forward(try @free_before(home, search_limit), home, edit moves)
  }
}

// Returns the first free slot at or after a home.
inline fn FixedTable.free_after(self, home: Size) -> Int? {
  claim if result is some(slot) { @is_free(slot) and slot >= home }

  home + try @tags[home..].first_items(search_limit).find(free_tag)
}

// Returns the last free slot before a home, if it's no farther than `reach`.
inline fn FixedTable.free_before(self, home: Size, reach: Int) -> Int? {
  claim if result is some(slot) { @is_free(slot) and slot < home }

  start = max(0, home - reach)
  start + try @tags[start..home].find_last(free_tag)
}

// Hops a free slot back into a home's neighborhood, and returns where it ends up.
fn FixedTable.hop_back(edit self, from: Int, home: Size, edit moves: Int) -> Int? {
  spec can_hop = (old self).is_sound() and (old self).is_free(from)

  claim moves == old moves + FixedTable.move_into.calls.size
  claim if can_hop { @has_kept(old self) }
  claim if can_hop and from >= home and result is some(slot) {
    @is_free(slot) and is_neighbor(home, slot)
  }

  var free_slot = from
  while free_slot - home >= neighborhood_size {
    // This holds after every move, so the shuffle may give up at any point.
    invariant if can_hop { @has_kept(old self) and @is_free(free_slot) }

    free_slot = @move_into(free_slot, try @earlier_entry_for(free_slot))
    moves += 1
  }

  free_slot
}

// Does the same with a free slot before the home. Removals leave such gaps behind, and without
// this a steady turnover at 90% full sends over 1% of the keys to the overflow list.
fn FixedTable.hop_forward(edit self, from: Int, home: Size, edit moves: Int) -> Int? {
  spec can_hop = (old self).is_sound() and (old self).is_free(from)

  claim moves == old moves + FixedTable.move_into.calls.size
  claim if can_hop { @has_kept(old self) }
  claim every slot: Int {
    if can_hop and slot != from and (old self).is_free(slot) { @is_free(slot) }
  }

  claim if can_hop and from <= home and result is some(slot) {
    @is_free(slot) and is_neighbor(home, slot)
  }

  var free_slot = from
  while free_slot < home {
    invariant moves == old moves + FixedTable.move_into.calls.size
    invariant if can_hop { @has_kept(old self) and @is_free(free_slot) }
    invariant every slot: Int {
      if can_hop and slot != from and (old self).is_free(slot) {
        @is_free(slot) and slot != free_slot
      }
    }

    invariant if can_hop and from <= home { free_slot - home < neighborhood_size }

    free_slot = @move_into(free_slot, try @later_entry_for(free_slot))
    moves += 1
  }

  free_slot
}

// Finds an entry before a free slot that may move there. The farthest home is tried first, for a
// long hop.
fn FixedTable.earlier_entry_for(self, free_slot: Int) -> Resident? {
  claim if result is some(found) {
    @marks(found.home, found.slot) and is_neighbor(found.home, free_slot)
  }

  for home in first_home_reaching(free_slot)..free_slot {
    slot = home + @bitmaps[home].neighbors().trailing_zeros()  // Past free_slot, if it has no keys.
    if slot < free_slot { return Resident { home, slot } }
  }

  none
}

// Finds an entry after a free slot that may move there. The nearest home is tried first, since its
// keys can lie the farthest ahead.
fn FixedTable.later_entry_for(self, free_slot: Int) -> Resident? {
  claim if result is some(found) {
    @marks(found.home, found.slot) and is_neighbor(found.home, free_slot)
  }

  for home in reverse first_home_reaching(free_slot)..free_slot + 1 {
    slot = home + @bitmaps[home].neighbors().bit_width() - 1  // Before home, if it has no keys.
    if slot > free_slot { return Resident { home, slot } }
  }

  none
}

fn first_home_reaching(slot: Int) -> Int { max(0, slot - (neighborhood_size - 1)) }

// Moves an entry to a free slot in its own neighborhood, and returns the slot that it left.
// That one lies between two other entries, so its block is never left empty.
fn FixedTable.move_into(edit self, free_slot: Int, resident: Resident) -> Int {
  claim result == resident.slot
  claim if (old self).is_sound()
      and (old self).is_free(free_slot)
      and (old self).marks(resident.home, resident.slot) {
    @has_kept(old self) and @is_free(result)
  }

  Resident { home, slot } = resident
  @entries[free_slot] = @entries[slot]
  @tags[free_slot] = replace(edit @tags[slot], free_tag)
  @bitmaps[home].unmark(slot - home)
  @bitmaps[home].mark(free_slot - home)
  @blocks.list(free_slot)
  @slots_by_key = proof_only(@slots_by_key.with_entry(@entries[slot].key, free_slot))
  slot
}

// Removes a key and returns its value. No other entry may move, or a walk could miss it.
pub inline fn FixedTable.remove(edit self, key: Int) -> V? {
  claim if (old self).is_sound() {
    @has_lost(old self, key) and identical(result, (old self).value_of(key))
  }

  address = @address(key)
  match @locate(address, key) {
    :slot(slot) => {
      @vacate(address.home, slot)
      @blocks.tidy(slot, @tags)
      @entries[slot].value
    }
    :overflow(_) => @remove_from_overflow(address.home, key)
    :nowhere => none
  }
}

inline fn FixedTable.vacate(edit self, home: Size, slot: Size) {
  claim if (old self).is_sound()
      and (old self).key_in(slot) is some(key)
      and home == @hasher.home_of(key) {
    @has_lost(old self, key)
  }

  @tags[slot] = free_tag
  @bitmaps[home].unmark(slot - home)
  @slots_by_key = proof_only(
    if (old self).key_in(slot) is some(key) { @slots_by_key.without(key) } else { @slots_by_key }
  )
}

fn FixedTable.remove_from_overflow(edit self, home: Size, key: Int) -> V? {
  claim if (old self).is_sound() and (old @overflow).home_of(key) == home {
    @has_lost(old self, key) and identical(result, (old self).value_of(key))
  }

  value = try @overflow.remove(home, key)
  @bitmaps[home].set_overflow(@overflow.has_home(home))
  value
}

// The bytes in the slots, free or not, the index of their blocks and the overflow list.
pub fn FixedTable.memory_size(self, value_size: Size) -> Int {
  slots = @bitmaps.size * 4 + @tags.size + @entries.size * record_size_for(8, value_size)
  slots + @blocks.memory_size() + @overflow.memory_size(record_size_for(16, value_size))
}

// The bytes in a record of a value and its key, which may have a hash with it. These rules were
// found by measuring, and test/value_sizes.sh and test/value_shapes.sh check them.
fn record_size_for(key_size: Size, value_size: Size) -> Int {
  // A wide value that's mostly arrays is aligned to 64 or 32 bytes if its size allows, and the key
  // is padded to match. The size doesn't say whether it's such a value, so this takes it to be.
  if value_size >= 256 and value_size % 32 == 0 {
    return value_size + if value_size % 64 == 0 { 64 } else { 32 }
  }

  // A key aligns its record to 8 bytes, but an optimized build packs it if that saves a fifth.
  packed = key_size + value_size
  padded = packed.round_up(8)
  if 5 * packed <= 4 * padded { packed } else { padded }
}
