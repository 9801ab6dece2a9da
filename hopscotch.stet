// A hash map from Int keys to fixed-size values, whose lookups stay short when it's nearly full.
//
// Each key is kept within 30 slots of its home slot, and the home has a bitmap of the neighbors
// that hold its keys. A key that can't be brought that close goes in an overflow list, and its home
// is flagged.
//
// This file has the calls. adding.stet says what a new key sets off, sizing.stet how large the
// table gets, reseeding.stet when it takes a new hash, and specs.stet what the claims' terms mean.

pub module

part adding, sizing, specs

import splitmix
import ./fixed_table { FixedTable, Position }
import ./hashing { Address, fold }
import ./kept_room { KeptRoom, Reservation }
import ./reports

pub type Entry<V: Plain> = fixed_table.Entry<V>
pub type Crowding = reports.Crowding
pub type Insertions = reports.Insertions

// A table that's less than half full is never worth doubling.
pub type GrowthPercent = Int where 50 <= it <= 100

pub data Options {
  // The map holds this many entries without growing.
  expected_size: Size = 0,
  // The map doubles when a new key finds it at least this full. A higher number saves memory, but
  // insertions move more entries, and more keys overflow.
  grow_at_percent: GrowthPercent = 90,
  // Chooses the hash function. If strangers pick the keys, pass a random number, so that they can't
  // aim for the overflow list.
  seed: u64 = 0,
  // If removals leave the map under a quarter as full as `grow_at_percent`, the next new key
  // shrinks it to fit twice its size, or `expected_size` if that's more.
  shrinks_when_sparse: Bool = false,
}

pub type HopscotchMap<V: Plain> {
  options: Options,
  table: FixedTable<V>,
  removals_at_reseed: Int = 0,
  resize_count: Int = 0,
  room: KeptRoom = KeptRoom.new(),  // This matters only if the map shrinks by itself.
  // A hash of the options, and of each new key and resize in turn, by which the map knows its own
  // cursors.
  fingerprint: u64,
  pub readonly size: Size = 0,
  pub readonly insertions: Insertions = Insertions {},
}
  claim every pub method except [get, get_or_insert, make_room, shrink] {
    grew_sparingly(old self, self)
  }
  claim every pub method except [get, get_or_insert] {
    if (old self).is_valid() { @is_valid() }
  }

pub fn HopscotchMap.new(options: Options = Options {}) -> HopscotchMap<V> {
  claim result.size == 0 and result.is_valid()
  claim result.options == options and result.insertions == Insertions {}
  claim result.reservation() == Reservation {}
  claim every key: Int { result.value_of(key) is none }
  claim result.capacity() * options.grow_at_percent >= options.expected_size * 100
  claim result.capacity() == options.fitted_capacity(options.expected_size)

  HopscotchMap {
    options,
    table: FixedTable<V>.new(options.fitted_capacity(options.expected_size), options.seed),
    fingerprint: options.fingerprint(),
  }
}

// The number of home slots. The map is `size / capacity()` full.
pub fn HopscotchMap.capacity(self) -> Size { @table.home_count() }

// Returns the value itself and not a copy, so "if edit map.get(key) is some(value)" can change it
// in place.
pub inline fn HopscotchMap.get(self, key: Int) -> edit V? { @table.get(@table.address(key), key) }

pub inline fn HopscotchMap.has(self, key: Int) -> Bool {
  claim if @is_valid() { result == (@value_of(key) is not none) }

  @get(key) is not none
}

// Stores a value, and returns the one that it replaces, or none if the key is new.
pub inline fn HopscotchMap.put(edit self, key: Int, value: V) -> ignorable V? {
  claim if (old self).is_valid() {
    identical(result, (old self).value_of(key))
      and identical(@value_of(key), some(value))
      and @differs_only_at(key, old self)
  }

  claim if result is none {
    @insertions.count == old @insertions.count + 1
      and @reservation() == (old self).next_reservation()
  } else {
    @has_same_layout(old self) and @has_same_history(old self)
  }

  claim @size == old @size + if result is none { 1 } else { 0 }
  claim if @has_lost_keys() { (old self).has_lost_keys() }
  claim (@capacity() > (old self).capacity())
    == (result is none and old @size * 100 >= (old self).capacity() * @options.grow_at_percent)
  claim @capacity()
    == if result is none { (old self).next_capacity() } else { (old self).capacity() }

  address = @table.address(key)
  if edit @table.get(address, key) is some(stored) { return replace(edit stored, value) }
  @add(address, key, value)
  none
}

// Returns a key's value, to read or change in place. If the key is new, it's given `value` first.
pub fn HopscotchMap.get_or_insert(edit self, key: Int, value: V) -> edit V {
  address = @table.address(key)
  if edit @table.get(address, key) is some(stored) { return stored }
  @add(address, key, value)
  @get(key) else panic("a key that was just stored is missing")
}

// Removes a key and returns its value, or returns none if it wasn't there. The capacity stays, even
// with `shrinks_when_sparse`, which waits for a new key so that no removal ends a walk.
pub inline fn HopscotchMap.remove(edit self, key: Int) -> ignorable V? {
  claim if (old self).is_valid() {
    identical(result, (old self).value_of(key))
      and @value_of(key) is none
      and @differs_only_at(key, old self)
  }

  claim @size == old @size - if result is none { 0 } else { 1 }
  claim @capacity() == (old self).capacity()
  claim if (old self).is_valid() { @keeps_walks_of(old self) }

  value = try @table.remove(key)
  @size -= 1
  value
}

// Removes every key. The capacity stays, and so do the insertion totals.
pub fn HopscotchMap.clear(edit self) {
  claim @size == 0 and every key: Int { @value_of(key) is none }
  claim @capacity() == (old self).capacity()
  claim if (old self).is_valid() { @keeps_walks_of(old self) }

  @table.clear()
  @size = 0
}

// Lets the map reach `total` entries in all without growing. If it can't already, the table is
// resized to fit them, and at least doubles, so that making room for each small batch stays cheap.
// A map that shrinks by itself keeps the room until a new key takes it past `total`.
pub fn HopscotchMap.make_room(edit self, total: Size) {
  claim if (old self).is_valid() { @has_same_entries(old self) }
  claim @has_room_for(total) and @wont_grow_before(total)
  claim @reservation().total <= max((old self).reservation().total, total)
  claim if @has_lost_keys() { (old self).has_lost_keys() }
  claim if (old self).has_room_for(total) {
    @differs_only_in_reservation(old self)
  } else {
    @is_resize_of(old self)
      and @capacity() == max(@options.fitted_capacity(total), 2 * (old self).capacity())
  }

  var capacity = @options.fitted_capacity(total)
  if not @has_room_for(total) {
    capacity = max(capacity, 2 * @capacity())
    @resize(capacity)
  }

  // All of a doubling is kept, or asking for a little more each time would double the table and
  // shrink it by turns. Room for the expected size is never given back anyway.
  if @options.shrinks_when_sparse and total > @options.expected_size {
    @room.reserve(total, capacity)
  }
}

// Resizes the table to fit its entries, or `room_for` in all if that's more, and frees the rest of
// its memory, even room that was made. It leaves the table alone unless that makes it smaller.
// Either way, the map then won't shrink by itself until another key is removed or cleared.
pub fn HopscotchMap.shrink(edit self, room_for: Size = 0) {
  spec fitted = (old @options).fitted_capacity(max(old @size, room_for))

  claim if (old self).is_valid() { @has_same_entries(old self) }
  claim if fitted < (old self).capacity() {
    @is_resize_of(old self) and @capacity() == fitted and @reservation() == Reservation {}
  } else {
    @differs_only_in_room(old self) and @reservation() == (old self).reservation()
  }

  claim not (@shrinks_by_itself() and @has_lost_keys())

  if @options.shrinks_when_sparse { @room.keep_all_until_next_removal(@removal_count()) }
  capacity = @options.fitted_capacity(max(@size, room_for))
  if capacity >= @capacity() { return }
  @resize(capacity)
  @room.cancel_reservation()
}

pub type Entries<V: Plain> { table: read FixedTable<V>, position: Position }
  claim @position.fits(@table.home_count())

pub Entries<V> is Iterator {
  fn next(edit self) -> Entry<V>? {
    claim identical(@table, old @table)
    claim if @table.is_sound() { @table.is_step(old @position, @position, result) }

    @table.next(edit @position)
  }
}

// Returns every entry, in no particular order, for a loop that doesn't change the map.
pub fn HopscotchMap.entries(self) -> Entries<V> {
  claim result.belongs_to(self)
  claim if @is_valid() {
    every key: Int { result.is_ahead(key) == (@value_of(key) is not none) }
  }

  Entries { table: @table, position: Position.start() }
}

// Lets `keep` change each value, and removes the entries for which it returns false. It stops at
// the first call that fails.
pub fn HopscotchMap.retain<V: Plain, E>(edit self, keep: fn(Int, edit V) -> Bool fails E) fails E {
  claim if (old self).is_valid() { @keeps_walks_of(old self) }

  // The table's `retain` has the claims about what `keep` is offered, and what becomes of it.
  var offers = fixed_table.no_offers<V>()
  @table.retain(edit @size, edit offers, keep)
}

// A place in a walk over one map. It doesn't borrow the map, so between steps you may remove any
// keys and change any values. The walk still meets each entry once, unless that's removed first.
pub type Cursor {
  position: Position,
  capacity: Size,
  insertion_count: Int,
  resize_count: Int,
  fingerprint: u64,
}
  claim @position.fits(@capacity)

pub fn HopscotchMap.cursor(self) -> Cursor {
  claim @can_resume(result)
  claim if @is_valid() {
    every key: Int { @is_ahead(result, key) == (@value_of(key) is not none) }
  }

  Cursor {
    position: Position.start(),
    capacity: @capacity(),
    insertion_count: @insertions.count,
    resize_count: @resize_count,
    fingerprint: @fingerprint,
  }
}

// A new key ends every walk, since its shuffle may carry entries past a cursor in either direction.
// So does a resize. A cursor from another map is refused too, unless that has the same capacity and
// options, and had the same new keys and resizes in the same order.
pub fn HopscotchMap.can_resume(self, cursor: Cursor) -> Bool {
  cursor.capacity == @capacity()
    and cursor.insertion_count == @insertions.count
    and cursor.resize_count == @resize_count
    and cursor.fingerprint == @fingerprint
}

// Returns the cursor's next entry, or none when the walk is over.
pub inline fn HopscotchMap.next(self, edit cursor: Cursor) -> Entry<V>? {
  require @can_resume(cursor)
  claim if @is_valid() { @table.is_step(old cursor.position, cursor.position, result) }
  claim @can_resume(cursor)

  @table.next(edit cursor.position)
}

// Says how crowded the neighborhoods are. It reads the whole table.
pub fn HopscotchMap.crowding(self) -> Crowding { @table.crowding() }

// All the memory that the map holds, spare room included, divided by the number of entries, or none
// if there are none. It's less exact for a copy with a long overflow list, as README.md says.
//
// A package can't ask for the size of a type, so pass the bytes in one value, padding included, as
// 8 for an Int or 0 for an empty record. demo/value_size.stet measures that. Both it and the figure
// are for an optimized build, since `stet run` and tests pad small values more.
//
// If the size is 256 or more and a multiple of 32, the figure may be up to 21% too high, as
// README.md says.
pub fn HopscotchMap.bytes_per_entry(self, value_size: Size) -> F64? {
  if @size == 0 { none } else { F64(@table.memory_size(value_size)) / F64(@size) }
}

// The quicker `fold` will do for the keys, but it gives some regular seeds the same answer.
//
// A resize takes its hash from the fingerprint. So an option that's off has to add nothing here, or
// old programs would get another order of entries.
fn Options.fingerprint(self) -> u64 {
  with_size = splitmix.mix(splitmix.mix(@seed) ^ u64(@expected_size))
  splitmix.mix(with_size ^ u64(@grow_at_percent + 256 * Int(@shrinks_when_sparse)))
}
