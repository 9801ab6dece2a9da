// The terms that the map's claims are written in, which are never compiled. A user's own claims can
// use those that are `pub`.

part of hopscotch

// Every key is stored once, in its home's marked neighborhood or else in the overflow list with its
// home flagged, and `size` counts them. A new map is valid, and every call leaves it so.
pub spec fn HopscotchMap.is_valid(self) -> Bool {
  @table.is_sound()
    and @size == @table.key_count()
    and @room.removals_at_sizing <= @insertions.count - @size
}

// The value that's stored with a key. In a valid map, it's what `get` returns.
pub spec fn HopscotchMap.value_of(self, key: Int) -> V? { @table.value_of(key) }

pub spec fn HopscotchMap.differs_only_at(self, key: Int, before: HopscotchMap<V>) -> Bool {
  every other: Int {
    other == key or identical(@value_of(other), before.value_of(other))
  }
}

// The keys and values are the same, though they may have moved.
pub spec fn HopscotchMap.has_same_entries(self, before: HopscotchMap<V>) -> Bool {
  @size == before.size and every key: Int { identical(@value_of(key), before.value_of(key)) }
}

// No key has been added, removed or moved.
pub spec fn HopscotchMap.has_same_layout(self, before: HopscotchMap<V>) -> Bool {
  @table.has_same_layout(before.table)
}

// There's been no new key or resize, so the map accepts the same cursors. It keeps the same room.
pub spec fn HopscotchMap.has_same_history(self, before: HopscotchMap<V>) -> Bool {
  @capacity() == before.capacity()
    and @insertions == before.insertions
    and @resize_count == before.resize_count
    and @fingerprint == before.fingerprint
    and @room == before.room
}

pub spec fn Entries.belongs_to(self, map: HopscotchMap<V>) -> Bool { identical(@table, map.table) }

pub spec fn Entries.is_ahead(self, key: Int) -> Bool { @table.is_ahead(@position, key) }

// Whether the map has a key that the cursor has yet to reach.
pub spec fn HopscotchMap.is_ahead(self, cursor: Cursor, key: Int) -> Bool {
  @table.is_ahead(cursor.position, key)
}

// No key is new, and every cursor has the same keys ahead of it, apart from those that are gone.
pub spec fn HopscotchMap.keeps_walks_of(self, before: HopscotchMap<V>) -> Bool {
  @has_same_history(before)
    and @size <= before.size
    and (every key: Int { @value_of(key) is none or before.value_of(key) is not none })
    and every key: Int {
      every cursor: Cursor {
        @is_ahead(cursor, key) == (before.is_ahead(cursor, key) and @value_of(key) is not none)
      }
    }
}

pub spec fn HopscotchMap.shrinks_by_itself(self) -> Bool { @options.shrinks_when_sparse }

internal spec fn HopscotchMap.given_options(self) -> Options { @options }

// Whatever the keys are, one call doubles the table at most once, and only if it was half full. It
// shrinks it only with the option. No call changes the options that say when.
pub spec fn grew_sparingly<V: Plain>(before: HopscotchMap<V>, after: HopscotchMap<V>) -> Bool {
  after.options == before.options
    and (after.capacity() == before.capacity()
      or (after.capacity() == 2 * before.capacity() and 2 * before.size >= before.capacity())
      or (after.capacity() < before.capacity() and before.shrinks_by_itself()))
}

// The capacity that the next new key will leave.
pub spec fn HopscotchMap.next_capacity(self) -> Int {
  limit = @capacity() * @options.grow_at_percent
  if @size * 100 >= limit {
    2 * @capacity()
  } else if @shrinks_by_itself() and @size * 400 < limit and @has_lost_keys() {
    fitted = @options.fitted_capacity(max(2 * @size, @options.expected_size))
    reserved = @reservation()
    min(@capacity(), if @size < reserved.total { max(fitted, reserved.capacity) } else { fitted })
  } else {
    @capacity()
  }
}

// There's been a resize, but the options, the insertion totals and the size are the same.
pub spec fn HopscotchMap.is_resize_of(self, before: HopscotchMap<V>) -> Bool {
  @resize_count > before.resize_count
    and @options == before.options
    and @insertions == before.insertions
    and @size == before.size
}

// Whether a key has been removed or cleared that could let the map shrink by itself.
internal spec fn HopscotchMap.has_lost_keys(self) -> Bool {
  @insertions.count - @size > @room.removals_at_sizing
}

// Nothing has changed, except perhaps which room a map that shrinks by itself will keep: what
// `make_room` has reserved, and whether it keeps all of its table until another key is removed.
pub spec fn HopscotchMap.differs_only_in_room(self, before: HopscotchMap<V>) -> Bool {
  identical(self, HopscotchMap { ..before, room: @room })
    and (@shrinks_by_itself() or @room == before.room)
}

// Nothing has changed, except perhaps what `make_room` has reserved in a map that shrinks by
// itself.
internal spec fn HopscotchMap.differs_only_in_reservation(self, before: HopscotchMap<V>) -> Bool {
  reservation = if @shrinks_by_itself() { @reservation() } else { before.reservation() }
  identical(self, HopscotchMap { ..before, room: before.room.with_reservation(reservation) })
}

internal spec fn HopscotchMap.reservation(self) -> Reservation { @room.reservation }

// The reservation that the next new key will leave.
internal spec fn HopscotchMap.next_reservation(self) -> Reservation {
  is_outgrown = @shrinks_by_itself() and @size + 1 > @reservation().total
  if is_outgrown { Reservation {} } else { @reservation() }
}

// Whether the map can reach `total` entries without growing, even if it shrinks by itself first.
internal spec fn HopscotchMap.wont_grow_before(self, total: Size) -> Bool {
  reserved = @reservation()
  @has_room_for(total)
    and (not @shrinks_by_itself()
      or total <= @options.expected_size
      or (total <= reserved.total and total * 100 <= reserved.capacity * @options.grow_at_percent))
}
