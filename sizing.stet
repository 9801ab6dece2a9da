// Decides how large a map's table should be, and resizes it.

part of hopscotch

const min_capacity = 32

fn Options.fitted_capacity(self, count: Size) -> Int {
  claim result >= min_capacity and result * @grow_at_percent >= count * 100
  claim result == min_capacity or (result - 1) * @grow_at_percent < count * 100

  max(min_capacity, (count * 100).ceil_div(@grow_at_percent))
}

// This goes by the number of keys alone. If a failed shuffle counted too, a few keys that collide
// could double the table again and again.
fn HopscotchMap.is_full(self) -> Bool { @size * 100 >= @capacity() * @options.grow_at_percent }

// Whether the map can reach `total` entries without growing.
internal fn HopscotchMap.has_room_for(self, total: Size) -> Bool {
  // No new key on the way finds the table full enough to double.
  claim result == every size in 0..total { size * 100 < @capacity() * @options.grow_at_percent }

  (total - 1) * 100 < @capacity() * @options.grow_at_percent
}

inline fn HopscotchMap.needs_shrinking(self) -> Bool {
  @options.shrinks_when_sparse
    and @is_sparse()
    and @room.has_removal_since_sizing(@removal_count())
    and @capacity_when_sparse() < @capacity()
}

// Under a quarter as full as it may get.
fn HopscotchMap.is_sparse(self) -> Bool { @size * 400 < @capacity() * @options.grow_at_percent }

// The size then has to double before the table grows, or halve before it shrinks again.
fn HopscotchMap.capacity_when_sparse(self) -> Int {
  fitted = @options.fitted_capacity(max(2 * @size, @options.expected_size))
  max(fitted, @room.reservation.capacity)
}

// The new hash depends on the keys. With the old hash, what's left of one stretch of a walk would
// pile up. With that of a new map, two resized maps would crowd each other in a merge. The keys
// that remain count too, since copies of one map may have kept different ones.
fn HopscotchMap.resize(edit self, capacity: Size) {
  require capacity > 0
  claim @capacity() == capacity and @is_resize_of(old self)
  claim if (old self).is_valid() { @is_valid() and @has_same_entries(old self) }
  claim if (old @table).is_sound() { @table.has_kept(old @table) }

  with_capacity = splitmix.mix(@fingerprint +% u64(capacity))
  @fingerprint = splitmix.mix(with_capacity ^ @table.hash_of_keys(with_capacity))
  @resize_count += 1
  @room.keep_all_until_next_removal(@removal_count())
  @table = @table.resized(capacity, @options.seed ^ @fingerprint)
}
