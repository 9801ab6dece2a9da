// Stores a new key. That's the only time that a map rearranges its table without being asked.

part of hopscotch

// Every new key comes through here. Apart from `make_room`, only this makes the table grow.
inline fn HopscotchMap.add(edit self, address: Address, key: Int, value: V) {
  claim if (old @table).can_add(key) and (old @table).is_address_of(key, address) {
    @table.has_gained(old @table, key, value)
      and @insertions.failed_shuffles
        == old @insertions.failed_shuffles + Int(@table.has_overflowed(key))
  }

  claim @size == old @size + 1 and @insertions.count == old @insertions.count + 1
  claim if @has_lost_keys() { (old self).has_lost_keys() }

  // A doubling, a shrinking or a new hash makes moves too, which aren't counted.
  claim if @capacity() == (old self).capacity() and not (old self).needs_reseed() {
    moves = FixedTable.move_into.calls.size
    @insertions.moves == old @insertions.moves + moves
      and max(@insertions.most_moves, 0) == max(old @insertions.most_moves, moves)
  }

  claim @capacity() == (old self).next_capacity()
  claim @reservation() == (old self).next_reservation()

  if @options.shrinks_when_sparse { @room.note_new_key(@size) }

  // Rearranging the table makes `address` stale. Each such branch has its own insertion, since one
  // that they shared measured a tenth more instructions for an ordinary key.
  placement = if @is_full() {
    @table.double(key)
    @table.insert_slowly(key, value)
  } else if @needs_shrinking() {
    @resize(@capacity_when_sparse())
    @table.insert_slowly(key, value)
  } else if @needs_reseed() {
    @table.reseed(key)
    @removals_at_reseed = @removal_count()
    @table.insert_slowly(key, value)
  } else {
    @table.insert(address, key, value)
  }

  @fingerprint = fold(@fingerprint ^ u64.wrap(key))
  @size += 1
  @insertions.count += 1
  if placement.moves != 0 or placement.overflowed {
    @insertions.moves += placement.moves
    @insertions.most_moves = max(@insertions.most_moves, placement.moves)
    @insertions.failed_shuffles += Int(placement.overflowed)
  }
}

inline fn HopscotchMap.needs_reseed(self) -> Bool {
  @table.needs_reseed(@size, count_removals: () => @removal_count() - @removals_at_reseed)
}

fn HopscotchMap.removal_count(self) -> Int { @insertions.count - @size }
