// What holds off a map's shrinking by itself. There are two things, and only this module sets them:
// - `make_room` reserves room, until a new key takes the map past it or `shrink` frees it.
// - A resize or a call of `shrink` keeps all of the table, until another key is removed or cleared.

// The table won't shrink by itself below `capacity` until a new key takes the map past `total`
// entries.
pub data Reservation { total: Size = 0, capacity: Size = 0 }

pub type KeptRoom {
  pub readonly reservation: Reservation = Reservation {},
  // How many keys the map had ever lost, at the last resize or call of `shrink`.
  pub readonly removals_at_sizing: Int = 0,
}

pub fn KeptRoom.new() -> KeptRoom { KeptRoom {} }

// A smaller request doesn't take back a larger one.
pub fn KeptRoom.reserve(edit self, total: Size, capacity: Size) {
  @reservation.total = max(@reservation.total, total)
  @reservation.capacity = max(@reservation.capacity, capacity)
}

pub fn KeptRoom.cancel_reservation(edit self) { @reservation = Reservation {} }

pub inline fn KeptRoom.note_new_key(edit self, size_before: Size) {
  if size_before >= @reservation.total { @cancel_reservation() }
}

pub fn KeptRoom.keep_all_until_next_removal(edit self, removal_count: Int) {
  @removals_at_sizing = removal_count
}

pub fn KeptRoom.has_removal_since_sizing(self, removal_count: Int) -> Bool {
  removal_count > @removals_at_sizing
}

pub spec fn KeptRoom.with_reservation(self, reservation: Reservation) -> KeptRoom {
  KeptRoom { ..self, reservation }
}
