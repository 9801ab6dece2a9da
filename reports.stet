// The figures that a map reports about itself.

import ./bitmap { neighborhood_size }

// Running totals for every new key that a map has been given. A move is one entry that's shuffled
// to another slot. Rearranging the whole table for a doubling, a resize or a new hash isn't
// counted.
pub data Insertions {
  count: Int = 0,
  moves: Int = 0,
  most_moves: Int = 0,       // In any one insertion.
  failed_shuffles: Int = 0,  // Each of these put its key in the overflow list.
}

// Returns none before the first insertion.
pub fn Insertions.moves_per_insertion(self) -> F64? {
  if @count == 0 { none } else { F64(@moves) / F64(@count) }
}

pub data Crowding {
  // Item n is the number of homes whose bitmaps mark n keys.
  homes_by_key_count: [Int; neighborhood_size + 1] = [0; neighborhood_size + 1],
  // Item n is the number of keys that lie n slots from home.
  keys_by_distance: [Int; neighborhood_size] = [0; neighborhood_size],
  // The number of homes with no free slot in reach, where a new key would need a shuffle.
  full_neighborhoods: Int = 0,
  flagged_homes: Int = 0,
  overflow_size: Int = 0,
}
