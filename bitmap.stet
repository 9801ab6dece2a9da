// What a home slot knows of its keys: which of its neighbors hold them, and whether there are more
// in the overflow list.

// A neighborhood is a home slot and the 30 slots after it.
pub const neighborhood_size = 31

const overflow_flag: u32 = 1 << neighborhood_size
pub const whole_neighborhood: u32 = overflow_flag - 1

// How far a slot is from the home of a neighborhood that it's in.
pub type Distance = Int where 0 <= it < neighborhood_size

// The low 31 bits are the neighbors, and the top one is the overflow flag.
pub type Bitmap { pub readonly bits: u32 }

pub fn Bitmap.empty() -> Bitmap {
  claim result.neighbors() == 0 and not result.has_overflow()
  claim every distance: Int { not result.has(distance) }

  Bitmap { bits: 0 }
}

// Bit n is set if the slot at distance n holds one of this home's keys.
pub fn Bitmap.neighbors(self) -> u32 { @bits & whole_neighborhood }

pub fn Bitmap.has_overflow(self) -> Bool { @bits & overflow_flag != 0 }

pub fn Bitmap.mark(edit self, distance: Distance) {
  claim every other: Int { @has(other) == (other == distance or (old self).has(other)) }
  claim @has_overflow() == (old self).has_overflow()

  @bits |= u32(1) << distance
}

pub fn Bitmap.unmark(edit self, distance: Distance) {
  claim every other: Int { @has(other) == (other != distance and (old self).has(other)) }
  claim @has_overflow() == (old self).has_overflow()

  @bits &= ~(u32(1) << distance)
}

pub fn Bitmap.set_overflow(edit self, has_overflow: Bool) {
  claim @has_overflow() == has_overflow and @neighbors() == (old self).neighbors()
  claim every distance: Int { @has(distance) == (old self).has(distance) }

  @bits = @neighbors() | if has_overflow { overflow_flag } else { 0 }
}

pub spec fn Bitmap.has(self, distance: Int) -> Bool {
  0 <= distance < neighborhood_size and has_bit(@neighbors(), distance)
}
