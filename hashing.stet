// Decides where a key belongs in a table.

const golden_ratio: u64 = 0x9e37_79b9_7f4a_7c15

// Never 0, which marks a free slot.
pub type Tag = u8 where it != 0

// A key's home slot, and a few more bits of its hash that tell it from most of its neighbors.
pub data Address { home: Size, tag: Tag }

pub type Hasher { salt: u64, pub readonly home_count: Size } where home_count > 0

// Each size of table starts with a different hash.
pub fn Hasher.new(home_count: Size, seed: u64) -> Hasher {
  require home_count > 0
  claim result.home_count == home_count

  Hasher { salt: mix(mix(seed) +% u64(home_count)), home_count }
}

// Returns the same hash for twice the homes, which sends home n's keys to 2n or 2n + 1.
pub fn Hasher.split(self) -> Hasher {
  claim result.home_count == 2 * @home_count

  Hasher { salt: @salt, home_count: 2 * @home_count }
}

// Returns an unrelated hash for the same homes, and a different one for each key.
pub fn Hasher.reseeded(self, key: Int) -> Hasher {
  claim result.home_count == @home_count

  Hasher(@home_count, @salt ^ u64.wrap(key))
}

// The home is the hash scaled to the table, so a table's size needn't be a power of two.
pub inline fn Hasher.address(self, key: Int) -> Address {
  claim @is_address_of(key, result)

  hash = mix(u64.wrap(key) ^ @salt)
  Address { home: Int(hash.mul_high(u64(@home_count))), tag: u8.wrap(hash) | 1 }
}

pub spec fn Hasher.is_address_of(self, key: Int, address: Address) -> Bool {
  address.home == @home_of(key) and address.tag == @tag_of(key)
}

// A table's proofs need to know nothing else about the hash, so they hold however keys collide.
pub spec fn Hasher.home_of(self, key: Int) -> Int {
  opaque

  claim 0 <= result < @home_count

  Int(mix(u64.wrap(key) ^ @salt).mul_high(u64(@home_count)))
}

pub spec fn Hasher.tag_of(self, key: Int) -> u8 {
  opaque

  claim result != 0

  u8.wrap(mix(u64.wrap(key) ^ @salt)) | 1
}

// Less than this isn't enough. With one multiplication, or without the high half of the first
// product, keys at some regular strides bunch together.
inline fn mix(bits: u64) -> u64 { fold(bits) *% 0xd6e8_feb8_6659_fd93 }

pub inline fn fold(bits: u64) -> u64 { (bits *% golden_ratio) ^ bits.mul_high(golden_ratio) }
