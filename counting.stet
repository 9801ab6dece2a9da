// Counts how crowded a table is, without branching on what any slot holds.

part of fixed_table

// The bitmaps are counted in chunks that stay in the cache, and whose counts fit in a byte.
const chunk_size = 224

pub simd fn FixedTable.crowding(self) -> Crowding {
  spec homes = @bitmaps[..@home_count()]

  claim every n, count in result.homes_by_key_count { count == count_with_keys(homes, n) }
  claim every distance, count in result.keys_by_distance {
    count == homes.count(bitmap => bitmap.has(distance))
  }

  claim result.flagged_homes == homes.count(bitmap => bitmap.has_overflow())
  claim result.full_neighborhoods == count_full(@tags, 0, @home_count())
  claim result.overflow_size == @overflow.size()

  var crowding = Crowding { overflow_size: @overflow.size() }
  var homes_by_bit = [0; 32], start: Size = 0
  while start < @home_count() {
    chunk = @bitmaps[start..min(start + chunk_size, @home_count())]
    count_keys(chunk, edit crowding.homes_by_key_count)
    count_each_bit(chunk, edit homes_by_bit)
    start += chunk.size
  }

  for distance in 0..neighborhood_size {
    crowding.keys_by_distance[distance] = homes_by_bit[distance]
  }

  prove every distance in 0..neighborhood_size {
    homes_by_bit[distance] == homes.count(bitmap => bitmap.has(distance))
  } by {
    bit_is_neighbor(homes, distance)
  }

  crowding.flagged_homes = homes_by_bit[neighborhood_size]
  crowding.full_neighborhoods = @count_full_neighborhoods()
  crowding
}

proof fn bit_is_neighbor(bitmaps: [Bitmap], distance: Int) {
  require 0 <= distance < neighborhood_size
  claim count_with_bit(bitmaps, distance) == bitmaps.count(bitmap => bitmap.has(distance))
}

spec fn count_with_keys(bitmaps: [Bitmap], key_count: Int) -> Int {
  bitmaps.count(bitmap => bitmap.neighbors().count_ones() == key_count)
}

spec fn count_with_bit(bitmaps: [Bitmap], n: Int) -> Int {
  bitmaps.count(bitmap => has_bit(bitmap.bits, n))
}

// Adds to `counts[n]` the number of bitmaps that mark n keys.
inline fn count_keys(chunk: [Bitmap], edit counts: [Int; 32]) {
  claim every n in 0..32 { counts[n] == (old counts)[n] + count_with_keys(chunk, n) }

  for bitmap in chunk { counts[bitmap.neighbors().count_ones()] += 1 }
}

// Adds to `counts[n]` the number of bitmaps that have bit n set.
inline fn count_each_bit(chunk: [Bitmap], edit counts: [Int; 32]) {
  require chunk.size <= chunk_size
  claim every n in 0..32 { counts[n] == (old counts)[n] + count_with_bit(chunk, n) }

  for shift in 0..8 {
    sum = count_four_bits(chunk, shift)
    for byte in 0..4 {
      invariant every n in 0..32 {
        counts[n]
          == (old counts)[n]
            + if n % 8 < shift or (n % 8 == shift and n / 8 < byte) {
              count_with_bit(chunk, n)
            } else {
              0
            }
      }

      counts[8 * byte + shift] += byte_of(sum, byte)
    }
  }
}

// Counts one bit of each byte of the bitmaps, in the same byte of the result.
inline fn count_four_bits(chunk: [Bitmap], shift: Int) -> u32 {
  require chunk.size <= chunk_size, 0 <= shift < 8
  claim every byte in 0..4 {
    byte_of(result, byte) == count_with_bit(chunk, 8 * byte + shift)
  }

  var sum: u32 = 0
  for at, bitmap in chunk {
    invariant every byte in 0..4 {
      byte_of(sum, byte) == count_with_bit(chunk[..at], 8 * byte + shift)
    }

    proof bytes_never_carry(sum, bitmap.bits, shift)
    sum += (bitmap.bits >> shift) & 0x0101_0101
  }

  sum
}

inline fn byte_of(word: u32, byte: Int) -> Int { Int((word >> (8 * byte)) & 0xff) }

proof fn bytes_never_carry(sum: u32, bits: u32, shift: Int) {
  require 0 <= shift < 8, every byte in 0..4 { byte_of(sum, byte) < 255 }
  claim every byte in 0..4 {
    byte_of(sum +% ((bits >> shift) & 0x0101_0101), byte)
      == byte_of(sum, byte) + Int(has_bit(bits, 8 * byte + shift))
  } by bits
}

inline fn FixedTable.count_full_neighborhoods(self) -> Int {
  claim result == count_full(@tags, 0, @home_count())

  var count = 0, start: Size = 0
  while start < @home_count() {
    width = min(32, @home_count() - start)
    full = run_starts(occupied(@tags, start), width)

    proof ones_count_full(@tags, start, width, full)
    count += full.count_ones()
    start += width
  }

  count
}

// Sets each of the first `width` bits that begins a run of 31 set bits.
inline fn run_starts(mask: u64, width: Int) -> u64 {
  require 0 <= width <= 32
  claim every n in 0..64 {
    has_bit(result, n) == (n < width and every distance in 0..31 { has_bit(mask, n + distance) })
  } by bits

  // Bit n stays set if it begins a run of 2, 4, 8, 16 and then 31.
  var runs = mask
  for step in [1, 2, 4, 8, 15] { runs &= runs >> step }
  runs & ((u64(1) << width) - 1)
}

spec fn is_full(tags: [u8], home: Int) -> Bool {
  every distance in 0..neighborhood_size { is_occupied(tags, home + distance) }
}

spec fn count_full(tags: [u8], start: Int, end: Int) -> Int {
  range_list(start, end).count(home => is_full(tags, home))
}

proof fn ones_count_full(tags: [u8], start: Int, width: Int, full: u64) {
  require 0 <= width <= 32,
    every n in 0..64 { has_bit(full, n) == (n < width and is_full(tags, start + n)) }
  decreases width
  claim full.count_ones() == count_full(tags, start, start + width)

  if width > 0 {
    shifts_down(full)
    ones_count_full(tags, start + 1, width - 1, full >> 1)
  }
}

proof fn shifts_down(mask: u64) {
  claim mask.count_ones() == Int(has_bit(mask, 0)) + (mask >> 1).count_ones()
  claim every n in 0..64 { has_bit(mask >> 1, n) == has_bit(mask, n + 1) }
}
