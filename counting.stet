// Counts how crowded a table is, without branching on what any slot holds.

part of fixed_table

// The bitmaps are counted in chunks that stay in the cache, and whose counts fit in a byte.
const chunk_size = 224

pub simd fn FixedTable.crowding(self) -> Crowding {
  var crowding = Crowding { overflow_size: @overflow.size() }
  var homes_by_bit = [0; 32]
  for start in 0..@home_count() by chunk_size {
    chunk = @bitmaps[start..min(start + chunk_size, @home_count())]
    for bitmap in chunk {
      crowding.homes_by_key_count[bitmap.neighbors().count_ones()] += 1
    }

    count_each_bit(chunk, edit homes_by_bit)
  }

  for distance in 0..neighborhood_size {
    crowding.keys_by_distance[distance] = homes_by_bit[distance]
  }

  crowding.flagged_homes = homes_by_bit[neighborhood_size]
  crowding.full_neighborhoods = @count_full_neighborhoods()
  crowding
}

// Adds to `counts[n]` the number of bitmaps that have bit n set. Each pass counts four bits, one in
// each byte of its sum.
inline fn count_each_bit(chunk: [Bitmap], edit counts: [Int; 32]) {
  require chunk.size <= chunk_size

  for shift in 0..8 {
    var sum: u32 = 0
    for bitmap in chunk { sum += (bitmap.bits >> shift) & 0x0101_0101 }

    for byte in 0..4 { counts[8 * byte + shift] += Int((sum >> (8 * byte)) & 0xff) }
  }
}

inline fn FixedTable.count_full_neighborhoods(self) -> Int {
  var count = 0
  for start in 0..@home_count() by 32 {
    // Bit n stays set if slot `start + n` begins a run of 2, 4, 8, 16 and then 31 entries.
    var runs = occupied(@tags, start)
    for step in [1, 2, 4, 8, 15] { runs &= runs >> step }
    homes = (u64(1) << min(32, @home_count() - start)) - 1
    count += (runs & homes).count_ones()
  }

  count
}
