// A set of block numbers that finds its next member in a few steps, however far away that is.

// Each word has the bits of 64 numbers. If there are several, the summary is the set of the words
// that aren't 0.
pub type BlockSet { words: List<u64>, summary: Box<BlockSet>? }

pub spec fn BlockSet.is_valid(self) -> Bool {
  opaque

  if @summary is some(summary) {
    summary.is_valid() and every index: Int {
      summary.has(index) == (0 <= index < @words.size and @words[index] != 0)
    }
  } else {
    @words.size <= 1
  }
}

pub spec fn BlockSet.has(self, block: Int) -> Bool {
  opaque
  0 <= block < 64 * @words.size and has_bit(@words[block / 64], block % 64)
}

// Returns an empty set with room for the numbers below `count`.
pub fn BlockSet.new(count: Size) -> BlockSet {
  claim result.is_valid() and every block: Int { not result.has(block) }
  decreases count

  words = List.filled(count.ceil_div(64), u64(0))

  // allow(deep-input): each level is a 64th of the last, so there are ten at most.
  BlockSet { summary: if words.size > 1 { Box.of(BlockSet.new(words.size)) } else { none }, words }
}

pub inline fn BlockSet.contains(self, block: Size) -> Bool {
  claim result == @has(block)

  (@words[block >> 6] >> (block & 63)) & 1 != 0
}

pub fn BlockSet.add(edit self, block: Size) {
  claim if (old self).is_valid() { @is_valid() }
  claim every other: Int { @has(other) == (other == block or (old self).has(other)) }

  @words[block / 64] |= bit_of(block)
  if edit @summary is some(summary) { summary.add(block / 64) }
}

pub fn BlockSet.remove(edit self, block: Size) {
  claim if (old self).is_valid() { @is_valid() }
  claim every other: Int { @has(other) == (other != block and (old self).has(other)) }

  @words[block / 64] &= ~bit_of(block)
  if @words[block / 64] == 0 and edit @summary is some(summary) { summary.remove(block / 64) }
}

// Returns the least member that's `start` or more.
pub fn BlockSet.first_from(self, start: Size) -> Size? {
  claim if result is some(first) { first >= start and (@has(first) or not @is_valid()) }
  claim every block: Int {
    if @is_valid() and @has(block) and block >= start { result is some(first) and first <= block }
  }

  rest = (try @words.get(start / 64)) >> (start % 64)
  if rest != 0 { return start + rest.trailing_zeros() }
  index = try (try @summary).first_from(start / 64 + 1)
  64 * index + @words[index].trailing_zeros()
}

// The bytes in its words, at every level.
pub fn BlockSet.memory_size(self) -> Int {
  8 * @words.size + if @summary is some(summary) { summary.memory_size() } else { 0 }
}

inline fn bit_of(block: Size) -> u64 { u64(1) << (block % 64) }
