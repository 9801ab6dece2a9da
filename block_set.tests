import random

// Returns the members in order, by the set's own search.
fn members(set: BlockSet) -> List<Int> {
  var found = List<Int>()
  while set.first_from((found.last() else -1) + 1) is some(block) { found.push(block) }
  found
}

// These sizes are on either side of each new level. Each step adds or removes a block.
test "it behaves like a Set" (seed: u64) {
  count = each(1, 64, 65, 4096, 4097, 262_145)
  var rng = random.new(seed), set = BlockSet.new(count), plain = Set<Int>()
  blocks = [0, count - 1]
    + List.filled_by(6, _ => rng.below(count)).flat_map(block => [block, max(block - 1, 0)])
  for _ in 0..40 {
    block = blocks[rng.below(blocks.size)]
    if rng.chance(0.5) {
      set.add(block)
      plain.add(block)
    } else {
      set.remove(block)
      _ = plain.swap_remove(block)
    }

    start = rng.below(count + 1)
    expect set.first_from(start) == plain.keys().filter(member => member >= start).min()
    expect members(set) == plain.keys().sorted()
  }
}
