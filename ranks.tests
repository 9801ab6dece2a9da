import random

// Returns the ranks in order, by the set's own search.
pub fn in_order(ranks: Ranks) -> List<Rank> {
  var found = List<Rank>()
  while ranks.after(found.last() else before_first) is some(rank) { found.push(rank) }
  found
}

// Enough ranks come and go for runs to split, and then to join and empty.
test "it behaves like a sorted list" (seed: u64) {
  var rng = random.new(seed), ranks = Ranks.new()
  var plain = List.filled_by(3 * max_run_size, key => (rng.below(9), key - max_run_size))
  for rank in plain { ranks.add(rank) }
  expect ranks.runs.size > 2

  while plain.pop() is some(rank) {
    ranks.remove(rank)
    for at, run in ranks.runs {
      expect run.size < max_run_size and (run.size > min_run_size or at == ranks.runs.size - 1)
    }

    if plain.size % 32 != 0 { continue }
    expect in_order(ranks) == plain.sorted()
    expect ranks.after(rank) == plain.filter(other => other > rank).min()
  }

  expect ranks.memory_size() == 0
}
