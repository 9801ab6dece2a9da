test "a key's home is inside the table" (key: Int, home_count: u32, seed: u64) {
  hasher = Hasher(Int(home_count) + 1, seed)
  expect 0 <= hasher.address(key).home <= home_count
}

// With as many random keys as homes, 37% of the homes get no key, and the busiest gets about 7.
test "keys at a regular stride spread as random ones do" {
  stride = each([-1, 10, 1000, 832_040, (1 << 32) + 1] + List.filled_by(52, shift => 1 << shift))
  hasher = Hasher(4096, each(u64(0), 1))
  var counts = List.filled(4096, 0)
  for n in 0..4096 { counts[hasher.address(n * stride).home] += 1 }
  expect counts.count(count => count == 0) < 4096 * 40 / 100
  expect counts.all(count => count <= 9)
}

test "keys that share a home are scattered by another size or seed" {
  crowded = Hasher(64, 0)
  other = each(Hasher(128, 0), Hasher(64, 1), crowded.reseeded(0), crowded.split().reseeded(0))
  var homes = Set<Int>()
  for key in 0..64 * 64 {
    if crowded.address(key).home == 7 { homes.add(other.address(key).home) }
  }

  expect homes.size > 30
}

test "a split sends a home's keys to the two homes that replace it" (key: Int, home_count: u32) {
  hasher = Hasher(Int(home_count) + 1, 0)
  expect hasher.split().address(key).home / 2 == hasher.address(key).home
}
