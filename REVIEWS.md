# Reviews

## 2027-01-07, at fd031dd
One bug, in a report. I found no lost entry, wrong lookup or wrong capacity.

### What I tried
All of it ran in optimized builds, from callers that aren't committed.
- 220 million random calls against a plain `Map` and a model of the capacity rules in NOTES.md, with
  46,714 shrinkings by itself among them. They mixed `make_room`, `shrink`, `clear`, `retain` and
  walks that remove, with optional values, keys at both ends of `Int`, and 50% to 100% growth.
- Keys at regular strides, packed pairs and floats' bits, under 12 seeds. At worst 72 of 60,000
  overflowed.
- Copies and merges of up to 10 million keys, and caches that evict in a walk's order.
- Storing a value that was just read from the same map, across doublings and a shrinking. Values of
  64 KB, and `shrink` with the largest `Size`.
- `bytes_per_entry` against the allocator, for over 40 types of value.

### Bugs
**1. `bytes_per_entry` is up to 17% too low for some wide values.**
- **Input:** a `HopscotchMap<[u8; 256]>` with an `expected_size` of 1,000,000 gets the keys 0 to
  999,999. Then call `bytes_per_entry(256)`, 256 being what one value takes in a List.
- **Right answer:** about 361. The allocator handed out 361,226,403 bytes for the map, and the
  process grew by 361,259,008. README.md and NOTES.md promise a figure within 3% of that, or 32 KB
  in all, and rule 6 says that the map's figures are true.
- **What it did:** it returned 298.98, which leaves out 62 MB.
- **Also wrong,** each by about 62 bytes an entry at 100,000 keys: `[Int; 32]` and `[F32; 64]`
  (17%), `[Int; 40]` (14%), `[u8; 512]` and `[F32; 128]` (10%), a record of an `Int` and an
  `[Int; 64]` (9%), and `[Int; 128]` (5%). It's right for `[u8; 255]`, `[Int; 33]`, `[Int; 63]` and
  every type under 256 bytes that I tried.

### Gaps for the owner to decide
README.md or NOTES.md allows each of these, but each could hurt a user. Values are `Int`.
1. **Making room for each batch turns off shrinking by itself.** With the option on, call
   `make_room(size + 1000)` before each of 1,000 batches of 1,000 keys. Remove all but 10,000, and
   add a key. The capacity stays at 1,138,688, which is 24 MB, where the ticket's rule gives 22,223
   and under 0.5 MB. This is the open question in NOTES.md.
2. **A cache in a table that's much too large for it never gets a new hash.** With an
   `expected_size` of 1,000,000, keep 50,000 keys by evicting a new walk's first entry for each new
   key. After 20 million keys, 49,966 of the 50,000 had overflowed, and a lookup took 23 ns instead
   of 10. With 100,000 and 5,000 it was 4,967, after 2 million. A new hash needs more overflowed
   keys than a sixteenth of the homes, and these caches don't have that many keys in all.
3. **A cursor that's wrongly accepted can panic, and not only skip entries.** A and B both get the
   keys 0 to 999, but B removes each key from 10 on as soon as it has stored it. They end with
   capacities of 2,048 and 32. After 500 steps in A, `B.can_resume(cursor)` is true, and `B.next`
   panics with "The index is out of range". The owner has accepted that such maps can't always be
   told apart, but these two differ in capacity.
4. **Maps that share a hash crowd each other in a merge, and `make_room` doesn't part them.** Two
   new maps each get `make_room(10_000_000)`, and then 5 million and 10 million different keys.
   Filling the first to 10 million from a walk of the second left 1,944,790 overflowed, in 1.5 s.
   The owner has accepted that a pile-up waits for a doubling, but here none is coming. Copies of a
   map under 65,536 homes do it too, which NOTES.md leaves out: 1,691 of 29,000 overflowed.
5. **A copy's `bytes_per_entry` is too low when many keys have overflowed.** A copy of a map of a
   million keys, 124,432 of them overflowed once it had 100 more, reported 29.6 MB and held 32.4 MB.
6. **A whole walk of an emptied table is slow.** After `remove` took all but 10 of 10 million keys,
   each walk of those 10 took 2.6 ms. `shrinks_when_sparse` doesn't help until a new key comes.

## 2027-01-07, second review, at a750268
Two small bugs, both about speed. I found no lost entry, wrong lookup, wrong capacity or panic. The
code is the same as in the review above, so its bug and gaps are still open.

### What I tried
I looked where the review above didn't, from callers that aren't committed.
- The package from another project: a release, `stet prove deps`, and that project's own claims
  about maps of bytes and of records.
- A map that's a `const`, one that eight tasks read, and ones that tasks build and hand back. The
  map's 88 tests pass as JavaScript, and the 86 that can run as Wasm pass there.
- The option off, against the code from before the ticket. Order, capacities and totals were the
  same through 40 random histories, and the benchmark showed no slowdown above its noise.
- `bytes_per_entry` against the allocator for 28 types, such as `i128`, variants and tuples, from 10
  to about 300,000 keys, and for 12 types with long overflow lists. The process's peak memory in a
  doubling, a new hash and a shrinking by itself.
- Keys that are multiples of the hash's own constant or of Fibonacci numbers, Morton codes, ASCII
  digits and ids with timestamps, under 50 to 300 seeds each. At most 1 key in 200 overflowed.
- Merges into maps at several stages of growth, reloading a map from its own walk eight times, and
  turnover at 50% to 100% full.
- 300 million keys in one map, and an overflow list of 15 million.

### Bugs
Values are `Int`, and the builds are optimized.

**1. A pile-up can outlast the doubling that should end it.**
- **Input:** with the default options, A gets the keys 0 to 9,999,999 and B gets 0 to 899,999, both
  in rising order. Put A's entries into B from `A.entries()`, and stop when B doubles, which is at
  the 43,720th new key.
- **Right answer:** hardly any key is left in the overflow list. NOTES.md says that when two maps
  share a hash, "many keys may overflow, until the target doubles", and that a pile-up "waits for a
  doubling". A new map with the same 943,720 keys and the same capacity has none there.
- **What it did:** 42,995 keys had overflowed before the doubling, and 37,913 still had after it, in
  a table that was 45% full. Looking up the copied keys took 40 ns, against 25 in the new map. I
  then added -1, -2 and so on until B doubled again, and 32,243 were still overflowed.
- **If the merge goes on instead,** the list reaches 856,792 keys, and the next doubling empties it.

**2. `clear` is 10 to 100 times slower than removing the keys, in a large table that has very few.**
- **Input:** in a map with an `expected_size` of 10,000,000, put one key and call `clear`, 100,000
  times over. Then do the same with `remove` in place of `clear`.
- **Right answer:** about the same time. README.md calls `clear` the quicker way, and NOTES.md says
  that "the two take about as long" in a table that's under about 1% full.
- **What it did:** a round took 470 ns with `clear` and 50 ns with `remove`. With an `expected_size`
  of 100,000,000 it was 6,000 ns and 60, and with 1,000,000 it was 140 and 50. That's little for one
  call, but it adds up in a large scratch map that's cleared after each small job.

### Gaps for the owner to decide
1. **`shrink(room_for: n)` keeps no room if the table has that size already.** With
   `shrinks_when_sparse`, fill a map with a million keys. Then repeat: `clear()`,
   `shrink(room_for: 100_000)`, and put 100,000 keys. In the first round the capacity stays at
   111,112. In the second, the first key takes it to 32, and it doubles 12 times. The rounds go on
   by turns. NOTES.md allows this, since that `shrink` changes nothing. But README.md says that the
   room is kept "until a key is removed", and none was removed after the call.
2. **Unrelated maps share a hash if the same key made each of them double.** Two maps with an
   `expected_size` of 90,000 get 0 to 89,999 and 1,000,000 to 1,089,999, and then both get the key
   -1. The second gets 89,000 more. Putting 89,000 new keys into the first from a walk of the second
   left 34,335 of 179,001 overflowed. NOTES.md's list of maps that share a hash leaves this out.
3. **The two descriptions of `value_size` disagree for an empty value,** as in a map that's used as
   a set. The comment on `bytes_per_entry` asks for the bytes that a value takes in a List, which is
   1 for an empty record. A million keys then report 15.6 MB and hold 14.5 MB, so the figure is 8%
   too high. README.md asks for the bytes in one value, and 0 gives the right figure.
