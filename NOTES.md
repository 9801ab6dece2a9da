# Notes

## Open questions about the spec
- Must bytes per entry be within 3% for a copy too? The overflow list has a standard `Map`, which
  loses its spare room in a copy, and a package can't see that. With an eighth of a million keys
  overflowed, a copy's figure was 9% too low after 100 more keys, and 4% too high if the original
  had lost a third. A table of our own would cure that, but couldn't have the `Map`'s secret seed,
  which keeps lookups quick in a flood.

## Rules that must always hold
1. A key gives back the value that I last stored for it, until I remove it. No other key is found.
2. Every key is stored once: in its home's neighborhood and marked in that home's bitmap, or else
   in the overflow list with its home flagged. So a lookup never searches the table.
3. A shuffle loses nothing, whether or not it frees a slot.
4. The table grows only when it's reasonably full, however my keys collide.
5. If I remove entries as I iterate, I still see every other entry exactly once.
6. The figures that the map reports are true of it.
7. A map refuses a cursor unless the map that made it had the same options and the same new keys, in
   the same order, barring a very rare coincidence. Removals and changes of value never end a walk.
8. Finding a walk's first entry is quick, however much of the table is empty.

## Other rules that a user would notice
- A table has at least 32 home slots, and 31 more slots after the last home.
- An insertion looks for a free slot up to 2,048 slots each way, and starts its shuffle from the
  nearer side. If neither side gives it one, the key overflows.
- A removal moves nothing. So a key leaves the overflow list only when it's removed, or when the
  table grows or gets a new hash.
- Only a walk's first entry is sure to be found quickly. A later step may scan a stretch of slots
  that removals have emptied. So may the removal of the first entry, but just once for each stretch.
- A new key gets the table a new hash, at the same size, if the overflow list is longer than both
  256 and a sixteenth of the homes, and more keys than that were removed since this last happened.
  That call takes about as long as a doubling, and may briefly need twice the table's memory.
  A pile-up without removals waits for a doubling.
- The order of entries depends only on the options and the calls that were made, so it's the same
  on every run.
- Copying or merging a map by walking it doesn't crowd the target, unless the two share a hash.
  They do if they have the same size and seed and haven't doubled, or if they reached 65,536 homes
  by the same calls. Then many keys may overflow, until the target doubles or gets a new hash.
- Bytes per entry is for an optimized build, which packs an entry whose value takes 1 to 4, 9 to 11
  or 17 bytes. Under `stet run` or in a test, those and empty values are padded, and take more.
- Bytes per entry counts the slots, the index of their blocks, and the overflow list with its index
  and spare room. It's within 3% of the allocator, or 32 KB in all, and that holds in worse floods
  too: with up to 98% of the keys overflowed, we measured no difference over 20 KB.
- For a copy of a map, it may also be off by up to 72 bytes for each overflowed key, with `Int`
  values. That lasts until the copy's list next gives back its memory, or its table doubles.
- The overflow list gives back its spare memory whenever removals have halved it, unless it's tiny.
- Moves are counted for new keys, including those of a shuffle that fails. Those of a doubling or a
  new hash aren't.
- `crowding()` leaves keys in the overflow list out of its keys per home and its distances.
- An average of nothing is none: bytes per entry in an empty map, and moves before any insertion.
