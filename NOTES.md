# Notes

## Open questions about the spec
None.

## Rules that must always hold
1. A key gives back the value that I last stored for it, until I remove it or clear the map. No
   other key is found.
2. Every key is stored once: in its home's neighborhood and marked in that home's bitmap, or else
   in the overflow list with its home flagged. So a lookup never searches the table.
3. A shuffle loses nothing, whether or not it frees a slot.
4. Unless I make room, the table grows only when it's reasonably full, however my keys collide.
   Nor can colliding keys make it rearrange itself over and over.
5. If I remove entries as I iterate, I still see every other entry exactly once.
6. The figures that the map reports are true of it. In an optimized build, bytes per entry is never
   more than 3%, or 32 KB in all, too low, apart from the limit below for a copy.
7. A map refuses a cursor unless the map that made it had the same options, and the same new keys
   and resizes in the same order, barring a very rare coincidence. It always refuses the cursor of
   one with another capacity, and a step with a cursor that it accepts never panics. Removals,
   clearing, changes of value, and making room or shrinking that leaves the capacity alone never end
   a walk.
8. Finding a walk's first entry is quick, however much of the table is empty.
9. Making room or shrinking never loses, adds or changes an entry, and rule 2 still holds after it.
   That goes for a map that shrinks by itself too.
10. Once I've made room for n entries, no insertion grows the table until it would hold more than
    n, unless I shrink it first.
11. A size that hovers around one number doesn't make the table shrink and grow over and over.

## Other rules that a user would notice
- A table has at least 32 home slots, and 31 more slots after the last home.
- An insertion looks for a free slot up to 2,048 slots each way, and starts its shuffle from the
  nearer side. If neither side gives it one, the key overflows.
- A removal moves nothing. So a key leaves the overflow list only when it's removed, or when the
  table doubles, is resized or gets a new hash.
- Only a walk's first entry is sure to be found quickly. A later step may scan a stretch of slots
  that removals have emptied. So may the removal of the first entry, but just once for each stretch.
- A new key gets the table a new hash, at the same size, if the overflow list is long and enough
  keys were removed since this last happened. Enough is more than both 256 and a sixteenth of the
  homes. The list is long if it has more keys than that, or at least 500 and a tenth of the map's.
  That call takes about as long as a doubling, and may briefly need twice the table's memory.
  A pile-up without removals waits for a doubling.
- A doubling takes one more new hash if it would leave any key overflowed, or a stretch of 8,192
  slots over 56% full. In a large table it then takes about three times as long. It does that just
  once, so keys that are aimed at both hashes may stay overflowed. A pile-up that's too slight for
  either test may overflow again, in part, as the table fills.
- The order of entries depends only on the options and the calls that were made, so it's the same
  on every run.
- Copying or merging a map by walking it doesn't crowd the target, unless the two share a hash.
  They do if they have the same size and seed and haven't doubled or been resized, or if they
  reached their last resize, or 65,536 homes, by the same calls. Then many keys may overflow, until
  the target doubles, is resized or gets a new hash.
- The fitted capacity for n entries is that of a new map with an expected size of n and this map's
  growth percentage. A resize is making room or shrinking, by my call or by itself, that changes the
  capacity.
- Making room for n leaves the table alone if the map can reach n entries without growing. Otherwise
  the capacity becomes the fitted capacity for n, or doubles if that's more. A request that's too
  large for memory fails as such an expected size does.
- Shrinking with room for n gives the fitted capacity for the size or n, whichever is more, and
  frees the memory. It leaves the table alone if that's no less than the present capacity.
- A map is sparse when its size is under a quarter of its capacity times its growth percentage.
  With `shrinks_when_sparse`, which is off by default, a new key shrinks a sparse map if any key was
  removed or cleared since the last resize or call of `shrink`. No other call does, since it would
  end a walk (rule 7).
- That gives the fitted capacity for twice the size before the new key, or for the expected size if
  that's more. It changes nothing if that's no less than the present capacity.
- If I make room for n, and that's over the expected size, the map doesn't shrink by itself below
  the capacity that this gave, or below the fitted capacity for n if it had the room already. That
  lasts until a new key takes the map past the largest such n, or `shrink` makes the table smaller.
- A resize takes a new hash, which depends on the keys that the map was given and those that it
  still holds. So about as few overflow as in a new map. Two resizes are the same, for rule 7, only
  if they took the same keys to the same capacity.
- A resize takes about as long as building the new table by hand, and holds both tables meanwhile.
- A map that has never had a key allocates its entries at its first insertion, even after I make
  room.
- Clearing is like removing every key, but quicker. In a table that's under about 1% full, the two
  take about as long, and clearing a handful of keys from millions of slots is slower. The capacity
  and the hash stay, and the overflow list gives back its memory.
- Bytes per entry is for an optimized build, which packs an entry whose value takes 1 to 4, 9 to 11
  or 17 bytes. Under `stet run` or in a test, those and empty values are padded, and take more.
- Bytes per entry counts the slots, the index of their blocks, and the overflow list with its index
  and spare room. It's within 3% of the allocator, or 32 KB in all, and that holds in worse floods
  too: with up to 98% of the keys overflowed, we measured no difference over 20 KB. Where a wide
  value's size can't settle its padding, the figure is the larger one, as README.md says.
- For a copy of a map, it may also be off by up to 72 bytes for each overflowed key, with `Int`
  values. That lasts until the copy's list next gives back its memory, or its table doubles or is
  resized.
- The overflow list gives back its spare memory whenever removals have halved it, unless it's tiny.
- Moves are counted for new keys, including those of a shuffle that fails. Those of a doubling, a
  resize or a new hash aren't. Resizing and clearing leave all the insertion totals alone.
- `crowding()` leaves keys in the overflow list out of its keys per home and its distances.
- An average of nothing is none: bytes per entry in an empty map, and moves before any insertion.
