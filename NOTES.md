# Notes

## Open questions about the spec
None.

## Rules that must always hold
1. A key gives back the value that I last stored for it, until I remove it or clear the map. No
   other key is found.
2. Every key is stored once: in its home's neighborhood and marked in that home's bitmap, or else
   in the overflow list with its home flagged. So a lookup never searches the table.
3. Moving entries never loses, adds or changes one. That goes for a shuffle, whether or not it frees
   a slot, and for making room or shrinking, by my call or by itself.
4. Unless I make room, the table grows only when it's reasonably full, however my keys collide.
   Nor can colliding keys make it rearrange itself over and over.
5. If I remove entries as I iterate, I still see every other entry exactly once.
6. The figures that the map reports are true of it. In an optimized build, bytes per entry is never
   more than 3%, or 32 KB in all, too low, apart from README.md's limit for a copy.
7. A map refuses a cursor unless the map that made it had the same options, and the same new keys
   and resizes in the same order, barring a very rare coincidence. It always refuses the cursor of
   one with another capacity, and a step with a cursor that it accepts never panics. Removals,
   clearing, changes of value, and making room or shrinking that leaves the capacity alone never end
   a walk.
8. Finding a walk's first entry is quick, however much of the table is empty.
9. Once I've made room for n entries, no insertion grows the table until it would hold more than n,
   unless I shrink it first.
10. A size that hovers around one number doesn't make the table shrink and grow over and over.

## Other rules that a user would notice
- A table has at least 32 home slots, and 31 more slots after the last home. A map that has never
  had a key allocates its entries at its first insertion, even after I make room.
- An insertion looks for a free slot up to 2,048 slots each way, and starts its shuffle from the
  nearer side. If neither side gives it one, the key overflows.
- Removing and clearing move nothing, and keep the hash. So a key that stays in the map leaves the
  overflow list only when the table doubles, is resized or gets a new hash.
- The overflow list gives back its spare memory whenever removals have halved it, unless it's tiny.
- A new key gets the table a new hash, at the same size, if the overflow list is long and enough
  keys were removed since this last happened. Enough is more than both 256 and a sixteenth of the
  homes. The list is long if it has more keys than that, or at least 500 and a tenth of the map's.
  That call takes about as long as a doubling, and may briefly need twice the table's memory.
  A pile-up without removals waits for a doubling.
- A doubling takes one more new hash if it would leave any key overflowed, or a stretch of 8,192
  slots over 56% full. In a large table it then takes about three times as long. It does that just
  once, so keys that are aimed at both hashes may stay overflowed. A pile-up that's too slight for
  either test may overflow again, in part, as the table fills.
- A resize's hash depends on the keys that the map was given and those that it still holds. So two
  resizes are the same, for rule 7, only if they took the same keys to the same capacity.
- The room that's kept for `make_room(n)` is the capacity that the call gave, or the fitted capacity
  for n if the map had the room already. None is kept if the expected size covers n. After several
  calls, the largest n and the largest capacity count.
- Bytes per entry counts the slots, the index of their blocks, and the overflow list with its index
  and spare room. An optimized build packs an entry whose value takes 1 to 4, 9 to 11 or 17 bytes.
  Under `stet run` or in a test, those and empty values are padded, and take more than it says.
- The moves of a shuffle that fails are counted too.
- `crowding()` leaves keys in the overflow list out of its keys per home and its distances.
- An average of nothing is none: bytes per entry in an empty map, and moves before any insertion.
