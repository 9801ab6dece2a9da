# hopscotch
A hash map from `Int` keys to fixed-size values, for Stet programs that mostly read. Lookups stay
short even when the table is nearly full.

Each key lies within 30 slots of its home slot, and the home has a bitmap of the neighbors that
hold its keys. An insertion shuffles other entries along to bring a free slot that close. If it
can't, the key goes in an overflow list and its home is flagged. The table grows only with the
number of keys, or when you make room, and never because keys collide. If keys pile up while others
are being removed, as in a cache that evicts the first entries of a walk, the table takes a new hash
and stays the same size.

## Using it
In your project, run `stet add PATH/TO/THIS/FOLDER local/hopscotch`. Then:

```stet
import local/hopscotch { HopscotchMap }

fn main() {
  var visits = HopscotchMap<Int>.new()
  for page in [7, 42, 7, 1000, 7, 42] { visits.get_or_insert(page, 0) += 1 }
  Console.print("page 7: {visits.get(7) else 0}")  // page 7: 3

  visits.retain((_, edit count) => count > 1)
  Console.print("{visits.size} pages were visited again")  // 2 pages were visited again
}
```

A value can be of any `Plain` type, such as a number, or an array or a record of numbers.

| Call | What it does |
|-|-|
| `new(options)` | Makes an empty map. The options may be left out. |
| `get(key)`, `has(key)` | Looks a key up. You can change the value in place. |
| `put(key, value)` | Stores a value, and returns the one that it replaces. |
| `get_or_insert(key, value)` | Returns the key's value, storing `value` first if the key is new. |
| `remove(key)` | Takes a value out and returns it. The capacity stays. |
| `clear()` | Removes every key. The capacity stays. |
| `make_room(total)` | Lets the map reach `total` entries in all without growing. |
| `shrink(room_for)` | Fits the table to its entries, or to `room_for` in all if that's more. It may be left out. |
| `entries()` | Gives each `key` and `value` to a `for` loop, in no particular order. |
| `retain(keep)` | Removes the entries for which `keep` returns false. It may also edit them. |
| `cursor()`, `next(edit cursor)` | Walks the entries while you remove any keys or change any values. |
| `can_resume(cursor)` | Is false after a new key or a resize, or for another map's cursor. `next` would then panic. |
| `size`, `capacity()` | The numbers of entries and of home slots. |
| `crowding()` | Keys per home, distances from home, full neighborhoods and the overflow list's size. |
| `insertions` | Totals of moves and failed shuffles, with `moves_per_insertion()`. |
| `bytes_per_entry(value_size)` | Memory for each entry in an optimized build, spare room included. Pass [the bytes in one value, padding included](#bytes-per-entry). |

| Option | Default | What it sets |
|-|-|-|
| `expected_size` | 0 | How many entries fit before the table grows. |
| `grow_at_percent` | 90 | How full the table gets before it doubles, from 50 to 100. |
| `seed` | 0 | The hash function. Pass a random number if strangers pick the keys. |
| `shrinks_when_sparse` | false | Whether the map [shrinks by itself](#shrinking-by-itself) after removals. |

A map refuses a cursor unless the map that made it had the same capacity and options, and the same
new keys and resizes in the same order. So a copy accepts the original's cursors until either gets a
new key or is resized. That can't catch every mix-up. Maps of one capacity that differ only in their
removals accept each other's cursors, unless they held different keys at a resize, and so may any
two of one capacity by a very rare coincidence of their 64-bit fingerprints. The walk may then skip
entries without warning, but it doesn't panic.

The hash isn't cryptographic. But keys that are made to collide don't enlarge the table. They go in
the overflow list, where a lookup uses a standard `Map`, and adding or removing one also takes a
binary search.

demo/main.stet is a longer example, with a cursor and the reports. To try it:

    stet build demo/main.stet -o tmp/demo && tmp/demo

## Making room, shrinking and clearing
```stet
import local/hopscotch { HopscotchMap }

fn main() {
  var sessions = HopscotchMap<Int>.new()
  sessions.make_room(90_000)  // None of these insertions has to wait for a doubling.
  for id in 0..90_000 { sessions.put(id, 0) }
  Console.print("{sessions.capacity()} slots at the peak")  // 100000 slots at the peak

  sessions.retain((id, edit _) => id < 500)
  sessions.shrink(room_for: 900)
  Console.print("{sessions.capacity()} slots after it")  // 1000 slots after it

  sessions.clear()
  Console.print("{sessions.size} keys in {sessions.capacity()} slots")  // 0 keys in 1000 slots
}
```

The *fitted capacity* for n entries is that of a new map with an `expected_size` of n, and this
map's `grow_at_percent`.
- `make_room` does nothing if the map has the room already. Otherwise the table gets the fitted
  capacity, or doubles if that's more, so it's cheap to call before each small batch. A request
  that's too large for memory fails as such an `expected_size` does.
- `shrink` gives the table the fitted capacity, even below the original `expected_size`, and frees
  the rest of its memory. It leaves the table alone unless that makes it smaller.
- `clear` is a quicker way to remove every key, and frees the overflow list. A cursor that was
  accepted still is, and finds nothing more.

A `make_room` or `shrink` that changes the capacity is a *resize*. It ends every walk, and changes
the hash and the order of entries. It takes about as long as building the new table by hand, and
holds both tables meanwhile. None of the three calls changes `insertions`.

## Shrinking by itself
A map is *sparse* when it's under a quarter as full as `grow_at_percent`, which by default is 22.5%.
With `Options { shrinks_when_sparse: true }`, a map that `remove`, `retain` or `clear` has left
sparse shrinks when the next new key is stored. It gets the fitted capacity for twice its size, or
for its `expected_size` if that's more, unless that's no smaller than it is. So a map that falls
from a million keys to 10,000 goes from 44 MB to under 0.5 MB.
- It's a resize, so that one insertion takes as long as a `shrink`. Afterward the table doubles as
  usual. The size has to double before it grows, or about halve before it shrinks again.
- The removals themselves don't shrink the table, so they still end no walk. If no new key may come
  for a long time, call `shrink`.
- Room from `make_room(n)` is kept until a new key takes the map past n, or `shrink` makes the table
  smaller. So a map that's filled to exactly n keeps that room when it's emptied.
- After `shrink`, whether or not it changed the capacity, the map keeps the room that it has until
  another key is removed or cleared.

## Bytes per entry
Pass `bytes_per_entry` the bytes in one value, padding included, in an optimized build. A record's
padding can be hard to guess, so copy demo/value_size.stet to measure your own.

| Value | Size to pass |
|-|-:|
| An empty record | 0 |
| `Int` | 8 |
| A record of an `Int` and a `u8`, which is packed | 9 |
| `[Int; 64]` | 512 |
| A record of an `Int` and an `[Int; 64]`, which is padded | 576 |

The figure is within 3% of what the allocator has handed out, or 32 KB in all, with two exceptions.
- **If the size is 256 or more and a multiple of 32, it can be too high by 21%,** plus those 32 KB.
  Some such values, like arrays of numbers, need padding between themselves and their keys, and
  others don't. The size can't tell them apart, so the map counts the padding: 56 bytes a slot if
  the size is a multiple of 64, and otherwise 24. A record of an `[Int; 33]` and an `[Int; 31]` has
  none, so a full map reports 646 bytes an entry and takes 584, which is 11% too high.
- For a copy with a long overflow list it can be off either way, within the limit in NOTES.md.

## Speed and memory
These are nanoseconds for each call, with random keys and `Int` values in a table that's 90% full,
on one core of a busy, shared Xeon server. The standard `Map`'s times are in parentheses.

| Keys | `get`, present | `get`, absent | `put`, with `expected_size` | `put`, growing | `remove` |
|-:|-:|-:|-:|-:|-:|
| 10,000 | 7 (10) | 6 (8) | 28 | 62 (78) | 15 (24) |
| 1,000,000 | 19 (44) | 16 (24) | 45 | 78 (47) | 35 (61) |
| 10,000,000 | 43 (74) | 31 (41) | 92 | 119 (85) | 72 (90) |

Give `expected_size` if you know it. Such a table takes 23.4 bytes for each entry, and an insertion
makes 0.08 moves. About 1 key in 8,000 overflows, or 1 in 700 after a long run of removals and
insertions. A table doubles in place, so growing needs little memory beyond its new size. To remove
many entries in one walk, `retain` is about twice as fast as a cursor.

A walk finds its first entry quickly, however much of the table is empty, so a map can serve as a
work list. Emptying one of 800,000 keys, with a new walk for each removal, takes about 0.05 seconds.
To time your own machine:

    stet build bench/main.stet -o tmp/bench && tmp/bench 10000 1000000 10000000

bench/load.stet is the load that the map was tuned on: an index of ids that takes 90% lookups, with
a steady turnover, walks and reports. Each time covers two builds and 50 million calls.

| Map | Before tuning | Now | Peak memory before | Now |
|-|-:|-:|-:|-:|
| 10,000 keys | 1.1 s | 0.9 s | | |
| 1 million | 2.9 s | 2.1 s | 73 MB | 55 MB |
| 10 million | 9.9 s | 5.8 s | 584 MB | 434 MB |
| 1 million, with 32-byte values, 99% full | 4.4 s | 3.3 s | 77 MB | 59 MB |

    stet build bench/load.stet -o tmp/load && tmp/load

## What's proved, and what's tested
Proved, for any keys, seed and options, after any series of calls:
- **Answers.** `get` and `has` find the value that was last stored for a key, until it's removed
  or cleared, and find no other key. `put`, `get_or_insert`, `remove` and an edit in place change
  that key alone. Those three calls return the value that the key had, if any. `size` is the number
  of keys.
- **Layout.** Every key is stored once: within 30 slots of its home and marked in that home's
  bitmap, or else in the overflow list with its home flagged. Nothing else is marked or flagged.
- **Shuffles, doublings and new hashes** come to an end and lose nothing, even if the shuffle fails
  partway.
- **Growth.** No call but `make_room` grows a table that's less than half full, or more than doubles
  it. `put` doubles it exactly when the key is new and the table was at least `grow_at_percent`
  full.
- **`make_room` and `shrink`** never lose, add or change an entry, and leave `insertions` alone.
  They give just the capacities that are described above, or else leave the table as it was. After
  `make_room(n)`, no insertion grows the table until it would hold more than n, unless you shrink it
  first. A resize makes `can_resume` false, even if later ones restore the capacity.
- **Shrinking by itself** comes to an end, never loses, adds or changes an entry, and doesn't happen
  without the option. Once removals of any kind have left the map sparse, the next new key gives it
  just the capacity that's described above, unless it's still keeping room from `make_room`, or
  `shrink` was called since. After any `shrink`, it doesn't happen until another key is removed or
  cleared.
- **A size that hovers** doesn't make the table shrink and grow by turns. While the size varies by
  less than a factor of two, as from 1,000 to 1,999, insertions and removals may shrink the table or
  grow it, but not both.
- **`clear`** leaves no key, and keeps the capacity and `insertions`. A walk that was under way can
  go on, and finds nothing more.
- **Walks.** `entries()` meets each entry once. A cursor meets no key twice, and meets every key
  that's still there at the end, whatever is removed or changed on the way. Storing a new key makes
  `can_resume` false, and no removal or change of a value does.
- **Other maps' cursors.** A map refuses the cursor of one with another capacity. No cursor that it
  accepts makes a step look for an entry in a slot that the table doesn't have.
- **`retain`** offers each entry once, keeps the edits, and removes just those that are rejected. If
  `keep` fails, the answers so far stand, and the entries that weren't offered are left alone.
- **Reports.** Each figure of `crowding()` is a true count of the bitmaps, the slots or the overflow
  list. `insertions` counts each new key, each that overflowed, and the moves of each insertion that
  didn't double the table, shrink it or give it a new hash.
- `get` never panics, and always returns.

Where the proofs stop:
- Only `get` is proved never to panic. For the other calls that's only tested, and the rules above
  say what's true when they return. It's also only tested that your own walk or `retain` ends.
- The rules for `retain`, `crowding()` and the counts of moves and overflows are proved of the inner
  code that does the work. It's only tested that the map's own calls pass its results on unchanged,
  and that offering an entry calls `keep` just once.
- The proofs are run for two types of value: `Int`, and a record of a float and some bytes. Other
  types use the same code. `keep` may answer, edit or fail in any way.
- Nothing is proved about speed, memory or how well the hash spreads keys. Every rule above would
  still hold if nearly all the keys overflowed.

For claims of your own, use `is_valid()` and `value_of(key)`, as proved.stet does. A claim about an
edit through `get_or_insert` may not be proved without one extra step, which says that only a value
has changed since it was lent:

```stet
import local/hopscotch { HopscotchMap }

// Does what `map.get_or_insert(key, 0) = value` does.
fn store(edit map: HopscotchMap<Int>, key: Int, value: Int) {
  claim if (old map).is_valid() { map.is_valid() }

  edit stored = map.get_or_insert(key, 0)
  spec lent = map
  stored = value
  prove map.has_same_layout(lent)
}

fn main() {
  var map = HopscotchMap<Int>.new()
  store(edit map, 7, 1)
}
```

Only tested:
- Keys spread well, and few overflow. In small tables, a shuffle fails only when no arrangement of
  the keys has room.
- A cache that fills its `expected_size` of 4,000 or more, and evicts in a walk's order, has at most
  one overflowed key for every eight homes.
- A cache of steady size that evicts a walk's first entry for each new key never has more than an
  eighth of its keys overflowed, or 500 if that's more, however large its table.
- A doubling leaves as few keys overflowed as a new map would have, even after a merge has piled
  them up. NOTES.md says where that stops.
- Maps of bytes and of wide records give a plain `Map`'s answers too, with keys that collide.
- The order of entries is the same on every run.
- A walk starts quickly, whichever entries have been removed or added.
- A map refuses the cursors of one that had other options, other new keys or other resizes. A
  step with another map's cursor that it does accept doesn't panic in any other way.
- Few keys overflow after a resize, even if they were left by one stretch of a walk. Resized maps
  with different keys don't crowd each other in a merge.
- Shrinking and clearing give their memory back, and a resize holds no more than the two tables. It
  takes about as long as rebuilding by hand, and `clear` is quicker than removing the keys.
- A map that shrinks by itself gives its memory back too, and few of its keys overflow. It keeps no
  more than NOTES.md says for room that you made.
- Making too much room fails as such an `expected_size` does.
- `bytes_per_entry` keeps to [the limits above](#bytes-per-entry), for values of many shapes and up
  to 4 KB. For some of them, that's also tested as the overflow list empties, and after a resize or
  `clear`.
- `moves_per_insertion()`, and that the moves of a doubling, a shrinking or a new hash aren't
  counted.
- Two million keys survive turnover, copying and merging, and so do 200,000 that collide.

Checked at run time: indexes and sums that the compiler can't prove safe, and that a map accepts the
cursor that's passed to `next`.
