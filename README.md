# hopscotch
This package is a hash map from `Int` keys to fixed-size values, for Stet programs that mostly read.
Its lookups stay short even when the table is nearly full.

Each key lies within 30 slots of its home slot, and the home has a bitmap of the neighbors that hold
its keys. An insertion shuffles other entries along to bring a free slot that close. If it can't,
the key goes in an overflow list and its home is flagged. The table grows with the number of keys,
and never because they collide.

## Using it
In your project, run `stet add PATH/TO/THIS/FOLDER local/hopscotch`. Put this in src/main.stet, and
run it with `stet run src/main.stet`. The comments show what it prints.

```stet
import local/hopscotch { HopscotchMap }

fn main() {
  var visits = HopscotchMap<Int>.new()
  for page in [7, 42, 7, 1000, 7, 42] { visits.get_or_insert(page, 0) += 1 }
  Console.print("page 7: {visits.get(7) else 0}")  // page 7: 3

  visits.retain((_, edit count) => count > 1)
  Console.print("{visits.size} pages were visited again")  // 2 pages were visited again
}
```

A value can be of any `Plain` type, such as a number, or an array or a record of numbers.
demo/main.stet is a longer example, with a cursor and the reports.

| Call | What it does |
|-|-|
| `new(options)` | Makes an empty map. The options may be left out. |
| `get(key)`, `has(key)` | Looks a key up. You can change the value in place. |
| `put(key, value)` | Stores a value, and returns the one that it replaces. |
| `get_or_insert(key, value)` | Returns the key's value, storing `value` first if the key is new. |
| `remove(key)` | Takes a value out and returns it. |
| `clear()` | Removes every key. |
| `make_room(total)` | Lets the map reach `total` entries without growing. |
| `shrink(room_for)` | Fits the table to its entries, or to an optional `room_for` if that's more. |
| `entries()` | Gives each `key` and `value` to a `for` loop, in no particular order. |
| `retain(keep)` | Removes the entries for which `keep` returns false. It may also edit them. |
| `cursor()`, `next(edit cursor)` | Walks the entries while you remove any keys or change any values. |
| `can_resume(cursor)` | Says whether the map [accepts a cursor](#cursors). If not, `next` panics. |
| `size`, `capacity()` | Give the numbers of entries and of home slots. |
| `crowding()` | Counts keys per home, distances from home, full neighborhoods and overflowed keys. |
| `insertions` | Totals the new keys, moves and failed shuffles, and has `moves_per_insertion()`. |
| `bytes_per_entry(value_size)` | Gives [the memory for each entry](#bytes-per-entry), spare room included. |

| Option | Default | What it does |
|-|-|-|
| `expected_size` | 0 | Sets how many entries fit before the table grows. Give it if you know it. |
| `grow_at_percent` | 90 | Sets how full the table gets before it doubles, from 50 to 100. |
| `seed` | 0 | Picks the hash, which isn't cryptographic. Pass a random number if strangers pick the keys. |
| `shrinks_when_sparse` | false | Lets the map [shrink by itself](#shrinking-by-itself) after removals. |

## What's proved, and what's tested
These are proved for any keys and options, after any series of calls:
- **Answers.** `get` and `has` find the value that was last stored for a key, until it's removed or
  cleared, and find no other key. `put`, `get_or_insert`, `remove` and an edit in place change that
  key alone, and the three calls return the value that it had. `size` is the number of keys.
- **Layout.** Every key is stored once, near its home and marked in the bitmap, or else in the
  overflow list with its home flagged. Nothing else is marked or flagged.
- **Nothing is lost.** No shuffle, doubling, new hash or resize loses, adds or changes an entry,
  even a shuffle that fails partway. Those that an insertion sets off come to an end.
- **Growth.** `put` doubles the table exactly when the key is new and the table was at least
  `grow_at_percent` full. No call but `make_room` grows a table that's less than half full, or more
  than doubles it. After `make_room(n)`, no insertion grows it until it would hold more than n,
  unless you shrink it first.
- **Capacities.** `make_room`, `shrink` and `clear` give just the capacities that are described
  below, and leave `insertions` alone.
- **Shrinking by itself** needs the option. Unless room is being kept, the first new key after
  removals have left the map sparse gives it the capacity that's described below. After `shrink`, it
  waits until another key is removed or cleared. While the size varies by less than a factor of two,
  insertions and removals may shrink the table or grow it, but not both.
- **Walks.** `entries()` meets each entry once. A cursor meets no key twice, and meets every key
  that's still there at the end, whatever is removed, cleared or changed on the way.
- **Cursors.** A new key or a resize makes `can_resume` false, and no removal or change of a value
  does. A map refuses the cursor of one with another capacity, and no cursor that it accepts makes a
  step look in a slot that the table doesn't have.
- **`retain`** offers each entry once, keeps the edits, and removes just those that are rejected. If
  `keep` fails, the answers so far stand, and the other entries are left alone.
- **Reports.** Each figure of `crowding()` is a true count. `insertions` counts each new key, each
  that overflowed, and the moves of each insertion that didn't rearrange the whole table.
- **`get`** never panics, and always returns.

The proofs are run for two types of value, `Int` and a record of a float and some bytes, and other
types use the same code. Except for `get`, they say what's true when a call returns. Indexes and
sums that the compiler can't prove safe are checked at run time.

These are only tested:
- The other calls don't panic, apart from `next` with a cursor that's refused. Your own walk or
  `retain` ends.
- The map passes on the results of the inner code for which `retain` and the reports are proved, and
  offering an entry calls `keep` just once.
- Maps of bytes, wide records, empty records and optional values give the right answers too.
- Keys spread well and few overflow, even after a turnover, a doubling, a resize or a merge of maps
  with different hashes. The proofs would still hold if nearly all of them overflowed. In small
  tables, a shuffle fails only when no arrangement of the keys has room.
- A cache that evicts a walk's first entry for each new key never has more than an eighth of its
  keys overflowed, or 500 if that's more. One that fills an `expected_size` of 4,000 or more, and
  evicts any stretch of a walk, has at most one overflowed key for every eight homes.
- The order of entries depends only on the options and the calls, so it's the same on every run.
- A map refuses the cursors of one that had other options, new keys or resizes.
- A walk starts quickly, however much of the table is empty. A resize and `clear` take the time and
  memory that are described below, and `bytes_per_entry` is as exact as is said there.
- `moves_per_insertion()` is right, and leaves out the moves that rearrange the whole table.
- Two million keys survive turnover, copying and merging, and so do 200,000 that collide.

hopscotch.tests checks the answers, and test/ has the other tests by subject. `stet test --scripts`
runs them all, and `stet prove` checks the proofs.

## Finer points
### Making room, shrinking and clearing
```stet
import local/hopscotch { HopscotchMap }

fn main() {
  var sessions = HopscotchMap<Int>.new()
  sessions.make_room(90_000)  // None of these insertions has to wait for a doubling.
  for id in 0..90_000 { sessions.put(id, 0) }
  Console.print("{sessions.capacity()} slots at the peak")  // 100000 slots at the peak

  sessions.retain((id, edit _) => id < 500)
  sessions.shrink(room_for: 900)
  Console.print("{sessions.capacity()} slots after it")  // 1000 slots after it

  sessions.clear()
  Console.print("{sessions.size} keys in {sessions.capacity()} slots")  // 0 keys in 1000 slots
}
```

The *fitted capacity* for n entries is that of a new map with an `expected_size` of n, and this
map's `grow_at_percent`.
- `make_room` leaves the table alone if it has the room already. Otherwise the table gets the fitted
  capacity, or doubles if that's more, so it's cheap to call before each small batch. A request
  that's too large for memory fails as such an `expected_size` does.
- `shrink` gives the table the fitted capacity, even below the original `expected_size`, and frees
  the rest of its memory. It leaves the table alone unless that makes it smaller.
- Removals keep the capacity, and so does `clear`, which frees the overflow list. It's usually
  quicker than removing every key, but see [the limits](#limits).

Making room or shrinking that changes the capacity is a *resize*. It changes the hash and the order
of entries, takes about as long as building the new table by hand, and holds both tables meanwhile.

### Shrinking by itself
A map is *sparse* when it's under a quarter as full as `grow_at_percent`, which by default is 22.5%.
With `shrinks_when_sparse`, a map that `remove`, `retain` or `clear` has left sparse is resized when
the next new key comes. It gets the fitted capacity for twice its size before that key, or for its
`expected_size` if that's more, unless that's no smaller than it is. If no new key may come for a
long time, call `shrink`. Two things hold it off:
- Room from `make_room(n)` is kept until a new key takes the map past n, or `shrink` makes the table
  smaller.
- After any resize or call of `shrink`, the map keeps all of its room until another key is removed
  or cleared.

### Cursors
A new key or a resize ends every walk. A copy accepts the original's cursors until either has one of
those, and other maps refuse them unless they have the same capacity and options, and had the same
new keys and resizes. So maps that differ only in their removals may accept each other's cursors, as
may any two of one capacity by a very rare coincidence. The walk may then skip entries without
warning, but it doesn't panic.

### Bytes per entry
The figure is for an optimized build. Pass the bytes in one value, padding included. That's 0 for an
empty record, 8 for an `Int`, 9 for a record of an `Int` and a `u8`, and 576 for a record of an
`Int` and an `[Int; 64]`. Padding can be hard to guess, so copy demo/value_size.stet to measure your
own.

The figure is within 3% of what the allocator has handed out, or 32 KB in all, except for [a
copy](#limits) and for some wide values. If the size is 256 or more and a multiple of 32, it can be
21% too high, plus those 32 KB, since the map counts padding that only some such values have.

### Limits
- **Two maps that share a hash crowd each other in a merge.** If you walk one and put its entries in
  the other, many keys may overflow, such as a fifth of them. Nothing is lost, but lookups are
  slower until the target doubles, is resized or takes a new hash. Maps share a hash if:
  - they started with the same seed and capacity;
  - one is a copy of the other;
  - they have the same options, and both made the same room while new, or reached a resize by the
    same calls; or
  - they shared one at one capacity, and the same key made each double.

  Otherwise the sharing ends when either is resized, takes a new hash or doubles. But a table of
  65,536 homes or more that has doubled before usually keeps its hash as it doubles again. To avoid
  the crowding, give each map its own `seed`, and in place of a copy, fill a new map that has
  another seed. Or sort the entries by key before you merge them.
- **`clear` is slower than `remove` for a handful of keys in millions of slots,** by five to ten
  times in a table for 10 million keys. In a fuller table they take about as long, until it's about
  1% full. Remove such keys one by one, or shrink the map.
- **A whole walk of a table that removals have emptied can scan it.** Only the first entry is sure
  to be found quickly, and removing that may scan each empty stretch once. A walk of the last 10
  keys of 10 million takes about 2.5 ms, until you call `shrink`.
- **A copy's bytes per entry can be too low,** or too high, by up to 72 bytes for each overflowed
  key with `Int` values. That lasts until its overflow list next gives back memory, or its table
  doubles or is resized.
- **Making room for each batch keeps the peak's memory,** even with `shrinks_when_sparse`, since no
  key takes the map past the last batch's room. Call `shrink` after the removals.

### Speed and memory
These are nanoseconds for each call, with random keys and `Int` values in a table that's 90% full,
on one core of a busy, shared Xeon server. The standard `Map`'s times are in parentheses.

| Keys | `get`, present | `get`, absent | `put`, with `expected_size` | `put`, growing | `remove` |
|-:|-:|-:|-:|-:|-:|
| 10,000 | 7 (10) | 6 (8) | 28 | 62 (78) | 15 (24) |
| 1,000,000 | 19 (44) | 16 (24) | 45 | 78 (47) | 35 (61) |
| 10,000,000 | 43 (74) | 31 (41) | 92 | 119 (85) | 72 (90) |

Such a table takes 23.4 bytes for each entry, and an insertion makes 0.08 moves. About 1 key in
8,000 overflows, or 1 in 700 after a long turnover. A table doubles in place, so growing needs
little memory beyond its new size. To remove many entries, `retain` is about twice as fast as a
cursor. bench/load.stet times a mixed load, and this times your own machine as above:

    stet build bench/main.stet -o tmp/bench && tmp/bench 10000 1000000 10000000

### Claims of your own
Write them with `is_valid()`, `value_of(key)` and the other public terms in specs.stet, as
proved.stet does. A claim about an edit through `get_or_insert` may need one extra step, which says
that only a value has changed since it was lent:

```stet
import local/hopscotch { HopscotchMap }

// Does what `map.get_or_insert(key, 0) = value` does.
fn store(edit map: HopscotchMap<Int>, key: Int, value: Int) {
  claim if (old map).is_valid() { map.is_valid() }

  edit stored = map.get_or_insert(key, 0)
  spec lent = map
  stored = value
  prove map.has_same_layout(lent)
}

fn main() {
  var map = HopscotchMap<Int>.new()
  store(edit map, 7, 1)
}
```
