// This file is only here for its proofs, and the package's users can't import it.
//
// It has the claims about several calls, or about a call that lends a place, and names the rules in
// NOTES.md that each proves. Rules 1 to 4 also rest on the claims of the other calls, rule 5 on
// those in retaining.stet, and rule 6 on those in counting.stet and adding.stet. Rule 8 and parts
// of the others are only tested, as README.md says.
import ./hopscotch { Cursor, Entry, HopscotchMap, grew_sparingly }

// Rule 1, for `get`. Like `get_or_insert`, that lends a place, so it can't have claims of its own.
pub fn look_up<V: Plain>(map: HopscotchMap<V>, key: Int) -> V? {
  proved require map.is_valid()
  claim identical(result, map.value_of(key))
  claim never panics
  claim terminates

  map.get(key)
}

// Rules 1 and 2, for an edit through `get`.
pub fn change_in_place<V: Plain>(edit map: HopscotchMap<V>, key: Int, value: V) {
  claim map.has_same_layout(old map) and map.has_same_history(old map)
  claim if (old map).is_valid() {
    map.is_valid()
      and map.differs_only_at(key, old map)
      and identical(
        map.value_of(key),
        if (old map).value_of(key) is none { none } else { some(value) },
      )
  }

  if edit map.get(key) is some(stored) { stored = value }
}

// Rules 1 to 4, for `get_or_insert`. Returns the value that it lent, having stored another there.
pub fn overwrite<V: Plain>(edit map: HopscotchMap<V>, key: Int, initial: V, value: V) -> V {
  claim terminates  // No shuffle, doubling or shrinking goes on forever.
  claim grew_sparingly(old map, map)
  claim if map.has_lost_keys() { (old map).has_lost_keys() }
  claim map.capacity() <= (old map).capacity() or not (old map).has_room_for(map.size)
  claim if (old map).is_valid() {
    map.is_valid()
      and map.differs_only_at(key, old map)
      and identical(map.value_of(key), some(value))
      and identical(result, (old map).value_of(key) else initial)
  }

  claim if (old map).is_valid() {
    if (old map).value_of(key) is none {
      map.insertions.count == old map.insertions.count + 1
        and map.size == old map.size + 1
        and map.capacity() == (old map).next_capacity()
        and map.reservation() == (old map).next_reservation()
    } else {
      map.has_same_layout(old map) and map.has_same_history(old map)
    }
  }

  edit stored = map.get_or_insert(key, initial)
  spec lent = map
  found = replace(edit stored, value)
  prove map.has_same_layout(lent)
  found
}

pub type Answer<V: Plain> = keep(V) | reject | stop(V)
pub data Stopped {}

// Rule 5, for `retain`, whose claims are proved for the closures that it's given. This one may give
// any answers, store any values and fail at any call.
pub fn retain_by_script<V: Plain>(edit map: HopscotchMap<V>, take answers: List<Answer<V>>)
    fails Stopped {
  map.retain((_, edit value) => match answers.pop() else :reject {
    :keep(changed) => {
      value = changed
      true
    }
    :reject => false
    :stop(changed) => {
      value = changed
      fail Stopped {}
    }
  })
}

// Rule 5, for a loop over `entries()`. It meets a key once, with its value, or not at all if the
// map lacks it.
pub fn values_met<V: Plain>(map: HopscotchMap<V>, key: Int) -> List<V> {
  claim if map.is_valid() {
    result.size <= 1 and identical(result.first(), map.value_of(key))
  }

  var values = List<V>()
  for entry in map.entries() {
    invariant if map.is_valid() {
      if _rest.is_ahead(key) {
        values.is_empty()
      } else {
        values.size <= 1 and identical(values.first(), map.value_of(key))
      }
    }

    if entry.key == key { values.push(entry.value) }
  }

  values
}

pub type Interruption<V: Plain> =
  | remove(Int)
  | put(Entry<V>)
  | change_in_place(Entry<V>)
  | get_or_insert(Entry<V>)
  | retain(List<Answer<V>>)
  | clear

// Rule 5, for a cursor, and rule 7, that no removal or change ends a walk. Walks a map, with any of
// those after each step, and returns the keys that it met.
pub fn walk<V: Plain>(
  edit map: HopscotchMap<V>,
  interruptions: [List<Interruption<V>>],
) -> List<Int> {
  // It meets no key twice, no key that wasn't there, and every key that's still there.
  claim if (old map).is_valid() {
    every key: Int {
      Int(map.value_of(key) is not none)
        <= result.count_of(key)
        <= Int((old map).value_of(key) is not none)
    }
  }

  var met = List<Int>(), cursor = map.cursor()
  while map.next(edit cursor) is some(entry) {
    // Each key that's still there has been met or is ahead, and none is both.
    invariant if (old map).is_valid() { is_on_course(old map, map, cursor, met) }

    step = met.size
    met.push(entry.key)
    if step >= interruptions.size { continue }
    for interruption in interruptions[step] { interrupt(edit map, interruption) }
  }

  met
}

spec fn is_on_course<V: Plain>(
  start: HopscotchMap<V>,
  map: HopscotchMap<V>,
  cursor: Cursor,
  met: [Int],
) -> Bool {
  map.is_valid() and map.can_resume(cursor) and every key: Int {
    Int(map.value_of(key) is not none)
      <= met.count_of(key) + Int(map.is_ahead(cursor, key))
      <= Int(start.value_of(key) is not none)
  }
}

fn interrupt<V: Plain>(edit map: HopscotchMap<V>, interruption: Interruption<V>) {
  claim if (old map).is_valid() { map.is_valid() and map.keeps_walks_of(old map) }
  claim if (old map).is_valid() { grew_sparingly(old map, map) }

  match interruption {
    :remove(key) => map.remove(key)
    :put(entry) => if map.has(entry.key) { map.put(entry.key, entry.value) }
    :change_in_place(entry) => change_in_place(edit map, entry.key, entry.value)
    :get_or_insert(entry) => if map.has(entry.key) {
      _ = overwrite(edit map, entry.key, entry.value, entry.value)
    }
    :retain(answers) => retain_by_script(edit map, answers) catch _ {}
    :clear => map.clear()
  }
}

// Rule 7, for another capacity. Returns whether one map accepts another's cursor, after some steps
// there.
pub fn accepts_cursor_of<V: Plain>(
  map: HopscotchMap<V>,
  other: HopscotchMap<V>,
  steps: Size,
) -> Bool {
  claim if result { map.capacity() == other.capacity() }

  var cursor = other.cursor()
  for _ in 0..steps { _ = other.next(edit cursor) }

  map.can_resume(cursor)
}

// Rule 7, for a new key. A cursor that went on after one could miss entries, or meet them twice.
pub fn resumes_after_storing<V: Plain>(
  edit map: HopscotchMap<V>,
  cursor: Cursor,
  entry: Entry<V>,
  uses_put: Bool,
) -> Bool {
  claim if (old map).is_valid() and (old map).can_resume(cursor) {
    result == ((old map).value_of(entry.key) is not none)
  }

  store(edit map, entry, uses_put)
  map.can_resume(cursor)
}

fn store<V: Plain>(edit map: HopscotchMap<V>, entry: Entry<V>, uses_put: Bool) {
  claim if (old map).is_valid() and (old map).value_of(entry.key) is none {
    map.capacity() == (old map).next_capacity()
  }

  if uses_put {
    map.put(entry.key, entry.value)
  } else {
    _ = overwrite(edit map, entry.key, entry.value, entry.value)
  }
}

// No numbered rule, but README.md's capacity for a map that shrinks by itself. Removes keys in any
// ways, and then stores one. Returns the size in between, if a key was removed and the stored one
// was new.
pub fn store_after_removals<V: Plain>(
  edit map: HopscotchMap<V>,
  removals: [Interruption<V>],
  entry: Entry<V>,
  uses_put: Bool,
) -> Size? {
  spec options = (old map).given_options()

  // A sparse map gets room for twice its size, or its expected size, unless it has less already.
  claim if (old map).is_valid()
      and result is some(size)
      and options.shrinks_when_sparse
      and size >= (old map).reservation().total
      and 400 * size < (old map).capacity() * options.grow_at_percent {
    wanted = max(2 * size, options.expected_size)
    map.capacity()
      == min((old map).capacity(), max(32, (100 * wanted).ceil_div(options.grow_at_percent)))
  }

  size_at_first = map.size
  for removal in removals {
    invariant if (old map).is_valid() {
      map.is_valid() and map.has_same_history(old map) and map.given_options() == options
    }

    interrupt(edit map, removal)
  }

  (size_between, is_new) = (map.size, not map.has(entry.key))
  store(edit map, entry, uses_put)
  if size_between < size_at_first and is_new { size_between } else { none }
}

pub type Resize = make_room(Size) | shrink(Size)

// Rules 3 and 7, for making room and shrinking. Returns whether any call changed the capacity.
pub fn resize_in_turn<V: Plain>(edit map: HopscotchMap<V>, calls: [Resize]) -> Bool {
  claim if (old map).is_valid() { map.is_valid() and map.has_same_entries(old map) }
  claim map.insertions == old map.insertions
  claim result or map.differs_only_in_room(old map)

  // This holds even if the capacity ends up as it began.
  claim every cursor: Cursor {
    if result and (old map).can_resume(cursor) { not map.can_resume(cursor) }
  }

  var has_resized = false
  for call in calls {
    invariant if has_resized {
      map.is_resize_of(old map)
    } else {
      map.differs_only_in_room(old map)
    }

    capacity = map.capacity()
    match call {
      :make_room(total) => map.make_room(total)
      :shrink(room) => map.shrink(room)
    }

    if map.capacity() != capacity { has_resized = true }
  }

  has_resized
}

pub type Call<V: Plain> =
  | put(Entry<V>)
  | get_or_insert(Entry<V>)
  | make_room(Size)
  | other(Interruption<V>)

fn make_call<V: Plain>(edit map: HopscotchMap<V>, call: Call<V>) {
  match call {
    :put(entry) => store(edit map, entry, uses_put: true)
    :get_or_insert(entry) => store(edit map, entry, uses_put: false)
    :make_room(total) => map.make_room(total)
    :other(interruption) => interrupt(edit map, interruption)
  }
}

// `was_room_used` says whether an earlier key had taken the map past the room that was made.
pub data Growth { size: Size, was_room_used: Bool }

// Rule 9. Makes room, and then any calls but `shrink`. Returns the size at which a call other than
// `make_room` first grows the table.
pub fn first_growth<V: Plain>(edit map: HopscotchMap<V>, total: Size, calls: [Call<V>]) -> Growth? {
  claim if (old map).is_valid() and result is some(growth) {
    growth.size > total or (growth.was_room_used and map.shrinks_by_itself())
  }

  map.make_room(total)
  var was_room_used = false
  for call in calls {
    invariant if (old map).is_valid() { map.is_valid() }
    invariant if (old map).is_valid() and not (was_room_used and map.shrinks_by_itself()) {
      map.wont_grow_before(total)
    }

    (capacity, size) = (map.capacity(), map.size)
    make_call(edit map, call)
    if call is not :make_room(_) and map.capacity() > capacity {
      return Growth { size: map.size, was_room_used }
    }

    if map.size > max(size, total) { was_room_used = true }
  }

  none
}

// No numbered rule, but README.md's promise that `shrink` keeps its room. Asks a map to shrink, and
// then makes any other calls until one of them removes a key. Returns whether the map shrank by
// itself meanwhile.
pub fn shrinks_after_request<V: Plain>(
  edit map: HopscotchMap<V>,
  room_for: Size,
  calls: [Call<V>],
) -> Bool {
  claim if (old map).is_valid() { not result }

  map.shrink(room_for)
  for call in calls {
    invariant if (old map).is_valid() {
      map.is_valid() and not (map.shrinks_by_itself() and map.has_lost_keys())
    }

    (capacity, size) = (map.capacity(), map.size)
    make_call(edit map, call)
    if map.capacity() < capacity { return true }
    if map.size < size { break }
  }

  false
}

pub data Changes { has_grown: Bool, has_shrunk: Bool }

// Rule 10. Makes any calls but resizes, for as long as the size is at least `low` and less than
// twice that.
pub fn hover<V: Plain>(edit map: HopscotchMap<V>, low: Size, calls: [Call<V>]) -> Changes {
  claim if (old map).is_valid() { not (result.has_grown and result.has_shrunk) }

  var changes = Changes { has_grown: false, has_shrunk: false }
  for call in calls {
    invariant if (old map).is_valid() {
      limit = map.capacity() * map.given_options().grow_at_percent
      map.is_valid()
        and (not changes.has_grown or limit < 400 * low)
        and (not changes.has_shrunk or limit >= 200 * low)
        and not (changes.has_grown and changes.has_shrunk)
    }

    if not (low <= map.size < 2 * low) { break }
    if call is :make_room(_) { continue }
    capacity = map.capacity()
    make_call(edit map, call)
    if map.capacity() > capacity { changes.has_grown = true }
    if map.capacity() < capacity { changes.has_shrunk = true }
  }

  changes
}

// Generic code is proved for the types that it's given. Unlike an Int, this one has padding, and
// values that aren't equal to themselves.
pub data Sample { level: F32, channels: [u8; 3] }

pub fn prove_for_each_type() {
  use_each_law(0)
  use_each_law(Sample { level: 0.0, channels: [0; 3] })
}

fn use_each_law<V: Plain>(value: V) {
  var map = HopscotchMap<V>.new()
  _ = look_up(map, 0)
  _ = overwrite(edit map, 0, value, value)
  _ = values_met(map, 0)
  _ = accepts_cursor_of(map, map, 0)
  _ = walk(edit map, [])
  _ = resumes_after_storing(edit map, map.cursor(), Entry { key: 0, value }, true)
  _ = resize_in_turn(edit map, [])
  _ = first_growth(edit map, 0, [])
  _ = store_after_removals(edit map, [], Entry { key: 0, value }, true)
  _ = shrinks_after_request(edit map, 0, [])
  _ = hover(edit map, 0, [])
  _ = map.crowding()
}
