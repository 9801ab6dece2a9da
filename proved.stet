// This file is only here for its proofs, and the package's users can't import it.
import ./hopscotch { HopscotchMap, grew_sparingly }

// `get` and `get_or_insert` lend places, so they can't have claims of their own.
pub fn look_up<V: Plain>(map: HopscotchMap<V>, key: Int) -> V? {
  claim if map.is_valid() { identical(result, map.value_of(key)) }

  map.get(key)
}

pub fn change_in_place<V: Plain>(edit map: HopscotchMap<V>, key: Int, value: V) {
  claim map.capacity() == (old map).capacity()
  claim if (old map).is_valid() {
    map.is_valid()
      and map.differs_only_at(key, old map)
      and identical(
        map.value_of(key),
        if (old map).value_of(key) is none { none } else { some(value) },
      )
  }

  if edit map.get(key) is some(stored) { stored = value }
}

pub fn overwrite<V: Plain>(edit map: HopscotchMap<V>, key: Int, initial: V, value: V) -> V {
  claim grew_sparingly(old map, map)
  claim if (old map).is_valid() {
    map.is_valid()
      and map.differs_only_at(key, old map)
      and identical(map.value_of(key), some(value))
      and identical(result, (old map).value_of(key) else initial)
  }

  edit stored = map.get_or_insert(key, initial)
  spec lent = map
  found = replace(edit stored, value)
  prove map.has_same_layout(lent)
  found
}

// A function that takes a closure is proved only if something calls it.
pub fn keep_even(edit map: HopscotchMap<Int>) { map.retain((_, edit value) => value % 2 == 0) }
