// This file is only here for its proofs, and the package's users can't import it.
import ./hopscotch { HopscotchMap, grew_sparingly }

// get_or_insert lends a place, so it can't have a claim of its own.
pub fn overwrite(edit map: HopscotchMap<Int>, key: Int, value: Int) {
  claim grew_sparingly(old map, map)

  map.get_or_insert(key, 0) = value
}

// A function that takes a closure is proved only if something calls it.
pub fn keep_even(edit map: HopscotchMap<Int>) { map.retain((_, edit value) => value % 2 == 0) }
