#!/bin/sh
# Proves, in another project, claims that use each of the package's public spec functions. Users'
# own claims depend on these names and on what they mean, so neither may change.
set -e
package=$PWD
project=$(mktemp -d)
trap 'rm -rf "$project"' EXIT

cd "$project"
stet new . tool empty
stet add "$package" local/hopscotch

cat > src/main.stet <<'END'
import local/hopscotch { Cursor, Entries, HopscotchMap, grew_sparingly }

fn store(edit map: HopscotchMap<Int>, key: Int) {
  claim grew_sparingly(old map, map)
  claim if (old map).is_valid() {
    map.is_valid() and map.value_of(key) == 1 and map.differs_only_at(key, old map)
  }

  claim if (old map).is_valid() {
    if (old map).value_of(key) is none {
      map.capacity() == (old map).next_capacity()
    } else {
      map.has_same_layout(old map) and map.has_same_history(old map)
    }
  }

  map.put(key, 1)
}

fn forget(edit map: HopscotchMap<Int>, key: Int) {
  claim if (old map).is_valid() { map.keeps_walks_of(old map) }

  map.remove(key)
}

fn resize(edit map: HopscotchMap<Int>, total: Size, makes_room: Bool) {
  claim if (old map).is_valid() { map.has_same_entries(old map) }
  claim if map.capacity() == (old map).capacity() {
    map.differs_only_in_room(old map) and (map.shrinks_by_itself() or identical(map, old map))
  } else {
    map.is_resize_of(old map)
  }

  if makes_room { map.make_room(total) } else { map.shrink(total) }
}

fn start_cursor(map: HopscotchMap<Int>) -> Cursor {
  claim if map.is_valid() and map.value_of(7) is not none { map.is_ahead(result, 7) }

  map.cursor()
}

fn start_loop(map: HopscotchMap<Int>) -> Entries<Int> {
  claim result.belongs_to(map)
  claim if map.is_valid() and map.value_of(7) is not none { result.is_ahead(7) }

  map.entries()
}

fn main() {
  var map = HopscotchMap<Int>.new()
  store(edit map, 7)
  forget(edit map, 8)
  resize(edit map, 100, makes_room: true)
  _ = start_cursor(map)
  _ = start_loop(map)
}
END

stet prove
