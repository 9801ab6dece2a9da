// Times a HopscotchMap that's 90% full against the standard Map, in nanoseconds for each call. Its
// arguments are the numbers of keys to try.
import random
import ../hopscotch { HopscotchMap, Options }

const lookup_count = 4_000_000

data BadSize { argument: Text }

// The work returns a checksum, so that it can't be optimized away and the two maps can be compared.
data Timing { seconds: F64, checksum: Int }

fn time(work: fn() -> Int) -> Timing {
  start = Clock.monotonic()
  checksum = work()
  Timing { seconds: (Clock.monotonic() - start).float_seconds(), checksum }
}

fn print_row(name: Str, call_count: Int, hopscotch: Timing, standard: Timing) {
  if hopscotch.checksum != standard.checksum { panic("the two maps disagree") }
  cells = [hopscotch, standard].map(timing => {
    (timing.seconds * 1e9 / F64(call_count)).to_fixed(1).pad_start(10)
  })

  Console.print(name.pad_end(24) + cells.join(""))
}

fn compare(size: Size) {
  var rng = random.new(1)
  keys = List.filled_by(size, _ => Int.wrap(rng.next()))
  present = List.filled_by(lookup_count, _ => keys[rng.below(size)])
  absent = List.filled_by(lookup_count, _ => Int.wrap(rng.next()))
  Console.print("{size.with_commas()} keys".pad_end(24) + " hopscotch       Map")

  var grown = HopscotchMap<Int>.new(), standard = Map<Int, Int>()
  standard_puts = time(() => keys.count(key => standard.put(key, key & 0xff) is none))
  grown_puts = time(() => keys.count(key => grown.put(key, key & 0xff) is none))
  print_row("put, growing", size, grown_puts, standard_puts)

  var map = HopscotchMap<Int>.new(Options { expected_size: size })
  puts = time(() => keys.count(key => map.put(key, key & 0xff) is none))
  print_row("put, with expected_size", size, puts, standard_puts)

  hits = time(() => present.sum(key => map.get(key) else -1))
  standard_hits = time(() => present.sum(key => standard.get(key) else -1))
  print_row("get, present", lookup_count, hits, standard_hits)

  misses = time(() => absent.sum(key => map.get(key) else -1))
  standard_misses = time(() => absent.sum(key => standard.get(key) else -1))
  print_row("get, absent", lookup_count, misses, standard_misses)

  walk = time(() => {
    var total = 0
    for entry in map.entries() { total += entry.value }
    total
  })

  standard_walk = time(() => {
    var total = 0
    for _, value in standard { total += value }
    total
  })

  print_row("iterate", size, walk, standard_walk)

  removals = time(() => keys.sum(key => map.remove(key) else -1))
  standard_removals = time(() => keys.sum(key => standard.swap_remove(key) else -1))
  print_row("remove", size, removals, standard_removals)
}

fn main() {
  if Env.args().is_empty() { compare(1_000_000) }
  for argument in Env.args() {
    size = argument.to_int() else fail BadSize { argument: copy Str(argument) }
    if not (1 <= size <= Size.largest()) { fail BadSize { argument: copy Str(argument) } }
    compare(size)
  }
}
