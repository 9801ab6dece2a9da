// Times a read-heavy index of ids, half of them random and half consecutive. Each map is built
// twice, and then takes five rounds of calls, with a walk and the reports after each.
//
// The calls are drawn beforehand, so the times are the map's alone. They go to standard error, and
// standard output has only answers, so that two builds can be compared. To run just some of the
// maps, name them: 10k, 1m, 10m or wide.
import io
import random
import ../hopscotch { GrowthPercent, HopscotchMap, Options }

const round_count = 5
const calls_per_round = 10_000_000
const calls_per_batch = 100_000

type Action = look_up | change | remove | add

data Call { action: Action, key: Int }

// The ids that are in the map, and where new ones come from.
type Ids { rng: random.Rng, present: List<Int> = [], last_serial: Int = 0, adds_next: Bool = false }

fn Ids.add(edit self) -> Int {
  @last_serial += 1
  id = if @last_serial % 2 == 0 { @last_serial / 2 } else { Int.wrap(@rng.next()) }
  @present.push(id)
  id
}

fn Ids.any_present(edit self) -> Int { @present[@rng.below(@present.size)] }

fn Ids.any_absent(edit self) -> Int {
  if @rng.chance(0.5) { @last_serial + @rng.below(@present.size) } else { Int.wrap(@rng.next()) }
}

fn Ids.draw_call(edit self) -> Call {
  match @rng.below(100) {
    0..=71 => Call { action: :look_up, key: @any_present() }
    72..=89 => Call { action: :look_up, key: @any_absent() }
    90..=93 => Call { action: :change, key: @any_present() }
    else => {
      @adds_next = not @adds_next
      if @adds_next {
        Call { action: :remove, key: @present.swap_remove(@rng.below(@present.size)) }
      } else {
        Call { action: :add, key: @add() }
      }
    }
  }
}

// Picks a tenth of the keys, and a different tenth in each round.
fn is_expired(key: Int, round: Int) -> Bool {
  (u64.wrap(key +% round) *% 0x2545_f491_4f6c_dd1d).mul_high(10) == 0
}

fn timed<R>(edit total: Duration, work: fn() -> R) -> R {
  start = Clock.monotonic()
  answer = work()
  total += Clock.monotonic() - start
  answer
}

fn built<n>(keys: [Int], options: Options) -> HopscotchMap<[Int; n]> {
  var map = HopscotchMap<[Int; n]>.new(options)
  for key in keys { map.put(key, [key; n]) }
  map
}

// Returns a checksum of the answers.
fn make_calls<n>(edit map: HopscotchMap<[Int; n]>, calls: [Call]) -> Int {
  var checksum = 0
  for call in calls {
    key = call.key
    if call.action is :look_up {
      if map.get(key) is some(value) { checksum = checksum +% value[n - 1] }
    } else if call.action is :remove {
      if map.remove(key) is some(value) { checksum = checksum +% value[0] }
    } else {
      map.put(key, [~key; n])
    }
  }

  checksum
}

fn report<n>(map: HopscotchMap<[Int; n]>) -> Text {
  moves = map.insertions.moves_per_insertion() else 0.0
  bytes = map.bytes_per_entry(8 * n) else 0.0
  "{map.crowding().overflow_size} overflow, {moves.to_fixed(3)} moves, {bytes.to_fixed(2)} bytes"
}

// A value is n Ints.
fn run<n>(name: Str, size: Size, percent: GrowthPercent) {
  var ids = Ids { rng: random.new(size) }, checksum = 0, figures = ""
  var growing = 0s, sized = 0s, calling = 0s, walking = 0s, refilling = 0s, reporting = 0s
  for _ in 0..size { _ = ids.add() }

  options = Options { grow_at_percent: percent }
  checksum += timed(edit growing, () => built<n>(ids.present, options).size)
  var map = timed(edit sized, () => {
    built<n>(ids.present, Options { ..options, expected_size: size })
  })

  for round in 0..round_count {
    for _ in 0..calls_per_round / calls_per_batch {
      calls = List.filled_by(calls_per_batch, _ => ids.draw_call())
      checksum = checksum +% timed(edit calling, () => make_calls<n>(edit map, calls))
    }

    full_size = map.size
    timed(edit walking, () => map.retain((key, edit _) => not is_expired(key, round)))
    ids.present.retain(key => not is_expired(key, round))
    new_keys = List.filled_by(full_size - map.size, _ => ids.add())
    timed(edit refilling, () => {
      for key in new_keys { map.put(key, [key; n]) }
    })

    figures = timed(edit reporting, () => report<n>(map))
  }

  Console.print("{name}: {map.size} keys in {map.capacity()} homes, checksum {checksum}")
  times = [growing, sized, calling, walking, refilling, reporting]
  cells = times.map(time => time.ms()) + [times.sum(time => time.micros()) / 1000]
  io.print_error("{name.pad_end(5)}{cells.map(ms => "{ms}".pad_start(8)).join("")}  {figures}")
}

fn is_chosen(name: Str) -> Bool {
  Env.args().is_empty() or Env.args().any(arg => Str(arg) == name)
}

fn main() {
  io.print_error("ms    growing   sized   calls   walks refills reports   total")
  if is_chosen("10k") { run<1>("10k", 10_000, 90) }
  if is_chosen("1m") { run<1>("1m", 1_000_000, 90) }
  if is_chosen("10m") { run<1>("10m", 10_000_000, 90) }
  if is_chosen("wide") { run<4>("wide", 1_000_000, 99) }
}
