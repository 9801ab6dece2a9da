// The order of the overflow list. A SortedMap would do, but its spare room varies from nothing to
// more than its entries take, and can't be asked for. Here it follows from the lists' sizes.

// A place in the order: a key's home, and then the key.
pub type Rank = (Int, Int)

pub const before_first: Rank = (-1, 0)
pub const after_last: Rank = (Int.max_value(), 0)

// A run is split in two when it gets this long.
const max_run_size = 256

// One that gets this short is joined to the next. Many smaller lists would leave gaps in the
// allocator's pages, which no figure could count.
const min_run_size = 64

// Each list has room for the next multiple of this, so only one change in so many reallocates it.
const room_step = 8

// In bytes.
const rank_size = 16
const list_size = 24
const allocation_header_size = 32

// A set of ranks in ascending order, cut into runs.
pub type Ranks { runs: List<List<Rank>> }

pub spec fn Ranks.is_valid(self) -> Bool {
  opaque

  (every run in @runs { run.size > 0 and is_ascending(run) }) and every j in 0..@runs.size {
    every i in 0..j { @runs[i][@runs[i].size - 1] < @runs[j][0] }
  }
}

spec fn is_ascending(run: [Rank]) -> Bool {
  every j in 0..run.size {
    every i in 0..j { run[i] < run[j] }
  }
}

pub spec fn Ranks.has(self, rank: Rank) -> Bool {
  opaque
  any run in @runs { run.has(rank) }
}

pub fn Ranks.new() -> Ranks {
  claim result.is_valid() and every rank: Rank { not result.has(rank) }

  Ranks { runs: [] }
}

// Returns the least rank that's greater than this one.
pub fn Ranks.after(self, rank: Rank) -> Rank? {
  claim if result is some(next) { rank < next and (@has(next) or not @is_valid()) }
  claim every other: Rank {
    if @is_valid() and @has(other) and rank < other { result is some(next) and next <= other }
  }

  run = try @runs.get(@runs.partition_point(run => run[run.size - 1] <= rank))
  run[run.partition_point(other => other <= rank)]
}

pub fn Ranks.add(edit self, rank: Rank) {
  spec is_new = (old self).is_valid() and not (old self).has(rank)

  claim if is_new { @is_valid() }
  claim every other: Rank { @has(other) == (other == rank or (old self).has(other)) }

  if @runs.is_empty() {
    var run = List<Rank>()
    insert_snugly(edit run, 0, rank)
    insert_snugly(edit @runs, 0, run)
    return
  }

  at = @run_for(rank)
  insert_snugly(edit @runs[at], @runs[at].partition_point(other => other < rank), rank)
  if @runs[at].size >= max_run_size { @split(at) }
}

fn Ranks.split(edit self, at: Int) {
  require 0 <= at < @runs.size, @runs[at].size >= 2
  claim if (old self).is_valid() { @is_valid() }
  claim every rank: Rank { @has(rank) == (old self).has(rank) }

  var upper = @runs[at].split_off(@runs[at].size / 2)
  trim(edit @runs[at])
  trim(edit upper)
  insert_snugly(edit @runs, at + 1, upper)
}

fn Ranks.join(edit self, at: Int) {
  require 0 <= at < @runs.size - 1
  claim if (old self).is_valid() { @is_valid() }
  claim every rank: Rank { @has(rank) == (old self).has(rank) }

  upper = remove_snugly(edit @runs, at + 1)
  @runs[at].append(upper)
  trim(edit @runs[at])
}

// The rank has to be in the set.
pub fn Ranks.remove(edit self, rank: Rank) {
  claim if (old self).is_valid() and (old self).has(rank) {
    @is_valid() and every other: Rank { @has(other) == (other != rank and (old self).has(other)) }
  }

  at = @run_for(rank)
  if @runs[at].size == 1 {
    remove_snugly(edit @runs, at)
    return
  }

  remove_snugly(edit @runs[at], @runs[at].partition_point(other => other < rank))
  if @runs[at].size <= min_run_size and at < @runs.size - 1 {
    @join(at)
    if @runs[at].size >= max_run_size { @split(at) }
  }
}

// Returns the first run that reaches this rank, or else the last run.
fn Ranks.run_for(self, rank: Rank) -> Int {
  min(@runs.partition_point(run => run[run.size - 1] < rank), @runs.size - 1)
}

// These three leave a list with just the room that `memory_size` counts.
inline fn insert_snugly<T>(edit list: List<T>, at: Int, take item: T) {
  list.reserve_exact(room_step - list.size % room_step)
  list.insert(at, item)
}

inline fn remove_snugly<T>(edit list: List<T>, at: Int) -> ignorable T {
  item = list.remove(at)
  if list.size % room_step == 0 { list.shrink_to_fit() }
  item
}

inline fn trim(edit run: List<Rank>) {
  run.shrink_to_fit()
  run.reserve_exact(run.size.round_up(room_step) - run.size)
}

pub fn Ranks.memory_size(self) -> Int {
  list_size * @runs.size.round_up(room_step)
    + @runs.sum(run => allocation_header_size + rank_size * run.size.round_up(room_step))
}
