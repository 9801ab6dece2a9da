// Measures the size to pass to `bytes_per_entry`. Build it with `stet build`, since `stet run` pads
// values differently.
import runtime
import tasks

// Returns the bytes in one value, padding included.
pub fn size_of<V: Plain>(value: V) -> Size {
  size = bytes_in_list(value)

  // A List spends a byte on an empty value, and no more on two of them together.
  if bytes_in_list((value, value)) == size { 0 } else { size }
}

// The allocator's count is off by a few KB, which comes to nothing among this many values.
fn bytes_in_list<V: Plain>(value: V) -> Size {
  at_first = memory_left()
  values = List.filled(32_768, value)
  (at_first - memory_left() + values.size / 2) / values.size
}

pub fn memory_left() -> Int {
  runtime.read(:memory_left) else panic("the task has no memory limit")
}

data Labeled { label: Int, items: [Int; 64] }

fn main() {
  // The allocator only gives its count to a task that has a limit.
  tasks.isolated(limits: tasks.Limits { memory: 1 << 33 }, () => {
    Console.print("{size_of(Labeled { label: 0, items: [0; 64] })} bytes")
  })
}
