// Measures time and memory.

import bytes

// The number of bytes that an index or its tags take.
pub fn memory_size<T: Owned>(value: T) -> Int {
  bytes.memory_size(value) else panic("it's only numbers")
}

// The best of many short runs is steady, even on a busy machine.
pub fn best_time(run_count: Size, work: fn()) -> Duration {
  require run_count > 0

  times = List.filled_by(run_count, _ => {
    start = Clock.monotonic()
    work()
    Clock.monotonic() - start
  })

  times.min() else panic("it ran at least once")
}
