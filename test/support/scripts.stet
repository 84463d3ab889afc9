// Helpers for the scripts in test/, which fail by panicking.

import runtime

pub fn check(is_right: Bool, what: Str) {
  if not is_right { panic("wrong: {what}") }
}

// What the task can still allocate, by the allocator's own count.
pub fn bytes_left() -> Int {
  runtime.read(:memory_left) else panic("the task has a memory limit")
}

// Takes up the rest of the task's memory while `work` runs, so that the task is stopped if the work
// needs more than `spare` bytes.
pub fn with_spare_memory(spare: Int, work: fn()) {
  var ballast = List<u8>()
  ballast.reserve_exact(bytes_left() - spare)
  if bytes_left() > spare { panic("the ballast isn't counted") }
  work()
  ballast.shrink_to_fit()
}
