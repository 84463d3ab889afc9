// Prints the time and the memory of each phase of a benchmark. It reads /proc, so it needs Linux.

import io

pub type Meter { bytes_before: Int, total: Duration }

pub fn Meter.new() -> Meter { Meter { bytes_before: resident_bytes(), total: 0s } }

// The work returns a number to print, so that the compiler can't drop it.
pub fn Meter.time(edit self, name: Str, operations: Int, work: fn() -> Int) {
  start = Clock.monotonic()
  answer = work()
  took = Clock.monotonic() - start
  @total += took

  each = (took.float_seconds() * 1e9 / F64(operations)).to_fixed(1).pad_start(10)
  megabytes = "{(resident_bytes() - @bytes_before) / 1_000_000}".pad_start(6)
  Console.print("{name.pad_end(24)}{milliseconds(took)} ms{each} ns each{megabytes} MB  ({answer})")
}

pub fn Meter.finish(self, checksum: Int) {
  Console.print("{"total".pad_end(24)}{milliseconds(@total)} ms  ({checksum})")
}

fn milliseconds(time: Duration) -> Text { "{time.ms()}".pad_start(6) }

data NoMemoryFigure {}

pub fn resident_bytes() -> Int {
  status = io.read("/proc/self/status")
  line = status.lines().first_where(each => each.starts_with("VmRSS:")) else fail NoMemoryFigure {}
  1024 * (line.words().get(1)?.to_int() else fail NoMemoryFigure {})
}
