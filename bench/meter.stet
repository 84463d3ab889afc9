// Prints the time and the memory of each phase of a benchmark. It reads /proc, so it needs Linux.

import io

pub type Meter { bytes_before: Int, total: Duration }

pub fn Meter.new() -> Meter { Meter { bytes_before: resident_bytes(), total: 0s } }

// The work returns a number to print, so that the compiler can't drop it.
pub fn Meter.time(edit self, name: Str, operations: Int, work: fn() -> Int) {
  start = Clock.monotonic()
  answer = work()
  took = Clock.monotonic() - start
  @total += took

  each = (took.float_seconds() * 1e9 / F64(operations)).to_fixed(1).pad_start(10)
  megabytes = "{(resident_bytes() - @bytes_before) / 1_000_000}".pad_start(6)
  Console.print("{name.pad_end(24)}{milliseconds(took)} ms{each} ns each{megabytes} MB  ({answer})")
}

// Times the work, and also prints the memory that it has added for each operation.
pub fn Meter.time_and_weigh(edit self, name: Str, operations: Int, work: fn() -> Int) {
  before = resident_bytes()
  @time(name, operations, work)
  each = F64(resident_bytes() - before) / F64(operations)
  Console.print("{"  its memory".pad_end(33)}{each.to_fixed(1).pad_start(10)} bytes each")
}

pub fn Meter.finish(self, checksum: Int) {
  Console.print("{"total".pad_end(24)}{milliseconds(@total)} ms  ({checksum})")
}

fn milliseconds(time: Duration) -> Text { "{time.ms()}".pad_start(6) }

data NoMemoryFigure {}

fn resident_bytes() -> Int {
  status = io.read("/proc/self/status")
  line = status.lines().first_where(each => each.starts_with("VmRSS:")) else fail NoMemoryFigure {}
  1024 * (line.words().get(1)?.to_int() else fail NoMemoryFigure {})
}
