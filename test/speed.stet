// Runs loads that have to be quick at any limit, and checks their answers. Only an optimized build
// is held to the times, so optimized.sh passes an argument.

import codec
import packlist { BlockLimit, PackList, Value }
import ./support/lists { counting_list, saved }
import ./support/scripts { check }

const million = 1_000_000
const large_limits: List<BlockLimit> = [2048, 65_535]

fn is_timed() -> Bool { Env.args() is ["optimized"] }

fn check_time(took: Duration, most: Duration, what: Str) {
  if not is_timed() { return }
  Log.line("{what} took {took}, and may take {most}")
  check(took <= most, "time")
}

// Times some work on a list of 0 to 99 over and over, and returns what it leaves. It takes the best
// of three runs, since other scripts share the machine.
fn time(size: Size, limit: BlockLimit, work: fn(edit PackList)) -> (Duration, PackList) {
  var best = 1h, list = PackList.new()
  for _ in 0..if is_timed() { 3 } else { 1 } {
    list = counting_list(size, limit)
    start = Clock.monotonic()
    work(edit list)
    best = min(best, Clock.monotonic() - start)
  }

  (best, list)
}

fn number_in(item: Value?) -> Int {
  some(:int(number)) = item else panic("there's no integer there")
  number
}

fn pass_of_splices(limit: BlockLimit, checksum: Str) {
  (by_splice, spliced) = time(million, limit, (edit list) => list.with_cursor(0, (edit cursor) => {
    while cursor.value() is some(:int(number)) {
      cursor.splice(1, PackList.of([:int(number), :int(0)], limit))
    }
  }))

  (by_entry, edited) = time(million, limit, (edit list) => list.with_cursor(0, (edit cursor) => {
    while cursor.value() is some(:int(number)) {
      cursor.insert(:int(number))
      cursor.replace(:int(0))
      cursor.move_next()
    }
  }))

  for list in [spliced, edited] {
    check(list.forward().map(item => number_in(item))[..6] == [0, 0, 1, 0, 2, 0], "first entries")
    bytes = saved(list)
    check(bytes.size == 4_000_011 and codec.hex(bytes.last_items(4)) == checksum, "saved form")
  }

  check_time(by_splice, by_entry * 5, "a pass of splices at a limit of {limit}")
}

fn log_trimmed_by_splices(limit: BlockLimit) {
  (took, log) = time(10 * million, limit, (edit list) => {
    for at in 0..million {
      list.push_front(:int(at % 100))
      oldest = list.splice(list.size() - 1, 1, PackList.new())
      check(oldest.size() == 1 and oldest.first() == :int(99 - at % 100), "oldest entry")
    }
  })

  check(log.size() == 10 * million and log.first() == :int(99) and log.last() == :int(99), "log")
  check_time(took, 1s, "trimming a log at a limit of {limit}")
}

fn queue_of_batches(limit: BlockLimit) {
  batch = List.filled_by(10, at => Value.int(at))
  (took, queue) = time(million, limit, (edit list) => {
    var total = 0
    for _ in 0..100_000 {
      list.splice(list.size(), 0, PackList.of(batch))
      oldest = list.splice(0, 10, PackList.new())
      for item in oldest.forward() { total += number_in(item) }
    }

    check(total == 49_500_000, "total of the batches")
  })

  check(queue.forward().list() == List.filled_by(million, at => Value.int(at % 10)), "queue")
  check_time(took, 500ms, "a queue of batches at a limit of {limit}")
}

fn second_entry(limit: BlockLimit, is_feed: Bool) {
  (took, _) = time(million, limit, (edit list) => {
    var total = 0
    for at in 0..million {
      if is_feed { list.push_front(:int(at % 100)) } else { list.push_back(:int(at % 100)) }
      list.remove(if is_feed { million } else { 0 })
      total += number_in(list.get(1))
    }

    check(total == if is_feed { 49_499_901 } else { 49_500_000 }, "total of the second entries")
  })

  check_time(took, 500ms, "reading second entries at a limit of {limit}")
}

fn main() {
  pass_of_splices(64, "63098bea")
  pass_of_splices(2048, "d8736eae")
  pass_of_splices(65_535, "424fe4f8")
  for limit in large_limits {
    log_trimmed_by_splices(limit)
    queue_of_batches(limit)
    second_entry(limit, is_feed: false)
    second_entry(limit, is_feed: true)
  }
}
