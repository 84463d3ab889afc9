// Times the package on millions of short lists and on one long one, beside a plain List of owned
// values. It reads its memory from /proc, so it needs Linux.

import packlist { PackList, Value }
import random
import ./meter { Meter }
import ./traffic { weight }

const short_lists = 5_000_000
const short_size = 8
const long_size = 10_000_000

type Plain = int(Int) | string(Text)

const words: List<Text> = ["tea", "espresso", "oat milk", "a slice of lemon cake", "water"]

// Strings and integers of several sizes, in an order that a processor can't predict.
fn sample(seed: Int) -> Value {
  hash = (u64(seed) *% 0x9e37_79b9_7f4a_7c15).rotate_left(32) *% 0xbf58_476d_1ce4_e5b9
  pick = Int(hash >> 40)
  match pick % 4 {
    0 => :int(pick / 4 % 100)
    1 => :int(pick)
    else => :string(words[pick / 4 % words.size])
  }
}

fn plain_sample(seed: Int) -> Plain {
  match sample(seed) {
    :int(number) => :int(number)
    :string(text) => :string(text.utf8() else panic("the words are text"))
  }
}

fn plain_weight(item: Plain) -> Int {
  match item {
    :int(number) => number
    :string(text) => text.size
  }
}

fn short_packed(edit meter: Meter) {
  var lists = List<PackList>()
  lists.reserve_exact(short_lists)
  meter.time_and_weigh("build a short list", short_lists, () => {
    for at in 0..short_lists {
      var list = PackList.new()
      for seed in at * short_size..(at + 1) * short_size { list.push_back(sample(seed)) }
      lists.push(list)
    }

    lists.size
  })

  meter.time("walk a short list", short_lists, () => {
    var total = 0
    for list in lists {
      for item in list.forward() { total += weight(item) }
    }

    total
  })
}

fn short_plain(edit meter: Meter) {
  var lists = List<List<Plain>>()
  lists.reserve_exact(short_lists)
  meter.time_and_weigh("build a short list", short_lists, () => {
    for at in 0..short_lists {
      lists.push(List.filled_by(short_size, index => plain_sample(at * short_size + index)))
    }

    lists.size
  })

  meter.time("walk a short list", short_lists, () => lists.sum(list => list.sum(plain_weight)))
}

fn long_packed(edit meter: Meter) {
  var list = PackList.new(), rng = random.new(1)
  meter.time_and_weigh("push at the back", long_size, () => {
    for seed in 0..long_size { list.push_back(sample(seed)) }
    list.size()
  })

  meter.time("walk forward", long_size, () => {
    var total = 0
    for item in list.forward() { total += weight(item) }
    total
  })

  meter.time("walk backward", long_size, () => {
    var total = 0
    for item in list.backward() { total += weight(item) }
    total
  })

  meter.time("get at random", 1_000_000, () => {
    var total = 0
    for _ in 0..1_000_000 {
      total += weight(list.get(rng.below(long_size)) else panic("in range"))
    }

    total
  })

  meter.time("insert at random", 1_000_000, () => {
    for seed in 0..1_000_000 { list.insert(rng.below(long_size), sample(seed)) }
    list.size()
  })

  meter.time("use as a queue", long_size, () => {
    for seed in 0..long_size {
      list.push_back(sample(seed))
      list.remove(0)
    }

    list.size()
  })

  meter.time("move half by splices", 20, () => {
    for _ in 0..20 {
      half = list.splice(rng.below(long_size / 2), long_size / 2, PackList.new())
      list.splice(rng.below(long_size / 2), 0, half)
    }

    list.size()
  })

  meter.time("thin by cursor", list.size(), () => {
    list.with_cursor(0, (edit cursor) => {
      while cursor.value() is some(item) {
        if item is :string(_) { cursor.remove() } else { cursor.move_next() }
      }
    })

    list.size()
  })
}

fn long_plain(edit meter: Meter) {
  var list = List<Plain>(), rng = random.new(1)
  meter.time_and_weigh("push at the back", long_size, () => {
    for seed in 0..long_size { list.push(plain_sample(seed)) }
    list.size
  })

  meter.time("walk forward", long_size, () => list.sum(plain_weight))
  meter.time("get at random", 1_000_000, () => {
    var total = 0
    for _ in 0..1_000_000 { total += plain_weight(list[rng.below(long_size)]) }
    total
  })

  meter.time("insert at random", 100, () => {
    for seed in 0..100 { list.insert(rng.below(long_size), plain_sample(seed)) }
    list.size
  })
}

// Each case gets a process of its own, so that it can't reuse memory that another has freed.
fn main() -> u8 {
  var meter = Meter.new()
  match Env.args() {
    ["short"] => short_packed(edit meter)
    ["short-plain"] => short_plain(edit meter)
    ["long"] => long_packed(edit meter)
    ["long-plain"] => long_plain(edit meter)
    else => {
      Log.line("give one of: short, short-plain, long, long-plain")
      return 2
    }
  }

  0
}
