// Times the work of a cache and queue server: two million short lists, or one list of ten million
// entries. Each phase prints a checksum of what it read, so that two builds can be compared.

import packlist { BlockLimit, PackList, Value }
import random
import ./meter { Meter }
import ./traffic { Traffic, weight }

const short_lists = 2_000_000
const long_size = 10_000_000
const million = 1_000_000

// What's done with the lists once they've been edited all over.
type Ending = thin | snapshot | retune

fn forward_weight(list: PackList) -> Int {
  var total = 0
  for item in list.forward() { total += weight(item) }
  total
}

fn backward_weight(list: PackList) -> Int {
  var total = 0
  for item in list.backward() { total += weight(item) }
  total
}

// A checksum of the entries in order, and of how they're spread over blocks.
fn fingerprint(list: PackList) -> Int {
  var hash = 0
  for item in list.forward() { hash = hash *% 31 +% weight(item) }
  for block in list.blocks() { hash = (hash *% 31 +% block.entries) *% 31 +% block.bytes }
  hash & 0xffff_ffff
}

// Keeps each entry with a chance of one in `odds`, in one pass of a cursor.
fn thin(edit list: PackList, odds: Int, edit rng: random.Rng) {
  list.with_cursor(0, (edit cursor) => {
    while not cursor.is_at_end() {
      if rng.below(odds) == 0 { cursor.move_next() } else { cursor.remove() }
    }
  })
}

// Replaces the entry after the first that equals `key`, as a map would set a field.
fn set_field(edit list: PackList, key: Value, item: Value) -> Bool {
  list.with_cursor(0, (edit cursor) => {
    while cursor.value() is some(found) {
      is_key = found == key
      cursor.move_next()
      if is_key and not cursor.is_at_end() {
        cursor.replace(item)
        return true
      }
    }

    false
  })
}

// Returns random lists, each with a key that it was given as it grew, and may still have.
fn any_searches(order: [u32], values: Traffic, edit rng: random.Rng) -> List<(u32, Value)> {
  List.filled_by(short_lists, _ => {
    turn = rng.below(order.size)
    (order[turn], values.get(turn).stored())
  })
}

// Compacts the lists and saves them, and then drops them all and loads them back.
fn snapshot(take lists: List<PackList>, operations: Int, edit meter: Meter) {
  for name in ["compact", "compact again"] {
    meter.time(name, operations, () => {
      for edit list in lists { list.compact() }
      lists.size
    })
  }

  var bytes = List<u8>()
  meter.time("save", operations, () => {
    for list in lists { list.save(edit bytes) }
    bytes.size
  })

  lists.clear()
  meter.time("load", operations, () => {
    var done = 0
    while done < bytes.size {
      (list, size) = PackList.load(bytes[done..]) catch reason { panic("{reason}") }
      lists.push(list)
      done += size
    }

    bytes = []
    lists.size
  })

  meter.finish(lists.sum(fingerprint))
}

// Takes the lists through a slightly higher limit and back, and then through far ones.
fn retune(take lists: List<PackList>, operations: Int, edit meter: Meter) {
  limits: List<BlockLimit> = [2048, 2100, 2048, 2560, 1024, 65_535, 2048, 64]
  for limit in limits {
    meter.time("limit {lists[0].block_limit()} to {limit}", operations, () => {
      for edit list in lists { list.set_block_limit(limit) }
      lists.size
    })
  }

  meter.finish(lists.sum(fingerprint))
}

fn run_short_lists(values: Traffic, ending: Ending) {
  var rng = random.new(1), order = List<u32>()
  order.reserve_exact(17 * short_lists)
  for at in 0..short_lists { order.grow_by(1 + rng.below(32), u32(at)) }
  rng.shuffle(edit order)

  searches = any_searches(order, values, edit rng)
  var meter = Meter.new()
  var lists = List.filled_by(short_lists, _ => PackList.new())
  meter.time("grow", order.size, () => {
    for turn, at in order { lists[at].push_back(values.get(turn)) }
    lists.size
  })

  meter.time("push and trim", 4 * short_lists, () => {
    for turn in 0..4 * short_lists {
      edit list = lists[rng.below(short_lists)]
      if rng.below(2) == 0 {
        list.push_back(values.get(turn))
        list.remove(0)
      } else {
        list.push_front(values.get(turn))
        list.remove(list.size() - 1)
      }
    }

    lists.size
  })

  meter.time("walk forward", order.size, () => lists.sum(forward_weight))
  meter.time("walk backward", order.size, () => lists.sum(backward_weight))
  meter.time("search and replace", short_lists, () => {
    var found = 0
    for turn, (at, key) in searches {
      found += Int(set_field(edit lists[at], key, values.get(turn)))
    }

    found
  })

  if ending is :snapshot {
    snapshot(lists, short_lists, edit meter)
    return
  }

  if ending is :retune {
    retune(lists, short_lists, edit meter)
    return
  }

  meter.time("thin to a quarter", order.size, () => {
    for edit list in lists { thin(edit list, 4, edit rng) }
    lists.size
  })

  meter.finish(lists.sum(fingerprint))
}

fn run_long_list(values: Traffic, ending: Ending) {
  var meter = Meter.new(), rng = random.new(2), list = PackList.new()
  meter.time("push at both ends", long_size, () => {
    for turn in 0..long_size {
      item = values.get(turn)
      if rng.below(2) == 0 { list.push_back(item) } else { list.push_front(item) }
    }

    list.size()
  })

  meter.time("walk forward", long_size, () => forward_weight(list))
  meter.time("walk backward", long_size, () => backward_weight(list))
  meter.time("read runs of 50", million / 5, () => {
    var total = 0
    for _ in 0..million / 5 {
      var run = list.forward_from(rng.below(long_size - 50))
      for _ in 0..50 {
        total += weight(run.next() else panic("the run is in range"))
      }
    }

    total
  })

  meter.time("get", million, () => {
    var total = 0
    for _ in 0..million {
      total += weight(list.get(rng.below(long_size)) else panic("in range"))
    }

    total
  })

  meter.time("insert", million, () => {
    for turn in 0..million { list.insert(rng.below(list.size() + 1), values.get(turn)) }
    list.size()
  })

  meter.time("replace", million, () => {
    for turn in 0..million { list.replace(rng.below(list.size()), values.get(turn)) }
    list.size()
  })

  meter.time("remove", million, () => {
    for _ in 0..million { list.remove(rng.below(list.size())) }
    list.size()
  })

  meter.time("splice out and back in", 10_000, () => {
    for _ in 0..10_000 {
      count = 1 + rng.below(100_000)
      moved = list.splice(rng.below(long_size - count), count, PackList.new())
      list.splice(rng.below(list.size() + 1), 0, moved)
    }

    list.size()
  })

  if ending is :snapshot {
    snapshot([list], long_size, edit meter)
    return
  }

  if ending is :retune {
    retune([list], long_size, edit meter)
    return
  }

  meter.time("thin to half", long_size, () => {
    thin(edit list, 2, edit rng)
    list.size()
  })

  checksum = fingerprint(list)
  meter.time("drain from the front", list.size(), () => {
    var total = 0
    while list.first() is some(item) {
      total += weight(item)
      list.remove(0)
    }

    total
  })

  meter.finish(checksum)
}

// Each half gets a process of its own, so that it can't reuse memory that the other has freed.
fn main() -> u8 {
  var rng = random.new(0)
  text = traffic.any_text(edit rng)
  values = Traffic.new(text, edit rng)
  match Env.args() {
    ["short"] => run_short_lists(values, :thin)
    ["long"] => run_long_list(values, :thin)
    ["short-snapshot"] => run_short_lists(values, :snapshot)
    ["long-snapshot"] => run_long_list(values, :snapshot)
    ["short-retune"] => run_short_lists(values, :retune)
    ["long-retune"] => run_long_list(values, :retune)
    else => {
      Log.line("give one of: short, long, short-snapshot, long-snapshot, short-retune, long-retune")
      return 2
    }
  }

  0
}
