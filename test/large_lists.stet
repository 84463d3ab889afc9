// Runs the package at sizes that generated tests never reach: a million short lists, and long lists
// with thousands of blocks. Each is compared with a plain List, and a difference panics.

import packlist { BlockLimit, PackList, Value }
import random
import ./support/lists { counting_list, saved }
import ./support/scripts { check }

const filler = "0123456789abcdefghijklmnopqrstuvwxyz".repeat(200)

// The plain lists hold ids, and each id stands for a value. A few are larger than a default block.
fn value_of(id: u32) -> Value {
  start = 10 + Int(id) % 26
  match id % 8 {
    0 => :int(Int(id) % 128)
    1 | 2 => :int(-Int(id) * (1 << (id % 31)))
    7 => :int(1_000_000_000 + Int(id))
    3 => :string(filler[start..start + if id % 1000 == 3 { 5000 } else { Int(id) % 300 }])
    else => :string(filler[start..start + Int(id) % 12])
  }
}

fn compare(list: PackList, model: [u32], limit: Int) {
  check(list.size() == model.size, "size")
  check(list.block_limit() == limit, "limit")

  var forward = list.forward(), backward = list.backward()
  for id in model { check(forward.next() == value_of(id), "forward walk") }
  for id in reverse model { check(backward.next() == value_of(id), "backward walk") }
  check(forward.next() is none and backward.next() is none, "end of a walk")
  for index in 0..model.size by 97 { check(list.get(index) == value_of(model[index]), "get") }

  for index in 0..model.size by 9973 {
    check(list.forward_from(index).next() == value_of(model[index]), "start of a run")
    check(list.backward_before(index + 1).next() == value_of(model[index]), "start of a run back")
  }

  blocks = list.blocks()
  for at, block in blocks {
    check(block.entries == 1 or block.entries > 1 and block.bytes <= limit, "block size")
    if at > 0 {
      check(4 * (blocks[at - 1].bytes + block.bytes) > 3 * limit, "sparse neighbors")
    }
  }
}

// Compacts a list, which should then be just like one that's loaded from what it saved as before.
fn compact_and_load(edit list: PackList, model: [u32], limit: Int) {
  bytes = saved(list)
  (loaded, size) = PackList.load(bytes)
  list.compact()
  compare(list, model, limit)
  compare(loaded, model, limit)
  check(size == bytes.size and saved(loaded) == bytes and saved(list) == bytes, "saved bytes")
  check(loaded.blocks() == list.blocks(), "tight blocks")
}

fn every_second_of_a_million() {
  var list = counting_list(1_000_000)
  list.with_cursor(0, (edit cursor) => {
    while cursor.move_next() { cursor.remove() }
  })

  bytes = saved(list)
  list.compact()
  check(list.blocks().map(block => block.entries) == List.filled(488, 1024) + [288], "full blocks")
  check(bytes.size == 1_000_010 and saved(list) == bytes, "bytes after compacting")
}

fn many_short_lists() {
  ids = List.filled_by(1_000_016, id => u32(id))
  lists = List.filled_by(1_000_000, at => PackList.of(ids[at..at + at % 16].map(value_of)))
  var snapshot = List<u8>(), done = 0
  for at, list in lists {
    compare(list, ids[at..at + at % 16], packlist.default_block_limit)
    list.save(edit snapshot)
  }

  for at in 0..lists.size {
    var (list, size) = PackList.load(snapshot[done..])
    compare(list, ids[at..at + at % 16], packlist.default_block_limit)
    limit = BlockLimit(1 + at % 499)
    list.set_block_limit(limit)
    compare(list, ids[at..at + at % 16], limit)
    done += size
  }

  check(done == snapshot.size, "end of the snapshot")
}

fn one_long_list(size: Size, limit: BlockLimit) {
  var rng = random.new(size), list = PackList.new(limit)
  var model = List.filled_by(size, id => u32(id))
  for id in model { list.push_back(value_of(id)) }
  compare(list, model, limit)

  for _ in 0..4 {
    edit_at_random(edit list, edit model, edit rng)
    compare(list, model, limit)
    move_a_range(edit list, edit model, edit rng, limit)
    compare(list, model, limit)
  }

  // A copy is compacted and edited, so that the thinning below still meets loose blocks.
  var tight = copy list, tight_model = copy model, tight_rng = random.new(0)
  compact_and_load(edit tight, tight_model, limit)
  edit_at_random(edit tight, edit tight_model, edit tight_rng)
  move_a_range(edit tight, edit tight_model, edit tight_rng, limit)
  thin_out(edit tight, edit tight_model, edit tight_rng)
  compact_and_load(edit tight, tight_model, limit)

  while model.size > 0 {
    thin_out(edit list, edit model, edit rng)
    compare(list, model, limit)
  }
}

// Goes to near limits and far ones, in both directions, and edits the list under each.
fn many_limits(size: Size) {
  var rng = random.new(size), model = List.filled_by(size, id => u32(id))
  var list = PackList.of(model.map(value_of))
  limits: List<BlockLimit> = [2100, 2560, 2000, 65_535, 1, 65_535, 64, 2, 300, 2048]
  for limit in limits {
    list.set_block_limit(limit)
    compare(list, model, limit)
    edit_at_random(edit list, edit model, edit rng)
    move_a_range(edit list, edit model, edit rng, limit)
    compare(list, model, limit)
  }

  compact_and_load(edit list, model, 2048)
}

fn edit_at_random(edit list: PackList, edit model: List<u32>, edit rng: random.Rng) {
  for _ in 0..1000 {
    index = rng.below(model.size)
    id = u32(rng.below(1 << 32))
    match rng.below(3) {
      0 => {
        list.insert(index, value_of(id))
        model.insert(index, id)
      }
      1 => {
        list.replace(index, value_of(id))
        model[index] = id
      }
      else => {
        list.remove(index)
        model.remove(index)
      }
    }
  }
}

fn move_a_range(edit list: PackList, edit model: List<u32>, edit rng: random.Rng, limit: Int) {
  start = rng.below(model.size)
  count = rng.below(model.size - start)
  ids = copy model[start..start + count]
  model.remove_range(start, start + count)
  moved = list.splice(start, count, PackList.new())
  compare(moved, ids, limit)

  target = rng.below(model.size + 1)
  list.splice(target, 0, moved)
  model.replace_range(target, target, ids)
}

// Pushes at either end of random lists, and trims the other end of one that's at its size. Numbers
// arrive as text. Then it drains each list, from the front or the back.
fn queues(count: Size, max_size: Size, turns: Size) {
  var rng = random.new(count)
  var lists = List.filled_by(count, _ => PackList.new())
  var models = List.filled_by(count, _ => Deque<u32>())
  for _ in 0..turns {
    at = rng.below(count)
    edit list = lists[at]
    edit model = models[at]
    id = u32(rng.below(1 << 32))
    text = value_of(id).bytes()
    is_front = rng.below(2) == 0
    if is_front { list.push_front(:string(text)) } else { list.push_back(:string(text)) }
    if is_front { model.push_front(id) } else { model.push_back(id) }
    if model.size > max_size - at % max_size { pop(edit list, edit model, not is_front) }
  }

  for at, edit list in lists {
    compare(list, models[at].map(id => id), packlist.default_block_limit)
    while not list.is_empty() { pop(edit list, edit models[at], at % 2 == 0) }
    check(models[at].is_empty() and list.blocks().is_empty(), "drained list")
  }
}

fn pop(edit list: PackList, edit model: Deque<u32>, is_front: Bool) {
  found = if is_front { list.first() } else { list.last() }
  id = if is_front { model.pop_front() } else { model.pop_back() }
  check(found == id.map(value_of), "entry at an end")
  list.remove(if is_front { 0 } else { list.size() - 1 })
}

// Removes about three entries in four, in one pass of a cursor.
fn thin_out(edit list: PackList, edit model: List<u32>, edit rng: random.Rng) {
  var kept = List<u32>()
  list.with_cursor(0, (edit cursor) => {
    for id in model {
      check(cursor.value() == value_of(id), "cursor's value")
      if rng.below(4) == 0 {
        kept.push(id)
        cursor.move_next()
      } else {
        cursor.remove()
      }
    }
  })

  model = kept
}

fn main() {
  many_short_lists()
  every_second_of_a_million()
  queues(100_000, 32, 4_000_000)
  queues(2, 1_000_000, 4_000_000)
  one_long_list(2_000_000, packlist.default_block_limit)
  one_long_list(500_000, 65_535)
  one_long_list(200_000, 64)
  one_long_list(100_000, 1)
  many_limits(300_000)
}
