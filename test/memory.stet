// Measures the heap that a whole list still holds once it's been thinned, which is rule 6 of
// NOTES.md. The figure is the allocator's own, so it includes the spare room in a chain's lists.

import packlist { BlockLimit, PackList }
import tasks
import ./support/scripts { bytes_left }

type Thinning =
  | cursor
  | cursor_backward
  | by_index
  | drain_front
  | drain_back
  | splice_out_middle
  | splice_out_front
  | splice_out_back
  | splice_out_runs
  | keep_spliced_out
  | take_all

// Leaves `kept` entries, which has to divide the list's size, or none after `take_all`.
fn thin(edit list: PackList, how: Thinning, kept: Size) {
  size = list.size()
  step = size / max(kept, 1)
  match how {
    :cursor => list.with_cursor(0, (edit cursor) => {
      for at in 0..size {
        if kept > 0 and at % step == 0 { cursor.move_next() } else { cursor.remove() }
      }
    })
    :cursor_backward => list.with_cursor(size, (edit cursor) => {
      while cursor.move_previous() {
        if kept == 0 or cursor.index() % step != 0 { cursor.remove() }
      }
    })
    :by_index => for at in reverse 0..size {
      if kept == 0 or at % step != 0 { list.remove(at) }
    }
    :drain_front => while list.size() > kept { list.remove(0) }
    :drain_back => while list.size() > kept { list.remove(list.size() - 1) }
    :splice_out_middle => list.splice(kept / 2, size - kept, PackList.new())
    :splice_out_front => list.splice(0, size - kept, PackList.new())
    :splice_out_back => list.splice(kept, size - kept, PackList.new())
    :splice_out_runs => {
      for at in 0..kept { list.splice(at + 1, step - 1, PackList.new()) }
      list.splice(kept, list.size() - kept, PackList.new())
    }
    :keep_spliced_out => list = list.splice((size - kept) / 2, kept, PackList.new())
    :take_all => _ = list.take_all()
  }

  if list.size() != if how is :take_all { 0 } else { kept } { panic("wrong size after {how}") }
}

// A buffer may be two thirds free, or take 64 bytes. A block of a chain takes 72 more, in lists
// that may be three quarters free, and the chain itself takes a few hundred.
fn most_to_hold(list: PackList) -> Int {
  blocks = list.blocks()
  buffers = blocks.sum(block => max(64, 3 * block.bytes))
  if blocks.size <= 1 { buffers } else { buffers + 4 * 72 * blocks.size + 512 }
}

// The allocator counts whole pages, and keeps a partly used one for each size. So smaller lists are
// measured many at a time, which makes this little for each.
const page_slack = 48 * 1024

// A block that outlives its neighbors keeps their pages counted, though their room is free for the
// next list to use. That can't come to more than one list took before it was thinned.
fn most_pinned(blocks: Int, unthinned_bytes: Int) -> Int { min(8192 * blocks, unthinned_bytes) }

data Load { lists: Size, size: Size, limit: BlockLimit }

const loads: List<Load> = [
  Load { lists: 2000, size: 300, limit: 2048 },
  Load { lists: 40, size: 50_000, limit: 2048 },
  Load { lists: 1, size: 1_000_000, limit: 65_535 },
  Load { lists: 50, size: 5000, limit: 64 },
  Load { lists: 50, size: 1000, limit: 1 },
  Load { lists: 1, size: 100_000, limit: 1 },
]

// Returns what the thinned lists hold, and the most that they should.
fn measure(load: Load, how: Thinning, kept: Size) -> (Int, Int) {
  tasks.isolated(limits: tasks.Limits { memory: 1 << 30 }, () => {
    var lists = List.filled_by(load.lists, _ => PackList.new(load.limit))
    before = bytes_left()
    var unthinned_bytes = 0
    for edit list in lists {
      for at in 0..load.size { list.push_back(:int(1_000_000_000 + at)) }
      if unthinned_bytes == 0 { unthinned_bytes = before - bytes_left() }
      thin(edit list, how, kept)
    }

    held = before - bytes_left()
    if unthinned_bytes < 6 * load.size { panic("the figure doesn't follow the heap") }
    pinned = most_pinned(lists.sum(list => list.blocks().size), unthinned_bytes)
    (held, lists.sum(list => most_to_hold(list)) + page_slack + pinned)
  })
}

fn bytes_per_empty_list() -> Int {
  tasks.isolated(limits: tasks.Limits { memory: 1 << 30 }, () => {
    before = bytes_left()
    lists = List.filled_by(1_000_000, _ => PackList.new())
    (before - bytes_left()) / lists.count(list => list.is_empty())
  })
}

fn main() -> u8 {
  // Only an optimized build packs a list this tightly. optimized.sh passes the argument.
  if Env.args() is ["optimized"] and bytes_per_empty_list() != 32 {
    panic("a list should take 32 bytes beside its buffer")
  }

  var failures = 0
  for load in loads {
    for kept in [0, 2, 20, 500].filter(each => each < load.size) {
      for how in Thinning.all {
        (held, most) = measure(load, how, kept)
        if held > most {
          Log.line("{load}, thinned to {kept} by {how}, holds {held} bytes, and not {most}")
          failures += 1
        }
      }
    }
  }

  u8(failures > 0)
}
