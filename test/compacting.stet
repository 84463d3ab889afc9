// Compacts long lists with little memory to spare, and measures what they hold afterward. The
// figures are the allocator's own, so they include a chain's lists.

import packlist { BlockLimit, PackList, Value }
import tasks
import ./support/scripts { bytes_left, with_spare_memory }

data Load { size: Size, length: Size, limit: BlockLimit }

const loads: List<Load> = [
  Load { size: 2_000_000, length: 8, limit: 2048 },
  Load { size: 2_000_000, length: 8, limit: 65_535 },
  Load { size: 1_000_000, length: 8, limit: 64 },
  Load { size: 1_000_000, length: 2, limit: 16 },
  Load { size: 2000, length: 10_000, limit: 65_535 },
]

// Returns a list of strings that has lost one entry in three.
fn loose_list(load: Load) -> PackList {
  text = "x".repeat(load.length)
  var list = PackList.new(load.limit)
  for _ in 0..load.size { list.push_back(:string(text)) }
  list.with_cursor(0, (edit cursor) => {
    for at in 0..load.size {
      if at % 3 == 0 { cursor.remove() } else { cursor.move_next() }
    }
  })

  list
}

// The allocator rounds a buffer up by 16 bytes, or 48 for a large one, and keeps a partly used page
// for each size. A block of a chain takes about 72 bytes more.
fn most_to_hold(list: PackList) -> Int {
  list.blocks().sum(block => block.bytes.round_up(16) + 32 * Int(block.bytes > 256) + 80)
    + 48 * 1024
}

fn check_compacting(load: Load) {
  before = bytes_left()
  var list = loose_list(load)
  loose = before - bytes_left()
  loose_blocks = list.blocks().size

  // The task is stopped if compacting needs room for more than a quarter of the entries.
  spare = list.blocks().sum(block => block.bytes) / 4
  with_spare_memory(spare, () => list.compact())

  // Small buffers share pages, which stay counted while any of them is in use. So the room of those
  // that were freed is given to as many new ones, and then taken off, with 24 bytes for each List.
  freed = if load.limit <= 256 { loose_blocks - list.blocks().size } else { 0 }
  fillers = List.filled_by(freed, _ => List.filled(load.limit, u8(0)))
  held = before - bytes_left() - fillers.sum(each => each.size + 24)
  if not held <= most_to_hold(list) < loose {
    panic("{load} went from {loose} bytes to {held}, and should hold at most {most_to_hold(list)}")
  }
}

fn main() {
  for load in loads {
    tasks.isolated(limits: tasks.Limits { memory: 1 << 27 }, () => check_compacting(load))
  }
}
