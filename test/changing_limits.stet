// Changes the limits of long lists with too little memory to spare for a second copy. The figures
// are the allocator's own, so they include a chain's lists.

import packlist { BlockLimit, PackList }
import tasks
import ./support/scripts { with_spare_memory }

data Change { from: BlockLimit, to: BlockLimit }

const changes: List<Change> = [
  Change { from: 2048, to: 2000 },
  Change { from: 2048, to: 1024 },
  Change { from: 2048, to: 8192 },
  Change { from: 2048, to: 65_535 },
  Change { from: 65_535, to: 2048 },
  Change { from: 64, to: 2048 },
]

const size = 2_000_000
const entry_bytes = 10

fn check_change(change: Change) {
  var list = PackList.new(change.from)
  for _ in 0..size { list.push_back(:string("abcdefgh")) }
  old_blocks = list.blocks().size

  // The task is stopped if the change needs room for more than a third of the entries. A joined
  // block may keep a quarter more than it holds, as any block that grows does.
  with_spare_memory(size * entry_bytes / 3, () => list.set_block_limit(change.to))

  if list.size() != size { panic("{change} lost entries") }
  if list.blocks().size == old_blocks { panic("{change} should have split or joined blocks") }
}

fn main() {
  for change in changes {
    tasks.isolated(limits: tasks.Limits { memory: 1 << 27 }, () => check_change(change))
  }
}
