import ./packlist { PackList, storage_in }
import ./test/support/lists { counting_list, saved }

fn group_count(list: PackList) -> Int {
  :many(blocks) = storage_in(list) else panic("the list is a chain")
  blocks.group_count()
}

// The number of groups is part of the cost that chooses a splice's way, and so can change which
// blocks a later splice leaves.
test "compacting and loading leave groups half full, and a new limit fills them" {
  (blocks, half_full, full) =
    each((128, 1, 1), (129, 2, 2), (192, 2, 2), (193, 3, 2), (1000, 15, 8))
  var list = counting_list(4 * blocks + 1, 8)
  list.remove(0)
  list.compact()
  expect list.blocks().size == blocks and group_count(list) == half_full
  expect group_count(PackList.load(saved(list)).0) == half_full

  list = counting_list(4 * blocks, 4)
  list.set_block_limit(11)
  expect list.blocks().size == blocks and group_count(list) == full
}
