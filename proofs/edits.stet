// Lemmas that lead from a change to a chain's blocks to the change in its values, and that keep
// track of which neighbors may be sparse partway through an edit.

part of edits

// The fewest bytes that a block can have, and be neither empty nor sparse beside a neighbor.
pub spec fn least_size(blocks: [Block], rank: Int) -> Int {
  max(1, max(size_to_avoid(blocks, rank - 1), size_to_avoid(blocks, rank + 1)))
}

spec fn size_to_avoid(blocks: [Block], rank: Int) -> Int {
  if 0 <= rank < blocks.size { blocks[rank].size_to_stay_apart() } else { 0 }
}

spec fn is_dense_but_beside(blocks: [Block], rank: Int) -> Bool {
  every other in 1..blocks.size { rank <= other <= rank + 1 or not is_sparse(blocks, other) }
}

spec fn is_no_sparser(before: [Block], after: [Block]) -> Bool {
  (every indexes: List<Int> {
    not is_dense_except(before, indexes) or is_dense_except(after, indexes)
  }) and every index: Int { not is_dense_at(before, index) or is_dense_at(after, index) }
}

// Whether every seam is still there, and any pair that has become sparse is at the one at `index`.
spec fn keeps_seams(before: [Block], after: [Block], index: Int) -> Bool {
  (every other: Int { not is_seam(before, other) or is_seam(after, other) })
    and every indexes: List<Int> {
      not (is_dense_except(before, indexes) and indexes.has(index - 1) and indexes.has(index))
        or is_dense_except(after, indexes)
    }
}

spec fn only_block_changed(was: Chain, now: Chain, slot: Slot) -> Bool {
  spec rank = was.rank(slot)

  claim if result {
    start_of(now.row(), rank) == start_of(was.row(), rank)
      and start_of(now.row(), rank + 1) == start_of(now.row(), rank) + now.block(slot).count
      and start_of(was.row(), rank + 1) == start_of(was.row(), rank) + was.block(slot).count
  } by {
    row.same_start(was.row(), now.row(), rank)
    row.start_steps(was.row(), rank)
    row.start_steps(now.row(), rank)
  }

  was.has(slot)
    and now.has(slot)
    and now.is_counted()
    and now.block_limit == was.block_limit
    and now.block(slot).limit == was.block(slot).limit
    and identical(now.marked_row(), was.marked_row().with_item_at(was.rank(slot), now.marked(slot)))
    and identical(now.row(), was.row().with_item_at(was.rank(slot), now.block(slot)))
    and every other: Slot {
      now.has(other) == was.has(other) and now.rank(other) == was.rank(other)
    }
}

// A splice of one block's values is the same splice of the chain's.
proof fn edited(was: Chain, now: Chain, slot: Slot, first: Int, end: Int, added: [Value]) {
  require is_whole(was),
    only_block_changed(was, now, slot),
    0 <= first <= end <= was.block(slot).count
  require now.marked(slot)
    .holds(was.block(slot).items()[..first] + added + was.block(slot).items()[end..])

  spec rank = was.rank(slot)
  spec start = start_of(was.row(), rank)

  claim is_whole_but(now, rank), now.block(slot).count == 0 or is_whole(now)
  claim start + end <= was.count
  claim items_of(now) == items_of(was)[..start + first] + added + items_of(was)[start + end..]
  claim run.offset(now.block(slot).items(), first) == run.offset(was.block(slot).items(), first)
  claim if is_dense(was.row()) { is_dense_but_beside(now.row(), rank) }
  claim if is_dense(was.row()) and now.block(slot).size() >= was.block(slot).size() {
    is_dense(now.row())
  }

  row.block_items(was.row(), rank)
  row.spliced(was.row(), now.row(), rank, rank + 1, [now.block(slot)])
  run.same_heads(now.block(slot).items(), was.block(slot).items(), first)
}

proof fn pushed_at_end(was: Chain, now: Chain, did_push: Bool, side: Side, item: Value) {
  spec slot = was.end_slot(side)

  require is_sound(was), was.count > 0, only_block_changed(was, now, slot)
  require now.block(slot).size() >= was.block(slot).size()
  require now.marked(slot).holds(
    if did_push {
      block.pushed(was.block(slot).items(), side, item)
    } else {
      was.block(slot).items()
    }
  )

  claim holds(now, if did_push { block.pushed(items_of(was), side, item) } else { items_of(was) })

  at = if side is :front { 0 } else { Int(was.block(slot).count) }
  if did_push { edited(was, now, slot, at, at, [item]) } else { edited(was, now, slot, 0, 0, []) }
}

proof fn popped_at_end(was: Chain, now: Chain, did_pop: Bool, side: Side) {
  spec slot = was.end_slot(side)

  require is_sound(was), was.count > 0, only_block_changed(was, now, slot)
  require not did_pop or now.block(slot).size() >= least_size(was.row(), was.rank(slot))
  require now.marked(slot).holds(
    if did_pop { block.popped(was.block(slot).items(), side) } else { was.block(slot).items() }
  )

  claim holds(now, if did_pop { block.popped(items_of(was), side) } else { items_of(was) })

  at = if side is :front { 0 } else { was.block(slot).count - 1 }
  if did_pop { edited(was, now, slot, at, at + 1, []) } else { edited(was, now, slot, 0, 0, []) }
}

pub proof fn added_block(was: Chain, now: Chain, rank: Int) {
  require is_whole(was), 0 <= rank <= was.row().size, rank < now.row().size
  require identical(now.row(), was.row()[..rank] + [now.row()[rank]] + was.row()[rank..])
  require now.is_counted(), now.has_true_marks(), now.block_limit == was.block_limit
  require now.row()[rank].is_sound(),
    now.row()[rank].count > 0,
    now.row()[rank].limit == was.block_limit

  spec start = start_of(was.row(), rank)

  claim is_whole(now), start <= was.count, start_of(now.row(), rank) == start
  claim items_of(now) == items_of(was)[..start] + now.row()[rank].items() + items_of(was)[start..]
  claim every other in 1..now.row().size {
    rank <= other <= rank + 1
      or is_sparse(now.row(), other)
        == is_sparse(was.row(), if other < rank { other } else { other - 1 })
  }

  row.spliced(was.row(), now.row(), rank, rank, [now.row()[rank]])
}

proof fn dropped_block(was: Chain, now: Chain, rank: Int) {
  require is_whole_but(was, rank), 0 <= rank < was.row().size, was.row()[rank].count == 0
  require is_dense_but_beside(was.row(), rank), now.is_counted(), now.block_limit == was.block_limit
  require identical(now.marked_row(), was.marked_row().without(rank))
  require identical(now.row(), was.row().without(rank))

  spec index = start_of(was.row(), rank)

  claim is_whole(now),
    items_of(now) == items_of(was),
    is_dense_except(now.row(), [index - 1, index])

  row.start_steps(was.row(), rank)
  row.spliced(was.row(), now.row(), rank, rank + 1, [])
  prove every other in 1..now.row().size { other == rank or not is_sparse(now.row(), other) } by {
    prove not is_sparse(was.row(), if other < rank { other } else { other + 1 })
  }
}

// Whether only the pairs that have a block beside one of these two seams may be sparse.
spec fn is_dense_but_at_seams(blocks: [Block], first: Int, second: Int) -> Bool {
  every rank in 1..blocks.size {
    first - 1 <= rank <= first + 1
      or second - 1 <= rank <= second + 1
      or not is_sparse(blocks, rank)
  }
}

spec fn beside_seams(blocks: [Block], first: Int, second: Int) -> [Int] {
  [
    start_of(blocks, first) - 1,
    start_of(blocks, first),
    start_of(blocks, second) - 1,
    start_of(blocks, second),
  ]
}

proof fn seams_by_index(blocks: [Block], first: Int, second: Int) {
  require 0 <= first <= second <= blocks.size, every each in blocks { each.count > 0 }

  claim is_dense_but_at_seams(blocks, first, second)
    == is_dense_except(blocks, beside_seams(blocks, first, second))

  row.pairs_at_seam(blocks, first)
  row.pairs_at_seam(blocks, second)
}

proof fn swapped_blocks(was: Chain, now: Chain, first: Int, end: Int, added: Chain) {
  require is_whole(was), is_sound(added), now.is_counted(), 0 <= first <= end <= was.row().size
  require now.block_limit == was.block_limit == added.block_limit
  require is_dense_except(was.row(), beside_seams(was.row(), first, end))
  require identical(
    now.marked_row(),
    was.marked_row()[..first] + added.marked_row() + was.marked_row()[end..],
  )

  spec start = start_of(was.row(), first)
  spec stop = start_of(was.row(), end)

  claim is_whole(now), start <= stop <= was.count
  claim items_of(now) == items_of(was)[..start] + items_of(added) + items_of(was)[stop..]
  claim is_dense_except(now.row(), [start - 1, start, start + added.count - 1, start + added.count])

  seam = first + added.row().size
  row.spliced(was.row(), now.row(), first, end, added.row())
  prove is_whole(now)
  prove start_of(now.row(), seam) == start + added.count
  seams_by_index(was.row(), first, end)
  prove every rank in 1..now.row().size {
    first - 1 <= rank <= first + 1 or seam - 1 <= rank <= seam + 1 or not is_sparse(now.row(), rank)
  }

  seams_by_index(now.row(), first, seam)
}

proof fn took_blocks(was: Chain, taken: Chain, first: Int, end: Int) {
  require is_whole(was), taken.is_counted(), 0 <= first <= end <= was.row().size
  require taken.block_limit == was.block_limit
  require is_dense_except(was.row(), beside_seams(was.row(), first, end))
  require identical(taken.marked_row(), was.marked_row()[first..end])

  spec start = start_of(was.row(), first)
  spec stop = start_of(was.row(), end)

  claim is_whole(taken), start <= stop <= was.count, items_of(taken) == items_of(was)[start..stop]
  claim is_dense_except(taken.row(), [-1, 0, stop - start - 1, stop - start])

  prove identical(taken.row(), was.row()[first..end])
  row.stretch(was.row(), first, end)
  seams_by_index(was.row(), first, end)
  prove every rank in 2..taken.row().size - 1 { not is_sparse(taken.row(), rank) }

  seams_by_index(taken.row(), 0, taken.row().size)
}

// The entry at `index` is in the block of this rank. If only the pairs that have the blocks of its
// two neighbors may be sparse, then each of those has one of the neighbors.
proof fn sparse_only_beside(blocks: Chain, rank: Int, index: Int) {
  spec all = blocks.row()
  spec lowest = if index == start_of(all, rank) { rank - 1 } else { rank }
  spec highest = if index + 1 == start_of(all, rank + 1) { rank + 1 } else { rank }

  require is_whole(blocks),
    0 <= rank < all.size,
    start_of(all, rank) <= index < start_of(all, rank + 1)
  require every other in 1..all.size { lowest <= other <= highest + 1 or not is_sparse(all, other) }

  claim is_dense_except(all, [index - 1, index + 1])
}

proof fn split_block(whole: [Block], parts: [Block], rank: Int) {
  require row.is_split(whole, parts, rank)

  spec index = start_of(parts, rank + 1)

  claim row.items_in(parts) == row.items_in(whole),
    is_seam(parts, index),
    keeps_seams(whole, parts, index)

  row.split_keeps_items(whole, parts, rank)
  row.rank_of_start(parts, rank + 1)
  prove every other: Int {
    if is_seam(whole, other) { is_seam(parts, other) }
  }

  prove every indexes: List<Int> {
    if is_dense_except(whole, indexes) and indexes.has(index - 1) and indexes.has(index) {
      is_dense_except(parts, indexes)
    }
  } by {
    row.split_keeps_dense_except(whole, parts, rank, indexes)
  }
}

proof fn joined_blocks(whole: [Block], parts: [Block], rank: Int) {
  require row.is_split(whole, parts, rank), is_sparse(parts, rank + 1)

  claim row.items_in(whole) == row.items_in(parts), is_no_sparser(parts, whole)

  row.split_keeps_items(whole, parts, rank)
  prove every indexes: List<Int> {
    if is_dense_except(parts, indexes) { is_dense_except(whole, indexes) }
  } by {
    row.join_keeps_dense_except(whole, parts, rank, indexes)
  }

  prove every index: Int {
    if is_dense_at(parts, index) { is_dense_at(whole, index) }
  } by {
    row.join_keeps_dense_at(whole, parts, rank, index)
  }
}
