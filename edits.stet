// Edits to the entries of a chain. They split a block that would overflow, and join sparse
// neighbors, so that after each of them no block is empty and no two neighbors should be joined.
//
// Most edits stay inside one block, and move the position by hand. The few that split or join
// blocks find it again by its index.

part proofs/edits

import ./block { Block, Gap, GapShape, Limit, Side }
import ./chain { Chain, Slot, too_long }
import ./entry
import ./marked { Marked }
import ./row { is_dense, is_dense_at, is_dense_except, is_seam, is_sparse, start_of }
import ./run
import ./value { Value }

// Where an entry is, or the end of the list. It has an index in the list and one in its block. Only
// at that end is the offset the end of its block.
pub data Position { index: Size = 0, slot: Slot = Slot {}, in_block: Size = 0, offset: Size = 0 }

// Moves past entries that have just been put at the position, in its block.
internal inline fn Position.pass(edit self, added: Block) {
  @index += added.count
  @in_block += added.count
  @offset += added.size()
}

pub spec fn items_of(blocks: Chain) -> [Value] { row.items_in(blocks.row()) }

// The counts and the marks are true, and each block is sound and has the chain's limit. None is
// empty, unless its rank is `except`.
pub spec fn is_whole_but(blocks: Chain, except: Int) -> Bool {
  claim if result { blocks.count == items_of(blocks).size } by {
    row.cut(blocks.row(), blocks.row().size)
  }

  claim if result and except < 0 { (blocks.count == 0) == (blocks.row().size == 0) } by {
    if blocks.row().size > 0 { row.start_steps(blocks.row(), 0) }
  }

  blocks.is_counted()
    and blocks.has_true_marks()
    and row.is_whole(blocks.row(), blocks.block_limit, except)
}

pub spec fn is_whole(blocks: Chain) -> Bool { is_whole_but(blocks, -1) }

// Besides that, no two neighbors are sparse. This holds between edits.
pub spec fn is_sound(blocks: Chain) -> Bool { is_whole(blocks) and is_dense(blocks.row()) }

pub spec fn holds(blocks: Chain, items: [Value]) -> Bool {
  is_sound(blocks) and items_of(blocks) == items
}

// Whether all the parts of a position agree that it's at this index.
pub spec fn is_at(blocks: Chain, position: Position, index: Int) -> Bool {
  claim if result and blocks.is_counted() { 0 <= index <= blocks.count } by {
    if blocks.count > 0 { row.start_steps(blocks.row(), blocks.rank(position.slot)) }
  }

  Position { slot, in_block, offset, .. } = position
  if blocks.count == 0 { return index == 0 and position == Position {} }
  position.index == index
    and blocks.has(slot)
    and start_of(blocks.row(), blocks.rank(slot)) + in_block == index
    and blocks.block(slot).is_at(in_block, offset)
    and (in_block < blocks.block(slot).count or blocks.rank(slot) == blocks.row().size - 1)
}

// The chain is sound but for a gap in one block, and closing that will leave it sound.
pub spec fn has_gap(blocks: Chain, slot: Slot, gap: GapShape) -> Bool {
  rank = blocks.rank(slot)
  blocks.is_counted()
    and blocks.has(slot)
    and blocks.marked(slot).has_gap(gap)
    and (every other, each in blocks.marked_row() { other == rank or each.is_sound() })
    and (every each in blocks.row() { each.count > 0 and each.limit == blocks.block_limit })
    and is_dense(blocks.row())
    and blocks.block(slot).size() - gap.size >= least_size(blocks.row(), rank)
}

internal fn position_of(blocks: Chain, index: Int) -> Position {
  require 0 <= index <= blocks.count

  proved require is_whole(blocks)
  claim never panics
  claim is_at(blocks, result, index)

  if index == 0 { return Position {} }
  (slot, in_block) = blocks.locate(index)
  found = blocks.marked(slot)
  found.prefetch_near(in_block)
  Position { index, slot, in_block, offset: found.offset_of(in_block) }
}

// Finds where a walk toward that side begins, and starts to fetch its first entries.
internal inline fn position_for_walk(blocks: Chain, index: Int, toward: Side) -> Position {
  proved require is_whole(blocks), 0 <= index <= blocks.count, blocks.count > 0
  claim never panics
  claim is_at(blocks, result, index)

  (slot, in_block) = blocks.locate(index)
  found = blocks.marked(slot)
  found.prefetch_for_walk(in_block, toward)
  if found.walk_may_leave(in_block, toward) {
    beside = if toward is :back { blocks.after(slot) } else { blocks.before(slot) }
    if beside is some(next) { blocks.block(next).prefetch_to_enter(toward) }
  }

  Position { index, slot, in_block, offset: found.offset_of(in_block) }
}

// Moves a position that's at the end of a block to the start of the next, if there is one.
internal fn skip_block_end(blocks: Chain, edit position: Position) {
  spec from = old position

  proved require is_whole(blocks), blocks.has(from.slot)
  proved require start_of(blocks.row(), blocks.rank(from.slot)) + from.in_block == from.index
  proved require blocks.block(from.slot).is_at(from.in_block, from.offset)
  claim never panics
  claim is_at(blocks, position, from.index)

  if position.offset < blocks.block(position.slot).size() { return }
  slot = blocks.after(position.slot) else return
  position = Position { index: position.index, slot }
}

// Adds an entry at an end. A block that can't take it is too full to join the one that does.
internal fn push(edit blocks: Chain, side: Side, item: Value) {
  proved require is_sound(blocks), blocks.count > 0, item.is_stored()
  claim never panics except [too_long]
  claim blocks.block_limit == old blocks.block_limit, blocks.row().size >= old blocks.row().size
  claim holds(blocks, block.pushed(items_of(old blocks), side, item))

  did_push = blocks.try_at_end(side, 1, (edit target) => target.push(side, item))
  proof pushed_at_end(old blocks, blocks, did_push, side, item)
  if did_push { return }

  // The block may have been filled by pushes, and so have no marks yet.
  refresh(edit blocks, if side is :front { Slot {} } else { blocks.last_slot() })
  spec was = blocks
  spec rank = if side is :front { 0 } else { blocks.row().size }
  prove blocks.has_seam(rank, if side is :front { 0 } else { blocks.count })
  blocks.insert_block(
    if side is :front { 0 } else { blocks.count },
    alone(item, blocks.block_limit),
  )
  proof added_block(was, blocks, rank)
}

// Adds an entry at an end if the free bytes there can take it, and says whether it did.
internal inline fn try_push(edit blocks: Chain, side: Side, item: Value) -> Bool {
  spec items = items_of(old blocks)

  proved require is_sound(blocks), blocks.count > 0, item.is_stored()
  claim never panics except [too_long]
  claim blocks.block_limit == old blocks.block_limit, blocks.row().size == old blocks.row().size
  claim holds(blocks, if result { block.pushed(items, side, item) } else { items })

  did_push = blocks.try_at_end(side, 1, (edit target) => target.try_push(side, item))
  proof pushed_at_end(old blocks, blocks, did_push, side, item)
  did_push
}

fn refresh(edit blocks: Chain, slot: Slot) {
  proved require is_whole(blocks), blocks.has(slot)
  claim never panics
  claim blocks.block_limit == old blocks.block_limit
  claim is_whole(blocks), identical(blocks.row(), old blocks.row())

  blocks.edit_block(slot, (edit target) => target.refresh())
}

fn alone(item: Value, limit: Limit) -> Block {
  proved require item.is_stored()
  claim never panics
  claim result.holds([item]), result.limit == limit, result.size() == entry.size_of(item)

  var made = Block.new(limit)
  made.insert(0, item)
  made
}

// Inserts an entry before the position, which stays with the entry that it was on.
internal fn insert(edit blocks: Chain, edit position: Position, item: Value) {
  spec items = items_of(old blocks)
  spec at = old position.index

  proved require is_sound(blocks), is_at(blocks, position, at), item.is_stored()
  claim never panics except [too_long]
  claim blocks.block_limit == old blocks.block_limit
  claim holds(blocks, items[..at] + [item] + items[at..]), is_at(blocks, position, at + 1)

  size = entry.size_of(item)
  if blocks.count > 0 {
    // Between two blocks, the end of the earlier one is better, since nothing has to move.
    if position.offset == 0
        and blocks.before(position.slot) is some(previous)
        and blocks.block(previous).accepts(size) {
      append_to(edit blocks, previous, item)
      position.index += 1
      return
    }

    if blocks.block(position.slot).accepts(size) {
      insert_into(edit blocks, position.slot, position.in_block, position.offset, item)
      position.index += 1
      position.in_block += 1
      position.offset += size
      return
    }
  }

  split_and_insert(edit blocks, position.index, item)
  position = position_of(blocks, position.index + 1)
}

// Replaces the entry at the position, which is then on the new one.
internal fn replace(edit blocks: Chain, edit position: Position, item: Value) {
  require position.index < blocks.count

  spec items = items_of(old blocks)
  spec at = old position.index

  proved require is_sound(blocks), is_at(blocks, position, at), item.is_stored()
  claim never panics except [too_long]
  claim blocks.block_limit == old blocks.block_limit
  claim holds(blocks, items[..at] + [item] + items[at + 1..]), is_at(blocks, position, at)

  index = position.index
  proof row.start_steps(blocks.row(), blocks.rank(position.slot))
  if blocks.edit_block(
    position.slot,
    (edit target) => target.replace(position.in_block, position.offset, item),
  ) {
    proof edited(old blocks, blocks, position.slot, position.in_block, position.in_block + 1, [
      item,
    ])
    if sparse_pair(blocks, position.slot) is none { return }
    proof row.starts_before(blocks.row(), blocks.rank(position.slot), index)
    prove is_dense_except(blocks.row(), [index])
    join_sparse(edit blocks, index)
    prove is_dense_except(blocks.row(), [index]), is_dense(blocks.row())
  } else {
    proof edited(old blocks, blocks, position.slot, 0, 0, [])
    prove holds(blocks, items)
    remove(edit blocks, edit position)
    insert(edit blocks, edit position, item)
  }

  position = position_of(blocks, index)
}

// Removes the entry at the position, which moves on to the next.
internal fn remove(edit blocks: Chain, edit position: Position) {
  require position.index < blocks.count

  spec items = items_of(old blocks)
  spec at = old position.index

  proved require is_sound(blocks), is_at(blocks, position, at)
  claim never panics
  claim blocks.block_limit == old blocks.block_limit
  claim holds(blocks, items[..at] + items[at + 1..]), is_at(blocks, position, at)

  blocks.edit_block(
    position.slot,
    (edit target) => target.remove(position.in_block, position.offset),
  )
  proof edited(old blocks, blocks, position.slot, position.in_block, position.in_block + 1, [])
  if drop_or_join(edit blocks, position.slot, position.index) {
    position = position_of(blocks, position.index)
  } else {
    skip_block_end(blocks, edit position)
  }
}

// These three edit by index. Each starts to fetch the block's bytes as soon as it knows which, and
// does what it can without them while they arrive.
internal inline fn insert_at(edit blocks: Chain, index: Int, item: Value) {
  spec items = items_of(old blocks)

  proved require is_sound(blocks), 0 <= index <= blocks.count, blocks.count > 0
  claim never panics except [too_long]
  claim blocks.block_limit == old blocks.block_limit
  claim holds(blocks, items[..index] + [item.stored()] + items[index..])

  (slot, in_block) = blocks.locate(index)
  blocks.marked(slot).prefetch_for_edit(in_block)
  stored = item.stored()
  if in_block > 0 and blocks.block(slot).accepts(entry.size_of(stored)) {
    blocks.edit_block_by(slot, 1, (edit target) => {
      target.insert(in_block, target.offset_of(in_block), stored)
    })

    proof edited(old blocks, blocks, slot, in_block, in_block, [stored])
    return
  }

  var position = position_of(blocks, index)
  insert(edit blocks, edit position, stored)
}

internal inline fn replace_at(edit blocks: Chain, index: Int, item: Value) {
  spec items = items_of(old blocks)

  proved require is_sound(blocks), 0 <= index < blocks.count
  claim never panics except [too_long]
  claim blocks.block_limit == old blocks.block_limit
  claim holds(blocks, items[..index] + [item.stored()] + items[index + 1..])

  (slot, in_block) = blocks.locate(index)
  blocks.marked(slot).prefetch_for_edit(in_block)
  stored = item.stored()
  var position = Position { index, slot, in_block, offset: blocks.marked(slot).offset_of(in_block) }
  replace(edit blocks, edit position, stored)
}

internal inline fn remove_at(edit blocks: Chain, index: Int) {
  spec items = items_of(old blocks)

  proved require is_sound(blocks), 0 <= index < blocks.count
  claim never panics
  claim blocks.block_limit == old blocks.block_limit
  claim holds(blocks, items[..index] + items[index + 1..])

  var slot = Slot {}, in_block = 0
  if index > 0 {
    (slot, in_block) = blocks.locate(index)
    blocks.marked(slot).prefetch_for_edit(in_block)
  }

  blocks.edit_block_by(
    slot,
    -1,
    (edit target) => target.remove(in_block, target.offset_of(in_block)),
  )

  proof edited(old blocks, blocks, slot, in_block, in_block + 1, [])

  // A queue that has used up its first block will soon want the one that's now second.
  if drop_or_join(edit blocks, slot, index) and index == 0 and blocks.has_several_blocks() {
    blocks.block(blocks.after(Slot {}) else panic("there are several")).prefetch_to_enter(:back)
  }
}

// Removes the first or the last entry if no block has to change but its own, and says whether it
// did.
internal inline fn try_pop(edit blocks: Chain, side: Side) -> Bool {
  spec items = items_of(old blocks)

  proved require is_sound(blocks), blocks.count > 0
  claim never panics
  claim blocks.block_limit == old blocks.block_limit, blocks.row().size == old blocks.row().size
  claim holds(blocks, if result { block.popped(items, side) } else { items })

  next = if side is :front { blocks.after(Slot {}) } else { blocks.before(blocks.last_slot()) }
  beside = next else return false
  kept = max(1, blocks.block(beside).size_to_stay_apart())
  did_pop = blocks.try_at_end(side, -1, (edit target) => target.try_pop(side, kept))
  proof popped_at_end(old blocks, blocks, did_pop, side)
  did_pop
}

// Drops a block that an edit at `index` has emptied, or joins one that it has left sparse. Says
// whether any blocks have changed.
inline fn drop_or_join(edit blocks: Chain, slot: Slot, index: Size) -> Bool {
  spec rank = (old blocks).rank(slot)

  proved require blocks.has(slot),
    is_whole_but(blocks, rank),
    is_dense_but_beside(blocks.row(), rank)
  proved require 0 <= index - start_of(blocks.row(), rank) <= blocks.block(slot).count
  claim never panics
  claim blocks.block_limit == old blocks.block_limit
  claim holds(blocks, items_of(old blocks)), result or identical(blocks, old blocks)

  if blocks.block(slot).count == 0 {
    _ = blocks.remove_block(slot)
    proof dropped_block(old blocks, blocks, rank)
  } else if sparse_pair(blocks, slot) is none {
    return false
  }

  prove is_dense_except(blocks.row(), [index - 1, index])
  join_sparse_around(edit blocks, index)
  true
}

// Swaps `count` entries at the position, which are all in its block, for those of another block.
// Returns the old ones, or none if the block doesn't have room. The position moves past the new
// ones.
internal inline fn splice_in_block(
  edit blocks: Chain,
  edit position: Position,
  count: Size,
  added: Block,
) -> Block? {
  spec items = items_of(old blocks)
  spec at = old position.index

  proved require is_sound(blocks), is_at(blocks, position, at), added.is_sound(), blocks.count > 0
  proved require position.in_block + count <= blocks.block(position.slot).count
  claim never panics except [too_long]
  claim blocks.block_limit == old blocks.block_limit
  claim if result is some(removed) {
    holds(blocks, items[..at] + added.items() + items[at + count..])
      and removed.holds(items[at..at + count])
      and removed.limit == blocks.block_limit
      and is_at(blocks, position, at + added.count)
  } else {
    holds(blocks, items) and is_at(blocks, position, at)
  }

  spec (slot, first) = (position.slot, position.in_block)
  removed = blocks.edit_block(
    position.slot,
    (edit target) => target.splice(position.in_block, position.offset, count, added),
  ) else return none

  proof edited(old blocks, blocks, slot, first, first + count, added.items())
  proof row.block_items(old blocks.row(), blocks.rank(slot))
  proof run.offset_after_splice(
    (old blocks).block(slot).items(),
    first,
    first + count,
    added.items(),
  )
  position.pass(added)
  if drop_or_join(edit blocks, position.slot, position.index) {
    position = position_of(blocks, position.index)
  } else {
    skip_block_end(blocks, edit position)
  }

  removed
}

// Swaps `count` entries at the position for those of another chain, and returns the old ones. The
// position moves past the new ones. Whole blocks change hands, so bytes move only at the seams.
internal fn splice(
  edit blocks: Chain,
  edit position: Position,
  count: Size,
  take added: Chain,
) -> Chain {
  require position.index + count <= blocks.count, added.block_limit == blocks.block_limit

  spec items = items_of(old blocks)
  spec at = old position.index

  proved require is_sound(blocks), is_at(blocks, position, at), is_sound(added)
  claim never panics except [too_long]
  claim blocks.block_limit == old blocks.block_limit
  claim holds(blocks, items[..at] + items_of(added) + items[at + count..])
  claim holds(result, items[at..at + count]), result.block_limit == blocks.block_limit
  claim is_at(blocks, position, at + added.count)

  start = position.index
  spec cuts: List<Int> = [start - 1, start, start + count - 1, start + count]
  split_at(edit blocks, start)
  prove is_dense_except(blocks.row(), cuts)
  split_at(edit blocks, start + count)
  spec (was, incoming) = (blocks, added)
  spec (first, stop) = (row.rank_at(was.row(), start), row.rank_at(was.row(), start + count))
  prove first <= stop by {
    if stop < first { row.starts_rise(was.row(), stop, first) }
  }

  end = start + added.count
  var removed = blocks.splice(start, count, added)
  proof swapped_blocks(was, blocks, first, stop, incoming)
  proof took_blocks(was, removed, first, stop)
  spec seams: List<Int> = [start - 1, start, end - 1, end]
  spec ends: List<Int> = [-1, 0, count - 1, count]

  // Only the blocks at the cuts can be sparse.
  prove is_dense_except(blocks.row(), seams), is_dense_except(removed.row(), ends)
  join_sparse_around(edit removed, 0)
  join_sparse_around(edit removed, count)
  join_sparse_around(edit blocks, start)
  join_sparse_around(edit blocks, end)
  prove is_dense_except(blocks.row(), seams), is_dense_except(removed.row(), ends)
  position = position_of(blocks, end)
  removed
}

inline fn insert_into(edit blocks: Chain, slot: Slot, in_block: Size, offset: Size, item: Value) {
  spec items = items_of(old blocks)
  spec at = start_of(old blocks.row(), (old blocks).rank(slot)) + in_block
  spec size = entry.size_of(item)

  proved require is_whole(blocks), blocks.has(slot), item.is_stored()
  proved require blocks.block(slot).is_at(in_block, offset), blocks.block(slot).accepts(size)
  claim never panics except [too_long]
  claim is_whole(blocks), only_block_changed(old blocks, blocks, slot)
  claim at <= items.size and items_of(blocks) == items[..at] + [item] + items[at..]
  claim blocks.block(slot).size() == (old blocks).block(slot).size() + size
  claim blocks.block(slot).count == (old blocks).block(slot).count + 1
  claim blocks.block(slot).is_at(in_block + 1, offset + size)

  blocks.edit_block(slot, (edit target) => target.insert(in_block, offset, item))
  proof edited(old blocks, blocks, slot, in_block, in_block, [item])
  proof block.reads_entry(blocks.block(slot), in_block)
}

inline fn append_to(edit blocks: Chain, slot: Slot, item: Value) {
  insert_into(edit blocks, slot, blocks.block(slot).count, blocks.block(slot).size(), item)
}

fn split_and_insert(edit blocks: Chain, index: Size, item: Value) {
  spec items = items_of(old blocks)

  proved require is_sound(blocks), index <= blocks.count, item.is_stored()
  claim never panics except [too_long]
  claim blocks.block_limit == old blocks.block_limit
  claim holds(blocks, items[..index] + [item] + items[index..])

  size = entry.size_of(item)
  prove is_dense_except(blocks.row(), [index - 1, index])
  split_at(edit blocks, index)
  spec was = blocks
  spec seam = row.rank_at(was.row(), index)
  prove every rank in 1..was.row().size {
    seam - 1 <= rank <= seam + 1 or not is_sparse(was.row(), rank)
  } by {
    row.pairs_at_seam(was.row(), seam)
  }

  if slot_with_room(blocks, index - 1, size) is some(slot) {
    proof row.starts_before(was.row(), was.rank(slot), index - 1)
    prove was.rank(slot) == seam - 1
    append_to(edit blocks, slot, item)
    proof sparse_only_beside(blocks, seam - 1, index)
  } else if slot_with_room(blocks, index, size) is some(slot) {
    proof row.starts_before(was.row(), was.rank(slot), index)
    prove was.rank(slot) == seam
    insert_into(edit blocks, slot, 0, 0, item)
    proof sparse_only_beside(blocks, seam, index)
  } else {
    blocks.insert_block(index, alone(item, blocks.block_limit))
    proof added_block(was, blocks, seam)
    proof sparse_only_beside(blocks, seam, index)
    spec grown = blocks.row()

    // A neighbor that has been filled from one end has few marks, or none.
    for beside in [index - 1, index + 1] {
      invariant is_whole(blocks),
        identical(blocks.row(), grown),
        blocks.block_limit == was.block_limit

      if 0 <= beside < blocks.count { refresh(edit blocks, blocks.locate(beside).0) }
    }
  }

  // Either half of the block that was split may now be sparse.
  prove is_whole(blocks), items_of(blocks) == items[..index] + [item] + items[index..]

  // Each such pair has one of the new entry's neighbors, so two joins are enough.
  prove is_dense_except(blocks.row(), [index - 1, index + 1])
  if index > 0 { join_sparse(edit blocks, index - 1) }
  if index + 1 < blocks.count { join_sparse(edit blocks, index + 1) }
  proof if index == 0 { row.dense_outside(blocks.row(), -1) }
  proof if index + 1 == blocks.count { row.dense_outside(blocks.row(), index + 1) }
  prove is_dense_except(blocks.row(), [index - 1, index + 1])
}

// Returns the block of the entry at `index`, if there's such an entry and room beside it.
fn slot_with_room(blocks: Chain, index: Int, size: Size) -> Slot? {
  proved require is_whole(blocks)
  claim never panics
  claim if result is some(slot) {
    blocks.has(slot)
      and blocks.block(slot).accepts(size)
      and 0 <= index - start_of(blocks.row(), blocks.rank(slot)) < blocks.block(slot).count
  }

  if not 0 <= index < blocks.count { return none }
  (slot, _) = blocks.locate(index)
  if blocks.block(slot).accepts(size) { slot } else { none }
}

// Makes the entry at `index` the first of its block. At the end of the chain there's nothing to do.
fn split_at(edit blocks: Chain, index: Size) {
  proved require is_whole(blocks), index <= blocks.count
  claim never panics except [too_long]
  claim blocks.block_limit == old blocks.block_limit
  claim is_whole(blocks), items_of(blocks) == items_of(old blocks)
  claim is_seam(blocks.row(), index)
  claim keeps_seams(old blocks.row(), blocks.row(), index)

  proof row.rank_of_start(blocks.row(), blocks.row().size)
  if index == blocks.count { return }
  (slot, in_block) = blocks.locate(index)
  spec rank = blocks.rank(slot)
  proof row.start_steps(blocks.row(), rank)
  if in_block == 0 { return }
  rest = blocks.edit_block(slot, (edit target) => target.split_off(in_block))
  proof edited(old blocks, blocks, slot, in_block, (old blocks).block(slot).count, [])
  prove blocks.has_seam(rank + 1, index)
  spec shortened = blocks
  blocks.insert_block(index, rest)
  proof added_block(shortened, blocks, rank + 1)
  proof split_block(old blocks.row(), blocks.row(), rank)
}

// Returns the most bytes that a block can lose and be neither empty nor sparse beside a neighbor.
internal fn removable_bytes(blocks: Chain, slot: Slot) -> Int {
  proved require is_whole(blocks), blocks.has(slot)
  claim never panics
  claim result == blocks.block(slot).size() - least_size(blocks.row(), blocks.rank(slot))

  var kept = 1
  if blocks.before(slot) is some(previous) {
    kept = max(kept, blocks.block(previous).size_to_stay_apart())
  }

  if blocks.after(slot) is some(next) { kept = max(kept, blocks.block(next).size_to_stay_apart()) }
  blocks.block(slot).size() - kept
}

internal inline fn copy_across_gap(
  edit blocks: Chain,
  slot: Slot,
  start: Int,
  size: Size,
  gap_size: Int,
  shape: ProofOnly<GapShape>,
) {
  spec before = (old blocks).block(slot)

  proved require has_gap(blocks, slot, shape), before.follows_gap(shape, start, size)
  proved require gap_size == shape.size, gap_size > 0
  claim never panics
  claim only_block_changed(old blocks, blocks, slot), has_gap(blocks, slot, shape.moved(size))
  claim blocks.block(slot).items_around(shape.moved(size)) == before.items_around(shape)
  claim blocks.block(slot).count == before.count, blocks.block(slot).start == before.start
  claim blocks.block(slot).size() == before.size()

  blocks.edit_block(slot, (edit target) => target.copy_across_gap(start, size, gap_size, shape))
}

internal inline fn close_gap(edit blocks: Chain, slot: Slot, gap: Gap) {
  proved require has_gap(blocks, slot, gap.shape()), gap.count > 0
  claim never panics
  claim only_block_changed(old blocks, blocks, slot), is_sound(blocks)
  claim blocks.block(slot).items() == (old blocks).block(slot).items_around(gap.shape())

  proof row.start_steps(blocks.row(), blocks.rank(slot))
  blocks.edit_block(slot, (edit target) => target.close_gap(gap))
}

// Returns a block and one of its neighbors, in order, if the two should be joined.
fn sparse_pair(blocks: Chain, slot: Slot) -> (Slot, Slot)? {
  spec rank = blocks.rank(slot)

  proved require is_whole(blocks), blocks.has(slot)
  claim never panics
  claim if result is some((first, second)) {
    blocks.has(first)
      and blocks.has(second)
      and blocks.rank(first) + 1 == blocks.rank(second)
      and rank <= blocks.rank(second) <= rank + 1
      and is_sparse(blocks.row(), blocks.rank(second))
  } else {
    not is_sparse(blocks.row(), rank) and not is_sparse(blocks.row(), rank + 1)
  }

  middle = blocks.block(slot)
  if blocks.before(slot) is some(previous) and blocks.block(previous).should_join(middle) {
    return (previous, slot)
  }

  next = try blocks.after(slot)
  if middle.should_join(blocks.block(next)) { (slot, next) } else { none }
}

// Joins the block of the entry at `index` with its neighbors, for as long as they're sparse.
fn join_sparse(edit blocks: Chain, index: Size) {
  proved require is_whole(blocks), index < blocks.count
  claim never panics
  claim terminates
  claim blocks.block_limit == old blocks.block_limit
  claim is_whole(blocks), items_of(blocks) == items_of(old blocks)
  claim is_dense_at(blocks.row(), index), is_no_sparser(old blocks.row(), blocks.row())

  loop {
    invariant is_whole(blocks), items_of(blocks) == items_of(old blocks)
    decreases blocks.row().size

    (slot, _) = blocks.locate(index)
    proof row.starts_before(blocks.row(), blocks.rank(slot), index)
    (first, second) = sparse_pair(blocks, slot) else return
    join(edit blocks, first, second)
  }
}

inline fn join(edit blocks: Chain, first: Slot, second: Slot) {
  spec rank = (old blocks).rank(first)

  proved require is_whole(blocks), blocks.has(first), blocks.has(second)
  proved require blocks.rank(second) == rank + 1, is_sparse(blocks.row(), rank + 1)
  claim never panics
  claim blocks.block_limit == old blocks.block_limit
  claim is_whole(blocks), items_of(blocks) == items_of(old blocks)
  claim is_no_sparser(old blocks.row(), blocks.row()), blocks.row().size < old blocks.row().size

  // The second is emptied before it's removed, since removing it may change the first's slot.
  proof row.start_steps(blocks.row(), rank + 1)
  moved = blocks.edit_block(second, (edit target) => target.take_all())
  prove blocks.has(first), identical(blocks.marked(first), (old blocks).marked(first))
  blocks.edit_block(first, (edit target) => target.append(moved))
  _ = blocks.remove_block(second)
  prove is_whole(blocks)
  proof joined_blocks(blocks.row(), old blocks.row(), rank)
}

// Joins the blocks of the entries at `index` and just before it with their sparse neighbors.
fn join_sparse_around(edit blocks: Chain, index: Size) {
  proved require is_whole(blocks), index <= blocks.count
  claim never panics
  claim blocks.block_limit == old blocks.block_limit
  claim is_whole(blocks), items_of(blocks) == items_of(old blocks)
  claim is_dense_at(blocks.row(), index - 1), is_dense_at(blocks.row(), index)
  claim is_no_sparser(old blocks.row(), blocks.row())

  if index > 0 { join_sparse(edit blocks, index - 1) }
  if index < blocks.count { join_sparse(edit blocks, index) }
}
