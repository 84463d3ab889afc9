// Edits to the entries of a chain. They split a block that would overflow, and join sparse
// neighbors, so that after each of them no block is empty and no two neighbors should be joined.
//
// Most edits stay inside one block, and move the position by hand. The few that split or join
// blocks find it again by its index.

import ./block { Block, Side }
import ./chain { Chain, Slot }
import ./entry
import ./value { Value }

// Where an entry is, or the end of the list. It has an index in the list and one in its block. Only
// at that end is the offset the end of its block.
pub data Position { index: Size = 0, slot: Slot = Slot {}, in_block: Size = 0, offset: Size = 0 }

pub fn position_of(blocks: Chain, index: Int) -> Position {
  require 0 <= index <= blocks.count

  if index == 0 { return Position {} }
  (slot, in_block) = blocks.locate(index)
  Position { index, slot, in_block, offset: blocks.block(slot).offset_of(in_block) }
}

// Moves a position that's at the end of a block to the start of the next, if there is one.
pub fn skip_block_end(blocks: Chain, edit position: Position) {
  if position.offset < blocks.block(position.slot).size() { return }
  slot = blocks.after(position.slot) else return
  position = Position { index: position.index, slot }
}

// Adds an entry to the first or the last block, if its free bytes can take it, and says whether it
// did.
pub inline fn try_push(edit blocks: Chain, side: Side, item: Value) -> Bool {
  slot = if side is :front { Slot {} } else { blocks.last_slot() }
  blocks.edit_block(slot, (edit target) => match item {
    :int(number) => target.try_push_int(side, number)
    :string(text) => target.try_push_string(side, text)
  })
}

// Inserts an entry before the position, which stays with the entry that it was on.
pub fn insert(edit blocks: Chain, edit position: Position, item: Value) {
  size = entry.size_of(item)
  if blocks.count > 0 {
    // Between two blocks, the end of the earlier one is better, since nothing has to move.
    if position.offset == 0
        and blocks.before(position.slot) is some(previous)
        and blocks.block(previous).accepts(size) {
      blocks.edit_block(previous, (edit target) => target.insert(target.size(), item))
      position.index += 1
      return
    }

    if blocks.block(position.slot).accepts(size) {
      blocks.edit_block(position.slot, (edit target) => target.insert(position.offset, item))
      position.index += 1
      position.in_block += 1
      position.offset += size
      return
    }
  }

  split_and_insert(edit blocks, position.index, item)
  position = position_of(blocks, position.index + 1)
}

// Replaces the entry at the position, which is then on the new one.
pub fn replace(edit blocks: Chain, edit position: Position, item: Value) {
  require position.index < blocks.count

  index = position.index
  if blocks.edit_block(position.slot, (edit target) => target.replace(position.offset, item)) {
    if sparse_pair(blocks, position.slot) is none { return }
    join_sparse(edit blocks, index)
  } else {
    remove(edit blocks, edit position)
    insert(edit blocks, edit position, item)
  }

  position = position_of(blocks, index)
}

// Removes the entry at the position, which moves on to the next.
pub fn remove(edit blocks: Chain, edit position: Position) {
  require position.index < blocks.count

  blocks.edit_block(position.slot, (edit target) => target.remove(position.offset))
  if blocks.block(position.slot).count == 0 {
    _ = blocks.remove_block(position.slot)
  } else if sparse_pair(blocks, position.slot) is none {
    skip_block_end(blocks, edit position)
    return
  }

  join_sparse_around(edit blocks, position.index)
  position = position_of(blocks, position.index)
}

// Swaps `count` entries at the position for those of another chain, and returns the old ones. The
// position moves past the new ones. Whole blocks change hands, so bytes move only at the seams.
pub fn splice(
  edit blocks: Chain,
  edit position: Position,
  count: Size,
  take added: Chain,
) -> Chain {
  require position.index + count <= blocks.count, added.block_limit == blocks.block_limit

  start = position.index
  split_at(edit blocks, start)
  split_at(edit blocks, start + count)

  tail = blocks.split_off(start + count)
  var removed = blocks.split_off(start)
  join_sparse_around(edit removed, 0)
  join_sparse_around(edit removed, count)

  end = start + added.count
  blocks.append(added)
  blocks.append(tail)
  join_sparse_around(edit blocks, start)
  join_sparse_around(edit blocks, end)
  position = position_of(blocks, end)
  removed
}

fn split_and_insert(edit blocks: Chain, index: Size, item: Value) {
  size = entry.size_of(item)
  split_at(edit blocks, index)
  if slot_with_room(blocks, index - 1, size) is some(slot) {
    blocks.edit_block(slot, (edit target) => target.insert(target.size(), item))
  } else if slot_with_room(blocks, index, size) is some(slot) {
    blocks.edit_block(slot, (edit target) => target.insert(0, item))
  } else {
    var alone = Block.new(blocks.block_limit)
    alone.insert(0, item)
    blocks.insert_block(index, alone)
  }

  // Either half of the block that was split may now be sparse.
  if index > 0 { join_sparse(edit blocks, index - 1) }
  if index + 1 < blocks.count { join_sparse(edit blocks, index + 1) }
}

// Returns the block of the entry at `index`, if there's such an entry and room beside it.
fn slot_with_room(blocks: Chain, index: Int, size: Size) -> Slot? {
  if not 0 <= index < blocks.count { return none }
  (slot, _) = blocks.locate(index)
  if blocks.block(slot).accepts(size) { slot } else { none }
}

// Makes the entry at `index` the first of its block. At the end of the chain there's nothing to do.
fn split_at(edit blocks: Chain, index: Size) {
  if index == blocks.count { return }
  (slot, in_block) = blocks.locate(index)
  if in_block == 0 { return }
  rest = blocks.edit_block(slot, (edit target) => target.split_off(in_block))
  blocks.insert_block(index, rest)
}

// Returns a block and one of its neighbors, in order, if the two should be joined.
fn sparse_pair(blocks: Chain, slot: Slot) -> (Slot, Slot)? {
  middle = blocks.block(slot)
  if blocks.before(slot) is some(previous) and blocks.block(previous).should_join(middle) {
    return (previous, slot)
  }

  next = try blocks.after(slot)
  if middle.should_join(blocks.block(next)) { (slot, next) } else { none }
}

// Joins the block of the entry at `index` with its neighbors, for as long as they're sparse.
fn join_sparse(edit blocks: Chain, index: Size) {
  while sparse_pair(blocks, blocks.locate(index).0) is some((first, second)) {
    // The second is emptied before it's removed, since removing it may change the first's slot.
    moved = blocks.edit_block(second, (edit target) => target.take_all())
    blocks.edit_block(first, (edit target) => target.append(moved))
    _ = blocks.remove_block(second)
  }
}

// Does that for the entries on both sides of the gap before `index`.
fn join_sparse_around(edit blocks: Chain, index: Size) {
  if index > 0 { join_sparse(edit blocks, index - 1) }
  if index < blocks.count { join_sparse(edit blocks, index) }
}
