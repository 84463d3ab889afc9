// Edits to the entries of a chain. They split a block that would overflow, and join sparse
// neighbors, so that after each of them no block is empty and no two neighbors should be joined.
//
// Most edits stay inside one block, and move the position by hand. The few that split or join
// blocks find it again by its index.

import ./block { Block, Limit, Side }
import ./chain { Chain, Slot }
import ./entry
import ./marked { Marked }
import ./value { Value }

// Where an entry is, or the end of the list. It has an index in the list and one in its block. Only
// at that end is the offset the end of its block.
pub data Position { index: Size = 0, slot: Slot = Slot {}, in_block: Size = 0, offset: Size = 0 }

pub fn position_of(blocks: Chain, index: Int) -> Position {
  require 0 <= index <= blocks.count

  if index == 0 { return Position {} }
  (slot, in_block) = blocks.locate(index)
  found = blocks.marked(slot)
  found.prefetch_near(in_block)
  Position { index, slot, in_block, offset: found.offset_of(in_block) }
}

// Does the same for the start of a walk, and starts to fetch the walk's first entries too.
pub inline fn position_for_walk(blocks: Chain, index: Int, toward: Side) -> Position {
  (slot, in_block) = blocks.locate(index)
  found = blocks.marked(slot)
  if not found.prefetch_for_walk(in_block, toward) {
    beside = if toward is :back { blocks.after(slot) } else { blocks.before(slot) }
    if beside is some(next) { blocks.block(next).prefetch_all() }
  }

  Position { index, slot, in_block, offset: found.offset_of(in_block) }
}

// Moves a position that's at the end of a block to the start of the next, if there is one.
pub fn skip_block_end(blocks: Chain, edit position: Position) {
  if position.offset < blocks.block(position.slot).size() { return }
  slot = blocks.after(position.slot) else return
  position = Position { index: position.index, slot }
}

// Adds an entry at an end. A block that can't take it is too full to join the one that does.
pub fn push(edit blocks: Chain, side: Side, item: Value) {
  if blocks.try_at_end(side, 1, (edit target) => target.push(side, item)) { return }

  // The block may have been filled by pushes, and so have no marks yet.
  full = if side is :front { Slot {} } else { blocks.last_slot() }
  blocks.edit_block(full, (edit target) => target.refresh())
  blocks.insert_block(
    if side is :front { 0 } else { blocks.count },
    alone(item, blocks.block_limit),
  )
}

fn alone(item: Value, limit: Limit) -> Block {
  var made = Block.new(limit)
  made.insert(0, item)
  made
}

// Inserts an entry before the position, which stays with the entry that it was on.
pub fn insert(edit blocks: Chain, edit position: Position, item: Value) {
  size = entry.size_of(item)
  if blocks.count > 0 {
    // Between two blocks, the end of the earlier one is better, since nothing has to move.
    if position.offset == 0
        and blocks.before(position.slot) is some(previous)
        and blocks.block(previous).accepts(size) {
      blocks.edit_block(previous, (edit target) => append_to(edit target, item))
      position.index += 1
      return
    }

    if blocks.block(position.slot).accepts(size) {
      blocks.edit_block(
        position.slot,
        (edit target) => target.insert(position.in_block, position.offset, item),
      )
      position.index += 1
      position.in_block += 1
      position.offset += size
      return
    }
  }

  split_and_insert(edit blocks, position.index, item)
  position = position_of(blocks, position.index + 1)
}

// Replaces the entry at the position, which is then on the new one.
pub fn replace(edit blocks: Chain, edit position: Position, item: Value) {
  require position.index < blocks.count

  index = position.index
  if blocks.edit_block(
    position.slot,
    (edit target) => target.replace(position.in_block, position.offset, item),
  ) {
    if sparse_pair(blocks, position.slot) is none { return }
    join_sparse(edit blocks, index)
  } else {
    remove(edit blocks, edit position)
    insert(edit blocks, edit position, item)
  }

  position = position_of(blocks, index)
}

// Removes the entry at the position, which moves on to the next.
pub fn remove(edit blocks: Chain, edit position: Position) {
  require position.index < blocks.count

  blocks.edit_block(
    position.slot,
    (edit target) => target.remove(position.in_block, position.offset),
  )
  if mend_after_removal(edit blocks, position.slot, position.index) {
    position = position_of(blocks, position.index)
  } else {
    skip_block_end(blocks, edit position)
  }
}

// These three edit by index. Each starts to fetch the block's bytes as soon as it knows which, and
// does what it can without them while they arrive.
pub inline fn insert_at(edit blocks: Chain, index: Int, item: Value) {
  (slot, in_block) = blocks.locate(index)
  blocks.marked(slot).prefetch_for_edit(in_block)
  stored = item.stored()
  if in_block > 0 and blocks.block(slot).accepts(entry.size_of(stored)) {
    blocks.edit_block_by(slot, 1, (edit target) => {
      target.insert(in_block, target.offset_of(in_block), stored)
    })

    return
  }

  var position = position_of(blocks, index)
  insert(edit blocks, edit position, stored)
}

pub inline fn replace_at(edit blocks: Chain, index: Int, item: Value) {
  (slot, in_block) = blocks.locate(index)
  blocks.marked(slot).prefetch_for_edit(in_block)
  stored = item.stored()
  var position = Position { index, slot, in_block, offset: blocks.marked(slot).offset_of(in_block) }
  replace(edit blocks, edit position, stored)
}

pub inline fn remove_at(edit blocks: Chain, index: Int) {
  var slot = Slot {}, in_block = 0
  if index > 0 {
    (slot, in_block) = blocks.locate(index)
    blocks.marked(slot).prefetch_for_edit(in_block)
  }

  blocks.edit_block_by(
    slot,
    -1,
    (edit target) => target.remove(in_block, target.offset_of(in_block)),
  )

  // A queue that has used up its first block will soon want the one that's now second.
  if mend_after_removal(edit blocks, slot, index) and index == 0 and blocks.has_several_blocks() {
    blocks.block(blocks.after(Slot {}) else panic("there are several")).prefetch_all()
  }
}

// Removes the first or the last entry if no block has to change but its own, and says whether it
// did.
pub inline fn try_pop(edit blocks: Chain, side: Side) -> Bool {
  next = if side is :front { blocks.after(Slot {}) } else { blocks.before(blocks.last_slot()) }
  beside = next else return false
  kept = max(1, blocks.block(beside).size_to_stay_apart())
  blocks.try_at_end(side, -1, (edit target) => target.try_pop(side, kept))
}

// Drops a block that a removal has emptied, or joins one that it has left sparse. Says whether any
// blocks have changed.
inline fn mend_after_removal(edit blocks: Chain, slot: Slot, index: Size) -> Bool {
  if blocks.block(slot).count == 0 {
    _ = blocks.remove_block(slot)
  } else if sparse_pair(blocks, slot) is none {
    return false
  }

  join_sparse_around(edit blocks, index)
  true
}

// Swaps `count` entries at the position for those of another chain, and returns the old ones. The
// position moves past the new ones. Whole blocks change hands, so bytes move only at the seams.
pub fn splice(
  edit blocks: Chain,
  edit position: Position,
  count: Size,
  take added: Chain,
) -> Chain {
  require position.index + count <= blocks.count, added.block_limit == blocks.block_limit

  start = position.index
  split_at(edit blocks, start)
  split_at(edit blocks, start + count)

  end = start + added.count
  var removed = blocks.splice(start, count, added)
  join_sparse_around(edit removed, 0)
  join_sparse_around(edit removed, count)
  join_sparse_around(edit blocks, start)
  join_sparse_around(edit blocks, end)
  position = position_of(blocks, end)
  removed
}

fn append_to(edit target: Marked, item: Value) {
  target.insert(target.block.count, target.block.size(), item)
}

fn split_and_insert(edit blocks: Chain, index: Size, item: Value) {
  size = entry.size_of(item)
  split_at(edit blocks, index)
  if slot_with_room(blocks, index - 1, size) is some(slot) {
    blocks.edit_block(slot, (edit target) => append_to(edit target, item))
  } else if slot_with_room(blocks, index, size) is some(slot) {
    blocks.edit_block(slot, (edit target) => target.insert(0, 0, item))
  } else {
    blocks.insert_block(index, alone(item, blocks.block_limit))

    // A neighbor that has been filled from one end has few marks, or none.
    for beside in [index - 1, index + 1] {
      if 0 <= beside < blocks.count {
        blocks.edit_block(blocks.locate(beside).0, (edit target) => target.refresh())
      }
    }
  }

  // Either half of the block that was split may now be sparse.
  if index > 0 { join_sparse(edit blocks, index - 1) }
  if index + 1 < blocks.count { join_sparse(edit blocks, index + 1) }
}

// Returns the block of the entry at `index`, if there's such an entry and room beside it.
fn slot_with_room(blocks: Chain, index: Int, size: Size) -> Slot? {
  if not 0 <= index < blocks.count { return none }
  (slot, _) = blocks.locate(index)
  if blocks.block(slot).accepts(size) { slot } else { none }
}

// Makes the entry at `index` the first of its block. At the end of the chain there's nothing to do.
fn split_at(edit blocks: Chain, index: Size) {
  if index == blocks.count { return }
  (slot, in_block) = blocks.locate(index)
  if in_block == 0 { return }
  rest = blocks.edit_block(slot, (edit target) => target.split_off(in_block))
  blocks.insert_block(index, rest)
}

// Returns the most bytes that a block can lose and be neither empty nor sparse beside a neighbor.
pub fn removable_bytes(blocks: Chain, slot: Slot) -> Int {
  var kept = 1
  if blocks.before(slot) is some(previous) {
    kept = max(kept, blocks.block(previous).size_to_stay_apart())
  }

  if blocks.after(slot) is some(next) { kept = max(kept, blocks.block(next).size_to_stay_apart()) }
  blocks.block(slot).size() - kept
}

// Returns a block and one of its neighbors, in order, if the two should be joined.
fn sparse_pair(blocks: Chain, slot: Slot) -> (Slot, Slot)? {
  middle = blocks.block(slot)
  if blocks.before(slot) is some(previous) and blocks.block(previous).should_join(middle) {
    return (previous, slot)
  }

  next = try blocks.after(slot)
  if middle.should_join(blocks.block(next)) { (slot, next) } else { none }
}

// Joins the block of the entry at `index` with its neighbors, for as long as they're sparse.
fn join_sparse(edit blocks: Chain, index: Size) {
  while sparse_pair(blocks, blocks.locate(index).0) is some((first, second)) {
    // The second is emptied before it's removed, since removing it may change the first's slot.
    moved = blocks.edit_block(second, (edit target) => target.take_all())
    blocks.edit_block(first, (edit target) => target.append(moved))
    _ = blocks.remove_block(second)
  }
}

// Does that for the entries on both sides of the gap before `index`.
fn join_sparse_around(edit blocks: Chain, index: Size) {
  if index > 0 { join_sparse(edit blocks, index - 1) }
  if index < blocks.count { join_sparse(edit blocks, index) }
}
