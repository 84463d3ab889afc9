// A list's entries: a bare block while they fit in one, and a chain otherwise. So a short list
// pays nothing for what a long one needs.

import ./block { Block, Limit, Side }
import ./chain { Chain, Slot }
import ./edits { Position }
import ./entry
import ./value { Value }

// A chain here always has at least two blocks. A bare block's slot is the first.
pub type Storage = one(Block) | many(Box<Chain>)

pub inline fn Storage.count(self) -> Size {
  match self {
    :one(only) => only.count
    :many(blocks) => blocks.count
  }
}

pub inline fn Storage.block_limit(self) -> Limit {
  match self {
    :one(only) => only.limit
    :many(blocks) => blocks.block_limit
  }
}

pub inline fn Storage.block(self, slot: Slot) -> read Block {
  match self {
    :one(only) => only
    :many(blocks) => blocks.block(slot)
  }
}

pub inline fn Storage.last_slot(self) -> Slot {
  if self is :many(blocks) { blocks.last_slot() } else { Slot {} }
}

pub fn Storage.after(self, slot: Slot) -> Slot? {
  if self is :many(blocks) { blocks.after(slot) } else { none }
}

pub fn Storage.before(self, slot: Slot) -> Slot? {
  if self is :many(blocks) { blocks.before(slot) } else { none }
}

pub fn Storage.position_of(self, index: Int) -> Position {
  match self {
    :one(only) => Position { index, in_block: index, offset: only.offset_of(index) }
    :many(blocks) => edits.position_of(blocks.value, index)
  }
}

pub fn Storage.position_for_walk(self, index: Int, toward: Side) -> Position {
  match self {
    :one(only) => {
      only.prefetch()
      @position_of(index)
    }
    :many(blocks) => edits.position_for_walk(blocks.value, index, toward)
  }
}

// Returns the entry at an index, which has to be in range.
pub fn Storage.get(self, index: Int) -> Value {
  from self

  match self {
    :one(only) => entry.read(only.buffer, only.start + only.offset_of(index)).0
    :many(blocks) => {
      (slot, in_block) = blocks.locate(index)
      found = blocks.marked(slot)
      found.prefetch_near(in_block)
      entry.read(found.block.buffer, found.block.start + found.offset_of(in_block)).0
    }
  }
}

// Moves all the entries out, and leaves an empty list with the same limit.
pub inline fn Storage.take_all(edit self) -> Storage {
  replace(edit self, :one(Block.new(@block_limit())))
}

// Adds an entry at an end. A short list is usually out of the cache, and the processor can wait for
// several at once only if their pushes take few instructions. So the usual case has no call.
pub inline fn Storage.push(edit self, side: Side, item: Value) {
  number = match item {
    :int(number) => number
    :string(text) => value.printed_integer(text) else {
      if not @try_push(side, :string(text)) { @push_stored(side, :string(text)) }
      return
    }
  }

  if not @try_push(side, :int(number)) { @push_stored(side, :int(number)) }
}

inline fn Storage.try_push(edit self, side: Side, stored: Value) -> Bool {
  match edit self {
    :one(only) => only.try_push(side, stored)
    :many(blocks) => edits.try_push(edit blocks.value, side, stored)
  }
}

fn Storage.push_stored(edit self, side: Side, stored: Value) {
  match edit self {
    :one(only) => if not only.push(side, stored) {
      @insert_at(if side is :front { 0 } else { @count() }, stored)
    }
    :many(blocks) => edits.push(edit blocks.value, side, stored)
  }
}

pub fn Storage.insert_at(edit self, index: Int, item: Value) {
  if self is :many(_) {
    @edit_chain((edit blocks) => edits.insert_at(edit blocks, index, item))
    return
  }

  var position = @position_of(index)
  @insert(edit position, item)
}

pub fn Storage.replace_at(edit self, index: Int, item: Value) {
  if self is :many(_) {
    @edit_chain((edit blocks) => edits.replace_at(edit blocks, index, item))
    return
  }

  var position = @position_of(index)
  @replace(edit position, item)
}

pub inline fn Storage.remove_at(edit self, index: Int) {
  if index == 0 {
    if @try_pop(:front) { return }
  } else if index == @count() - 1 and @try_pop(:back) {
    return
  }

  @find_and_remove(index)
}

inline fn Storage.try_pop(edit self, side: Side) -> Bool {
  match edit self {
    :one(only) => only.try_pop(side)
    :many(blocks) => edits.try_pop(edit blocks.value, side)
  }
}

fn Storage.find_and_remove(edit self, index: Int) {
  if edit self is :one(only) {
    only.remove(only.offset_of(index))
    return
  }

  @edit_chain((edit blocks) => edits.remove_at(edit blocks, index))
}

// These four move the position as those in edits.stet do.
pub fn Storage.insert(edit self, edit position: Position, item: Value) {
  stored = item.stored()
  size = entry.size_of(stored)
  if edit self is :one(only) and only.accepts(size) {
    only.insert(position.offset, stored)
    position.index += 1
    position.in_block += 1
    position.offset += size
    return
  }

  @edit_chain((edit blocks) => edits.insert(edit blocks, edit position, stored))
}

pub fn Storage.replace(edit self, edit position: Position, item: Value) {
  stored = item.stored()
  if edit self is :one(only) and only.replace(position.offset, stored) { return }
  @edit_chain((edit blocks) => edits.replace(edit blocks, edit position, stored))
}

pub fn Storage.remove(edit self, edit position: Position) {
  if edit self is :one(only) {
    only.remove(position.offset)
    return
  }

  @edit_chain((edit blocks) => edits.remove(edit blocks, edit position))
}

pub fn Storage.splice(
  edit self,
  edit position: Position,
  count: Size,
  take added: Storage,
) -> Storage {
  if edit self is :one(only)
      and added is :one(other)
      and only.splice(position.offset, count, other) is some(removed) {
    position.index += other.count
    position.in_block += other.count
    position.offset += other.size()
    return :one(removed)
  }

  var blocks = @take_all().into_chain()
  removed = edits.splice(edit blocks, edit position, count, added.into_chain())
  self = storage_of(blocks)
  storage_of(removed)
}

// These three serve a cursor's gap. The first says how many bytes a block can lose before it has to
// be dropped or joined.
pub inline fn Storage.removable_bytes(self, slot: Slot) -> Int {
  match self {
    :one(only) => only.size()
    :many(blocks) => edits.removable_bytes(blocks.value, slot)
  }
}

pub inline fn Storage.copy_across_gap(edit self, slot: Slot, start: Int, size: Size, gap: Int) {
  match edit self {
    :one(only) => only.copy_across_gap(start, size, gap)
    :many(blocks) =>
      blocks.edit_block(slot, (edit target) => target.copy_across_gap(start, size, gap))
  }
}

pub inline fn Storage.close_gap(
  edit self,
  slot: Slot,
  offset: Size,
  size: Size,
  count: Size,
  first_left: Int,
  left: Int,
) {
  match edit self {
    :one(only) => only.remove_range(offset, size, count)
    :many(blocks) => blocks.edit_block(slot, (edit target) => {
      target.close_gap(offset, size, count, first_left, left)
    })
  }
}

// Makes a change to the entries as a chain, and goes back to a bare block if one is enough.
inline fn Storage.edit_chain(edit self, change: fn(edit Chain)) {
  if self is :one(_) { self = :many(Box.of(@take_all().into_chain())) }
  if edit self is :many(blocks) {
    change(edit blocks.value)
    if not blocks.has_several_blocks() { self = storage_of(@take_all().into_chain()) }
  }
}

fn Storage.into_chain(take self) -> Chain {
  match take self {
    :one(only) => {
      var blocks = Chain.new(only.limit)
      if only.count > 0 { blocks.insert_block(0, only) }
      blocks
    }
    :many(blocks) => take blocks.value
  }
}

fn storage_of(take blocks: Chain) -> Storage {
  if blocks.has_several_blocks() { return :many(Box.of(blocks)) }
  :one(if blocks.count == 0 { Block.new(blocks.block_limit) } else { blocks.remove_block(Slot {}) })
}
