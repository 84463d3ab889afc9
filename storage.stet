// A list's entries: a bare block while they fit in one, and a chain otherwise. So a short list
// pays nothing for what a long one needs.

part proofs/storage

import ./block { Block, Gap, GapShape, Limit, Side }
import ./chain { Chain, Slot, too_long }
import ./edits { Position }
import ./entry
import ./marked
import ./row { start_of }
import ./run
import ./value { Value }

// A chain here always has at least two blocks. A bare block's slot is the first.
pub type Storage = one(Block) | many(Box<Chain>)

pub spec fn Storage.row(self) -> [Block] {
  match self {
    :one(only) => [only]
    :many(blocks) => blocks.row()
  }
}

pub spec fn Storage.items(self) -> [Value] { row.items_in(@row()) }

// All the entries' bytes, end to end.
pub spec fn Storage.bytes(self) -> [u8] { row.bytes_in(@row()) }

pub spec fn Storage.is_sound(self) -> Bool {
  claim if result { @count() == @items().size == row.total(@row()) }

  match self {
    :one(only) => only.is_sound()
    :many(blocks) => edits.is_sound(blocks.value) and blocks.row().size > 1
  }
}

// This much holds even while a cursor has a gap open.
pub spec fn Storage.is_counted(self) -> Bool {
  if self is :many(blocks) { blocks.is_counted() } else { true }
}

pub spec fn Storage.holds(self, items: [Value], limit: Int) -> Bool {
  @is_sound() and @items() == items and @block_limit() == limit
}

pub spec fn Storage.has(self, slot: Slot) -> Bool {
  if self is :many(blocks) { blocks.has(slot) } else { slot == Slot {} }
}

pub spec fn Storage.rank(self, slot: Slot) -> Int {
  claim if @has(slot) {
    0 <= result < @row().size and identical(@row()[result], @block(slot))
  }

  if self is :many(blocks) { blocks.rank(slot) } else { 0 }
}

// The index of a block's first entry.
pub spec fn Storage.first_index(self, slot: Slot) -> Int { start_of(@row(), @rank(slot)) }

pub spec fn Storage.is_last(self, slot: Slot) -> Bool { @rank(slot) == @row().size - 1 }

// Whether all the parts of a position agree that it's at this index.
pub spec fn Storage.is_at(self, position: Position, index: Int) -> Bool {
  claim if result and @is_sound() { 0 <= index <= @count() } by {
    row.start_steps(@row(), @rank(position.slot))
  }

  Position { slot, in_block, offset, .. } = position
  position.index == index
    and @has(slot)
    and @first_index(slot) + in_block == index
    and @block(slot).is_at(in_block, offset)
    and (in_block < @block(slot).count or @is_last(slot))
}

// The list is sound but for a cursor's gap in one block.
pub spec fn Storage.has_gap(self, slot: Slot, gap: GapShape) -> Bool {
  @has(slot) and match self {
    :one(only) => only.has_gap(gap)
    :many(blocks) => edits.has_gap(blocks.value, slot, gap) and blocks.row().size > 1
  }
}

// Its values, as they'll be once that gap is closed.
pub spec fn Storage.items_around(self, slot: Slot, gap: GapShape) -> [Value] {
  opaque

  if not @has(slot) { return [] }
  row.items_in(@row()[..@rank(slot)])
    + @block(slot).items_around(gap)
    + row.items_in(@row()[@rank(slot) + 1..])
}

pub spec fn Storage.max_gap(self, slot: Slot) -> Int {
  require @has(slot)

  @block(slot).size() - (if self is :many(_) { edits.least_size(@row(), @rank(slot)) } else { 0 })
}

internal inline fn Storage.count(self) -> Size {
  match self {
    :one(only) => only.count
    :many(blocks) => blocks.count
  }
}

internal inline fn Storage.block_limit(self) -> Limit {
  match self {
    :one(only) => only.limit
    :many(blocks) => blocks.block_limit
  }
}

internal inline fn Storage.block(self, slot: Slot) -> read Block {
  proved require @has(slot)
  claim never panics

  match self {
    :one(only) => only
    :many(blocks) => blocks.block(slot)
  }
}

internal inline fn Storage.last_slot(self) -> Slot {
  proved require @is_sound()
  claim never panics
  claim @has(result), @is_last(result)

  if self is :many(blocks) { blocks.last_slot() } else { Slot {} }
}

internal fn Storage.after(self, slot: Slot) -> Slot? {
  proved require @is_counted(), @has(slot)
  claim never panics
  claim if result is some(next) {
    @has(next) and @rank(next) == @rank(slot) + 1
  } else {
    @is_last(slot)
  }

  if self is :many(blocks) { blocks.after(slot) } else { none }
}

internal fn Storage.before(self, slot: Slot) -> Slot? {
  proved require @is_sound(), @has(slot)
  claim never panics
  claim if result is some(previous) {
    @has(previous) and @rank(previous) == @rank(slot) - 1
  } else {
    @rank(slot) == 0
  }

  if self is :many(blocks) { blocks.before(slot) } else { none }
}

internal fn Storage.position_of(self, index: Int) -> Position {
  proved require @is_sound(), 0 <= index <= @count()
  claim never panics
  claim @is_at(result, index)

  match self {
    :one(only) => Position { index, in_block: index, offset: only.offset_of(index) }
    :many(blocks) => edits.position_of(blocks.value, index)
  }
}

internal fn Storage.position_for_walk(self, index: Int, toward: Side) -> Position {
  proved require @is_sound(), 0 <= index <= @count()
  claim never panics
  claim @is_at(result, index)

  match self {
    :one(only) => {
      only.prefetch()
      @position_of(index)
    }
    :many(blocks) => edits.position_for_walk(blocks.value, index, toward)
  }
}

// Returns the entry at an index, which has to be in range.
internal fn Storage.get(self, index: Int) -> Value {
  from self

  proved require @is_sound(), 0 <= index < @count()
  claim never panics
  claim result == @items()[index]

  match self {
    :one(only) => {
      proof block.reads_entry(only, index)
      entry.read(only.buffer, only.start + only.offset_of(index)).0
    }
    :many(blocks) => {
      (slot, in_block) = blocks.locate(index)
      found = blocks.marked(slot)
      found.prefetch_near(in_block)
      proof reads_entry(self, slot, in_block)
      entry.read(found.block.buffer, found.block.start + found.offset_of(in_block)).0
    }
  }
}

// The number of bytes that all the entries take.
internal fn Storage.byte_count(self) -> Size {
  proved require @is_sound()
  claim never panics except [too_large]
  claim result == @bytes().size

  var total = 0, slot = Slot {}
  loop {
    invariant @has(slot), total == row.bytes_in(@row()[..@rank(slot)]).size <= 1 << 56
    decreases @row().size - @rank(slot)

    proof row.bytes_step(@row(), @rank(slot))
    total += @block(slot).size()
    if total > Size.largest() { too_large(total) }
    slot = @after(slot) else return total
  }
}

// As with `too_long`, no machine has the memory for this.
internal fn too_large(size: Int) -> never {
  proved require size > 1 << 56

  panic("a list can't take {size} bytes, which is more than 2^56")
}

// Adds all the entries' bytes to the end of `out`.
internal fn Storage.copy_bytes(self, edit out: List<u8>) {
  proved require @is_sound()
  claim never panics
  claim out == old out + @bytes()

  var slot = Slot {}
  loop {
    invariant @has(slot), out == old out + row.bytes_in(@row()[..@rank(slot)])
    decreases @row().size - @rank(slot)

    proof row.bytes_step(@row(), @rank(slot))
    out.extend(@block(slot).bytes())
    slot = @after(slot) else return
  }
}

// Moves all the entries out, and leaves an empty list with the same limit.
internal inline fn Storage.take_all(edit self) -> Storage {
  claim never panics
  claim identical(result, old self), @holds([], old @block_limit())

  replace(edit self, :one(Block.new(@block_limit())))
}

// Adds an entry at an end. A short list is usually out of the cache, and the processor can wait for
// several at once only if their pushes take few instructions. So the usual case has no call.
internal inline fn Storage.push(edit self, side: Side, item: Value) {
  proved require @is_sound()
  claim never panics except [too_long]
  claim @holds(block.pushed(old @items(), side, item.stored()), old @block_limit())

  number = match item {
    :int(number) => number
    :string(text) => value.printed_integer(text) else {
      if not @try_push(side, :string(text)) { @push_stored(side, :string(text)) }
      return
    }
  }

  if not @try_push(side, :int(number)) { @push_stored(side, :int(number)) }
}

inline fn Storage.try_push(edit self, side: Side, stored: Value) -> Bool {
  spec items = old @items()

  proved require @is_sound(), stored.is_stored()
  claim never panics except [too_long]
  claim @holds(if result { block.pushed(items, side, stored) } else { items }, old @block_limit())

  match edit self {
    :one(only) => only.try_push(side, stored)
    :many(blocks) => edits.try_push(edit blocks.value, side, stored)
  }
}

fn Storage.push_stored(edit self, side: Side, stored: Value) {
  proved require @is_sound(), stored.is_stored()
  claim never panics except [too_long]
  claim @holds(block.pushed(old @items(), side, stored), old @block_limit())

  match edit self {
    :one(only) => if not only.push(side, stored) {
      @insert_at(if side is :front { 0 } else { @count() }, stored)
    }
    :many(blocks) => edits.push(edit blocks.value, side, stored)
  }
}

internal fn Storage.insert_at(edit self, index: Int, item: Value) {
  spec items = old @items()

  proved require @is_sound(), 0 <= index <= @count()
  claim never panics except [too_long]
  claim @holds(items[..index] + [item.stored()] + items[index..], old @block_limit())

  if self is :many(_) {
    @edit_chain((edit blocks) => edits.insert_at(edit blocks, index, item))
    return
  }

  var position = @position_of(index)
  @insert(edit position, item)
}

internal fn Storage.replace_at(edit self, index: Int, item: Value) {
  spec items = old @items()

  proved require @is_sound(), 0 <= index < @count()
  claim never panics except [too_long]
  claim @holds(items[..index] + [item.stored()] + items[index + 1..], old @block_limit())

  if self is :many(_) {
    @edit_chain((edit blocks) => edits.replace_at(edit blocks, index, item))
    return
  }

  var position = @position_of(index)
  @replace(edit position, item)
}

internal inline fn Storage.remove_at(edit self, index: Int) {
  spec items = old @items()

  proved require @is_sound(), 0 <= index < @count()
  claim never panics
  claim @holds(items[..index] + items[index + 1..], old @block_limit())

  if index == 0 {
    if @try_pop(:front) { return }
  } else if index == @count() - 1 and @try_pop(:back) {
    return
  }

  @find_and_remove(index)
}

inline fn Storage.try_pop(edit self, side: Side) -> Bool {
  spec items = old @items()

  proved require @is_sound(), @count() > 0
  claim never panics
  claim @holds(if result { block.popped(items, side) } else { items }, old @block_limit())

  match edit self {
    :one(only) => only.try_pop(side)
    :many(blocks) => edits.try_pop(edit blocks.value, side)
  }
}

fn Storage.find_and_remove(edit self, index: Int) {
  spec items = old @items()

  proved require @is_sound(), 0 <= index < @count()
  claim never panics
  claim @holds(items[..index] + items[index + 1..], old @block_limit())

  if edit self is :one(only) {
    only.remove(only.offset_of(index))
    return
  }

  @edit_chain((edit blocks) => edits.remove_at(edit blocks, index))
}

// These three move the position as those in edits.stet do.
internal fn Storage.insert(edit self, edit position: Position, item: Value) {
  spec items = old @items()
  spec at = old position.index

  proved require @is_sound(), @is_at(position, at)
  claim never panics except [too_long]
  claim @holds(items[..at] + [item.stored()] + items[at..], old @block_limit())
  claim @is_at(position, at + 1)

  stored = item.stored()
  size = entry.size_of(stored)
  if edit self is :one(only) and only.accepts(size) {
    only.insert(position.offset, stored)
    proof run.offset_after_splice(items, at, at, [stored])
    position.index += 1
    position.in_block += 1
    position.offset += size
    return
  }

  @edit_chain((edit blocks) => edits.insert(edit blocks, edit position, stored))
}

internal fn Storage.replace(edit self, edit position: Position, item: Value) {
  spec items = old @items()
  spec at = old position.index

  proved require @is_sound(), @is_at(position, at), at < @count()
  claim never panics except [too_long]
  claim @holds(items[..at] + [item.stored()] + items[at + 1..], old @block_limit())
  claim @is_at(position, at)

  stored = item.stored()
  if edit self is :one(only) and only.replace(position.offset, stored) {
    proof run.same_heads(items, only.items(), at)
    return
  }

  @edit_chain((edit blocks) => edits.replace(edit blocks, edit position, stored))
}

internal fn Storage.remove(edit self, edit position: Position) {
  spec items = old @items()
  spec at = old position.index

  proved require @is_sound(), @is_at(position, at), at < @count()
  claim never panics
  claim @holds(items[..at] + items[at + 1..], old @block_limit())
  claim @is_at(position, at)

  if edit self is :one(only) {
    only.remove(position.offset)
    proof run.same_heads(items, only.items(), at)
    return
  }

  @edit_chain((edit blocks) => edits.remove(edit blocks, edit position))
}

// Swaps `count` entries at the position for those of `added`, by handing over whole blocks. Returns
// the old ones.
internal fn Storage.splice_blocks(
  edit self,
  edit position: Position,
  count: Size,
  take added: Storage,
) -> Storage {
  spec items = old @items()
  spec at = old position.index

  proved require @is_sound(), @is_at(position, at), at + count <= @count()
  proved require added.is_sound(), added.block_limit() == @block_limit()
  claim never panics except [too_long]
  claim @holds(items[..at] + added.items() + items[at + count..], old @block_limit())
  claim result.holds(items[at..at + count], old @block_limit())
  claim @is_at(position, at + added.count())

  var blocks = @take_all().into_chain()
  removed = edits.splice(edit blocks, edit position, count, added.into_chain())
  self = storage_of(blocks)
  storage_of(removed)
}

// Makes a splice by copying, if the entries that come and go are all in one block, before and
// after. Otherwise it returns none.
internal inline fn Storage.splice_in_block(
  edit self,
  edit position: Position,
  count: Size,
  added: Storage,
) -> Block? {
  spec items = old @items()
  spec at = old position.index

  proved require @is_sound(), @is_at(position, at), at + count <= @count(), added.is_sound()
  claim never panics except [too_long]
  claim if result is some(removed) {
    @holds(items[..at] + added.items() + items[at + count..], old @block_limit())
      and removed.holds(items[at..at + count])
      and removed.limit == @block_limit()
      and @is_at(position, at + added.count())
  } else {
    @holds(items, old @block_limit()) and @is_at(position, at)
  }

  :one(other) = added else return none
  if position.in_block + count > @block(position.slot).count { return none }
  if edit self is :one(only) {
    removed = try only.splice(position.offset, count, other)
    proof run.offset_after_splice(items, at, at + count, other.items())
    position.pass(other)
    return removed
  }

  var removed: Block? = none
  @edit_chain((edit blocks) => {
    removed = edits.splice_in_block(edit blocks, edit position, count, other)
  })

  removed
}

// How many bytes a block can lose to a cursor's gap before it has to be dropped or joined.
internal inline fn Storage.removable_bytes(self, slot: Slot) -> Int {
  proved require @is_sound(), @has(slot)
  claim never panics
  claim result == @max_gap(slot)

  match self {
    :one(only) => only.size()
    :many(blocks) => edits.removable_bytes(blocks.value, slot)
  }
}

internal inline fn Storage.copy_across_gap(
  edit self,
  slot: Slot,
  start: Int,
  size: Size,
  gap_size: Int,
  shape: ProofOnly<GapShape>,
) {
  proved require @has_gap(slot, shape), @block(slot).follows_gap(shape, start, size)
  proved require gap_size == shape.size, gap_size > 0
  claim never panics
  claim @has_gap(slot, shape.moved(size)), is_same_around(old self, self, slot)
  claim @items_around(slot, shape.moved(size)) == (old self).items_around(slot, shape)
  claim @block(slot).count == (old self).block(slot).count,
    @block(slot).start == (old self).block(slot).start
  claim @max_gap(slot) == (old self).max_gap(slot)

  match edit self {
    :one(only) => only.copy_across_gap(start, size, gap_size, shape)
    :many(blocks) => edits.copy_across_gap(edit blocks.value, slot, start, size, gap_size, shape)
  }
}

internal inline fn Storage.close_gap(edit self, slot: Slot, gap: Gap) {
  spec shape = gap.shape()

  proved require @has_gap(slot, shape), gap.count > 0
  claim never panics
  claim is_same_around(old self, self, slot), @is_sound()
  claim @block(slot).items() == (old self).block(slot).items_around(shape)
  claim @items() == (old self).items_around(slot, shape) by { row.around(@row(), @rank(slot)) }

  match edit self {
    :one(only) => only.close_gap(gap)
    :many(blocks) => edits.close_gap(edit blocks.value, slot, gap)
  }
}

// Makes a change to the entries as a chain, and goes back to a bare block if one is enough.
inline fn Storage.edit_chain(edit self, change: fn(edit Chain)) {
  if self is :one(_) { self = :many(Box.of(@take_all().into_chain())) }
  if edit self is :many(blocks) {
    change(edit blocks.value)
    if not blocks.has_several_blocks() { self = storage_of(@take_all().into_chain()) }
  }
}

internal fn Storage.into_chain(take self) -> Chain {
  proved require if self is :one(only) { only.is_sound() }
  claim never panics
  claim if self is :many(blocks) { identical(result, blocks.value) }
  claim if @is_sound() { is_same_list(self, result) }

  match take self {
    :one(only) => {
      var blocks = Chain.new(only.limit)
      if only.count > 0 { blocks.insert_block(0, only) }
      proof is_same_as_block(old self, blocks)
      blocks
    }
    :many(blocks) => take blocks.value
  }
}

fn storage_of(take blocks: Chain) -> Storage {
  proved require edits.is_sound(blocks)
  claim never panics
  claim is_same_list(result, blocks)

  if blocks.has_several_blocks() { return :many(Box.of(blocks)) }
  only = if blocks.count == 0 {
    Block.new(blocks.block_limit)
  } else {
    blocks.remove_block(Slot {})
  }

  :one(only)
}
