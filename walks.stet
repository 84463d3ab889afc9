// Iterators over a list's entries. Each keeps its block's buffer, and so only looks at the list
// again when it reaches the next.
//
// They count the entries that are left, and don't compare offsets. A count doesn't wait for the
// buffer to arrive, so the processor can start on the caller's next list in the meantime.

part of packlist

pub type Forward { entries: read Storage, slot: Slot, buffer: [u8], start: Int, left: Int }
  claim @entries.is_sound(), @entries.has(@slot) and @buffer == @entries.block(@slot).buffer
  claim @entries.block(@slot)
    .is_at(@entries.block(@slot).count - @left, @start - @entries.block(@slot).start)

pub type Backward { entries: read Storage, slot: Slot, buffer: [u8], end: Int, left: Int }
  claim @entries.is_sound(), @entries.has(@slot) and @buffer == @entries.block(@slot).buffer
  claim @entries.block(@slot).is_at(@left, @end - @entries.block(@slot).start)

// The values that a walk has yet to give, in the order that it will give them.
pub spec fn Forward.remaining(self) -> [Value] {
  storage.block_is_in_order(@entries, @slot)
  @entries.items()[@entries.first_index(@slot) + @entries.block(@slot).count - @left..]
}

pub spec fn Backward.remaining(self) -> [Value] {
  storage.block_is_in_order(@entries, @slot)
  @entries.items()[..@entries.first_index(@slot) + @left].reversed()
}

// Walks from the first entry to the last.
pub inline fn PackList.forward(self) -> Forward {
  claim never panics
  claim terminates
  claim never allocates
  claim result.remaining() == @items()

  first = @entries.block(Slot {})
  first.prefetch()
  Forward {
    entries: @entries,
    slot: Slot {},
    buffer: first.buffer,
    start: first.start,
    left: first.count,
  }
}

// Walks from the last entry to the first.
pub inline fn PackList.backward(self) -> Backward {
  claim never panics
  claim terminates
  claim never allocates
  claim result.remaining() == @items().reversed()

  slot = @entries.last_slot()
  last = @entries.block(slot)
  last.prefetch()
  Backward { entries: @entries, slot, buffer: last.buffer, end: last.end(), left: last.count }
}

// Walks from the entry at `index` to the last. It's empty if `index` is the list's size.
pub inline fn PackList.forward_from(self, index: Int) -> Forward {
  require 0 <= index <= @size()

  claim never panics
  claim terminates
  claim never allocates
  claim result.remaining() == @items()[index..]

  Position { slot, in_block, offset, .. } = @entries.position_for_walk(index, :back)
  found = @entries.block(slot)
  start = found.start + offset
  Forward { entries: @entries, slot, buffer: found.buffer, start, left: found.count - in_block }
}

// Walks from the entry before `index` to the first. It's empty if `index` is 0.
pub inline fn PackList.backward_before(self, index: Int) -> Backward {
  require 0 <= index <= @size()

  claim never panics
  claim terminates
  claim never allocates
  claim result.remaining() == @items()[..index].reversed()

  Position { slot, in_block, offset, .. } = @entries.position_for_walk(index, :front)
  found = @entries.block(slot)
  Backward {
    entries: @entries,
    slot,
    buffer: found.buffer,
    end: found.start + offset,
    left: in_block,
  }
}

pub Forward is Iterator {
  inline fn next(edit self) -> Value? {
    claim never panics
    claim terminates
    claim never allocates
    claim result == (old @remaining()).first()
    claim if result is some(item) {
      old @remaining() == [item] + @remaining()
    } else {
      @remaining() == []
    }

    proof storage.block_is_in_order(@entries, @slot)
    if @left <= 0 {
      :many(blocks) = @entries else return none
      @slot = try walk_on(blocks.value, @slot)
      proof storage.block_is_in_order(@entries, @slot)
      next = blocks.block(@slot)
      (@buffer, @start, @left) = (next.buffer, next.start, next.count)
    }

    proof storage.reads_entry(@entries, @slot, @entries.block(@slot).count - @left)
    (item, size) = entry.read(@buffer, @start)
    @start += size
    @left -= 1
    item
  }
}

pub Backward is Iterator {
  inline fn next(edit self) -> Value? {
    claim never panics
    claim terminates
    claim never allocates
    claim result == (old @remaining()).first()
    claim if result is some(item) {
      old @remaining() == [item] + @remaining()
    } else {
      @remaining() == []
    }

    proof storage.block_is_in_order(@entries, @slot)
    if @left <= 0 {
      :many(blocks) = @entries else return none
      @slot = try walk_back(blocks.value, @slot)
      proof storage.block_is_in_order(@entries, @slot)
      next = blocks.block(@slot)
      (@buffer, @end, @left) = (next.buffer, next.end(), next.count)
    }

    proof storage.reads_entry(@entries, @slot, @left - 1)
    @end -= entry.size_before(@buffer, @end)
    @left -= 1
    entry.read(@buffer, @end).0
  }
}

// Returns the block that a forward walk comes to next, and starts to fetch the one beyond it.
fn walk_on(blocks: Chain, slot: Slot) -> Slot? {
  proved require blocks.is_counted(), blocks.has(slot)
  claim never panics
  claim result == blocks.after(slot)

  next = try blocks.after(slot)
  if blocks.after(next) is some(beyond) { blocks.block(beyond).prefetch_to_enter(:back) }
  next
}

// Returns the block that a backward walk comes to next, and starts to fetch the one beyond it.
fn walk_back(blocks: Chain, slot: Slot) -> Slot? {
  proved require blocks.is_counted(), blocks.has(slot)
  claim never panics
  claim result == blocks.before(slot)

  next = try blocks.before(slot)
  if blocks.before(next) is some(beyond) { blocks.block(beyond).prefetch_to_enter(:front) }
  next
}
