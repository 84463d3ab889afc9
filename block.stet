// A run of entries, side by side in one buffer. An offset is where an entry starts, in bytes, or
// the end of the buffer.

import ./entry
import ./value { Value }

// A block's limit in bytes. It has 16 bits so that a block, and so a short list, takes only 32
// bytes beside its buffer. Every edit moves part of a block, so a larger one would only be slower.
pub type Limit = u16 where it >= 1

const cache_line = 64
const zeros = [u8(0); 32]

pub type Block {
  pub readonly bytes: List<u8>,
  pub readonly count: u16,
  pub readonly limit: Limit,
  // The capacity that was asked for. A List would double it, and never give any back.
  room: u16,
}
  claim @bytes.size <= @limit or @count == 1

pub fn Block.new(limit: Limit) -> Block { Block { bytes: [], count: 0, limit, room: 0 } }

// Whether an entry of this size can be added. An empty block takes an entry of any size.
pub fn Block.accepts(self, size: Size) -> Bool { @count == 0 or @bytes.size + size <= @limit }

// Whether two neighbors are sparse enough to be joined. The spare quarter keeps an entry that comes
// and goes from splitting and joining them each time.
pub fn Block.should_join(self, next: Block) -> Bool {
  4 * (@bytes.size + next.bytes.size) <= 3 * Int(@limit)
}

// Returns the offset of the entry at `index`, by walking from the end that's quicker. A step back
// takes one load and a step forward two, so the choice isn't made halfway.
pub fn Block.offset_of(self, index: Int) -> Size {
  require 0 <= index <= @count

  bytes = @bytes[..]
  if index == 0 { return 0 }
  if index == @count { return bytes.size }

  // Each step waits for the one before, so on its own a walk would miss the cache a line at a time.
  estimate = bytes.size * index / @count
  var offset = 0
  if 3 * index <= @count {
    for at in 0..estimate by cache_line { bytes.prefetch(at) }
    for _ in 0..index { offset += entry.size_after(bytes, offset) }
  } else {
    for back in 1..bytes.size - estimate by cache_line { bytes.prefetch(bytes.size - back) }
    offset = bytes.size
    for _ in index..@count { offset -= entry.size_before(bytes, offset) }
  }

  offset
}

pub fn Block.insert(edit self, offset: Size, item: Value) {
  claim only_range_changed(old @bytes, @bytes, offset, 0, entry.size_of(item))

  size = entry.size_of(item)
  if not @accepts(size) { panic("the entry doesn't fit in the block") }

  @room = resize_range(edit @bytes, offset, 0, size, @room, @limit)
  entry.write(edit @bytes[offset..offset + size], item)
  @count += 1
}

// Replaces an entry and returns true, unless the block doesn't have room for the new one.
pub fn Block.replace(edit self, offset: Size, item: Value) -> Bool {
  require offset < @bytes.size

  claim result
    == (old @count == 1
      or old @bytes.size - entry.size_after(old @bytes, offset) + entry.size_of(item) <= @limit)
  claim if result {
    only_range_changed(
      old @bytes,
      @bytes,
      offset,
      entry.size_after(old @bytes, offset),
      entry.size_of(item),
    )
  } else {
    @bytes == old @bytes
  }

  old_size = entry.size_after(@bytes, offset)
  size = entry.size_of(item)
  if @count != 1 and @bytes.size - old_size + size > @limit { return false }

  @room = resize_range(edit @bytes, offset, old_size, size, @room, @limit)
  entry.write(edit @bytes[offset..offset + size], item)
  true
}

pub fn Block.remove(edit self, offset: Size) {
  require offset < @bytes.size

  // A lone entry is the whole buffer, which an offset that's inside it would leave in pieces.
  require @count > 1 or entry.size_after(@bytes, offset) == @bytes.size

  claim only_range_changed(old @bytes, @bytes, offset, entry.size_after(old @bytes, offset), 0)

  @room = resize_range(edit @bytes, offset, entry.size_after(@bytes, offset), 0, @room, @limit)
  @count -= 1
}

// Swaps `count` entries at an offset for those of another block, and returns the old ones. Returns
// none, and changes nothing, if the block is oversized or would be.
pub fn Block.splice(edit self, offset: Size, count: Size, added: Block) -> Block? {
  claim if result is some(removed) {
    removed.bytes == (old @bytes)[offset..offset + removed.bytes.size]
      and @bytes
        == (old @bytes)[..offset] + added.bytes + (old @bytes)[offset + removed.bytes.size..]
  } else {
    @bytes == old @bytes
  }

  var end = offset
  for _ in 0..count { end += entry.size_after(@bytes, end) }
  old_size = end - offset
  if @bytes.size > @limit or @bytes.size - old_size + added.bytes.size > @limit { return none }

  removed = block_of_bytes(@bytes[offset..end], u16(count), @limit)
  @room = resize_range(edit @bytes, offset, old_size, added.bytes.size, @room, @limit)
  @bytes[offset..offset + added.bytes.size].copy_from(added.bytes)
  @count = @count - removed.count + added.count
  removed
}

// Moves the entries from `index` on to a new block.
pub fn Block.split_off(edit self, index: Int) -> Block {
  require 0 < index < @count

  claim @bytes + result.bytes == old @bytes

  offset = @offset_of(index)
  rest = block_of_bytes(@bytes[offset..], @count - u16(index), @limit)
  @room = resize_range(edit @bytes, offset, rest.bytes.size, 0, @room, @limit)
  @count = u16(index)
  rest
}

// Moves all the entries to a new block.
pub fn Block.take_all(edit self) -> Block { replace(edit self, Block.new(@limit)) }

pub fn Block.append(edit self, next: Block) {
  require @bytes.size + next.bytes.size <= @limit

  claim @bytes == old @bytes + next.bytes

  offset = @bytes.size
  @room = resize_range(edit @bytes, offset, 0, next.bytes.size, @room, @limit)
  @bytes[offset..].copy_from(next.bytes)
  @count += next.count
}

fn block_of_bytes(bytes: [u8], count: u16, limit: Limit) -> Block {
  proved require bytes.size <= limit

  room = room_for(bytes.size, limit)
  Block { bytes: copy_with_room(bytes, room), count, limit, room }
}

// Makes the `old_size` bytes at `offset` into `new_size` bytes for the caller to fill, and moves
// the bytes after them to suit. Returns the buffer's new room.
inline fn resize_range(
  edit bytes: List<u8>,
  offset: Size,
  old_size: Size,
  new_size: Size,
  room: u16,
  limit: Limit,
) -> u16 {
  require offset + old_size <= bytes.size

  claim only_range_changed(old bytes, bytes, offset, old_size, new_size)

  tail_size = bytes.size - offset - old_size
  size = offset + new_size + tail_size
  if new_size > old_size {
    new_room = if size <= room { room } else { room_for(size, limit) }
    bytes.reserve_exact(max(size, Int(new_room)) - bytes.size)

    // A short copy is done in line, where growing would be a call.
    growth = new_size - old_size
    if growth <= zeros.size { bytes.extend(zeros[..growth]) } else { bytes.grow_by(growth, 0) }
    if tail_size > 0 {
      bytes.copy_items(offset + old_size, offset + new_size, tail_size)
    }

    return new_room
  }

  if new_size == old_size { return room }
  was_oversized = bytes.size > limit
  if tail_size > 0 {
    bytes.copy_items(offset + old_size, offset + new_size, tail_size)
  }

  bytes.truncate(size)

  // Waiting until over half is spare keeps a size that goes up and down from reallocating.
  new_room = room_for(size, limit)
  if not was_oversized and 2 * Int(new_room) >= room { return room }
  bytes = copy_with_room(bytes, new_room)
  new_room
}

// Rounds a size up to a multiple of 16, or by at most a quarter. An oversized entry gets no spare
// room, since nothing will be added beside it.
fn room_for(size: Size, limit: Limit) -> u16 {
  if size >= limit { return limit }
  step = 1 << max(4, size.bit_width() - 3)
  u16(min((size + step - 1) & -step, Int(limit)))
}

fn copy_with_room(bytes: [u8], room: u16) -> List<u8> {
  var buffer = List<u8>()
  buffer.reserve_exact(max(bytes.size, Int(room)))
  buffer.extend(bytes)
  buffer
}

// Whether the bytes on both sides of a range are as they were, though its size may have changed.
spec fn only_range_changed(
  before: [u8],
  after: [u8],
  offset: Int,
  old_size: Int,
  new_size: Int,
) -> Bool {
  0 <= offset
    and 0 <= old_size
    and 0 <= new_size
    and offset + old_size <= before.size
    and after.size == before.size - old_size + new_size
    and after[..offset] == before[..offset]
    and after[offset + new_size..] == before[offset + old_size..]
}
