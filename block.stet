// A run of entries, side by side in one buffer. An offset is where an entry starts, in bytes from
// the first entry, or the end of the last.
//
// The buffer's free bytes lie at both ends. So an edit moves only the shorter side of the block,
// and one at an end usually moves nothing.

part proofs/block

import ./entry
import ./room
import ./run
import ./value { Value }

// A block's limit in bytes. It has 16 bits so that a block, and so a short list, takes only 32
// bytes beside its buffer. Every edit moves part of a block, so a larger one would only be slower.
pub type Limit = u16 where it >= 1

pub type Side = front | back

internal const cache_line = 64

// A walk that goes further than this into a block is followed by the processor's own prefetching.
const prefetched_bytes = 2048

pub type Block {
  pub readonly buffer: List<u8>,
  // The free bytes before the first entry, and after the last.
  pub readonly start: u16,
  spare: u16,
  pub readonly count: u16,
  pub readonly limit: Limit,
} where start + Int(spare) <= buffer.size and start + Int(spare) + count <= 65_535
  // Free bytes never reach past the limit, so an entry that fits in them is within it.
  claim @buffer.size <= @limit or @count == 1 and @start == 0 and @spare == 0
  claim every method except [set_limit] { @limit == old @limit }

// A cursor's gap, when it's time to close it.
pub data Gap {
  // `count` entries have left `size` unused bytes at `offset`.
  offset: Size,
  size: Size,
  count: Size,
  // The entries that follow the gap in its block, now and when it was opened.
  left: Int,
  first_left: Int,
}

// The values that the block's bytes stand for.
pub spec fn Block.items(self) -> [Value] { run.values_in(@bytes()) }

// The bytes are whole entries, the count is theirs, and the buffer is in proportion to them. Every
// block is sound, except while a cursor has a gap open in it.
pub spec fn Block.is_sound(self) -> Bool {
  run.holds(@bytes(), @items()) and @count == @items().size and @is_lean()
}

pub spec fn Block.holds(self, items: [Value]) -> Bool { @is_sound() and @items() == items }

pub spec fn Block.is_lean(self) -> Bool { room.is_lean(@buffer.size, @size()) }

// Whether the first entry of `next` would take this block over its limit.
pub spec fn Block.is_too_full_for(self, next: Block) -> Bool {
  next.items().size > 0 and @size() + entry.size_of(next.items()[0]) > @limit
}

// Whether the entry at `index` starts at `offset`, or both are the block's end.
pub spec fn Block.is_at(self, index: Int, offset: Int) -> Bool {
  claim if result and @is_sound() { run.index_at(@items(), offset) == index } by {
    run.index_of_offset(@items(), index)
  }

  0 <= index <= @count and offset == run.offset(@items(), index)
}

// Where a cursor's gap lies. `count` entries have left `size` unused bytes at `offset`, and `left`
// entries follow them. There were `first_left` when it was opened.
pub spec data GapShape { offset: Int, size: Int, count: Int, left: Int, first_left: Int }

pub spec fn Gap.shape(self) -> GapShape {
  GapShape { offset: @offset, size: @size, count: @count, left: @left, first_left: @first_left }
}

// The gap after the next entry, of `size` bytes, has been copied across it.
pub spec fn GapShape.moved(self, size: Int) -> GapShape {
  GapShape { ..self, offset: @offset + size, left: @left - 1 }
}

// The gap after that entry has been removed.
pub spec fn GapShape.widened(self, size: Int) -> GapShape {
  GapShape { ..self, size: @size + size, count: @count + 1, left: @left - 1 }
}

// The bytes outside the gap are whole entries, and the count still includes those that have left.
pub spec fn Block.has_gap(self, gap: GapShape) -> Bool {
  items = @items_around(gap)
  0 <= 2 * gap.count <= gap.size
    and 0 <= gap.left <= items.size
    and gap.offset == run.offset(items, items.size - gap.left)
    and gap.offset + gap.size <= @size()
    and run.holds(@bytes_around(gap), items)
    and @count == items.size + gap.count
    and @is_lean()
}

pub spec fn Block.items_around(self, gap: GapShape) -> [Value] { run.values_in(@bytes_around(gap)) }

spec fn Block.bytes_around(self, gap: GapShape) -> [u8] {
  if not 0 <= gap.offset <= gap.offset + gap.size <= @size() { return [] }
  @bytes()[..gap.offset] + @bytes()[gap.offset + gap.size..]
}

// Whether the entry that follows the gap has `size` bytes, and is at `start` in the buffer.
pub spec fn Block.follows_gap(self, gap: GapShape, start: Int, size: Int) -> Bool {
  items = @items_around(gap)
  0 < gap.left <= items.size
    and start == @start + gap.offset + gap.size
    and size == entry.size_of(items[items.size - gap.left])
}

internal fn Block.new(limit: Limit) -> Block {
  claim never panics
  claim result.holds([]), result.limit == limit

  Block { buffer: [], start: 0, spare: 0, count: 0, limit }
}

// Returns a block with as many of the first entries of a run as fit, or else with just the first.
internal fn Block.from_front(bytes: [u8], limit: Limit) -> Block {
  spec items = run.values_in(bytes)

  proved require run.holds(bytes, items), bytes.size > 0
  claim never panics
  claim 0 < result.count <= items.size and result.holds(items[..result.count])
  claim result.size() == run.offset(items, result.count), result.limit == limit

  proof run.reads_entry(bytes, 0, bytes.size, items, 0)
  (count, size) = entries_within(bytes, max(Int(limit), entry.size_after(bytes, 0)))
  proof run.holds_split(bytes, items, count)
  proof run.values_are_held(bytes[..size], items[..count])
  Block.exact(bytes[..size], u16(count), limit)
}

// Returns a block with a copy of `count` entries, and no free bytes.
fn Block.exact(bytes: [u8], count: u16, limit: Limit) -> Block {
  proved require bytes.size <= limit or count == 1
  claim never panics
  claim result.bytes() == bytes, result.buffer.size == bytes.size
  claim result.count == count, result.limit == limit

  Block { buffer: copy bytes, start: 0, spare: 0, count, limit }
}

// Where the last entry ends in the buffer.
internal inline fn Block.end(self) -> Size { @buffer.size - @spare }

// The number of bytes that the entries take.
internal inline fn Block.size(self) -> Size { @end() - @start }

internal inline fn Block.bytes(self) -> [u8] { @buffer[@start..@end()] }

internal fn Block.first_size(self) -> Size {
  proved require @is_sound(), @count > 0
  claim never panics
  claim result == entry.size_of(@items()[0])

  proof reads_entry(self, 0)
  entry.size_after(@buffer, @start)
}

// Whether the buffer keeps no room for growing.
internal fn Block.is_trim(self) -> Bool { room.is_trim(@buffer.size, @size()) }

// Starts to fetch a short block's bytes all at once, where a walk would wait for each line in turn.
internal inline fn Block.prefetch(self) {
  claim never panics

  quarter = @size() >> 2
  @buffer.prefetch(@start)
  @buffer.prefetch(@start + quarter)
  @buffer.prefetch(@start + 2 * quarter)
  @buffer.prefetch(@end() - quarter)
  @buffer.prefetch(@end() - 1)
}

// Starts to fetch all of a block of any size, unless it's just one entry, whose bytes may never be
// read.
internal fn Block.prefetch_all(self) {
  claim never panics

  if @count == 1 {
    @prefetch()
    return
  }

  for at in Int(@start)..@end() by cache_line { @buffer.prefetch(at) }
}

// Starts to fetch the bytes that a walk toward that side will read first when it enters the block.
internal fn Block.prefetch_to_enter(self, toward: Side) {
  claim never panics

  if @size() <= prefetched_bytes or @count == 1 {
    @prefetch_all()
    return
  }

  first = if toward is :back { Int(@start) } else { @end() - prefetched_bytes }
  for at in first..first + prefetched_bytes by cache_line { @buffer.prefetch(at) }
}

// Whether an entry of this size can be added. An empty block takes an entry of any size.
internal fn Block.accepts(self, size: Size) -> Bool { @count == 0 or @size() + size <= @limit }

// Whether the entries could stay in one block under this limit.
internal inline fn Block.fits(self, limit: Limit) -> Bool { @count == 1 or @size() <= limit }

// Whether two neighbors are sparse enough to be joined. The spare quarter keeps an entry that comes
// and goes from splitting and joining them each time.
internal inline fn Block.should_join(self, next: Block) -> Bool {
  next.size() < @size_to_stay_apart()
}

// The fewest bytes that a neighbor can have without the two being joined.
internal inline fn Block.size_to_stay_apart(self) -> Int { 3 * Int(@limit) / 4 + 1 - @size() }

// Returns the offset of the entry at `index`, by walking from the end that's quicker. A step back
// takes one load and a step forward two, so the choice isn't made halfway.
internal fn Block.offset_of(self, index: Int) -> Size {
  require 0 <= index <= @count

  proved require @is_sound()
  claim never panics
  claim @is_at(index, result)

  bytes = @bytes()
  if index == 0 { return 0 }
  if index == @count { return bytes.size }

  // Each step waits for the one before, so on its own a walk would miss the cache a line at a time.
  estimate = bytes.size * index / @count
  var offset = 0
  if 3 * index <= @count {
    for at in 0..estimate by cache_line { bytes.prefetch(at) }
    for at in 0..index {
      invariant @is_at(at, offset)

      proof reads_entry(self, at)
      offset += entry.size_after(bytes, offset)
    }
  } else {
    for back in 1..bytes.size - estimate by cache_line { bytes.prefetch(bytes.size - back) }
    offset = bytes.size
    for at in index..@count {
      invariant @is_at(@count + index - at, offset)

      proof reads_entry(self, @count + index - at - 1)
      offset -= entry.size_before(bytes, offset)
    }
  }

  offset
}

internal fn Block.insert(edit self, offset: Size, item: Value) {
  spec items = old @items()
  spec index = run.index_at(items, offset)

  proved require @is_sound(), @is_at(index, offset), item.is_stored()
  proved require @accepts(entry.size_of(item))
  claim never panics
  claim @holds(items[..index] + [item] + items[index..])

  claim only_range_changed(old @bytes(), @bytes(), offset, 0, entry.size_of(item))

  size = entry.size_of(item)
  if not @accepts(size) { panic("the entry doesn't fit in the block") }

  @resize_range(offset, 0, size, @count + 1)
  entry.write(edit @buffer[@start + offset..@start + offset + size], item)
  proof wrote_entry(old self, self, index, index, item)
}

// Adds a common entry at an end, if the free bytes there can take it, and says whether it did.
internal inline fn Block.try_push(edit self, side: Side, item: Value) -> Bool {
  proved require @is_sound(), item.is_stored()
  claim never panics
  claim @holds(if result { pushed(old @items(), side, item) } else { old @items() })
  claim is_pushed_if(result, old @bytes(), @bytes(), side, item)

  did_push = match item {
    :int(number) => @try_push_int(side, number)
    :string(text) => @try_push_string(side, text)
  }

  proof pushed_entry(old self, self, did_push, side, item)
  did_push
}

// The entry is written as a whole word, whose other bytes fall on free ones.
inline fn Block.try_push_int(edit self, side: Side, number: Int) -> Bool {
  claim never panics
  claim @count == old @count + Int(result), @buffer.size == old @buffer.size
  claim is_pushed_if(result, old @bytes(), @bytes(), side, :int(number))

  if not 0 <= number < entry.word_integer_limit { return false }
  (word, size) = entry.as_word(number)
  match side {
    :front => {
      if @start < 8 { return false }
      @buffer.store_le64(@start - 8, word <<% (64 - 8 * size))
      @start -= size
    }
    :back => {
      if @spare < 8 { return false }
      @buffer.store_le64(@end(), word)
      @spare -= size
    }
  }

  @count += 1
  true
}

inline fn Block.try_push_string(edit self, side: Side, text: [u8]) -> Bool {
  claim never panics
  claim @count == old @count + Int(result), @buffer.size == old @buffer.size
  claim is_pushed_if(result, old @bytes(), @bytes(), side, :string(text))

  if text.size > entry.max_short_length { return false }
  size = u16(text.size + 2)
  match side {
    :front => {
      if @start < size { return false }
      @start -= size
      entry.write_short(edit @buffer[@start..Int(@start) + size], text)
    }
    :back => {
      if @spare < size { return false }
      at = @end()
      @spare -= size
      entry.write_short(edit @buffer[at..at + size], text)
    }
  }

  @count += 1
  true
}

// Moves the entries so that at least `size` bytes are free at one end, which gets most of what's
// free since it's likely to go on growing.
inline fn Block.make_room(edit self, side: Side, size: Size) {
  require @size() + size <= @limit

  proved require @count <= @size()
  claim never panics
  claim @bytes() == old @bytes(), @count == old @count
  claim size <= if side is :front { @start } else { @spare }
  claim if old @is_lean() { room.is_lean(@buffer.size, @size() + size) }

  used = @size()
  if used + size <= @buffer.size {
    other = (@buffer.size - used - size) / 4
    start = if side is :front { @buffer.size - used - other } else { other }
    @buffer.copy_items(@start, start, used)
    (@start, @spare) = (u16(start), u16(@buffer.size - used - start))
    return
  }

  var buffer = List.filled(room.ample(used + size, @limit), u8(0))
  start = if side is :front { buffer.size - used } else { 0 }
  buffer[start..start + used].copy_from(@bytes())
  spare = u16(buffer.size - used - start)
  self = Block { buffer, start: u16(start), spare, count: @count, limit: @limit }
}

// Adds any entry at an end, if it's within the limit, and says whether it did.
internal inline fn Block.push(edit self, side: Side, item: Value) -> Bool {
  proved require @is_sound(), item.is_stored()
  claim never panics
  claim @holds(if result { pushed(old @items(), side, item) } else { old @items() })
  claim result == (old @size() + entry.size_of(item) <= @limit)
  claim is_pushed_if(result, old @bytes(), @bytes(), side, item)

  size = entry.size_of(item)
  if @size() + size > @limit { return false }
  free = if side is :front { @start } else { @spare }
  if free < size { @make_room(side, size) }
  at = if side is :front { @start - size } else { @end() }
  if side is :front { @start = u16(at) } else { @spare = u16(@spare - size) }
  @count += 1
  entry.write(edit @buffer[at..at + size], item)
  proof pushed_entry(old self, self, true, side, item)
  true
}

// Replaces an entry and returns true, unless the block doesn't have room for the new one.
internal fn Block.replace(edit self, offset: Size, item: Value) -> Bool {
  require offset < @size()

  spec items = old @items()
  spec index = run.index_at(items, offset)

  proved require @is_sound(), @is_at(index, offset), item.is_stored()
  claim never panics

  claim @holds(if result { items[..index] + [item] + items[index + 1..] } else { items })

  claim result
    == (old @count == 1
      or old @size() - entry.size_after(old @bytes(), offset) + entry.size_of(item) <= @limit)
  claim if result {
    only_range_changed(
      old @bytes(),
      @bytes(),
      offset,
      entry.size_after(old @bytes(), offset),
      entry.size_of(item),
    )
  } else {
    @bytes() == old @bytes()
  }

  proof reads_entry(self, index)
  old_size = entry.size_after(@bytes(), offset)
  size = entry.size_of(item)
  if @count != 1 and @size() - old_size + size > @limit { return false }

  @resize_range(offset, old_size, size, @count)
  entry.write(edit @buffer[@start + offset..@start + offset + size], item)
  proof wrote_entry(old self, self, index, index + 1, item)
  true
}

internal fn Block.remove(edit self, offset: Size) {
  require offset < @size()

  spec items = old @items()
  spec index = run.index_at(items, offset)

  proved require @is_sound(), @is_at(index, offset)
  claim never panics
  claim @holds(items[..index] + items[index + 1..])
  claim only_range_changed(
    old @bytes(),
    @bytes(),
    offset,
    entry.size_after(old @bytes(), offset),
    0,
  )

  proof reads_entry(self, index)
  @resize_range(offset, entry.size_after(@bytes(), offset), 0, @count - 1)
  proof removed_entries(old self, self, index, index + 1)
}

// Removes a gap's bytes, and stops counting the entries that have left it.
internal inline fn Block.close_gap(edit self, gap: Gap) {
  require gap.offset + gap.size <= @size(), gap.count <= @count, @size() - gap.size <= @limit

  proved require @has_gap(gap.shape())
  claim never panics
  claim @holds((old self).items_around(gap.shape()))
  claim only_range_changed(old @bytes(), @bytes(), gap.offset, gap.size, 0)

  @resize_range(gap.offset, gap.size, 0, u16(@count - gap.count))
}

// Copies the entry at `start` in the buffer to the other side of the gap before it.
internal inline fn Block.copy_across_gap(
  edit self,
  start: Int,
  size: Size,
  gap_size: Int,
  shape: ProofOnly<GapShape>,
) {
  require gap_size > 0

  proved require @has_gap(shape), @follows_gap(shape, start, size), gap_size == shape.size
  claim never panics
  claim @has_gap(shape.moved(size))
  claim @items_around(shape.moved(size)) == (old self).items_around(shape)
  claim @count == old @count, @start == old @start, @end() == old @end()
  claim @buffer.size == old @buffer.size
  claim @buffer[..start - gap_size] == (old @buffer)[..start - gap_size]
  claim @buffer[start - gap_size..start - gap_size + size] == (old @buffer)[start..start + size]
  claim @buffer[start + size..] == (old @buffer)[start + size..]

  proof reads_after_gap(self, shape)

  // A copy of a fixed size takes no branch on the entry's, and its extra bytes land in the gap.
  if size <= 32 and gap_size >= 32 and start + 32 <= @buffer.size {
    @buffer.copy32(start, start - gap_size)
  } else {
    @buffer.copy_items(start, start - gap_size, size)
  }

  prove @bytes_around(shape.moved(size)) == (old self).bytes_around(shape)
}

// Removes the entry at an end and returns true, unless fewer than `kept` bytes would be left, or
// the buffer would have to shrink.
internal inline fn Block.try_pop(edit self, side: Side, kept: Int = 0) -> Bool {
  require @count > 0

  spec lost = entry.size_of((old @items())[if side is :front { 0 } else { old @count - 1 }])

  proved require @is_sound()
  claim never panics
  claim if result { @holds(popped(old @items(), side)) } else { identical(self, old self) }
  claim if result { @size() == old @size() - lost }
  claim lost <= old @size()
    and result
      == (old @size() - lost >= kept
        and not room.is_wasteful(@buffer.size, Size(old @size() - lost), @limit))
  claim match side {
    :front => (old @bytes()).ends_with(@bytes())
    :back => (old @bytes()).starts_with(@bytes())
  }

  spec index = if side is :front { 0 } else { @count - 1 }
  proof reads_entry(self, index)
  size = match side {
    :front => entry.size_after(@buffer, @start)
    :back => entry.size_before(@buffer, @end())
  }

  left = @size() - size
  if left < kept or room.is_wasteful(@buffer.size, left, @limit) { return false }
  @count -= 1
  if side is :front { @start = u16(@start + size) } else { @spare = u16(@spare + size) }
  proof removed_entries(old self, self, index, index + 1)
  true
}

// Swaps `count` entries at an offset for those of another block, and returns the old ones. Returns
// none, and changes nothing, if the block is oversized or would be.
internal fn Block.splice(edit self, offset: Size, count: Size, added: Block) -> Block? {
  spec items = old @items()
  spec index = run.index_at(items, offset)

  proved require @is_sound(), added.is_sound(), @is_at(index, offset), index + count <= @count
  claim never panics
  claim if result is some(removed) {
    removed.holds(items[index..index + count])
      and removed.limit == @limit
      and @holds(items[..index] + added.items() + items[index + count..])
  } else {
    identical(self, old self)
  }

  claim if result is some(removed) {
    removed.bytes() == (old @bytes())[offset..offset + removed.size()]
      and @bytes()
        == (old @bytes())[..offset] + added.bytes() + (old @bytes())[offset + removed.size()..]
  } else {
    @bytes() == old @bytes()
  }

  var end = offset
  for at in 0..count {
    invariant @is_at(index + at, end)

    proof reads_entry(self, index + at)
    end += entry.size_after(@bytes(), end)
  }

  old_size = end - offset
  if @size() > @limit or @size() - old_size + added.size() > @limit { return none }

  proof run.holds_range(@bytes(), items, index, index + count)
  removed = block_of_bytes(@bytes()[offset..end], u16(count), @limit)
  proof has_items(removed, items[index..index + count])
  @resize_range(offset, old_size, added.size(), @count - removed.count + added.count)
  @buffer[@start + offset..@start + offset + added.size()].copy_from(added.bytes())
  proof spliced(old self, self, index, index + count, added.items())
  removed
}

// Moves the entries from `index`, which is at `offset`, on to a new block. Only the shorter part is
// copied.
internal fn Block.split_off(edit self, index: Int, offset: Size) -> Block {
  require 0 < index < @count, offset <= @size()

  proved require @is_sound(), @is_at(index, offset)
  claim never panics
  claim @holds((old @items())[..index]), result.holds((old @items())[index..])
  claim result.limit == @limit
  claim @bytes() + result.bytes() == old @bytes()

  proof run.holds_split(@bytes(), @items(), index)
  if 2 * offset < @size() {
    first = block_of_bytes(@bytes()[..offset], u16(index), @limit)
    @resize_range(0, offset, 0, @count - first.count)
    proof has_items(first, (old @items())[..index])
    return replace(edit self, first)
  }

  rest = block_of_bytes(@bytes()[offset..], @count - u16(index), @limit)
  @resize_range(offset, rest.size(), 0, u16(index))
  rest
}

// Gives back the room that was kept for growing.
internal fn Block.make_snug(edit self) {
  proved require @is_sound()
  claim never panics
  claim @holds(old @items())
  claim @bytes() == old @bytes()

  if room.snug(@size(), @limit) < @buffer.size { self = block_of_bytes(@bytes(), @count, @limit) }
}

// Gives back all the room that it can. The new buffer has exactly the entries' size, since a
// program that uses tasks has an allocator that rounds differently.
internal fn Block.trim(edit self) {
  proved require @is_sound()
  claim never panics
  claim @holds(old @items()), @bytes() == old @bytes(), @is_trim()
  claim if old @is_trim() { identical(self, old self) }

  if not @is_trim() { self = Block.exact(@bytes(), @count, @limit) }
}

// The buffer stays, unless it has free bytes and is larger than the new limit. A push could fill
// those without looking at the limit.
internal fn Block.set_limit(edit self, limit: Limit) {
  proved require @is_sound(), @fits(limit)
  claim never panics
  claim @holds(old @items()), @bytes() == old @bytes(), @limit == limit

  if @buffer.size > max(@size(), Int(limit)) {
    self = Block.exact(@bytes(), @count, limit)
  } else {
    @limit = limit
  }
}

// Takes as many of the first entries of `next` as fit.
internal fn Block.fill_from(edit self, edit next: Block) {
  proved require @is_sound(), next.is_sound()
  claim never panics
  claim @is_sound(), next.is_sound(), next.limit == old next.limit
  claim @items() + next.items() == old @items() + old next.items(), @count >= old @count
  claim next.count == 0 or @is_too_full_for(next)

  free = @limit - @size()
  if next.size() <= free {
    @append(next.take_all())
    return
  }

  (count, size) = entries_within(next.bytes(), free)
  if count == 0 { return }
  rest = next.split_off(count, size)
  @append(replace(edit next, rest))
}

// Returns how many of the first entries of a run fit in `free` bytes, and the bytes that they take.
fn entries_within(bytes: [u8], free: Int) -> (Size, Size) {
  spec items = run.values_in(bytes)

  proved require run.holds(bytes, items)
  claim never panics
  claim result.0 <= items.size and result.1 == run.offset(items, result.0)
  claim result.1 <= max(free, 0)
  claim result.0 == items.size or result.1 + entry.size_of(items[result.0]) > free

  var count = 0, size = 0
  while size < bytes.size {
    invariant 0 <= count <= items.size and size == run.offset(items, count), size <= max(free, 0)
    decreases items.size - count

    proof run.reads_entry(bytes, 0, bytes.size, items, count)
    end = size + entry.size_after(bytes, size)
    if end > free { break }
    count += 1
    size = end
  }

  (count, size)
}

// Moves all the entries to a new block.
internal fn Block.take_all(edit self) -> Block {
  claim never panics
  claim identical(result, old self), @holds([])

  replace(edit self, Block.new(@limit))
}

internal fn Block.append(edit self, next: Block) {
  require @size() + next.size() <= @limit

  proved require @is_sound(), next.is_sound()
  claim never panics
  claim @holds(old @items() + next.items())
  claim @bytes() == old @bytes() + next.bytes()

  offset = @size()
  @resize_range(offset, 0, next.size(), @count + next.count)
  @buffer[@start + offset..@end()].copy_from(next.bytes())
  proof run.holds_join(old @bytes(), old @items(), next.bytes(), next.items())
  proof has_items(self, old @items() + next.items())
}

fn block_of_bytes(bytes: [u8], count: u16, limit: Limit) -> Block {
  proved require bytes.size <= limit
  proved require count <= bytes.size
  claim never panics
  claim result.bytes() == bytes, result.count == count, result.limit == limit, result.is_lean()

  var buffer = List.filled(room.snug(bytes.size, limit), u8(0))
  buffer[..bytes.size].copy_from(bytes)
  Block { spare: u16(buffer.size - bytes.size), buffer, start: 0, count, limit }
}

// Makes the `old_size` bytes at `offset` into `new_size` bytes for the caller to fill, after which
// the block has `count` entries.
inline fn Block.resize_range(edit self, offset: Size, old_size: Size, new_size: Size, count: u16) {
  require offset + old_size <= @size(), @size() - old_size + new_size <= @limit or count == 1

  proved require count <= @size() - old_size + new_size <= 1 << 49
  claim never panics
  claim @count == count, if old @is_lean() { @is_lean() }
  claim only_range_changed(old @bytes(), @bytes(), offset, old_size, new_size)

  growth = new_size - old_size
  tail = @size() - offset - old_size
  is_head_shorter = offset < tail
  free = if is_head_shorter { @start } else { @spare }
  if growth > free or growth < 0 and room.is_wasteful(@buffer.size, @size() + growth, @limit) {
    @rearrange(offset, old_size, new_size, count)
    return
  }

  // The count changes with the free bytes, since their sum could pass its limit in between.
  if growth == 0 {
    @count = count
  } else if is_head_shorter {
    if offset > 0 { @buffer.copy_items(@start, @start - growth, offset) }
    (@start, @count) = (u16(@start - growth), count)
  } else {
    if tail > 0 {
      @buffer.copy_items(@end() - tail, @end() - tail + growth, tail)
    }

    (@spare, @count) = (u16(@spare - growth), count)
  }
}

// Does the same when both sides have to move, to another buffer or within this one.
fn Block.rearrange(edit self, offset: Size, old_size: Size, new_size: Size, count: u16) {
  require offset + old_size <= @size(), @size() - old_size + new_size <= @limit or count == 1

  proved require count <= @size() - old_size + new_size <= 1 << 49
  claim never panics
  claim @count == count, if old @is_lean() { @is_lean() }
  claim only_range_changed(old @bytes(), @bytes(), offset, old_size, new_size)

  tail = @size() - offset - old_size
  size = offset + new_size + tail
  if new_size > old_size and size <= @buffer.size {
    // The side that ran out gets most of the free bytes, since it's likely to go on growing.
    free = @buffer.size - size
    start = if offset < tail { free - free / 4 } else { free / 4 }
    if start <= @start { @buffer.copy_items(@start, start, offset) }
    @buffer.copy_items(@end() - tail, start + offset + new_size, tail)
    if start > @start { @buffer.copy_items(@start, start, offset) }
    (@start, @spare, @count) = (u16(start), u16(free - start), count)
    return
  }

  new_room = room.ample(size, @limit)
  free = new_room - size
  start = if tail == 0 { 0 } else if offset == 0 { free } else { free / 2 }
  var buffer = List.filled(new_room, u8(0))
  if offset > 0 { buffer[start..start + offset].copy_from(@bytes()[..offset]) }
  if tail > 0 {
    buffer[start + size - tail..start + size].copy_from(@bytes()[offset + old_size..])
  }

  self = Block { buffer, start: u16(start), spare: u16(free - start), count, limit: @limit }
}

// Whether the bytes on both sides of a range are as they were, though its size may have changed.
spec fn only_range_changed(
  before: [u8],
  after: [u8],
  offset: Int,
  old_size: Int,
  new_size: Int,
) -> Bool {
  0 <= offset
    and 0 <= old_size
    and 0 <= new_size
    and offset + old_size <= before.size
    and after.size == before.size - old_size + new_size
    and after[..offset] == before[..offset]
    and after[offset + new_size..] == before[offset + old_size..]
}

// Whether the value's entry has been added at that side, or else nothing has changed.
spec fn is_pushed_if(did_push: Bool, before: [u8], after: [u8], side: Side, item: Value) -> Bool {
  if not did_push { return after == before }
  size = entry.size_of(item)
  offset = if side is :front { 0 } else { before.size }
  only_range_changed(before, after, offset, 0, size)
    and entry.is_entry(after[offset..offset + size], item)
}

pub spec fn pushed(items: [Value], side: Side, item: Value) -> [Value] {
  if side is :front { [item] + items } else { items + [item] }
}

pub spec fn popped(items: [Value], side: Side) -> [Value] {
  if items.size == 0 { [] } else if side is :front { items[1..] } else { items[..items.size - 1] }
}
