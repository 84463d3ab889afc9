// A block of a chain, with marks at a few of its entries. Finding an entry is then a short walk
// back from the next mark, where it would be a long one from an end of the block. Marks are always
// true, but how evenly they're spread only affects speed.

import ./block { Block, Side }
import ./entry
import ./value { Value }

const mark_count = 8
const cache_line = 64
const walk_lines = 7

// A mark is a place between entries. Its high half counts the entries after it, and its low half
// their bytes, so marks compare in order. A block holds at most 32,767 entries, so that fits.
type Mark = i32

const one_entry = 1 << 16
const no_marks: [Mark; mark_count] = [0; mark_count]

// The marks are in rising order. The first is always 0, which is the block's end.
pub type Marked { pub readonly block: Block, marks: [Mark; mark_count] }

pub fn Marked.new(take block: Block) -> Marked {
  var made = Marked { block, marks: no_marks }
  made.refresh()
  made
}

pub fn Marked.into_block(take self) -> Block { take @block }

// Spreads the marks evenly again, if pushes or inserts have left a long stretch without one.
pub fn Marked.refresh(edit self) {
  count = Int(@block.count)
  var widest = count - @marks[mark_count - 1] / one_entry
  for at in 1..mark_count {
    widest = max(widest, Int(@marks[at] - @marks[at - 1]) / one_entry)
  }

  if widest <= count / 4 + 2 { return }

  bytes = @block.bytes()
  step = count / mark_count
  var offset = bytes.size
  for at in 1..mark_count {
    for _ in 0..step { offset -= entry.size_before(bytes, offset) }
    @marks[at] = Mark(at * step * one_entry + bytes.size - offset)
  }
}

// Returns the nearest mark that's at or after the start of an entry.
inline fn Marked.mark_after(self, index: Int) -> Int {
  beyond = (@block.count - index + 1) * one_entry
  var at = if @marks[4] < beyond { 4 } else { 0 }
  at += if @marks[at + 2] < beyond { 2 } else { 0 }
  at += Int(@marks[at + 1] < beyond)
  @marks[at]
}

// Starts to fetch the bytes that `offset_of` will walk over.
pub inline fn Marked.prefetch_near(self, index: Int) {
  end = @block.end() - (@mark_after(index) & (one_entry - 1))
  for line in 0..4 {
    @block.buffer.prefetch(max(end - 1 - line * cache_line, Int(@block.start)))
  }
}

// Also fetches what a short walk toward that side will read next. Returns false if the walk may
// leave the block.
pub inline fn Marked.prefetch_for_walk(self, index: Int, toward: Side) -> Bool {
  @prefetch_near(index)
  near = @block.end() - (@mark_after(index) & (one_entry - 1))
  for line in 0..walk_lines {
    at = if toward is :back { near + line * cache_line } else { near - 1 - (4 + line) * cache_line }
    @block.buffer.prefetch(at.clamp(@block.start, @block.end()))
  }

  reach = walk_lines * cache_line
  if toward is :back { near + reach <= @block.end() } else { near - reach >= @block.start }
}

// Also fetches the shorter side of the block, which an edit there will move.
pub inline fn Marked.prefetch_for_edit(self, index: Int) {
  @prefetch_near(index)
  near = @block.end() - (@mark_after(index) & (one_entry - 1)) - 2 * cache_line
  is_head_shorter = near - @block.start < @block.end() - near
  first = if is_head_shorter { Int(@block.start) } else { near + 2 * cache_line }
  end = if is_head_shorter { near - cache_line } else { @block.end() + cache_line - 1 }
  if @block.count > 1 {
    for at in first..end by cache_line { @block.buffer.prefetch(at) }
  }
}

pub inline fn Marked.offset_of(self, index: Int) -> Size {
  require 0 <= index <= @block.count

  if index == 0 { return 0 }
  mark = @mark_after(index)
  var end = @block.end() - (mark & (one_entry - 1))
  for _ in index..@block.count - (mark >> 16) { end -= entry.size_before(@block.buffer, end) }
  end - @block.start
}

// The edits below do what a Block's do, and keep the marks true. `offset` is where the entry at
// `index` starts.
pub inline fn Marked.insert(edit self, index: Int, offset: Size, item: Value) {
  if @block.count > 0 {
    @shift_marks(index - 1, @block.count, one_entry + entry.size_of(item))
  }

  @block.insert(offset, item)
}

// A block that's being filled from the back does without marks until it's full.
pub inline fn Marked.try_push(edit self, side: Side, item: Value) -> Bool {
  if side is :back { @marks = no_marks }
  @block.try_push(side, item)
}

pub inline fn Marked.push(edit self, side: Side, item: Value) -> Bool {
  if side is :back { @marks = no_marks }
  @block.push(side, item)
}

// So does one that's being emptied from either end.
pub inline fn Marked.try_pop(edit self, side: Side, kept: Int) -> Bool {
  @marks = no_marks
  @block.try_pop(side, kept)
}

pub inline fn Marked.replace(edit self, index: Int, offset: Size, item: Value) -> Bool {
  size = @block.size()
  if not @block.replace(offset, item) { return false }
  if @block.count == 1 {
    @marks = no_marks  // A lone entry may be too large for a mark.
  } else {
    @shift_marks(index, @block.count, @block.size() - size)
  }

  true
}

pub inline fn Marked.remove(edit self, index: Int, offset: Size) {
  (count, size) = (@block.count, @block.size())
  @block.remove(offset)
  if count == 1 {
    @marks = no_marks
  } else {
    @shift_marks(index, count, @block.size() - size - one_entry)
  }
}

// While a cursor has a gap open, the marks before it are out of date, and nothing reads them.
pub inline fn Marked.copy_across_gap(edit self, start: Int, size: Size, gap: Int) {
  @block.copy_across_gap(start, size, gap)
}

// Removes a gap of `size` bytes, which `count` entries have left. They were somewhere among the
// last `first_left` entries, and before the last `left`. A mark in that stretch moves to the gap.
pub fn Marked.close_gap(
  edit self,
  offset: Size,
  size: Size,
  count: Size,
  first_left: Int,
  left: Int,
) {
  @block.remove_range(offset, size, count)
  at_gap = left * one_entry + @block.size() - offset
  for edit mark in @marks {
    if mark >= first_left * one_entry {
      mark = Mark(mark - count * one_entry - size)
    } else if mark > at_gap {
      mark = Mark(at_gap)
    }
  }

  @refresh()
}

pub fn Marked.split_off(edit self, index: Int) -> Block {
  @block.prefetch_all()
  rest = @block.split_off(index, @offset_of(index))
  @mark_afresh()
  rest
}

pub fn Marked.take_all(edit self) -> Block {
  @marks = no_marks
  @block.take_all()
}

pub fn Marked.append(edit self, next: Block) {
  @block.append(next)
  @mark_afresh()
}

fn Marked.mark_afresh(edit self) {
  @marks = no_marks
  @refresh()
}

// Changes the marks that lie before the entry at `index`, in a block that had `count` entries.
inline fn Marked.shift_marks(edit self, index: Int, count: Int, by: Int) {
  last_kept = Mark((count - index - 1) * one_entry + (one_entry - 1))
  change = Mark(by)
  for at in 0..mark_count {
    @marks[at] += if @marks[at] > last_kept { change } else { 0 }
  }
}
