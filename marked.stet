// A block of a chain, with marks at a few of its entries. Finding an entry is then a short walk
// back from the next mark, or forward from the front if that's quicker. Marks are always true, but
// how evenly they're spread only affects speed.

part proofs/marked

import ./block { Block, Gap, GapShape, Limit, Side, cache_line }
import ./entry
import ./run
import ./value { Value }

const mark_count = 8

// How many cache lines are fetched for the way back from a mark to an entry, and how many more for
// a walk that starts there.
const near_lines = 4
const walk_lines = 7

// A mark is a place between entries. Its high half counts the entries after it, and its low half
// their bytes, so marks compare in order. A block holds at most 32,767 entries, so that fits.
type Mark = i32

const half_bits = 16
const one_entry = 1 << half_bits
const no_marks: [Mark; mark_count] = [0; mark_count]

// Returns the mark that this many entries and bytes follow. Marks add up, so it also gives the
// change in one when the entries and bytes after it change by so much.
inline fn mark_of(entries: Int, bytes: Int) -> Int { entries * one_entry + bytes }

inline fn entries_after(mark: Int) -> Int { mark >> half_bits }

inline fn bytes_after(mark: Int) -> Int { mark & (one_entry - 1) }

// Where a mark lies: the index of the entry that follows it, and where that starts in the buffer.
data Spot { index: Int, start: Int }

// The marks are in rising order. The first is always 0, which is the block's end.
pub type Marked { pub readonly block: Block, marks: [Mark; mark_count] }
  claim every method except [set_limit] { @block.limit == old @block.limit }

// The block is sound, and each mark is at a place between its entries.
pub spec fn Marked.is_sound(self) -> Bool {
  @block.is_sound() and @marks[0] == 0 and every mark in @marks { is_true(mark, @block.items()) }
}

pub spec fn Marked.holds(self, items: [Value]) -> Bool { @is_sound() and @block.items() == items }

// The block is sound, and has the entries of another under this limit.
pub spec fn Marked.has_new_limit(self, was: Marked, limit: Int) -> Bool {
  @is_sound()
    and @block.limit == limit
    and @block.bytes() == was.block.bytes()
    and @block.count == was.block.count
}

// The block has this gap. The marks after it are true, and those before the place where it was
// opened are too, except that they still count it. Those in between may be anything.
pub spec fn Marked.has_gap(self, gap: GapShape) -> Bool {
  @block.has_gap(gap)
    and gap.left + gap.count <= gap.first_left <= @block.count
    and @marks[0] == 0
    and every mark in @marks { is_true_around(mark, @block.items_around(gap), gap) }
}

spec fn is_true_around(mark: Int, items: [Value], gap: GapShape) -> Bool {
  is_after = mark < (gap.left + 1) * one_entry
  is_before = mark >= gap.first_left * one_entry
  closed = mark - gap.count * one_entry - gap.size
  (not is_after or is_true(mark, items))
    and (not is_before or is_true(closed, items) and mark % one_entry >= gap.size)
}

spec fn is_true(mark: Int, items: [Value]) -> Bool {
  opaque

  claim if mark == 0 { result }
  claim if result { 0 <= mark < (items.size + 1) * one_entry }

  0 <= mark
    and mark / one_entry <= items.size
    and mark % one_entry == run.tail_size(items, mark / one_entry)
}

internal fn Marked.new(take block: Block) -> Marked {
  proved require block.is_sound()
  claim never panics
  claim result.is_sound(), identical(result.block, block)

  var made = Marked.without_marks(block)
  made.refresh()
  made
}

// Leaves the marking to a later `refresh`, for a block that may still change or never need it.
internal inline fn Marked.without_marks(take block: Block) -> Marked {
  proved require block.is_sound()
  claim never panics
  claim result.is_sound(), identical(result.block, block)

  Marked { block, marks: no_marks }
}

internal fn Marked.into_block(take self) -> Block { take @block }

// Spreads the marks evenly again, if pushes or inserts have left a long stretch without one.
internal fn Marked.refresh(edit self) {
  proved require @is_sound()
  claim never panics
  claim @is_sound(), identical(@block, old @block)

  count = Int(@block.count)
  var widest = count - entries_after(@marks[mark_count - 1])
  for at in 1..mark_count {
    widest = max(widest, entries_after(@marks[at]) - entries_after(@marks[at - 1]))
  }

  if widest <= count / 4 + 2 { return }

  bytes = @block.bytes()
  step = count / mark_count
  var offset = bytes.size
  for at in 1..mark_count {
    for back in 0..step {
      invariant @block.is_at(count - (at - 1) * step - back, offset)

      proof block.reads_entry(@block, count - (at - 1) * step - back - 1)
      offset -= entry.size_before(bytes, offset)
    }

    proof mark_is_true(@block.items(), at * step, bytes.size - offset)
    @marks[at] = Mark(mark_of(at * step, bytes.size - offset))
  }
}

// Finds the nearest mark that's at or after the start of an entry.
inline fn Marked.next_mark(self, index: Int) -> Spot {
  proved require @is_sound(), 0 <= index <= @block.count
  claim never panics
  claim index <= result.index <= @block.count
  claim @block.is_at(result.index, result.start - @block.start)

  beyond = mark_of(@block.count - index + 1, 0)
  var at = if @marks[4] < beyond { 4 } else { 0 }
  at += if @marks[at + 2] < beyond { 2 } else { 0 }
  at += Int(@marks[at + 1] < beyond)
  mark = @marks[at]
  Spot { index: @block.count - entries_after(mark), start: @block.end() - bytes_after(mark) }
}

// Whether an entry is quicker to reach from the front than from the next mark. A step forward takes
// twice as long as a step back.
inline fn Marked.is_near_front(self, index: Int) -> Bool {
  proved require @is_sound(), 0 <= index <= @block.count
  claim never panics

  3 * index <= @next_mark(index).index
}

// Starts to fetch the bytes that lead to an entry, which lie just before the next mark.
internal inline fn Marked.prefetch_near(self, index: Int) {
  proved require @is_sound(), 0 <= index <= @block.count
  claim never panics

  end = @next_mark(index).start
  for line in 0..near_lines {
    @block.buffer.prefetch(max(end - 1 - line * cache_line, Int(@block.start)))
  }
}

// Where in the buffer `offset_of` starts out for an entry: at the block's front, or at a mark.
inline fn Marked.search_start(self, index: Int) -> Int {
  proved require @is_sound(), 0 <= index <= @block.count
  claim never panics
  claim @block.start <= result <= @block.end()

  if @is_near_front(index) { Int(@block.start) } else { @next_mark(index).start }
}

// Starts to fetch the bytes that lead to an entry, and those that a short walk from it toward that
// side will read.
internal inline fn Marked.prefetch_for_walk(self, index: Int, toward: Side) {
  proved require @is_sound(), 0 <= index <= @block.count
  claim never panics

  @prefetch_near(index)
  start = @search_start(index)
  for line in 0..walk_lines {
    at = match toward {
      :back => start + line * cache_line
      :front => start - 1 - (near_lines + line) * cache_line
    }

    @block.buffer.prefetch(at.clamp(@block.start, @block.end()))
  }
}

// Whether a short walk from an entry toward that side is likely to go on into the next block.
internal inline fn Marked.walk_may_leave(self, index: Int, toward: Side) -> Bool {
  proved require @is_sound(), 0 <= index <= @block.count
  claim never panics

  start = @search_start(index)
  reach = walk_lines * cache_line
  if toward is :back { start + reach > @block.end() } else { start - reach < @block.start }
}

// Starts to fetch the bytes that lead to an entry, and the shorter side of the block, which an edit
// there will move.
internal inline fn Marked.prefetch_for_edit(self, index: Int) {
  proved require @is_sound(), 0 <= index <= @block.count
  claim never panics

  if @is_near_front(index) { return }  // The walk from the front fetches that side itself.
  @prefetch_near(index)

  // The entry is taken to be in the middle of the lines that were just fetched.
  mark = @next_mark(index)
  likely = mark.start - near_lines / 2 * cache_line
  (first, end) = if likely - @block.start < @block.end() - likely {
    (Int(@block.start), mark.start - (near_lines - 1) * cache_line)
  } else {
    (mark.start, @block.end() + cache_line - 1)
  }

  if @block.count > 1 {
    for at in first..end by cache_line { @block.buffer.prefetch(at) }
  }
}

internal inline fn Marked.offset_of(self, index: Int) -> Size {
  require 0 <= index <= @block.count

  proved require @is_sound()
  claim never panics
  claim @block.is_at(index, result)

  if index == 0 { return 0 }
  if @is_near_front(index) { return @block.offset_of(index) }
  mark = @next_mark(index)
  var end = mark.start
  for at in index..mark.index {
    spec reached = mark.index - (at - index)

    invariant @block.is_at(reached, end - @block.start)

    proof block.reads_entry(@block, reached - 1)
    end -= entry.size_before(@block.buffer, end)
  }

  end - @block.start
}

// The edits below do what a Block's do, and keep the marks true. `offset` is where the entry at
// `index` starts.
internal inline fn Marked.insert(edit self, index: Int, offset: Size, item: Value) {
  spec items = old @block.items()

  proved require @is_sound(), @block.is_at(index, offset), item.is_stored()
  proved require @block.accepts(entry.size_of(item))
  claim never panics
  claim @holds(items[..index] + [item] + items[index..])
  claim @block.size() == old @block.size() + entry.size_of(item)

  if @block.count > 0 {
    @shift_marks(index - 1, @block.count, mark_of(1, entry.size_of(item)))
  }

  @block.insert(offset, item)
  proof shifted(old self, self, index, index, [item])
}

// A block that's being filled from the back does without marks until it's full.
internal inline fn Marked.try_push(edit self, side: Side, item: Value) -> Bool {
  spec items = old @block.items()

  proved require @is_sound(), item.is_stored()
  claim never panics
  claim @holds(if result { block.pushed(items, side, item) } else { items })
  claim @block.size() == old @block.size() + (if result { entry.size_of(item) } else { 0 })

  if side is :back { @marks = no_marks }
  did_push = @block.try_push(side, item)
  proof if did_push and side is :front { shifted(old self, self, 0, 0, [item]) }
  did_push
}

internal inline fn Marked.push(edit self, side: Side, item: Value) -> Bool {
  spec items = old @block.items()

  proved require @is_sound(), item.is_stored()
  claim never panics
  claim @holds(if result { block.pushed(items, side, item) } else { items })
  claim @block.size() == old @block.size() + (if result { entry.size_of(item) } else { 0 })
  claim result == (old @block.size() + entry.size_of(item) <= @block.limit)

  if side is :back { @marks = no_marks }
  did_push = @block.push(side, item)
  proof if did_push and side is :front { shifted(old self, self, 0, 0, [item]) }
  did_push
}

// A block that's being emptied from either end does without marks, so that a pop needn't shift
// them.
internal inline fn Marked.try_pop(edit self, side: Side, kept: Int) -> Bool {
  spec items = old @block.items()

  proved require @is_sound(), @block.count > 0
  claim never panics
  claim @holds(if result { block.popped(items, side) } else { items })
  claim if result { @block.size() >= kept } else { identical(@block, old @block) }

  @marks = no_marks
  @block.try_pop(side, kept)
}

internal inline fn Marked.replace(edit self, index: Int, offset: Size, item: Value) -> Bool {
  spec items = old @block.items()

  proved require @is_sound(), @block.is_at(index, offset), index < @block.count, item.is_stored()
  claim never panics
  claim @holds(if result { items[..index] + [item] + items[index + 1..] } else { items })

  proof block.reads_entry(@block, index)
  size = @block.size()
  if not @block.replace(offset, item) { return false }
  if @block.count == 1 {
    @marks = no_marks  // A lone entry may be too large for a mark.
  } else {
    @shift_marks(index, @block.count, mark_of(0, @block.size() - size))
    proof shifted(old self, self, index, index + 1, [item])
  }

  true
}

internal inline fn Marked.remove(edit self, index: Int, offset: Size) {
  spec items = old @block.items()

  proved require @is_sound(), @block.is_at(index, offset), index < @block.count
  claim never panics
  claim @holds(items[..index] + items[index + 1..])

  (count, size) = (@block.count, @block.size())
  @block.remove(offset)
  if count == 1 {
    @marks = no_marks
  } else {
    @shift_marks(index, count, mark_of(-1, @block.size() - size))
    proof shifted(old self, self, index, index + 1, [])
  }
}

// A mark among the removed entries moves to the end of the added ones.
internal inline fn Marked.splice(
  edit self,
  index: Int,
  offset: Size,
  count: Size,
  added: Block,
) -> Block? {
  spec items = old @block.items()

  proved require @is_sound(), added.is_sound()
  proved require @block.is_at(index, offset), index + count <= @block.count
  claim never panics
  claim if result is some(removed) {
    removed.holds(items[index..index + count])
      and removed.limit == @block.limit
      and @holds(items[..index] + added.items() + items[index + count..])
  } else {
    identical(self, old self)
  }

  removed = try @block.splice(offset, count, added)
  left = @block.count - index - added.count
  at_end = mark_of(left, @block.size() - offset - added.size())
  change = mark_of(Int(added.count) - count, added.size() - removed.size())
  proof spliced_marks(old self, @block, index, count, added.items())
  for edit mark in @marks {
    if mark >= mark_of(left + 1, 0) {
      mark = Mark(if mark >= mark_of(left + count, 0) { mark + change } else { at_end })
    }
  }

  prove every at in 0..mark_count {
    @marks[at] == spliced_mark((old @marks)[at], left, count, change, at_end)
  }

  removed
}

// While a cursor has a gap open, the marks before it are out of date, and nothing reads them.
internal inline fn Marked.copy_across_gap(
  edit self,
  start: Int,
  size: Size,
  gap_size: Int,
  shape: ProofOnly<GapShape>,
) {
  proved require @has_gap(shape), @block.follows_gap(shape, start, size)
  proved require gap_size == shape.size, gap_size > 0
  claim never panics
  claim @has_gap(shape.moved(size))
  claim @block.items_around(shape.moved(size)) == (old @block).items_around(shape)
  claim @block.count == old @block.count, @block.start == old @block.start
  claim @block.size() == old @block.size()

  @block.copy_across_gap(start, size, gap_size, shape)
}

// The removed entries were somewhere among the last `first_left`, and before the last `left`. A
// mark in that stretch moves to the gap.
internal fn Marked.close_gap(edit self, gap: Gap) {
  proved require @has_gap(gap.shape()), 0 < gap.count < @block.count
  claim never panics
  claim @holds((old @block).items_around(gap.shape()))
  claim @block.size() == old @block.size() - gap.size

  @block.close_gap(gap)
  at_gap = mark_of(gap.left, @block.size() - gap.offset)
  for edit mark in @marks {
    if mark >= mark_of(gap.first_left, 0) {
      mark = Mark(mark - mark_of(gap.count, gap.size))
    } else if mark > at_gap {
      mark = Mark(at_gap)
    }
  }

  // Marking walks the whole block, which only a cursor that has passed much of it can afford.
  if gap.first_left - gap.left >= @block.count / mark_count { @refresh() }
}

internal fn Marked.split_off(edit self, index: Int) -> Block {
  spec items = old @block.items()

  proved require @is_sound(), 0 < index < @block.count
  claim never panics
  claim @holds(items[..index]), result.holds(items[index..]), result.limit == @block.limit
  claim @block.size() + result.size() == old @block.size()

  @block.prefetch_all()
  rest = @block.split_off(index, @offset_of(index))
  @mark_afresh()
  rest
}

internal fn Marked.take_all(edit self) -> Block {
  claim never panics
  claim @holds([]), identical(result, old @block)

  @marks = no_marks
  @block.take_all()
}

internal fn Marked.append(edit self, next: Block) {
  proved require @is_sound(), next.is_sound(), @block.size() + next.size() <= @block.limit
  claim never panics
  claim @holds(old @block.items() + next.items())
  claim @block.size() == old @block.size() + next.size()

  @block.append(next)
  @mark_afresh()
}

// Appends a block's entries and drops the marks, so that a run of appends needs only one `refresh`.
internal fn Marked.append_unmarked(edit self, next: Block) {
  proved require @is_sound(), next.is_sound(), @block.size() + next.size() <= @block.limit
  claim never panics
  claim @holds(old @block.items() + next.items())
  claim @block.size() == old @block.size() + next.size()

  @marks = no_marks
  @block.append(next)
}

// Takes as many of the first entries of `next` as fit, and drops the marks of both.
internal fn Marked.fill_from(edit self, edit next: Marked) {
  proved require @is_sound(), next.is_sound()
  claim never panics
  claim @is_sound(), next.is_sound(), next.block.limit == old next.block.limit
  claim @block.items() + next.block.items() == old @block.items() + old next.block.items()
  claim @block.count >= old @block.count
  claim next.block.count == 0 or @block.is_too_full_for(next.block)

  (@marks, next.marks) = (no_marks, no_marks)
  @block.fill_from(edit next.block)
}

internal inline fn Marked.trim(edit self) {
  proved require @is_sound()
  claim never panics
  claim @holds(old @block.items()), @block.bytes() == old @block.bytes(), @block.is_trim()

  @block.trim()
}

internal fn Marked.set_limit(edit self, limit: Limit) {
  proved require @is_sound(), @block.fits(limit)
  claim never panics
  claim @has_new_limit(old self, limit)

  @block.set_limit(limit)
}

fn Marked.mark_afresh(edit self) {
  proved require @block.is_sound()
  claim never panics
  claim @is_sound(), identical(@block, old @block)

  @marks = no_marks
  @refresh()
}

// Changes the marks that lie before the entry at `index`, in a block that had `count` entries.
inline fn Marked.shift_marks(edit self, index: Int, count: Int, by: Int) {
  proved require -1 <= index < count <= 32_767, -2 * one_entry <= by <= 2 * one_entry
  proved require count - index <= 32_768
  proved require every mark in @marks { mark < (count - index) * one_entry or mark + by < 1 << 31 }
  claim never panics
  claim identical(@block, old @block)
  claim every at in 0..mark_count { @marks[at] == moved((old @marks)[at], count - index, by) }

  last_kept = Mark(mark_of(count - index, 0) - 1)
  change = Mark(by)
  for at in 0..mark_count {
    @marks[at] += if @marks[at] > last_kept { change } else { 0 }
  }
}
