// A cursor holds its list's entries for as long as it lives. Nothing else can edit them meanwhile,
// so a cursor can't go stale or be used with the wrong list, and a list needs no version number.
//
// It also lets a removal move nothing. The removed bytes stay as a gap just behind the cursor, and
// each entry that it then passes is copied across. The gap is closed before any other edit, and
// when the cursor leaves the block.

part of packlist

// A position in a list: on one of its entries, or at the end, which is just past the last.
pub unique type Cursor { held: Held }
  claim @held.is_sound(), @held.is_at_rest()
  claim every method { @limit() == old @limit() }

// The values that the list would have if the cursor were closed now.
pub spec fn Cursor.items(self) -> [Value] { @held.items() }

pub spec fn Cursor.limit(self) -> Int { @held.entries.block_limit() }

// A cursor's fields are in a record of their own, since its claims don't hold partway through a
// step.
type Held { entries: Storage, place: Place, gap: OpenGap }

data Place {
  slot: Slot,
  // Where the cursor's entry starts in its block's buffer.
  start: Int,
  // The entries from there to the end of the block. It's 0 only at the end of the list.
  left: Int,
  // The index that's just past the block, as if nothing in the gap had been removed.
  end_index: Int,
}

// The gap that ends at the cursor: `count` entries have left `size` unused bytes there.
data OpenGap {
  size: Int = 0,
  count: Int = 0,
  // The cursor's `left` when the gap was opened.
  first_left: Int = 0,
  // It can grow to this many bytes without leaving its block empty or sparse.
  max_size: Int = 0,
}

// The place and the gap are where these fields say they are, and the rest of the list is sound.
spec fn Held.is_sound(self) -> Bool {
  claim if result {
    @items().size == @entries.count() - @gap.count
      and 0 <= @plain_index() <= @items().size - @place.left
      and (not @entries.is_last(@place.slot) or @plain_index() == @items().size - @place.left)
  } by {
    if @gap.count == 0 {
      storage.block_is_in_order(@entries, @place.slot)
    } else {
      storage.counts_around_gap(@entries, @place.slot, @gap_shape())
    }
  }

  Place { slot, start, left, end_index } = @place
  @entries.has(slot)
    and end_index == @entries.first_index(slot) + @block().count
    and if @gap.count == 0 {
      @gap.size == 0
        and @entries.is_sound()
        and @block().is_at(@block().count - left, start - @block().start)
    } else {
      @entries.has_gap(slot, @gap_shape()) and @gap.max_size == @entries.max_gap(slot)
    }
}

spec fn Held.items(self) -> [Value] {
  if @gap.count == 0 or not @entries.has(@place.slot) { return @entries.items() }
  @entries.items_around(@place.slot, @gap_shape())
}

spec fn Held.plain_index(self) -> Int { @place.end_index - @place.left - @gap.count }

spec fn Held.holds(self, items: [Value], index: Int, limit: Int) -> Bool {
  @is_sound() and @items() == items and @plain_index() == index and @entries.block_limit() == limit
}

// Only at the end of the list does a cursor rest at the end of a block.
spec fn Held.is_at_rest(self) -> Bool { @place.left > 0 or @entries.is_last(@place.slot) }

// A cursor that has no gap open has an empty one.
spec fn Held.gap_shape(self) -> GapShape {
  require @entries.has(@place.slot)

  GapShape {
    offset: @place.start - @gap.size - @block().start,
    size: @gap.size,
    count: @gap.count,
    left: @place.left,
    first_left: if @gap.count == 0 { @place.left } else { @gap.first_left },
  }
}

// Lends `work` a cursor that's on the entry at `index`, or at the end if that's the list's size.
// If `work` fails, the list keeps the edits that it had made.
pub inline fn PackList.with_cursor<R: Owned, E>(
  edit self,
  index: Int,
  work: fn(edit Cursor) -> R fails E,
) -> ignorable R fails E {
  require 0 <= index <= @size()

  var cursor = @open_cursor(index)
  answer = work(edit cursor) catch problem {
    @close_cursor(cursor)
    fail problem
  }

  @close_cursor(cursor)
  answer
}

// The list is empty until the cursor is closed.
inline fn PackList.open_cursor(edit self, index: Int) -> Cursor {
  proved require 0 <= index <= @size()
  claim never panics
  claim result.items() == old @items(), result.index() == index, result.limit() == old @limit()

  position = if index == 0 { Position {} } else { @entries.position_of(index) }
  @entries.block(position.slot).prefetch()
  place = place_of(@entries, position)
  Cursor { held: Held { entries: @entries.take_all(), place, gap: OpenGap {} } }
}

inline fn PackList.close_cursor(edit self, take cursor: Cursor) {
  claim never panics
  claim @items() == cursor.items(), @limit() == cursor.limit()

  cursor.held.close_gap()
  @entries = take cursor.held.entries
}

inline fn place_of(entries: Storage, position: Position) -> Place {
  found = entries.block(position.slot)
  left = found.count - position.in_block
  Place {
    slot: position.slot,
    start: found.start + position.offset,
    left,
    end_index: position.index + left,
  }
}

// The index of the cursor's entry, or the list's size at the end.
pub inline fn Cursor.index(self) -> Size {
  claim never panics
  claim terminates
  claim result == @held.plain_index() <= @items().size

  @held.index()
}

// The number of entries in the list.
pub inline fn Cursor.size(self) -> Size {
  claim never panics
  claim terminates
  claim result == @items().size

  @held.entries.count() - @held.gap.count
}

pub inline fn Cursor.is_at_end(self) -> Bool {
  claim never panics
  claim terminates
  claim result == (@index() == @items().size)

  @held.place.left <= 0
}

// Returns the cursor's entry, or none at the end.
pub inline fn Cursor.value(self) -> Value? {
  claim never panics
  claim terminates
  claim result == @items().get(@index())

  proof if not @is_at_end() { reads_next(@held) }

  if @is_at_end() { none } else { entry.read(@held.block().buffer, @held.place.start).0 }
}

// Moves to the next entry, or from the last to the end. Returns false if it was already there.
pub inline fn Cursor.move_next(edit self) -> ignorable Bool {
  claim never panics
  claim terminates
  claim @items() == old @items(), result == not old @is_at_end()
  claim @index() == old @index() + Int(result)

  if @is_at_end() { return false }
  proof reads_next(@held)
  size = entry.size_after(@held.block().buffer, @held.place.start)
  if @held.gap.size > 0 {
    @held.entries.copy_across_gap(
      @held.place.slot,
      @held.place.start,
      size,
      @held.gap.size,
      proof_only(@held.gap_shape()),
    )
  }

  @held.step_over(size)
  true
}

// Moves to the previous entry. Returns false, and stays where it is, if there's none.
pub fn Cursor.move_previous(edit self) -> ignorable Bool {
  claim never panics
  claim terminates
  claim @items() == old @items(), result == (old @index() > 0)
  claim @index() == old @index() - Int(result)

  @held.close_gap()
  proof storage.block_is_in_order(@held.entries, @held.place.slot)
  if @held.place.start == @held.block().start {
    slot = @held.entries.before(@held.place.slot) else return false
    proof storage.block_is_in_order(@held.entries, slot)
    @held.place = Place {
      slot,
      start: @held.entries.block(slot).end(),
      left: 0,
      end_index: @held.index(),
    }
  }

  proof storage.reads_entry(
    @held.entries,
    @held.place.slot,
    @held.block().count - @held.place.left - 1,
  )
  @held.place.start -= entry.size_before(@held.block().buffer, @held.place.start)
  @held.place.left += 1
  true
}

pub fn Cursor.move_to(edit self, index: Int) {
  require 0 <= index <= @size()

  claim never panics
  claim terminates
  claim @items() == old @items(), @index() == index

  @held.close_gap()
  @held.place = place_of(@held.entries, @held.entries.position_of(index))
}

// Adds an entry before the cursor, which stays on the entry that it was on, or at the end. So
// several inserts come out in the order that they were made.
pub fn Cursor.insert(edit self, item: Value) {
  spec items = old @items()
  spec at = old @index()

  claim never panics except [too_long]
  claim terminates
  claim @items() == items[..at] + [item.stored()] + items[at..], @index() == at + 1

  @held.edit_entries((edit entries, edit position) => entries.insert(edit position, item))
}

// Replaces the cursor's entry. The cursor is then on the new one.
pub fn Cursor.replace(edit self, item: Value) {
  require not @is_at_end()

  claim never panics except [too_long]
  claim terminates
  claim @items() == (old @items()).with_item_at(old @index(), item.stored())
  claim @index() == old @index()

  @held.edit_entries((edit entries, edit position) => entries.replace(edit position, item))
}

// Removes the cursor's entry, and moves to the one that followed it, or to the end.
pub inline fn Cursor.remove(edit self) {
  require not @is_at_end()

  claim never panics
  claim terminates
  claim @items() == (old @items()).without(old @index()), @index() == old @index()

  proof reads_next(@held)

  if @held.gap.count == 0 {
    @held.gap = OpenGap {
      first_left: @held.place.left,
      max_size: @held.entries.removable_bytes(@held.place.slot),
    }
  }

  size = entry.size_after(@held.block().buffer, @held.place.start)
  if @held.gap.size + size > @held.gap.max_size {
    @held.remove_at_once()
    return
  }

  @held.gap.size += size
  @held.gap.count += 1
  @held.step_over(size)
}

inline fn Held.index(self) -> Size { @place.end_index - @place.left - @gap.count }

inline fn Held.block(self) -> read Block {
  proved require @entries.has(@place.slot)
  claim never panics

  @entries.block(@place.slot)
}

inline fn Held.position(self) -> Position {
  require @gap.count == 0

  Position {
    index: @index(),
    slot: @place.slot,
    in_block: @block().count - @place.left,
    offset: @place.start - @block().start,
  }
}

// Closes the gap, lends `change` the entries and the cursor's position, and moves the cursor to
// where it leaves that.
inline fn Held.edit_entries<R>(edit self, change: fn(edit Storage, edit Position) -> R) -> R {
  @close_gap()
  var position = @position()
  answer = change(edit @entries, edit position)
  @place = place_of(@entries, position)
  answer
}

fn Held.remove_at_once(edit self) {
  proved require @is_sound(), @place.left > 0
  claim never panics
  claim @holds(
    (old @items()).without(old @plain_index()),
    old @plain_index(),
    old @entries.block_limit(),
  )
  claim @is_at_rest()

  @edit_entries((edit entries, edit position) => entries.remove(edit position))
}

inline fn Held.step_over(edit self, size: Size) {
  @place.start += size
  @place.left -= 1
  if @place.left == 0 and @entries is :many(_) { @leave_block() }
}

fn Held.leave_block(edit self) {
  proved require @is_sound(), @place.left == 0
  claim never panics
  claim @holds(old @items(), old @plain_index(), old @entries.block_limit())
  claim @is_at_rest()

  @close_gap()
  proof storage.block_is_in_order(@entries, @place.slot)
  if @entries is :many(blocks) and walk_on(blocks.value, @place.slot) is some(slot) {
    @place = place_of(@entries, Position { index: @index(), slot })
  }
}

inline fn Held.close_gap(edit self) {
  proved require @is_sound()
  claim never panics
  claim @holds(old @items(), old @plain_index(), old @entries.block_limit())
  claim @gap.count == 0, @place.left == old @place.left, @is_at_rest() == old @is_at_rest()

  if @gap.count > 0 { @close_open_gap() }
}

fn Held.close_open_gap(edit self) {
  proved require @is_sound(), @gap.count > 0
  claim never panics
  claim @holds(old @items(), old @plain_index(), old @entries.block_limit())
  claim @gap.count == 0, @place.left == old @place.left, @is_at_rest() == old @is_at_rest()

  gap = Gap {
    offset: @place.start - @gap.size - @block().start,
    size: @gap.size,
    count: @gap.count,
    left: @place.left,
    first_left: @gap.first_left,
  }

  @entries.close_gap(@place.slot, gap)
  @place.start = @block().start + gap.offset
  @place.end_index -= @gap.count
  @gap = OpenGap {}
}

// A cursor's entry can be read, whether or not a gap lies behind it.
proof fn reads_next(held: Held) {
  require held.is_sound(), held.place.left > 0

  spec items = held.items()
  spec index = held.plain_index()
  spec size = entry.size_of(items[index])
  spec slot = held.place.slot
  spec gap = held.gap_shape()

  claim run.is_read_at(held.block().buffer, held.place.start, items[index]),
    items[index].is_stored()
  claim held.block().follows_gap(gap, held.place.start, size)
  claim if gap.count == 0 {
    held.block().is_at(held.block().count - gap.left + 1, gap.offset + size)
  }

  claim if gap.size + size <= held.entries.max_gap(slot) {
    held.entries.has_gap(slot, gap.widened(size))
  }

  claim held.entries.items_around(slot, gap.widened(size)) == items.without(index)

  if gap.count == 0 { storage.has_empty_gap(held.entries, slot, gap) }

  storage.reads_after_gap(held.entries, slot, gap)
}
