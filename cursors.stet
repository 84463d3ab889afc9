// A cursor holds its list's entries for as long as it lives. Nothing else can edit them meanwhile,
// so a cursor can't go stale or be used with the wrong list, and a list needs no version number.
//
// It also lets a removal move nothing. The removed bytes stay as a gap just behind the cursor, and
// each entry that it then passes is copied across. The gap is closed before any other edit, and
// when the cursor leaves the block.

part of packlist

// A position in a list: on one of its entries, or at the end, which is just past the last.
pub unique type Cursor { entries: Storage, place: Place, gap: Gap }

data Place {
  slot: Slot,
  // Where the cursor's entry starts in its block's buffer.
  start: Int,
  // The entries from there to the end of the block. It's 0 only at the end of the list.
  left: Int,
  // The index that's just past the block, as if nothing in the gap had been removed.
  end_index: Int,
}

data Gap {
  bytes: Int = 0,
  entries: Int = 0,
  // The cursor's `left` when the gap was opened.
  first_left: Int = 0,
  // It can grow to this many bytes without leaving its block empty or sparse.
  max_bytes: Int = 0,
}

// A cursor that has no gap open has an empty one.
spec fn Cursor.gap_shape(self) -> GapShape {
  GapShape {
    offset: @place.start - @gap.bytes - @block().start,
    size: @gap.bytes,
    count: @gap.entries,
    left: @place.left,
    first_left: if @gap.entries == 0 { @place.left } else { @gap.first_left },
  }
}

// Lends `work` a cursor that's on the entry at `index`, or at the end if that's the list's size.
// If `work` fails, the list keeps the edits that it had made.
pub inline fn PackList.with_cursor<R: Owned, E>(
  edit self,
  index: Int,
  work: fn(edit Cursor) -> R fails E,
) -> ignorable R fails E {
  require 0 <= index <= @size()

  var cursor = @open_cursor(index)
  answer = work(edit cursor) catch problem {
    @close_cursor(cursor)
    fail problem
  }

  @close_cursor(cursor)
  answer
}

// The list is empty until the cursor is closed.
inline fn PackList.open_cursor(edit self, index: Int) -> Cursor {
  position = if index == 0 { Position {} } else { @entries.position_of(index) }
  @entries.block(position.slot).prefetch()
  Cursor { place: place_of(@entries, position), entries: @entries.take_all(), gap: Gap {} }
}

inline fn PackList.close_cursor(edit self, take cursor: Cursor) {
  cursor.close_gap()
  @entries = take cursor.entries
}

inline fn place_of(entries: Storage, position: Position) -> Place {
  found = entries.block(position.slot)
  left = found.count - position.in_block
  Place {
    slot: position.slot,
    start: found.start + position.offset,
    left,
    end_index: position.index + left,
  }
}

// The index of the cursor's entry, or the list's size at the end.
pub inline fn Cursor.index(self) -> Size { @place.end_index - @place.left - @gap.entries }

// The number of entries in the list.
pub inline fn Cursor.size(self) -> Size { @entries.count() - @gap.entries }

pub inline fn Cursor.is_at_end(self) -> Bool { @place.left <= 0 }

// Returns the cursor's entry, or none at the end.
pub inline fn Cursor.value(self) -> Value? {
  if @is_at_end() { none } else { entry.read(@block().buffer, @place.start).0 }
}

// Moves to the next entry, or from the last to the end. Returns false if it was already there.
pub inline fn Cursor.move_next(edit self) -> ignorable Bool {
  if @is_at_end() { return false }
  size = entry.size_after(@block().buffer, @place.start)
  if @gap.bytes > 0 {
    @entries.copy_across_gap(@place.slot, @place.start, size, @gap.bytes, proof_only(@gap_shape()))
  }

  @step_over(size)
  true
}

// Moves to the previous entry. Returns false, and stays where it is, if there's none.
pub fn Cursor.move_previous(edit self) -> ignorable Bool {
  @close_gap()
  if @place.start == @block().start {
    slot = @entries.before(@place.slot) else return false
    @place = Place { slot, start: @entries.block(slot).end(), left: 0, end_index: @index() }
  }

  @place.start -= entry.size_before(@block().buffer, @place.start)
  @place.left += 1
  true
}

pub fn Cursor.move_to(edit self, index: Int) {
  require 0 <= index <= @size()

  @close_gap()
  @place = place_of(@entries, @entries.position_of(index))
}

// Adds an entry before the cursor, which stays on the entry that it was on, or at the end. So
// several inserts come out in the order that they were made.
pub fn Cursor.insert(edit self, item: Value) {
  @edit_entries((edit entries, edit position) => entries.insert(edit position, item))
}

// Replaces the cursor's entry. The cursor is then on the new one.
pub fn Cursor.replace(edit self, item: Value) {
  require not @is_at_end()

  @edit_entries((edit entries, edit position) => entries.replace(edit position, item))
}

// Removes the cursor's entry, and moves to the one that followed it, or to the end.
pub inline fn Cursor.remove(edit self) {
  require not @is_at_end()

  if @gap.entries == 0 {
    @gap = Gap { first_left: @place.left, max_bytes: @entries.removable_bytes(@place.slot) }
  }

  size = entry.size_after(@block().buffer, @place.start)
  if @gap.bytes + size > @gap.max_bytes {
    @remove_at_once()
    return
  }

  @gap.bytes += size
  @gap.entries += 1
  @step_over(size)
}

// Removes `count` entries, starting with the cursor's, and puts those of `added` in their place.
// The cursor moves to the entry that followed the removed ones, or to the end. Returns those as a
// list, with this list's block limit.
//
// A list from outside the cursor's closure is copied. To move it instead, pass its `take_all()`.
pub fn Cursor.splice(edit self, count: Int, take added: PackList) -> ignorable PackList {
  require 0 <= count <= @size() - @index()

  incoming = added.repacked(@entries.block_limit())
  @close_gap()
  var position = @position()
  removed = @entries.splice(edit position, count, take incoming.entries)
  @place = place_of(@entries, position)
  PackList { entries: removed }
}

inline fn Cursor.block(self) -> read Block { @entries.block(@place.slot) }

inline fn Cursor.position(self) -> Position {
  require @gap.entries == 0

  Position {
    index: @index(),
    slot: @place.slot,
    in_block: @block().count - @place.left,
    offset: @place.start - @block().start,
  }
}

inline fn Cursor.edit_entries(edit self, change: fn(edit Storage, edit Position)) {
  @close_gap()
  var position = @position()
  change(edit @entries, edit position)
  @place = place_of(@entries, position)
}

fn Cursor.remove_at_once(edit self) {
  @edit_entries((edit entries, edit position) => entries.remove(edit position))
}

inline fn Cursor.step_over(edit self, size: Size) {
  @place.start += size
  @place.left -= 1
  if @place.left == 0 and @entries is :many(_) { @leave_block() }
}

fn Cursor.leave_block(edit self) {
  @close_gap()
  if @entries is :many(blocks) and walk_on(blocks.value, @place.slot) is some(slot) {
    @place = place_of(@entries, Position { index: @index(), slot })
  }
}

inline fn Cursor.close_gap(edit self) {
  if @gap.entries > 0 { @close_open_gap() }
}

fn Cursor.close_open_gap(edit self) {
  offset = @place.start - @gap.bytes - @block().start
  @entries.close_gap(
    @place.slot,
    offset,
    @gap.bytes,
    @gap.entries,
    @gap.first_left,
    @place.left,
    proof_only(@gap_shape()),
  )
  @place.start = @block().start + offset
  @place.end_index -= @gap.entries
  @gap = Gap {}
}

// Blocks can move between lists only if both have the same limit.
fn PackList.repacked(take self, block_limit: BlockLimit) -> PackList {
  if @entries.block_limit() == block_limit { return self }
  var list = PackList.new(block_limit)
  for item in @forward() { list.push_back(item) }
  list
}
