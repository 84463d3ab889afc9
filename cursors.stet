// A cursor holds its list's entries for as long as it lives. Nothing else can edit them meanwhile,
// so a cursor can't go stale or be used with the wrong list, and a list needs no version number.

part of packlist

// A position in a list: on one of its entries, or at the end, which is just past the last.
pub unique type Cursor { entries: Storage, position: Position }

// Lends `work` a cursor that's on the entry at `index`, or at the end if that's the list's size.
// If `work` fails, the list keeps the edits that it had made.
pub fn PackList.with_cursor<R: Owned, E>(
  edit self,
  index: Int,
  work: fn(edit Cursor) -> R fails E,
) -> R fails E {
  require 0 <= index <= @size()

  position = @entries.position_of(index)
  var cursor = Cursor { entries: @entries.take_all(), position }
  answer = work(edit cursor) catch problem {
    @entries = take cursor.entries
    fail problem
  }

  @entries = take cursor.entries
  answer
}

// The index of the cursor's entry, or the list's size at the end.
pub fn Cursor.index(self) -> Size { @position.index }

// The number of entries in the list.
pub fn Cursor.size(self) -> Size { @entries.count() }

pub fn Cursor.is_at_end(self) -> Bool { @index() == @size() }

// Returns the cursor's entry, or none at the end.
pub fn Cursor.value(self) -> Value? {
  if @is_at_end() { none } else { @entries.value_at(@position) }
}

// Moves to the next entry, or from the last to the end. Returns false if it was already there.
pub fn Cursor.move_next(edit self) -> ignorable Bool {
  if @is_at_end() { return false }
  @position.offset += entry.size_after(@entries.block(@position.slot).bytes, @position.offset)
  @position.index += 1
  if @entries is :many(blocks) { edits.skip_block_end(blocks.value, edit @position) }
  true
}

// Moves to the previous entry. Returns false, and stays where it is, if there's none.
pub fn Cursor.move_previous(edit self) -> ignorable Bool {
  if @position.offset == 0 {
    @position.slot = @entries.before(@position.slot) else return false
    @position.offset = @entries.block(@position.slot).bytes.size
  }

  @position.offset -= entry.size_before(@entries.block(@position.slot).bytes, @position.offset)
  @position.index -= 1
  true
}

pub fn Cursor.move_to(edit self, index: Int) {
  require 0 <= index <= @size()

  @position = @entries.position_of(index)
}

// Adds an entry before the cursor, which stays on the entry that it was on, or at the end. So
// several inserts come out in the order that they were made.
pub fn Cursor.insert(edit self, item: Value) { @entries.insert(edit @position, item) }

// Replaces the cursor's entry. The cursor is then on the new one.
pub fn Cursor.replace(edit self, item: Value) {
  require not @is_at_end()

  @entries.replace(edit @position, item)
}

// Removes the cursor's entry, and moves to the one that followed it, or to the end.
pub fn Cursor.remove(edit self) {
  require not @is_at_end()

  @entries.remove(edit @position)
}
