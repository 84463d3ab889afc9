// A cursor holds its list's entries for as long as it lives. Nothing else can edit them meanwhile,
// so a cursor can't go stale or be used with the wrong list, and a list needs no version number.

part of packlist

// A position in a list: on one of its entries, or at the end, which is just past the last.
pub unique type Cursor { entries: Storage, position: Position }

// Lends `work` a cursor that's on the entry at `index`, or at the end if that's the list's size.
// If `work` fails, the list keeps the edits that it had made.
pub fn PackList.with_cursor<R: Owned, E>(
  edit self,
  index: Int,
  work: fn(edit Cursor) -> R fails E,
) -> ignorable R fails E {
  require 0 <= index <= @size()

  var cursor = @open_cursor(index)
  answer = work(edit cursor) catch problem {
    @entries = take cursor.entries
    fail problem
  }

  @entries = take cursor.entries
  answer
}

// The list is empty until the caller puts the cursor's entries back.
fn PackList.open_cursor(edit self, index: Int) -> Cursor {
  position = @entries.position_of(index)
  Cursor { entries: @entries.take_all(), position }
}

// The index of the cursor's entry, or the list's size at the end.
pub fn Cursor.index(self) -> Size { @position.index }

// The number of entries in the list.
pub fn Cursor.size(self) -> Size { @entries.count() }

pub fn Cursor.is_at_end(self) -> Bool { @index() == @size() }

// Returns the cursor's entry, or none at the end.
pub fn Cursor.value(self) -> Value? {
  if @is_at_end() { none } else { @entries.value_at(@position) }
}

// Moves to the next entry, or from the last to the end. Returns false if it was already there.
pub fn Cursor.move_next(edit self) -> ignorable Bool {
  if @is_at_end() { return false }
  @position.offset += entry.size_after(@entries.block(@position.slot).bytes(), @position.offset)
  @position.index += 1
  @position.in_block += 1
  if @entries is :many(blocks) { edits.skip_block_end(blocks.value, edit @position) }
  true
}

// Moves to the previous entry. Returns false, and stays where it is, if there's none.
pub fn Cursor.move_previous(edit self) -> ignorable Bool {
  if @position.offset == 0 {
    @position.slot = @entries.before(@position.slot) else return false
    @position.offset = @entries.block(@position.slot).size()
    @position.in_block = @entries.block(@position.slot).count
  }

  @position.offset -= entry.size_before(@entries.block(@position.slot).bytes(), @position.offset)
  @position.index -= 1
  @position.in_block -= 1
  true
}

pub fn Cursor.move_to(edit self, index: Int) {
  require 0 <= index <= @size()

  @position = @entries.position_of(index)
}

// Adds an entry before the cursor, which stays on the entry that it was on, or at the end. So
// several inserts come out in the order that they were made.
pub fn Cursor.insert(edit self, item: Value) { @entries.insert(edit @position, item) }

// Replaces the cursor's entry. The cursor is then on the new one.
pub fn Cursor.replace(edit self, item: Value) {
  require not @is_at_end()

  @entries.replace(edit @position, item)
}

// Removes the cursor's entry, and moves to the one that followed it, or to the end.
pub fn Cursor.remove(edit self) {
  require not @is_at_end()

  @entries.remove(edit @position)
}

// Removes `count` entries, starting with the cursor's, and puts those of `added` in their place.
// The cursor moves to the entry that followed the removed ones, or to the end. Returns those as a
// list, with this list's block limit.
//
// A list from outside the cursor's closure is copied. To move it instead, pass its `take_all()`.
pub fn Cursor.splice(edit self, count: Int, take added: PackList) -> ignorable PackList {
  require 0 <= count <= @size() - @index()

  incoming = added.repacked(@entries.block_limit())
  PackList { entries: @entries.splice(edit @position, count, take incoming.entries) }
}

// Blocks can move between lists only if both have the same limit.
fn PackList.repacked(take self, block_limit: BlockLimit) -> PackList {
  if @entries.block_limit() == block_limit { return self }
  var list = PackList.new(block_limit)
  for item in @forward() { list.push_back(item) }
  list
}
