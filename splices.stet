// The ways to make a splice. Handing over whole blocks copies little, but it cuts blocks and groups
// at both ends and joins them again, which takes microseconds however few entries there are. So a
// small splice copies its entries instead: all at once if it stays in a block, and otherwise one by
// one.

part of packlist

const max_small_splice = 64

// This many pushes take about as long as a splice that stays in a block.
const few_pushes = 8

// About how many bytes could be moved in the time that it takes to copy an entry out and remove it.
const moved_per_removal = 256

// About how many bytes could be copied in the time that handing over blocks takes. It has a fixed
// part, marks the blocks that it cuts, and shifts the list of groups.
const copied_per_handover = 16_384
const copied_per_byte_of_limit = 8
const copied_per_group = 64

// Removes `count` entries, starting with the cursor's, and puts those of `added` in their place.
// The cursor moves to the entry that followed the removed ones, or to the end. Returns those as a
// list, with this list's block limit.
//
// A splice of a few dozen entries costs about what editing them one by one does, and a larger one
// hands over whole blocks.
//
// A list from outside the cursor's closure is copied. To move it instead, pass its `take_all()`.
pub fn Cursor.splice(edit self, count: Int, take added: PackList) -> ignorable PackList {
  require 0 <= count <= @size() - @index()

  spec items = old @items()
  spec at = old @index()

  claim never panics except [too_long]
  claim terminates
  claim @items() == items[..at] + added.items() + items[at + count..]
  claim result.items() == items[at..at + count], result.limit() == @limit()
  claim @index() == at + added.size()
  claim if count == 0 and added.is_empty() { identical(self, old self) }

  limit = @held.entries.block_limit()
  if count == 0 and added.is_empty() { return PackList.new(limit) }

  is_small = @held.is_small_splice(count, added.entries)
  if not is_small { added = added.with_limit(limit) }
  if @held.should_try_in_block(count, added.entries, is_small)
      and @held.splice_in_block(count, added.entries) is some(removed) {
    return PackList { entries: :one(removed) }
  }

  if is_small { @splice_by_entry(count, added) } else { @splice_blocks(count, added) }
}

// Whether few entries come and go, and copying them is quicker than handing over their blocks.
inline fn Held.is_small_splice(self, count: Int, added: Storage) -> Bool {
  in_block = @block().count - @place.left
  count <= max_small_splice
    and not whole_blocks_exceed(@entries, @place.slot, in_block, count, handover_cost(@entries))
    and is_quick_to_copy(added, @entries)
}

// Whether one move of bytes would be the quickest way, if the splice turns out to stay in a block.
inline fn Held.should_try_in_block(self, count: Int, added: Storage, is_small: Bool) -> Bool {
  // To hand over blocks, a bare block would first have to become a chain.
  if not is_small { return @entries is :one(_) }
  if added.count() > 0 { return true }

  // Removals one by one leave a gap and move nothing, which wins far from the block's ends.
  shorter_side = min(@place.start - @block().start, @block().end() - @place.start)
  shorter_side <= moved_per_removal * count
}

inline fn is_quick_to_copy(added: Storage, target: Storage) -> Bool {
  added.count() <= max_small_splice
    and not whole_blocks_exceed(added, Slot {}, 0, added.count(), handover_cost(target))
}

// About how many bytes could be copied in the time that `splice_blocks` takes on this list.
inline fn handover_cost(entries: Storage) -> Int {
  groups = if entries is :many(blocks) { blocks.group_count() } else { 0 }
  copied_per_handover
    + copied_per_byte_of_limit * Int(entries.block_limit())
    + copied_per_group * groups
}

// Whether the blocks that lie wholly among `count` entries have more than `most` bytes. The entries
// start at `in_block` in the slot's block.
inline fn whole_blocks_exceed(
  entries: Storage,
  slot: Slot,
  in_block: Int,
  count: Int,
  most: Int,
) -> Bool {
  proved require entries.is_counted(),
    entries.has(slot),
    0 <= in_block <= 65_535,
    0 <= count <= 1 << 56
  proved require 0 <= most <= 1 << 60
  claim never panics
  claim terminates

  var at = slot, start = -in_block, bytes = 0
  loop {
    invariant entries.has(at), -in_block <= start <= count, 0 <= bytes <= most
    decreases entries.row().size - entries.rank(at)

    end = start + entries.block(at).count
    if start >= 0 and end <= count { bytes += entries.block(at).size() }
    if end >= count or bytes > most { return bytes > most }
    at = entries.after(at) else return false
    start = end
  }
}

// Pushes a small list's entries if the index is at an end, and says whether it did. Several pushes
// take less time than opening a cursor.
inline fn PackList.try_push_all(edit self, index: Int, added: PackList) -> Bool {
  spec items = old @items()

  proved require 0 <= index <= @size()
  claim never panics except [too_long]
  claim terminates
  claim @items() == if result { items[..index] + added.items() + items[index..] } else { items }
  claim @limit() == old @limit()

  if 0 < index < @size() or not is_quick_to_copy(added.entries, @entries) { return false }
  if @entries is :one(_) and added.size() > few_pushes { return false }
  @push_all(if index == @size() { :back } else { :front }, added)
  true
}

// For the same reason, this pops the entry at an end and returns it as a list, if it's quick to
// copy.
inline fn PackList.try_pop_out(edit self, index: Int) -> PackList? {
  spec items = old @items()

  proved require 0 <= index < @size()
  claim never panics except [too_long]
  claim terminates
  claim if result is some(popped) {
    @items() == items.without(index)
      and popped.items() == [items[index]]
      and popped.limit() == @limit()
  } else {
    @items() == items
  }

  claim @limit() == old @limit()

  if 0 < index < @size() - 1 { return none }
  item = try if index == 0 { @first() } else { @last() }
  if entry.size_of(item) > handover_cost(@entries) { return none }
  proof storage.items_are_stored(@entries)
  popped = PackList.of([item], @block_limit())
  @remove(index)
  popped
}

inline fn PackList.push_all(edit self, side: block.Side, added: PackList) {
  spec items = old @items()

  claim never panics except [too_long]
  claim terminates
  claim @items() == if side is :back { items + added.items() } else { added.items() + items }
  claim @limit() == old @limit(), if added.is_empty() { identical(self, old self) }

  proof storage.items_are_stored(added.entries)
  if side is :back {
    for item in added.forward() { @push_back(item) }
  } else {
    for item in added.backward() {
      invariant _rest.remaining().reversed() + @items() == added.items() + items

      @push_front(item)
    }
  }
}

// If a small splice at an end of a chain adds many more entries than it removes, this moves those
// from `added` to the list, since a push is several times quicker than an insert. It returns the
// index for the rest of the splice.
inline fn PackList.push_surplus(edit self, index: Int, count: Int, edit added: PackList) -> Int {
  spec items = old @items()

  proved require 0 <= index <= index + count <= @size()
  claim never panics except [too_long]
  claim terminates
  claim 0 <= result <= @size() - count
    and @items()[result..result + count] == items[index..index + count]
  claim @items()[..result] + added.items() + @items()[result + count..]
    == items[..index] + old added.items() + items[index + count..]
  claim @limit() == old @limit()
  claim if (old added).is_empty() { identical(self, old self) and added.is_empty() }

  surplus = added.size() - count
  if surplus <= few_pushes or @entries is :one(_) or 0 < index < @size() - count { return index }
  if not is_quick_to_copy(added.entries, @entries) { return index }

  is_back = index + count == @size()
  var cursor = added.open_cursor(if is_back { 0 } else { surplus })
  replacing = cursor.splice(count, PackList.new())
  added.close_cursor(cursor)
  @push_all(if is_back { :back } else { :front }, replace(edit added, replacing))
  if is_back { index } else { surplus }
}

// Makes the splice with one move of bytes, or returns none if it doesn't stay in the cursor's
// block.
inline fn Held.splice_in_block(edit self, count: Size, added: Storage) -> Block? {
  @edit_entries((edit entries, edit position) => {
    entries.splice_in_block(edit position, count, added)
  })
}

// Makes the splice entry by entry. It replaces as many as it can, since that usually moves no
// others and splits no block.
fn Cursor.splice_by_entry(edit self, count: Size, added: PackList) -> PackList {
  spec items = old @items()
  spec at = old @index()

  proved require count <= @size() - @index()
  claim never panics except [too_long]
  claim terminates
  claim @items() == items[..at] + added.items() + items[at + count..]
  claim result.items() == items[at..at + count], result.limit() == @limit()
  claim @index() == at + added.size()

  var removed = PackList.new(@held.entries.block_limit())
  proof storage.items_are_stored(added.entries)
  for item in added.forward() {
    spec done = added.size() - _rest.remaining().size

    invariant 0 <= done <= added.size() and _rest.remaining() == added.items()[done..]
    invariant removed.items() == items[at..at + min(done, count)], removed.limit() == @limit()
    invariant @items() == items[..at] + added.items()[..done] + items[at + min(done, count)..]
    invariant @index() == at + done, @limit() == old @limit()

    if removed.size() < count {
      @copy_entry_to(edit removed)
      @replace(item)
      @move_next()
    } else {
      @insert(item)
    }
  }

  while removed.size() < count {
    invariant removed.size() <= count and removed.items() == items[at..at + removed.size()]
    invariant @items() == items[..at] + added.items() + items[at + removed.size()..]
    invariant @index() == at + added.size(), removed.limit() == @limit(), @limit() == old @limit()
    decreases count - removed.size()

    @copy_entry_to(edit removed)
    @remove()
  }

  if edit removed.entries is :one(only) { only.make_snug() }
  removed
}

inline fn Cursor.copy_entry_to(self, edit list: PackList) {
  proved require not @is_at_end()
  claim never panics except [too_long]
  claim list.items() == old list.items() + [@items()[@index()]], list.limit() == old list.limit()

  proof reads_next(@held)
  list.push_back(@value() else panic("the splice is in range"))
}

// Makes the splice by handing over whole blocks, which needs both lists to have the same limit.
fn Cursor.splice_blocks(edit self, count: Size, take added: PackList) -> PackList {
  spec items = old @items()
  spec at = old @index()

  proved require count <= @size() - @index(), added.limit() == @limit()
  claim never panics except [too_long]
  claim @items() == items[..at] + added.items() + items[at + count..]
  claim result.items() == items[at..at + count], result.limit() == @limit()
  claim @index() == at + added.size()

  removed = @held.edit_entries((edit entries, edit position) => {
    entries.splice_blocks(edit position, count, added.take_all().entries)
  })

  PackList { entries: removed }
}

// Returns the list itself if it has this limit, and otherwise a copy that does.
fn PackList.with_limit(take self, block_limit: BlockLimit) -> PackList {
  claim never panics except [too_long]
  claim result.items() == @items(), result.limit() == block_limit

  if @entries.block_limit() == block_limit { return self }
  var list = PackList.new(block_limit)
  proof storage.items_are_stored(@entries)
  for item in @forward() { list.push_back(item) }

  list
}
