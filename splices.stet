// How a splice is made. There are six ways, which all leave the same entries, though not always in
// the same blocks. Each is here, with the costs that choose among them.
//
// Handing over whole blocks always works, and copies little. But it cuts blocks and groups at both
// ends and joins them again, which takes microseconds however few entries there are. So the other
// five ways copy the entries.
//
// A small splice at an end of the list can be quicker than opening a cursor. `route_for` chooses:
// 1. `push_all`, if it removes nothing.
// 2. `pop_out`, if it removes one entry and adds nothing.
// 3. `push_surplus`, if it adds many more than it removes. That leaves the rest to a cursor.
//
// Any other splice goes to `Cursor.splice`, which takes the first of these that applies:
// 4. `splice_in_block`, if `should_try_in_block` says so and the splice stays in one block.
// 5. `splice_by_entry`, if it's small.
// 6. `splice_blocks`, which hands over blocks.

part of packlist

// The most entries that a small splice removes, and the most that it adds.
const max_small_splice = 64

// This many pushes take about as long as a splice that stays in a block.
const few_pushes = 8

// About how many bytes could be moved in the time that it takes to copy an entry out and remove it.
const moved_per_removal = 256

// About how many bytes could be copied in the time that handing over blocks takes. It has a fixed
// part, marks the blocks that it cuts, and shifts the list of groups.
const copied_per_handover = 16_384
const copied_per_byte_of_limit = 8
const copied_per_group = 64

// Puts the entries of `added` in place of `count` entries at an index, and returns the old ones.
pub fn PackList.splice(
  edit self,
  index: Int,
  count: Int,
  take added: PackList,
) -> ignorable PackList {
  require 0 <= index <= @size(), 0 <= count <= @size() - index

  spec items = old @items()

  claim never panics except [too_long]
  claim terminates
  claim @items() == items[..index] + added.items() + items[index + count..]
  claim result.items() == items[index..index + count]
  claim @limit() == old @limit(), result.limit() == old @limit()
  claim if count == 0 and added.is_empty() { identical(self, old self) }

  match @route_for(index, count, added.entries) {
    :push_all(side) => {
      @push_all(side, added)
      PackList.new(@block_limit())
    }
    :pop(side) => @pop_out(side)
    :push_surplus(side) => @push_surplus(side, count, added)
    :cursor => @splice_by_cursor(index, count, added)
  }
}

// Removes `count` entries, starting with the cursor's, and puts those of `added` in their place.
// The cursor moves to the entry that followed the removed ones, or to the end. Returns those as a
// list, with this list's block limit.
//
// A splice of a few dozen entries costs about what editing them one by one does, and a larger one
// hands over whole blocks.
//
// A list from outside the cursor's closure is copied. To move it instead, pass its `take_all()`.
pub fn Cursor.splice(edit self, count: Int, take added: PackList) -> ignorable PackList {
  require 0 <= count <= @size() - @index()

  spec items = old @items()
  spec at = old @index()

  claim never panics except [too_long]
  claim terminates
  claim @items() == items[..at] + added.items() + items[at + count..]
  claim result.items() == items[at..at + count], result.limit() == @limit()
  claim @index() == at + added.size()
  claim if count == 0 and added.is_empty() { identical(self, old self) }

  if count == 0 and added.is_empty() { return PackList.new(@held.entries.block_limit()) }

  is_small = @held.is_small_splice(count, added.entries)
  if not is_small { added = added.with_limit(@held.entries.block_limit()) }
  if @held.should_try_in_block(count, added.entries, is_small)
      and @held.splice_in_block(count, added.entries) is some(removed) {
    return PackList { entries: :one(removed) }
  }

  if is_small { @splice_by_entry(count, added) } else { @splice_blocks(count, added) }
}

// How a splice by index begins.
type Route = push_all(Side) | pop(Side) | push_surplus(Side) | cursor

inline fn PackList.route_for(self, index: Int, count: Int, added: Storage) -> Route {
  if 0 < index < @size() - count { return :cursor }
  side: Side = if index + count == @size() { :back } else { :front }

  if count == 1 and added.count() == 0 {
    // A block with that many bytes is over the limit, and so holds just this entry.
    slot = if side is :front { Slot {} } else { @entries.last_slot() }
    is_long = @entries.block(slot).size() > handover_cost(@entries)
    return if is_long { :cursor } else { :pop(side) }
  }

  // In a chain, a push is several times quicker than an insert. A bare block can take many entries
  // in one move, so there only a few pushes are quicker.
  is_chain = @entries is :many(_)
  is_many = added.count() - count > few_pushes
  should_push = if count == 0 { is_chain or not is_many } else { is_chain and is_many }
  if not should_push or not is_quick_to_copy(added, @entries) { return :cursor }
  if count == 0 { :push_all(side) } else { :push_surplus(side) }
}

// Whether few entries come and go, and copying them is quicker than handing over their blocks.
inline fn Held.is_small_splice(self, count: Int, added: Storage) -> Bool {
  in_block = @block().count - @place.left
  count <= max_small_splice
    and not whole_blocks_exceed(@entries, @place.slot, in_block, count, handover_cost(@entries))
    and is_quick_to_copy(added, @entries)
}

// Whether one move of bytes would be the quickest way, if the splice turns out to stay in a block.
inline fn Held.should_try_in_block(self, count: Int, added: Storage, is_small: Bool) -> Bool {
  // To hand over blocks, a bare block would first have to become a chain.
  if not is_small { return @entries is :one(_) }
  if added.count() > 0 { return true }

  // Removals one by one leave a gap and move nothing, which wins far from the block's ends.
  shorter_side = min(@place.start - @block().start, @block().end() - @place.start)
  shorter_side <= moved_per_removal * count
}

inline fn is_quick_to_copy(added: Storage, target: Storage) -> Bool {
  added.count() <= max_small_splice
    and not whole_blocks_exceed(added, Slot {}, 0, added.count(), handover_cost(target))
}

// About how many bytes could be copied in the time that `splice_blocks` takes on this list.
inline fn handover_cost(entries: Storage) -> Int {
  groups = if entries is :many(blocks) { blocks.group_count() } else { 0 }
  copied_per_handover
    + copied_per_byte_of_limit * Int(entries.block_limit())
    + copied_per_group * groups
}

// Whether the blocks that lie wholly among `count` entries have more than `most` bytes. The entries
// start at `in_block` in the slot's block.
inline fn whole_blocks_exceed(
  entries: Storage,
  slot: Slot,
  in_block: Int,
  count: Int,
  most: Int,
) -> Bool {
  proved require entries.is_counted(),
    entries.has(slot),
    0 <= in_block <= 65_535,
    0 <= count <= 1 << 56
  proved require 0 <= most <= 1 << 60
  claim never panics
  claim terminates

  var at = slot, start = -in_block, bytes = 0
  loop {
    invariant entries.has(at), -in_block <= start <= count, 0 <= bytes <= most
    decreases entries.row().size - entries.rank(at)

    end = start + entries.block(at).count
    if start >= 0 and end <= count { bytes += entries.block(at).size() }
    if end >= count or bytes > most { return bytes > most }
    at = entries.after(at) else return false
    start = end
  }
}

// Adds all of another list's entries at an end, in their order.
inline fn PackList.push_all(edit self, side: Side, added: PackList) {
  spec items = old @items()

  claim never panics except [too_long]
  claim terminates
  claim @items() == if side is :back { items + added.items() } else { added.items() + items }
  claim @limit() == old @limit(), if added.is_empty() { identical(self, old self) }

  proof storage.items_are_stored(added.entries)
  if side is :back {
    for item in added.forward() { @push_back(item) }
  } else {
    for item in added.backward() {
      invariant _rest.remaining().reversed() + @items() == added.items() + items

      @push_front(item)
    }
  }
}

// Removes the entry at an end, and returns it as a list.
inline fn PackList.pop_out(edit self, side: Side) -> PackList {
  spec items = old @items()
  spec at = if side is :front { 0 } else { items.size - 1 }

  proved require @size() > 0
  claim never panics except [too_long]
  claim terminates
  claim @items() == items.without(at), result.items() == [items[at]]
  claim @limit() == old @limit(), result.limit() == @limit()

  item = (if side is :front { @first() } else { @last() }) else panic("the list has entries")
  proof storage.items_are_stored(@entries)
  popped = PackList.of([item], @block_limit())
  @remove(if side is :front { 0 } else { @size() - 1 })
  popped
}

// Splices in place of the `count` entries at an end. Only that many of the new entries go in by
// cursor, and those that lie beyond them are pushed.
fn PackList.push_surplus(edit self, side: Side, count: Int, take added: PackList) -> PackList {
  spec items = old @items()
  spec at = if side is :front { 0 } else { items.size - count }

  proved require 0 <= count <= min(@size(), added.size())
  claim never panics except [too_long]
  claim terminates
  claim @items() == items[..at] + old added.items() + items[at + count..]
  claim result.items() == items[at..at + count]
  claim @limit() == old @limit(), result.limit() == @limit()

  surplus = added.size() - count
  index = if side is :front { surplus } else { @size() - count }
  replacing =
    added.splice_by_cursor(if side is :front { surplus } else { 0 }, count, PackList.new())
  @push_all(side, added)
  @splice_by_cursor(index, count, replacing)
}

inline fn PackList.splice_by_cursor(
  edit self,
  index: Int,
  count: Int,
  take added: PackList,
) -> PackList {
  var cursor = @open_cursor(index)
  removed = cursor.splice(count, added)
  @close_cursor(cursor)
  removed
}

// Makes the splice with one move of bytes, or returns none if it doesn't stay in the cursor's
// block.
inline fn Held.splice_in_block(edit self, count: Size, added: Storage) -> Block? {
  @edit_entries((edit entries, edit position) => {
    entries.splice_in_block(edit position, count, added)
  })
}

// Makes the splice entry by entry. It replaces as many as it can, since that usually moves no
// others and splits no block.
fn Cursor.splice_by_entry(edit self, count: Size, added: PackList) -> PackList {
  spec items = old @items()
  spec at = old @index()

  proved require count <= @size() - @index()
  claim never panics except [too_long]
  claim terminates
  claim @items() == items[..at] + added.items() + items[at + count..]
  claim result.items() == items[at..at + count], result.limit() == @limit()
  claim @index() == at + added.size()

  var removed = PackList.new(@held.entries.block_limit())
  proof storage.items_are_stored(added.entries)
  for item in added.forward() {
    spec done = added.size() - _rest.remaining().size

    invariant 0 <= done <= added.size() and _rest.remaining() == added.items()[done..]
    invariant removed.items() == items[at..at + min(done, count)], removed.limit() == @limit()
    invariant @items() == items[..at] + added.items()[..done] + items[at + min(done, count)..]
    invariant @index() == at + done, @limit() == old @limit()

    if removed.size() < count {
      @copy_entry_to(edit removed)
      @replace(item)
      @move_next()
    } else {
      @insert(item)
    }
  }

  while removed.size() < count {
    invariant removed.size() <= count and removed.items() == items[at..at + removed.size()]
    invariant @items() == items[..at] + added.items() + items[at + removed.size()..]
    invariant @index() == at + added.size(), removed.limit() == @limit(), @limit() == old @limit()
    decreases count - removed.size()

    @copy_entry_to(edit removed)
    @remove()
  }

  if edit removed.entries is :one(only) { only.make_snug() }
  removed
}

inline fn Cursor.copy_entry_to(self, edit list: PackList) {
  proved require not @is_at_end()
  claim never panics except [too_long]
  claim list.items() == old list.items() + [@items()[@index()]], list.limit() == old list.limit()

  proof reads_next(@held)
  list.push_back(@value() else panic("the splice is in range"))
}

// Makes the splice by handing over whole blocks, which needs both lists to have the same limit.
fn Cursor.splice_blocks(edit self, count: Size, take added: PackList) -> PackList {
  spec items = old @items()
  spec at = old @index()

  proved require count <= @size() - @index(), added.limit() == @limit()
  claim never panics except [too_long]
  claim @items() == items[..at] + added.items() + items[at + count..]
  claim result.items() == items[at..at + count], result.limit() == @limit()
  claim @index() == at + added.size()

  removed = @held.edit_entries((edit entries, edit position) => {
    entries.splice_blocks(edit position, count, added.take_all().entries)
  })

  PackList { entries: removed }
}

// Returns the list itself if it has this limit, and otherwise a copy that does.
fn PackList.with_limit(take self, block_limit: BlockLimit) -> PackList {
  claim never panics except [too_long]
  claim result.items() == @items(), result.limit() == block_limit

  if @entries.block_limit() == block_limit { return self }
  var list = PackList.new(block_limit)
  proof storage.items_are_stored(@entries)
  for item in @forward() { list.push_back(item) }

  list
}
