// Lists of strings and integers that take little more memory than their contents.
//
// A short list is one buffer of entries. A long one is a chain of such buffers, called blocks, so
// that an edit never moves more than a few blocks' entries.

pub module

part cursors, saving, splices, walks

import ./block { Block, Gap, GapShape, Side }
import ./builder
import ./chain { Chain, Slot, too_long }
import ./edits { Position }
import ./entry
import ./frame
import ./limits
import ./row
import ./run
import ./storage { Storage, too_large }
import ./tight
import ./value

pub type Value = value.Value

// The most bytes in a block, from 1 to 65,535. Only a block with a single entry can be larger.
// Smaller blocks are quicker to index and edit, until a list has hundreds of thousands of them.
// Larger ones mostly take less memory. 512, 1,024, 1,360, 2,048 and 4,096 are good choices, but the
// allocator can round a limit that's just over 1,024 or 1,360 up by half.
pub type BlockLimit = block.Limit

pub const default_block_limit: BlockLimit = 2048

// A string that's exactly how some integer prints is stored as that integer, and reads back as
// one. `Value.bytes` restores its text.
pub type PackList {
  // This takes no room. Prefetching it fetches the list itself, while a call works on its value.
  anchor: [u8; 0] = [],
  entries: Storage,
}
  // Its bytes are whole entries, its counts and marks are true, and its blocks keep their rules.
  claim @entries.is_sound()

// The list's values, in order. The claims below say what each call does to them.
pub spec fn PackList.items(self) -> [Value] { @entries.items() }

pub spec fn PackList.limit(self) -> Int { @entries.block_limit() }

// From the front, each block has as many entries as fit, and no buffer keeps room for growing.
pub spec fn PackList.is_tight(self) -> Bool { row.is_tight(@entries.row()) }

// Returns an empty list, which allocates nothing.
pub fn PackList.new(block_limit: BlockLimit = default_block_limit) -> PackList {
  claim never panics
  claim terminates
  claim result.items() == [], result.limit() == block_limit

  PackList { entries: :one(Block.new(block_limit)) }
}

// Returns a list of these values. A short one keeps no room for growing.
pub fn PackList.of(items: [Value], block_limit: BlockLimit = default_block_limit) -> PackList {
  claim never panics except [too_long]
  claim terminates
  claim result.items().size == items.size, result.limit() == block_limit
  claim every at, item in items { result.items()[at] == item.stored() }

  var list = PackList.new(block_limit)
  for done, item in items {
    invariant list.items().size == done, list.limit() == block_limit

    list.push_back(item)
  }

  if edit list.entries is :one(only) { only.make_snug() }
  list
}

// The number of entries.
pub fn PackList.size(self) -> Size {
  claim never panics
  claim terminates
  claim result == @items().size

  @entries.count()
}

pub fn PackList.is_empty(self) -> Bool {
  claim never panics
  claim terminates
  claim result == (@items() == [])

  @size() == 0
}

// The limit that was last set, or else the one that the list was made or loaded with.
pub fn PackList.block_limit(self) -> BlockLimit {
  claim never panics
  claim terminates
  claim result == @limit()

  @entries.block_limit()
}

// Returns the entry at an index, or none if it's out of range. This walks part of a block, so to
// visit many entries in order, use a walk or a cursor.
pub fn PackList.get(self, index: Int) -> Value? {
  claim never panics
  claim terminates
  claim result == @items().get(index)

  if 0 <= index < @size() { @entries.get(index) } else { none }
}

pub inline fn PackList.first(self) -> Value? {
  claim never panics
  claim terminates
  claim result == @items().first()

  proof if @size() > 0 { storage.reads_entry(@entries, Slot {}, 0) }

  found = @entries.block(Slot {})
  if found.count == 0 { none } else { entry.read(found.buffer, found.start).0 }
}

pub inline fn PackList.last(self) -> Value? {
  claim never panics
  claim terminates
  claim result == @items().last()

  slot = @entries.last_slot()
  found = @entries.block(slot)
  if found.count == 0 { return none }
  proof storage.reads_entry(@entries, slot, found.count - 1)
  entry.read(found.buffer, found.end() - entry.size_before(found.buffer, found.end())).0
}

pub inline fn PackList.push_front(edit self, item: Value) {
  claim never panics except [too_long]
  claim terminates
  claim @items() == [item.stored()] + old @items(), @limit() == old @limit()

  @anchor.prefetch(0)
  @entries.push(:front, item)
}

pub inline fn PackList.push_back(edit self, item: Value) {
  claim never panics except [too_long]
  claim terminates
  claim @items() == old @items() + [item.stored()], @limit() == old @limit()

  @anchor.prefetch(0)
  @entries.push(:back, item)
}

// Adds an entry, which gets this index.
pub fn PackList.insert(edit self, index: Int, item: Value) {
  require 0 <= index <= @size()

  claim never panics except [too_long]
  claim terminates
  claim @items() == (old @items())[..index] + [item.stored()] + (old @items())[index..]
  claim @limit() == old @limit()

  @entries.insert_at(index, item)
}

pub fn PackList.replace(edit self, index: Int, item: Value) {
  require 0 <= index < @size()

  claim never panics except [too_long]
  claim terminates
  claim @items() == (old @items()).with_item_at(index, item.stored()), @limit() == old @limit()

  @entries.replace_at(index, item)
}

pub inline fn PackList.remove(edit self, index: Int) {
  require 0 <= index < @size()

  claim never panics
  claim terminates
  claim @items() == (old @items()).without(index), @limit() == old @limit()

  @entries.remove_at(index)
}

// Moves all the entries to a new list, and leaves this one empty.
pub fn PackList.take_all(edit self) -> PackList {
  claim never panics
  claim terminates
  claim result.items() == old @items(), @items() == []
  claim result.limit() == old @limit(), @limit() == old @limit()

  PackList { entries: @entries.take_all() }
}

// Gives back the room that edits have left, by making the list tight. It works on a few blocks at a
// time, and copies no entries if the list is tight already.
pub fn PackList.compact(edit self) {
  claim never panics
  claim terminates
  claim @items() == old @items(), @limit() == old @limit(), @is_tight()
  claim if (old self).is_tight() { identical(self, old self) }

  tight.compact(edit @entries)
}

// Gives the list a new limit. It splits the blocks that are over that and joins the neighbors that
// are sparse under it, and keeps the others. To refill them, call `compact`.
pub fn PackList.set_block_limit(edit self, block_limit: BlockLimit) {
  claim never panics
  claim terminates
  claim @items() == old @items(), @limit() == block_limit
  claim if block_limit == old @limit() { identical(self, old self) }
  claim if row.suits(old @entries.row(), block_limit) {
    row.same_blocks(old @entries.row(), @entries.row())
  }

  if block_limit != @block_limit() { limits.set(edit @entries, block_limit) }
}

pub data BlockUsage { entries: Int, bytes: Int }

// Says how the entries are spread over blocks, in order. An empty list has no blocks.
pub fn PackList.blocks(self) -> List<BlockUsage> {
  claim never panics
  claim terminates
  claim result.size == if @is_empty() { 0 } else { @entries.row().size }
  claim describes(result, @entries.row())

  // No block is empty, and only a lone entry is over the limit.
  claim every each in result {
    each.entries == 1 or each.entries > 1 and each.bytes <= @limit()
  }

  // No two neighbors would together fit in three quarters of a block.
  claim every at in 1..result.size { 4 * (result[at - 1].bytes + result[at].bytes) > 3 * @limit() }

  var usage = List<BlockUsage>(), next: Slot? = if @is_empty() { none } else { Slot {} }
  while next is some(slot) {
    invariant if next is some(at) {
      @size() > 0 and @entries.has(at) and @entries.rank(at) == usage.size
    } else {
      usage.size == if @is_empty() { 0 } else { @entries.row().size }
    }

    decreases @entries.row().size - usage.size

    found = @entries.block(slot)
    usage.push(BlockUsage { entries: found.count, bytes: found.size() })
    next = @entries.after(slot)
  }

  usage
}

spec fn describes(usage: [BlockUsage], blocks: [Block]) -> Bool {
  usage.size <= blocks.size and every at, each in usage {
    each.entries == blocks[at].count and each.bytes == blocks[at].size()
  }
}
