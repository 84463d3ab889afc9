// Lists of strings and integers that take little more memory than their contents.
//
// A short list is one buffer of entries. A long one is a chain of such buffers, called blocks, so
// that an edit never moves more than a few blocks' bytes.

pub module

part cursors, walks

import ./block { Block }
import ./chain { Chain, Slot }
import ./edits { Position }
import ./entry
import ./storage { Storage }
import ./value

pub type Value = value.Value

// The most bytes in a block, from 1 to 65,535. Only a block with a single entry can be larger.
// Smaller blocks are quicker to index and edit, and larger ones take a little less memory.
pub type BlockLimit = block.Limit

pub const default_block_limit: BlockLimit = 2048

// A string that's exactly how some integer prints is stored as that integer, and reads back as
// one. `Value.bytes` restores its text.
pub type PackList {
  // This takes no room. Prefetching it fetches the list itself, while a call works on its value.
  anchor: [u8; 0] = [],
  entries: Storage,
}

// Returns an empty list, which allocates nothing.
pub fn PackList.new(block_limit: BlockLimit = default_block_limit) -> PackList {
  PackList { entries: :one(Block.new(block_limit)) }
}

// Returns a list of these values. A short one keeps no room for growing.
pub fn PackList.of(items: [Value], block_limit: BlockLimit = default_block_limit) -> PackList {
  var list = PackList.new(block_limit)
  for item in items { list.push_back(item) }
  if edit list.entries is :one(only) { only.make_snug() }
  list
}

// The number of entries.
pub fn PackList.size(self) -> Size { @entries.count() }

pub fn PackList.is_empty(self) -> Bool { @size() == 0 }

// Returns the entry at an index, or none if it's out of range. This walks part of a block, so to
// visit many entries in order, use a walk or a cursor.
pub fn PackList.get(self, index: Int) -> Value? {
  if 0 <= index < @size() { @entries.get(index) } else { none }
}

pub inline fn PackList.first(self) -> Value? {
  found = @entries.block(Slot {})
  if found.count == 0 { none } else { entry.read(found.buffer, found.start).0 }
}

pub inline fn PackList.last(self) -> Value? {
  found = @entries.block(@entries.last_slot())
  if found.count == 0 { return none }
  entry.read(found.buffer, found.end() - entry.size_before(found.buffer, found.end())).0
}

pub inline fn PackList.push_front(edit self, item: Value) {
  @anchor.prefetch(0)
  @entries.push(:front, item)
}

pub inline fn PackList.push_back(edit self, item: Value) {
  @anchor.prefetch(0)
  @entries.push(:back, item)
}

// Adds an entry, which gets this index.
pub fn PackList.insert(edit self, index: Int, item: Value) {
  require 0 <= index <= @size()

  @entries.insert_at(index, item)
}

pub fn PackList.replace(edit self, index: Int, item: Value) {
  require 0 <= index < @size()

  @entries.replace_at(index, item)
}

pub inline fn PackList.remove(edit self, index: Int) {
  require 0 <= index < @size()

  @entries.remove_at(index)
}

// Puts the entries of `added` in place of `count` entries at an index, and returns the old ones.
pub fn PackList.splice(
  edit self,
  index: Int,
  count: Int,
  take added: PackList,
) -> ignorable PackList {
  require 0 <= index <= @size(), 0 <= count <= @size() - index

  var cursor = @open_cursor(index)
  removed = cursor.splice(count, added)
  @close_cursor(cursor)
  removed
}

// Moves all the entries to a new list, and leaves this one empty.
pub fn PackList.take_all(edit self) -> PackList { PackList { entries: @entries.take_all() } }

pub data BlockUsage { entries: Int, bytes: Int }

// Says how the entries are spread over blocks, in order. An empty list has no blocks.
pub fn PackList.blocks(self) -> List<BlockUsage> {
  var usage = List<BlockUsage>(), next: Slot? = if @is_empty() { none } else { Slot {} }
  while next is some(slot) {
    found = @entries.block(slot)
    usage.push(BlockUsage { entries: found.count, bytes: found.size() })
    next = @entries.after(slot)
  }

  usage
}
