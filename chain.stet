// The blocks of a long list, in order, with the counts that find an entry's block.
//
// Blocks are kept in groups. A chain has running counts of its groups, and a group of its blocks.
// So a search has two short stages, and a new block moves only the others in its group.

import ./block { Block, Limit, Side }
import ./counts { Counts }
import ./marked { Marked }
import ./room

// Where a block is. Adding or removing a block may change the slots of others.
pub data Slot { group: Size = 0, block: Size = 0 }

const group_growth = 16

type Group { blocks: List<Marked> = [], counts: Counts = Counts.new() }

pub type Chain {
  groups: List<Group>,
  counts: Counts,
  pub readonly count: Size,
  pub readonly block_limit: Limit,
  // The most blocks in a group. Only tests change it, to reach many groups with few entries.
  pub readonly group_limit: Size,
}

pub fn Chain.new(block_limit: Limit, group_limit: Size = 128) -> Chain {
  Chain { groups: [], counts: Counts.new(), count: 0, block_limit, group_limit }
}

pub fn Chain.has_several_blocks(self) -> Bool {
  @groups.size > 1 or @groups.size == 1 and @groups[0].blocks.size > 1
}

pub inline fn Chain.marked(self, slot: Slot) -> read Marked {
  @groups[slot.group].blocks[slot.block]
}

pub inline fn Chain.block(self, slot: Slot) -> read Block { @marked(slot).block }

pub inline fn Chain.after(self, slot: Slot) -> Slot? {
  if slot.block + 1 < @groups[slot.group].blocks.size {
    return Slot { group: slot.group, block: slot.block + 1 }
  }

  if slot.group + 1 < @groups.size { Slot { group: slot.group + 1 } } else { none }
}

pub inline fn Chain.before(self, slot: Slot) -> Slot? {
  if slot.block > 0 { return Slot { group: slot.group, block: slot.block - 1 } }
  if slot.group == 0 { return none }
  Slot { group: slot.group - 1, block: @groups[slot.group - 1].blocks.size - 1 }
}

pub fn Chain.last_slot(self) -> Slot {
  require @count > 0

  Slot { group: @groups.size - 1, block: @groups[@groups.size - 1].blocks.size - 1 }
}

// Returns the block that holds an entry, and the entry's index in that block. The index just past
// the last entry gives the end of the last block.
pub inline fn Chain.locate(self, index: Int) -> (Slot, Size) {
  require 0 <= index <= @count, @count > 0

  (group_at, in_group) = @counts.search_from(@counts.guess(index), index)
  group = @groups[group_at]

  // The group's counts are seldom in the cache, so the likely blocks are fetched along with them.
  guess = group.counts.guess(in_group)
  for near in -3..=3 { group.blocks.prefetch(guess + near) }
  (block_at, in_block) = group.counts.search_from(guess, in_group)
  (Slot { group: group_at, block: block_at }, in_block)
}

// Changes a block, and keeps the counts up to date. If that empties it, the caller removes it.
pub inline fn Chain.edit_block<R>(edit self, slot: Slot, change: fn(edit Marked) -> R) -> R {
  edit target = @groups[slot.group].blocks[slot.block]
  old_count = Int(target.block.count)
  answer = change(edit target)
  added = Int(target.block.count) - old_count
  if added != 0 {
    // A cursor makes many edits in one group, and shouldn't pay for all the groups each time.
    @groups[slot.group].counts.add(slot.block, added)
    @counts.add_lazily(slot.group, added)
    @count += added
  }

  answer
}

// Does the same for a change that's known to add this many entries. The counts come first, since
// they can be updated while the block's bytes are on their way from memory.
pub inline fn Chain.edit_block_by(edit self, slot: Slot, added: Int, change: fn(edit Marked)) {
  @groups[slot.group].counts.add(slot.block, added)
  @counts.settle()
  @counts.add(slot.group, added)
  @count += added
  change(edit @groups[slot.group].blocks[slot.block])
}

// Gives `change` the first or the last block. If it returns true, it has added this many entries.
pub inline fn Chain.try_at_end(
  edit self,
  side: Side,
  added: Int,
  change: fn(edit Marked) -> Bool,
) -> Bool {
  edit group = @groups[if side is :front { 0 } else { @groups.size - 1 }]
  edit target = group.blocks[if side is :front { 0 } else { group.blocks.size - 1 }]
  if not change(edit target) { return false }
  if side is :front {
    group.counts.add_to_first(added)
    @counts.add_to_first(added)
  } else {
    group.counts.add_to_last(added)
    @counts.add_to_last(added)
  }

  @count += added
  true
}

// Adds a block, whose first entry gets this index. The index has to lie between two blocks, or at
// an end.
pub fn Chain.insert_block(edit self, index: Int, take added: Block) {
  require 0 <= index <= @count, added.count > 0, added.limit == @block_limit

  var slot = Slot {}
  if @count == 0 {
    @groups.push(Group {})
    @counts.insert(0, 0)
  } else {
    (found, in_block) = @locate(index)
    if in_block > 0 and index < @count { panic("a block can't go inside another") }
    slot = Slot { group: found.group, block: found.block + Int(index == @count) }
  }

  @count += added.count
  @counts.add(slot.group, added.count)
  edit group = @groups[slot.group]
  group.counts.insert(slot.block, added.count)

  // A List would double its memory, which for a large group would mostly go unused.
  size = group.blocks.size
  if size >= group_growth {
    group.blocks.reserve_exact(group_growth - size % group_growth)
  }

  group.blocks.insert(slot.block, Marked.new(added))
  if size >= @group_limit {
    @split_group(slot.group, (size + 1) / 2)
    for at in slot.group..=slot.group + 1 { @groups[at].blocks.shrink_to_fit() }
  }
}

pub fn Chain.remove_block(edit self, slot: Slot) -> Block {
  at = slot.group
  removed = @groups[at].blocks.remove(slot.block).into_block()
  room.give_back(edit @groups[at].blocks, @groups[at].blocks.size + 1)
  @groups[at].counts.remove(slot.block)
  @counts.add(at, -Int(removed.count))
  @count -= removed.count

  if @groups[at].blocks.is_empty() { _ = @remove_group(at) } else { @join_groups_if_sparse(at) }
  @join_groups_if_sparse(at - 1)
  removed
}

// Puts another chain's blocks in place of `count` entries at an index, and returns the old ones.
// Both ends of that range have to lie between two blocks, or at an end.
pub fn Chain.splice(edit self, index: Int, count: Int, take added: Chain) -> Chain {
  require 0 <= index <= index + count <= @count, added.block_limit == @block_limit

  first = @start_group_at(index)
  end = @start_group_at(index + count)
  var removed = Chain.new(@block_limit, @group_limit)
  for edit group in @groups[first..end] { removed.groups.push(replace(edit group, Group {})) }
  removed.count = count
  @count += added.count - count

  seam = first + added.groups.size
  removed.counts = @counts.splice(first, end, take added.counts)
  old_size = @groups.size
  @groups.replace_range(first, end, take added.groups)
  room.give_back(edit @groups, old_size)

  for at in [seam, seam - 1, seam - 2, first, first - 1, first - 2] { @join_groups_if_sparse(at) }
  for at in [removed.groups.size - 2, 0] { removed.join_groups_if_sparse(at) }
  removed
}

// Makes the entry at `index` the first of a group, and returns that group.
fn Chain.start_group_at(edit self, index: Int) -> Size {
  if index == @count { return @groups.size }
  (slot, in_block) = @locate(index)
  if in_block > 0 { panic("a chain can't be split inside a block") }
  if slot.block == 0 { return slot.group }
  @split_group(slot.group, slot.block)
  slot.group + 1
}

// Leaves `kept` blocks in a group, and moves the others to a new one after it.
fn Chain.split_group(edit self, at: Size, kept: Size) {
  edit group = @groups[at]
  counts = group.counts.splice(kept, group.blocks.size, Counts.new())

  // The larger part keeps the memory, so only the smaller is copied to a new place.
  moved = group.blocks.size - kept
  var blocks = List<Marked>()
  if moved <= kept {
    blocks = group.blocks.split_off(kept)
    room.give_back(edit group.blocks, kept + moved)
  } else {
    group.blocks.rotate_left(kept)
    first_part = group.blocks.split_off(moved)
    blocks = replace(edit group.blocks, first_part)
    room.give_back(edit blocks, kept + moved)
  }

  @counts.add(at, -counts.total())
  @counts.insert(at + 1, counts.total())
  @groups.insert(at + 1, Group { blocks, counts })
}

fn Chain.remove_group(edit self, at: Size) -> Group {
  @counts.remove(at)
  removed = @groups.remove(at)
  room.give_back(edit @groups, @groups.size + 1)
  removed
}

// Joins a group to the next, if there are both. Half the limit is low enough that a split is never
// undone at once.
fn Chain.join_groups_if_sparse(edit self, at: Int) {
  if at < 0 or at + 1 >= @groups.size { return }
  seam = @groups[at].blocks.size
  if 2 * (seam + @groups[at + 1].blocks.size) > @group_limit { return }
  Group { blocks, counts } = @remove_group(at + 1)
  @counts.add(at, counts.total())
  @groups[at].blocks.append(blocks)
  _ = @groups[at].counts.splice(seam, seam, counts)
}
