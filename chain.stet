// The blocks of a long list, in order, with the counts that find an entry's block.
//
// Blocks are kept in groups, each with a count of its own. So a search skips a whole group at a
// step, an edit updates just two totals, and a new block moves only the others in its group.

import ./block { Block, Limit }

// Where a block is. Adding or removing a block may change the slots of others.
pub data Slot { group: Size = 0, block: Size = 0 }

type Group { blocks: List<Block>, count: Size }

pub type Chain {
  groups: List<Group>,
  pub readonly count: Size,
  pub readonly block_limit: Limit,
  // The most blocks in a group. Only tests change it, to reach many groups with few entries.
  pub readonly group_limit: Size,
}

pub fn Chain.new(block_limit: Limit, group_limit: Size = 128) -> Chain {
  Chain { groups: [], count: 0, block_limit, group_limit }
}

pub fn Chain.has_several_blocks(self) -> Bool {
  @groups.size > 1 or @groups.size == 1 and @groups[0].blocks.size > 1
}

pub fn Chain.block(self, slot: Slot) -> read Block { @groups[slot.group].blocks[slot.block] }

pub fn Chain.after(self, slot: Slot) -> Slot? {
  if slot.block + 1 < @groups[slot.group].blocks.size {
    return Slot { group: slot.group, block: slot.block + 1 }
  }

  if slot.group + 1 < @groups.size { Slot { group: slot.group + 1 } } else { none }
}

pub fn Chain.before(self, slot: Slot) -> Slot? {
  if slot.block > 0 { return Slot { group: slot.group, block: slot.block - 1 } }
  if slot.group == 0 { return none }
  Slot { group: slot.group - 1, block: @groups[slot.group - 1].blocks.size - 1 }
}

pub fn Chain.last_slot(self) -> Slot {
  require @count > 0

  Slot { group: @groups.size - 1, block: @groups[@groups.size - 1].blocks.size - 1 }
}

// Returns the block that holds an entry, and the entry's index in that block. The index just past
// the last entry gives the end of the last block.
pub fn Chain.locate(self, index: Int) -> (Slot, Size) {
  require 0 <= index <= @count, @count > 0

  (group_at, in_group) = search(@groups, @count, index, group => group.count)
  found = @groups[group_at]
  (block_at, in_block) = search(found.blocks, found.count, in_group, each => Int(each.count))
  (Slot { group: group_at, block: block_at }, in_block)
}

// Finds the part that holds an index, and the index within it, by counting from the nearer end.
inline fn search<T>(parts: [T], total: Int, index: Int, count_of: fn(T) -> Int) -> (Size, Size) {
  if 2 * index < total {
    var at = 0, left = index
    while left >= count_of(parts[at]) {
      left -= count_of(parts[at])
      at += 1
    }

    return (at, left)
  }

  var at = parts.size - 1
  var start = total - count_of(parts[at])
  while start > index {
    at -= 1
    start -= count_of(parts[at])
  }

  (at, index - start)
}

// Changes a block, and keeps the counts up to date. If that empties it, the caller removes it.
pub inline fn Chain.edit_block<R>(edit self, slot: Slot, change: fn(edit Block) -> R) -> R {
  edit group = @groups[slot.group]
  edit target = group.blocks[slot.block]
  old_count = Int(target.count)
  answer = change(edit target)
  added = Int(target.count) - old_count
  group.count += added
  @count += added
  answer
}

// Adds a block, whose first entry gets this index. The index has to lie between two blocks, or at
// an end.
pub fn Chain.insert_block(edit self, index: Int, take added: Block) {
  require 0 <= index <= @count, added.count > 0, added.limit == @block_limit

  var slot = Slot {}
  if @count == 0 {
    @groups.push(Group { blocks: [], count: 0 })
  } else {
    (found, in_block) = @locate(index)
    if in_block > 0 and index < @count { panic("a block can't go inside another") }
    slot = Slot { group: found.group, block: found.block + Int(index == @count) }
  }

  @count += added.count
  edit group = @groups[slot.group]
  group.count += added.count
  group.blocks.insert(slot.block, added)
  if group.blocks.size > @group_limit { @split_group(slot.group, group.blocks.size / 2) }
}

pub fn Chain.remove_block(edit self, slot: Slot) -> Block {
  at = slot.group
  removed = @groups[at].blocks.remove(slot.block)
  @groups[at].count -= removed.count
  @count -= removed.count

  if @groups[at].blocks.is_empty() { @groups.remove(at) } else { @join_groups_if_sparse(at) }
  if at > 0 { @join_groups_if_sparse(at - 1) }
  removed
}

// Moves the blocks from `index` on to a new chain. The index has to lie between two blocks, or at
// an end.
pub fn Chain.split_off(edit self, index: Int) -> Chain {
  require 0 <= index <= @count

  var rest = Chain.new(@block_limit, @group_limit)
  if index == @count { return rest }
  (slot, in_block) = @locate(index)
  if in_block > 0 { panic("a chain can't be split inside a block") }
  if slot.block > 0 { @split_group(slot.group, slot.block) }

  rest.groups = @groups.split_off(slot.group + Int(slot.block > 0))
  rest.count = @count - index
  @count = index

  rest.join_groups_if_sparse(0)
  if @groups.size >= 2 { @join_groups_if_sparse(@groups.size - 2) }
  rest
}

pub fn Chain.append(edit self, take next: Chain) {
  require next.block_limit == @block_limit

  seam = @groups.size
  @count += next.count
  @groups.append(take next.groups)
  if seam > 0 { @join_groups_if_sparse(seam - 1) }
}

// Leaves `kept` blocks in a group, and moves the others to a new one after it.
fn Chain.split_group(edit self, at: Size, kept: Size) {
  edit group = @groups[at]
  blocks = group.blocks.split_off(kept)
  group.blocks.shrink_to_fit()
  count = blocks.sum(each => Int(each.count))
  group.count -= count
  @groups.insert(at + 1, Group { blocks, count })
}

// Joins a group to the next. Half the limit is low enough that a split is never undone at once.
fn Chain.join_groups_if_sparse(edit self, at: Size) {
  if at + 1 >= @groups.size { return }
  if 2 * (@groups[at].blocks.size + @groups[at + 1].blocks.size) > @group_limit { return }
  Group { blocks, count } = @groups.remove(at + 1)
  @groups[at].blocks.append(blocks)
  @groups[at].count += count
}
