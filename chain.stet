// The blocks of a long list, in order, with the counts that find an entry's block.
//
// Blocks are kept in groups. A chain has running counts of its groups, and a group of its blocks.
// So a search has two short stages, and a new block moves only the others in its group.

part proofs/chain

import ./block { Block, Limit, Side }
import ./counts { Counts }
import ./marked { Marked }
import ./room
import ./row { start_of, total }

// Where a block is. Adding or removing a block may change the slots of others.
pub data Slot { group: Size = 0, block: Size = 0 }

const group_growth = 16

type Group { blocks: List<Marked> = [], counts: Counts = Counts.new() }

pub type Chain {
  groups: List<Group>,
  counts: Counts,
  pub readonly count: Size,
  pub readonly block_limit: Limit,
  // The most blocks in a group. Only tests change it, to reach many groups with few entries.
  pub readonly group_limit: Size,
}
  claim @group_limit > 0
  claim every method except [edit_block, edit_block_by, try_at_end, set_limit] {
    @block_limit == old @block_limit and @group_limit == old @group_limit
  }

// All the blocks in order, with their marks and without.
pub spec fn Chain.marked_row(self) -> [Marked] { flat(@groups) }

pub spec fn Chain.row(self) -> [Block] { unmarked(@marked_row()) }

pub spec fn Chain.has(self, slot: Slot) -> Bool {
  slot.group < @groups.size and slot.block < @groups[slot.group].blocks.size
}

// Where a slot's block is in the row.
pub spec fn Chain.rank(self, slot: Slot) -> Int {
  opaque

  claim result == blocks_before(@groups, slot.group) + slot.block
  claim if @has(slot) {
    0 <= result < @row().size
      and identical(@marked_row()[result], @groups[slot.group].blocks[slot.block])
      and identical(@row()[result], @groups[slot.group].blocks[slot.block].block)
  } by {
    around_group(@groups, slot.group)
  }

  blocks_before(@groups, slot.group) + slot.block
}

// Each group's counts are those of its blocks, and the chain's are those of its groups.
pub spec fn Chain.is_counted(self) -> Bool {
  opaque

  claim if result { @count == total(@row()) }
  claim if result { @has(Slot {}) == (@row().size > 0) and @rank(Slot {}) == 0 }

  @counts_match() and every group in @groups { group.blocks.size > 0 }
}

pub spec fn Chain.has_true_marks(self) -> Bool {
  every each in @marked_row() { each.is_sound() }
}

spec fn Chain.counts_match(self) -> Bool {
  (every group in @groups { group.counts.plain() == block_counts(group.blocks) })
    and @counts.plain() == group_counts(@groups)
    and @count == total(@row())
}

// Whether no block is empty, and the one of this rank starts at `index`.
pub spec fn Chain.has_seam(self, rank: Int, index: Int) -> Bool {
  claim if result { row.rank_at(@row(), index) == rank } by { row.rank_of_start(@row(), rank) }

  0 <= rank <= @row().size
    and start_of(@row(), rank) == index
    and every each in @row() { each.count > 0 }
}

internal fn Chain.new(block_limit: Limit, group_limit: Size = 128) -> Chain {
  proved require group_limit > 0
  claim never panics
  claim result.is_counted(), result.row().size == 0, result.groups.size == 0
  claim result.block_limit == block_limit, result.group_limit == group_limit

  Chain { groups: [], counts: Counts.new(), count: 0, block_limit, group_limit }
}

internal fn Chain.has_several_blocks(self) -> Bool {
  proved require @is_counted()
  claim never panics
  claim result == (@row().size > 1)

  proof if @groups.size > 1 { around_group(@groups, 1) }

  @groups.size > 1 or @groups.size == 1 and @groups[0].blocks.size > 1
}

internal inline fn Chain.group_count(self) -> Size { @groups.size }

internal inline fn Chain.marked(self, slot: Slot) -> read Marked {
  proved require @has(slot)
  claim never panics

  @groups[slot.group].blocks[slot.block]
}

internal inline fn Chain.block(self, slot: Slot) -> read Block {
  proved require @has(slot)
  claim never panics

  @marked(slot).block
}

internal inline fn Chain.after(self, slot: Slot) -> Slot? {
  proved require @is_counted(), @has(slot)
  claim never panics
  claim if result is some(next) {
    @has(next) and @rank(next) == @rank(slot) + 1
  } else {
    @rank(slot) == @row().size - 1
  }

  proof around_group(@groups, slot.group)

  if slot.block + 1 < @groups[slot.group].blocks.size {
    return Slot { group: slot.group, block: slot.block + 1 }
  }

  if slot.group + 1 < @groups.size { Slot { group: slot.group + 1 } } else { none }
}

internal inline fn Chain.before(self, slot: Slot) -> Slot? {
  proved require @is_counted(), @has(slot)
  claim never panics
  claim if result is some(previous) {
    @has(previous) and @rank(previous) == @rank(slot) - 1
  } else {
    @rank(slot) == 0
  }

  proof if slot.group > 0 { around_group(@groups, slot.group - 1) }

  if slot.block > 0 { return Slot { group: slot.group, block: slot.block - 1 } }
  if slot.group == 0 { return none }
  Slot { group: slot.group - 1, block: @groups[slot.group - 1].blocks.size - 1 }
}

internal inline fn Chain.last_slot(self) -> Slot {
  proved require @is_counted(), @count > 0
  claim never panics
  claim @has(result), @rank(result) == @row().size - 1

  Slot { group: @groups.size - 1, block: @groups[@groups.size - 1].blocks.size - 1 }
}

// Returns the block that holds an entry, and the entry's index in that block. The index just past
// the last entry gives the end of the last block.
internal inline fn Chain.locate(self, index: Int) -> (Slot, Size) {
  require 0 <= index <= @count, @count > 0

  proved require @is_counted()
  claim never panics
  claim @has(result.0), start_of(@row(), @rank(result.0)) + result.1 == index
  claim if index < @count {
    result.1 < @block(result.0).count
  } else {
    result.1 == @block(result.0).count and @rank(result.0) == @row().size - 1
  }

  proof groups_add_up(@groups, @groups.size)

  (group_at, in_group) = @counts.search_from(@counts.guess(index), index)
  group = @groups[group_at]
  proof blocks_add_up(group.blocks, group.blocks.size)

  // The group's counts are seldom in the cache, so the likely blocks are fetched along with them.
  guess = group.counts.guess(in_group)
  for near in -3..=3 { group.blocks.prefetch(guess + near) }
  (block_at, in_block) = group.counts.search_from(guess, in_group)
  proof finds_start(self, Slot { group: group_at, block: block_at })
  (Slot { group: group_at, block: block_at }, in_block)
}

// Changes a block, and keeps the counts up to date. If that empties it, the caller removes it.
internal inline fn Chain.edit_block<R>(edit self, slot: Slot, change: fn(edit Marked) -> R) -> R {
  edit target = @groups[slot.group].blocks[slot.block]
  old_count = Int(target.block.count)
  answer = change(edit target)
  added = Int(target.block.count) - old_count
  if added != 0 {
    // A cursor makes many edits in one group, and shouldn't pay for all the groups each time.
    @groups[slot.group].counts.add(slot.block, added)
    @counts.add_lazily(slot.group, added)
    @count = counted(@count + added)
  }

  @note_edit(proof_only(old self), proof_only(slot))
  answer
}

// Does the same for a change that's known to add this many entries. The counts come first, since
// they can be updated while the block's bytes are on their way from memory.
internal inline fn Chain.edit_block_by(edit self, slot: Slot, added: Int, change: fn(edit Marked)) {
  @groups[slot.group].counts.add(slot.block, added)
  @counts.settle()
  @counts.add(slot.group, added)
  @count = counted(@count + added)
  change(edit @groups[slot.group].blocks[slot.block])
  @note_edit(proof_only(old self), proof_only(slot))
}

// Gives `change` the first or the last block. If it returns true, it has added this many entries.
internal inline fn Chain.try_at_end(
  edit self,
  side: Side,
  added: Int,
  change: fn(edit Marked) -> Bool,
) -> Bool {
  slot = if side is :front { Slot {} } else { @last_slot() }
  edit group = @groups[slot.group]
  if not change(edit group.blocks[slot.block]) {
    @note_edit(proof_only(old self), proof_only(slot))
    return false
  }

  if side is :front {
    group.counts.add_to_first(added)
    @counts.add_to_first(added)
  } else {
    group.counts.add_to_last(added)
    @counts.add_to_last(added)
  }

  @count = counted(@count + added)
  @note_edit(proof_only(old self), proof_only(slot))
  true
}

// This runs no code. The three functions above can't have claims, since what they need depends on
// their closures, so it's from this call that their callers learn what they did.
inline fn Chain.note_edit(self, was: ProofOnly<Chain>, slot: ProofOnly<Slot>) {
  proved require was.is_counted(), was.has(slot), is_recounted(was, self, slot)
  claim @is_counted()
  claim identical(@marked_row(), was.marked_row().with_item_at(was.rank(slot), @marked(slot)))
  claim identical(@row(), was.row().with_item_at(was.rank(slot), @block(slot)))
  claim every other: Slot {
    @has(other) == was.has(other) and @rank(other) == was.rank(other)
  }

  proof recounted(was, self, slot)
}

inline fn counted(count: Int) -> Size {
  if count > Size.largest() { too_long(count) }
  count
}

// No machine has the memory for this, but a proof can't know that. The claims that edits never
// panic leave this function out, so each call of it has to show a count that really is too large.
internal fn too_long(count: Int) -> never {
  proved require count > 1 << 56

  panic("a list can't have {count} entries, which is more than 2^56")
}

// Adds a block, whose first entry gets this index. The index has to lie between two blocks, or at
// an end.
internal fn Chain.insert_block(edit self, index: Int, take added: Block) {
  require 0 <= index <= @count, added.count > 0, added.limit == @block_limit

  spec rank = row.rank_at(old @row(), index)

  proved require @is_counted(), @has_seam(rank, index), added.is_sound()
  claim never panics except [too_long]
  claim @is_counted(), @count == old @count + added.count
  claim identical(@row(), (old @row())[..rank] + [added] + (old @row())[rank..])
  claim if old @has_true_marks() { @has_true_marks() }

  var slot = Slot {}
  if @count == 0 {
    @groups.push(Group {})
    @counts.insert(0, 0)
  } else {
    (found, in_block) = @locate(index)
    proof seam_is_found(self, rank, index, found, in_block)
    if in_block > 0 and index < @count { panic("a block can't go inside another") }
    slot = Slot { group: found.group, block: found.block + Int(index == @count) }
  }

  spec groups = @groups
  prove identical(flat(groups), old @marked_row()),
    blocks_before(groups, slot.group) + slot.block == rank
  prove @counts_match()
  proof groups_add_up(groups, groups.size)
  @count = counted(@count + added.count)
  @counts.add(slot.group, added.count)
  edit group = @groups[slot.group]
  group.counts.insert(slot.block, added.count)

  // A List would double its memory, which for a large group would mostly go unused.
  size = group.blocks.size
  if size >= group_growth {
    group.blocks.reserve_exact(group_growth - size % group_growth)
  }

  group.blocks.insert(slot.block, Marked.new(added))
  proof inserted_in_group(groups, @groups, slot)
  prove @is_counted()
  if size >= @group_limit {
    @split_group(slot.group, (size + 1) / 2)
    spec split = @groups
    @groups[slot.group].blocks.shrink_to_fit()
    @groups[slot.group + 1].blocks.shrink_to_fit()
    prove identical(@groups, split)
  }
}

// Adds a block at the back, with the marks that it has. It fills each group before it starts the
// next, so building a chain in this way never splits one.
internal fn Chain.push_block(edit self, take added: Marked) {
  proved require @is_counted(), @count + added.block.count <= 1 << 56
  claim never panics
  claim @is_counted(), identical(@marked_row(), old @marked_row() + [added])
  claim identical(@row(), old @row() + [added.block])

  if @groups.is_empty() or @groups[@groups.size - 1].blocks.size >= @group_limit {
    @counts.insert(@groups.size, 0)
    @groups.push(Group {})
  }

  spec groups = @groups
  spec slot = Slot { group: groups.size - 1, block: groups[groups.size - 1].blocks.size }
  prove identical(flat(groups), old @marked_row())
  proof around_group(groups, slot.group)
  @count += added.block.count
  @counts.add_to_last(added.block.count)
  edit group = @groups[@groups.size - 1]
  group.counts.insert(group.blocks.size, added.block.count)
  group.blocks.push(added)
  proof inserted_in_group(groups, @groups, slot)
}

// Calling this before each `push_block` leaves groups half full, as inserts at the back would.
internal fn Chain.halve_last_group_if_full(edit self) {
  proved require @is_counted()
  claim never panics
  claim @is_counted(), identical(@marked_row(), old @marked_row())

  size = @groups.last()?.blocks.size else return
  if size >= max(@group_limit, 2) { @split_group(@groups.size - 1, size / 2) }
}

internal fn Chain.remove_block(edit self, slot: Slot) -> Block {
  spec rank = (old self).rank(slot)

  proved require @is_counted(), @has(slot)
  claim never panics
  claim @is_counted(), @count == old @count - result.count, identical(result, (old @row())[rank])
  claim identical(@marked_row(), (old @marked_row()).without(rank))
  claim identical(@row(), (old @row()).without(rank))

  proof finds_start(self, slot)

  at = slot.group
  removed = @groups[at].blocks.remove(slot.block).into_block()
  room.give_back(edit @groups[at].blocks, @groups[at].blocks.size + 1)
  @groups[at].counts.remove(slot.block)
  @counts.add(at, -Int(removed.count))
  @count -= removed.count
  proof inserted_in_group(@groups, old @groups, slot)
  prove @counts_match()

  if @groups[at].blocks.is_empty() { _ = @remove_group(at) } else { @join_groups_if_sparse(at) }
  @join_groups_if_sparse(at - 1)
  removed
}

// Puts another chain's blocks in place of `count` entries at an index, and returns the old ones.
// Both ends of that range have to lie between two blocks, or at an end.
internal fn Chain.splice(edit self, index: Int, count: Int, take added: Chain) -> Chain {
  require 0 <= index <= index + count <= @count, added.block_limit == @block_limit

  spec start = row.rank_at(old @row(), index)
  spec stop = row.rank_at(old @row(), index + count)

  proved require @is_counted(),
    added.is_counted(),
    @has_seam(start, index),
    @has_seam(stop, index + count)
  proved require start <= stop
  claim never panics except [too_long]
  claim @is_counted(), result.is_counted(), result.block_limit == @block_limit
  claim identical(
    @marked_row(),
    (old @marked_row())[..start] + added.marked_row() + (old @marked_row())[stop..],
  )
  claim identical(result.marked_row(), (old @marked_row())[start..stop])

  first = @start_group_at(index)
  end = @start_group_at(index + count)
  var removed = Chain.new(@block_limit, @group_limit)
  spec (groups, incoming) = (@groups, added.groups)
  prove first <= end and blocks_before(groups, first) == start
  prove @counts_match(),
    added.counts_match(),
    every group in groups + incoming { group.blocks.size > 0 }
  for at in first..end {
    invariant @groups.size == groups.size, identical(removed.groups, groups[first..at])

    removed.groups.push(replace(edit @groups[at], Group {}))
  }

  proof spliced_groups(groups, first, end, incoming)
  removed.count = count
  @count = counted(@count + added.count - count)

  seam = first + added.groups.size
  removed.counts = @counts.splice(first, end, take added.counts)
  old_size = @groups.size
  @groups.replace_range(first, end, take added.groups)
  room.give_back(edit @groups, old_size)

  prove identical(@groups, groups[..first] + incoming + groups[end..])
  spec (kept_row, removed_row) = (@marked_row(), removed.marked_row())
  for at in [seam, seam - 1, seam - 2, first, first - 1, first - 2] {
    invariant @is_counted(), identical(@marked_row(), kept_row)

    @join_groups_if_sparse(at)
  }

  for at in [removed.groups.size - 2, 0] {
    invariant removed.is_counted(), identical(removed.marked_row(), removed_row)

    removed.join_groups_if_sparse(at)
  }

  removed
}

// Changes the limit of the chain and of each block, all of which have to fit it.
internal fn Chain.set_limit(edit self, limit: Limit) {
  proved require @is_counted(), all_fit(@marked_row(), limit)
  claim never panics
  claim @is_counted(), have_new_limit(old @marked_row(), @marked_row(), limit)
  claim @block_limit == limit, @group_limit == old @group_limit

  spec was = @groups
  for at in 0..@groups.size {
    // The groups from this one on are as they were.
    invariant @groups.size == was.size, identical(@groups[at..], was[at..])

    // Those before it have the new limit. The prover would find this, but a reader needs it too.
    invariant groups_have_new_limit(was[..at], @groups[..at], limit)

    proof around_group(was, at)
    set_limits(edit @groups[at].blocks, limit)
  }

  @block_limit = limit
  proof limited_groups(was, @groups, limit)
}

fn set_limits(edit blocks: [Marked], limit: Limit) {
  proved require all_fit(blocks, limit)
  claim never panics
  claim have_new_limit(old blocks, blocks, limit)

  for edit each in blocks { each.set_limit(limit) }
}

// Frees the spare room in the lists of blocks and of counts.
internal fn Chain.trim_lists(edit self) {
  claim never panics
  claim identical(self, old self)

  for edit group in @groups {
    group.blocks.shrink_to_fit()
    group.counts.shrink_to_fit()
  }

  @groups.shrink_to_fit()
  @counts.shrink_to_fit()
}

// Returns the blocks in order. They stay in groups, so that a caller can free those as it goes.
internal fn Chain.into_groups(take self) -> List<List<Marked>> {
  claim never panics
  claim identical(ungrouped(result), @marked_row())

  var groups = List<List<Marked>>()
  for group in take @groups { groups.push(take group.blocks) }

  groups
}

// Makes the entry at `index` the first of a group, and returns that group.
fn Chain.start_group_at(edit self, index: Int) -> Size {
  spec rank = row.rank_at(old @row(), index)

  proved require @is_counted(), @has_seam(rank, index), 0 <= index <= @count
  claim never panics
  claim @is_counted(), identical(@marked_row(), old @marked_row())
  claim result <= @groups.size, blocks_before(@groups, result) == rank
  claim every at in 0..=old @groups.size {
    if blocks_before(old @groups, at) <= rank {
      at <= result and blocks_before(@groups, at) == blocks_before(old @groups, at)
    }
  }

  if index == @count { return @groups.size }
  (slot, in_block) = @locate(index)
  proof seam_is_found(self, rank, index, slot, in_block)
  prove every at in slot.group + 1..=@groups.size { blocks_before(@groups, at) > rank } by {
    ranks_rise(@groups, slot.group, at)
  }

  if in_block > 0 { panic("a chain can't be split inside a block") }
  if slot.block == 0 { return slot.group }
  @split_group(slot.group, slot.block)
  slot.group + 1
}

// Leaves `kept` blocks in a group, and moves the others to a new one after it.
fn Chain.split_group(edit self, at: Size, kept: Size) {
  proved require @is_counted(), at < @groups.size, 0 < kept < @groups[at].blocks.size
  claim never panics
  claim @is_counted(), identical(@marked_row(), old @marked_row())
  claim @groups.size == old @groups.size + 1
  claim every earlier in 0..=at {
    blocks_before(@groups, earlier) == blocks_before(old @groups, earlier)
  }

  claim blocks_before(@groups, at + 1) == blocks_before(old @groups, at) + kept

  spec whole = @groups[at].blocks
  proof groups_add_up(@groups, @groups.size)
  proof joined_blocks(whole[..kept], whole[kept..])
  proof blocks_add_up(whole[kept..], whole.size - kept)
  prove identical(whole[..kept] + whole[kept..], whole)

  edit group = @groups[at]
  counts = group.counts.splice(kept, group.blocks.size, Counts.new())

  // The larger part keeps the memory, so only the smaller is copied to a new place.
  moved = group.blocks.size - kept
  var blocks = List<Marked>()
  if moved <= kept {
    blocks = group.blocks.split_off(kept)
    room.give_back(edit group.blocks, kept + moved)
  } else {
    group.blocks.rotate_left(kept)
    first_part = group.blocks.split_off(moved)
    blocks = replace(edit group.blocks, first_part)
    room.give_back(edit blocks, kept + moved)
  }

  prove identical(blocks, whole[kept..]), identical(@groups[at].blocks, whole[..kept])
  prove counts.plain() == block_counts(blocks), counts.is_in_range()
  @counts.add(at, -counts.total())
  @counts.insert(at + 1, counts.total())
  @groups.insert(at + 1, Group { blocks, counts })
  proof split_in_two(old @groups, @groups, at)
  prove @counts.plain() == group_counts(@groups)
}

fn Chain.remove_group(edit self, at: Size) -> Group {
  proved require at < @groups.size, at < @counts.plain().size
  claim never panics
  claim identical(@groups, (old @groups).without(at)), identical(result, (old @groups)[at])
  claim @counts.plain() == (old @counts).plain().without(at), @count == old @count
  claim if result.blocks.size == 0 { identical(@marked_row(), old @marked_row()) }

  @counts.remove(at)
  removed = @groups.remove(at)
  room.give_back(edit @groups, @groups.size + 1)
  removed
}

// Joins a group to the next, if there are both. Half the limit is low enough that a split is never
// undone at once.
fn Chain.join_groups_if_sparse(edit self, at: Int) {
  proved require @is_counted(), at <= 1 << 50
  claim never panics
  claim @is_counted(), identical(@marked_row(), old @marked_row())

  if at < 0 or at + 1 >= @groups.size { return }
  seam = @groups[at].blocks.size
  if 2 * (seam + @groups[at + 1].blocks.size) > @group_limit { return }
  proof groups_add_up(@groups, @groups.size)
  proof joined_blocks(@groups[at].blocks, @groups[at + 1].blocks)
  Group { blocks, counts } = @remove_group(at + 1)
  proof blocks_add_up(blocks, blocks.size)
  prove counts.is_in_range()
  @counts.add(at, counts.total())
  @groups[at].blocks.append(blocks)
  _ = @groups[at].counts.splice(seam, seam, counts)
  proof split_in_two(@groups, old @groups, at)
  prove @counts.plain() == group_counts(@groups)
}
