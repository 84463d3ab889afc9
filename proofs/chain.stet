// Lemmas that lead from a change to a chain's groups to the change in its row of blocks.

part of chain

spec fn flat(groups: [Group]) -> [Marked] {
  opaque

  claim if groups.size == 0 { result.size == 0 }
  claim if groups.size == 1 { identical(result, groups[0].blocks) }

  groups.flat_map(group => group.blocks)
}

pub spec fn ungrouped(groups: [List<Marked>]) -> [Marked] { groups.flat_map(group => group) }

pub spec fn unmarked(blocks: [Marked]) -> [Block] {
  opaque

  claim result.size == blocks.size
  claim every at in 0..blocks.size { identical(result[at], blocks[at].block) }

  blocks.map(each => each.block)
}

spec fn block_counts(blocks: [Marked]) -> [Int] {
  opaque

  claim result.size == blocks.size
  claim every at in 0..blocks.size { result[at] == blocks[at].block.count }

  blocks.map(each => Int(each.block.count))
}

spec fn group_counts(groups: [Group]) -> [Int] {
  opaque

  claim result.size == groups.size
  claim every at in 0..groups.size { result[at] == entries_of(groups[at].blocks) }

  groups.map(group => entries_of(group.blocks))
}

spec fn entries_of(blocks: [Marked]) -> Int { total(unmarked(blocks)) }

spec fn blocks_before(groups: [Group], at: Int) -> Int {
  opaque

  claim result >= 0, if at == 0 { result == 0 }
  claim if at >= groups.size { result == flat(groups).size }

  flat(groups[..max(0, min(at, groups.size))]).size
}

// The slot of the first or the last block.
pub spec fn Chain.end_slot(self, side: Side) -> Slot {
  claim if @is_counted() and @count > 0 {
    @has(result) and @rank(result) == if side is :front { 0 } else { @row().size - 1 }
  } by {
    around_group(@groups, @groups.size - 1)
  }

  if side is :front or @groups.size == 0 { return Slot {} }
  Slot { group: @groups.size - 1, block: max(0, @groups[@groups.size - 1].blocks.size - 1) }
}

pub proof fn only_first_has_rank_0(blocks: Chain, slot: Slot) {
  require blocks.is_counted(), blocks.has(slot), blocks.rank(slot) == 0

  claim slot == Slot {}

  if slot.group > 0 { around_group(blocks.groups, slot.group - 1) }
}

proof fn joined_blocks(head: [Marked], tail: [Marked]) {
  claim entries_of(head + tail) == entries_of(head) + entries_of(tail)
  claim block_counts(head + tail) == block_counts(head) + block_counts(tail)
}

proof fn joined_groups(head: [Group], tail: [Group]) {
  claim identical(flat(head + tail), flat(head) + flat(tail))
  claim entries_of(flat(head + tail)) == entries_of(flat(head)) + entries_of(flat(tail))
}

// Cutting the groups in two cuts the row in two.
proof fn cut_groups(groups: [Group], at: Int) {
  require 0 <= at <= groups.size

  spec rank = blocks_before(groups, at)

  claim rank <= flat(groups).size
  claim identical(flat(groups[..at]), flat(groups)[..rank])
  claim identical(flat(groups[at..]), flat(groups)[rank..])
  claim entries_of(flat(groups[..at])) == start_of(unmarked(flat(groups)), rank)
  claim entries_of(flat(groups[..at])) + entries_of(flat(groups[at..])) == entries_of(flat(groups))

  joined_groups(groups[..at], groups[at..])
  prove identical(unmarked(flat(groups[..at])), unmarked(flat(groups))[..rank])
}

proof fn spliced_groups(groups: [Group], first: Int, end: Int, added: [Group]) {
  require 0 <= first <= end <= groups.size

  spec all = flat(groups)
  spec start = blocks_before(groups, first)
  spec stop = blocks_before(groups, end)
  spec after = flat(groups[..first] + added + groups[end..])
  spec removed = flat(groups[first..end])

  claim start <= stop <= all.size
  claim identical(after, all[..start] + flat(added) + all[stop..])
  claim identical(removed, all[start..stop])
  claim entries_of(removed) == start_of(unmarked(all), stop) - start_of(unmarked(all), start)
  claim entries_of(after) == entries_of(all) - entries_of(removed) + entries_of(flat(added))

  cut_groups(groups, end)
  joined_groups(groups[..first], groups[first..end])
  joined_groups(groups[..first], added)
  joined_groups(groups[..first] + added, groups[end..])
}

proof fn around_group(groups: [Group], at: Int) {
  require 0 <= at < groups.size

  spec start = blocks_before(groups, at)
  spec stop = blocks_before(groups, at + 1)

  claim start + groups[at].blocks.size == stop <= flat(groups).size
  claim identical(flat(groups)[start..stop], groups[at].blocks)
  claim entries_of(groups[at].blocks) <= entries_of(flat(groups))

  spliced_groups(groups, at, at + 1, [])
}

proof fn ranks_rise(groups: [Group], first: Int, end: Int) {
  require 0 <= first < end <= groups.size

  claim blocks_before(groups, first) + groups[first].blocks.size <= blocks_before(groups, end)

  around_group(groups, first)
  spliced_groups(groups, first + 1, end, [])
}

proof fn blocks_add_up(blocks: [Marked], at: Int) {
  require 0 <= at <= blocks.size

  claim block_counts(blocks)[..at].sum() == entries_of(blocks[..at])

  if at > 0 { blocks_add_up(blocks, at - 1) }
}

proof fn groups_add_up(groups: [Group], at: Int) {
  require 0 <= at <= groups.size

  claim group_counts(groups)[..at].sum()
    == start_of(unmarked(flat(groups)), blocks_before(groups, at))
  claim every earlier in 0..at {
    0 <= group_counts(groups)[earlier] <= entries_of(flat(groups))
  }

  if at > 0 {
    groups_add_up(groups, at - 1)
    spliced_groups(groups, at - 1, at, [])
  }
}

// The two levels of counts add up to where a block starts.
proof fn finds_start(blocks: Chain, slot: Slot) {
  require blocks.is_counted(), blocks.has(slot)

  spec group = blocks.groups[slot.group]
  spec start = start_of(blocks.row(), blocks.rank(slot))

  claim start
    == blocks.counts.plain()[..slot.group].sum() + group.counts.plain()[..slot.block].sum()
  claim start + blocks.block(slot).count
    == start_of(blocks.row(), blocks.rank(slot) + 1)
    <= blocks.count
  claim if slot == blocks.end_slot(:back) { blocks.rank(slot) == blocks.row().size - 1 }

  groups_add_up(blocks.groups, slot.group)
  blocks_add_up(group.blocks, slot.block)
  around_group(blocks.groups, slot.group)
  cut_groups(blocks.groups, slot.group)
  head = flat(blocks.groups[..slot.group])
  joined_blocks(head, group.blocks[..slot.block])
  prove identical(blocks.row()[..blocks.rank(slot)], unmarked(head + group.blocks[..slot.block]))
}

// Looking up the index of a seam finds the block that follows it, or else the end of the last.
proof fn seam_is_found(blocks: Chain, rank: Int, index: Int, slot: Slot, in_block: Int) {
  require blocks.is_counted(), blocks.has_seam(rank, index), blocks.has(slot)
  require start_of(blocks.row(), blocks.rank(slot)) + in_block == index
  require 0 <= in_block, index == blocks.count or in_block < blocks.block(slot).count

  claim if index == blocks.count {
    rank == blocks.row().size
  } else {
    rank == blocks.rank(slot) and in_block == 0
  }
}

spec fn differ_only_at(before: [Group], after: [Group], at: Int) -> Bool {
  0 <= at < before.size == after.size
    and every other in 0..before.size { other == at or identical(after[other], before[other]) }
}

// A splice of one group's blocks is the same splice of the row.
proof fn spliced_in_group(
  before: [Group],
  after: [Group],
  at: Int,
  first: Int,
  end: Int,
  added: [Marked],
) {
  require differ_only_at(before, after, at), 0 <= first <= end <= before[at].blocks.size
  require identical(after[at].blocks, before[at].blocks[..first] + added + before[at].blocks[end..])

  spec start = blocks_before(before, at)
  spec growth = entries_of(added) - entries_of(before[at].blocks[first..end])

  claim start + end <= flat(before).size, blocks_before(after, at) == start
  claim identical(flat(after), flat(before)[..start + first] + added + flat(before)[start + end..])
  claim entries_of(after[at].blocks) == entries_of(before[at].blocks) + growth
  claim entries_of(flat(after)) == entries_of(flat(before)) + growth

  blocks = before[at].blocks
  spliced_groups(before, at, at + 1, [after[at]])
  joined_blocks(blocks[..first] + added, blocks[end..])
}

proof fn inserted_in_group(before: [Group], after: [Group], slot: Slot) {
  require differ_only_at(before, after, slot.group), slot.block < after[slot.group].blocks.size
  require identical(before[slot.group].blocks, after[slot.group].blocks.without(slot.block))

  spec rank = blocks_before(before, slot.group) + slot.block
  spec added = after[slot.group].blocks[slot.block]

  claim rank <= flat(before).size, blocks_before(after, slot.group) + slot.block == rank
  claim identical(flat(after), flat(before)[..rank] + [added] + flat(before)[rank..])
  claim entries_of(after[slot.group].blocks)
    == entries_of(before[slot.group].blocks) + added.block.count
  claim entries_of(flat(after)) == entries_of(flat(before)) + added.block.count

  spliced_in_group(before, after, slot.group, slot.block, slot.block, [added])
}

proof fn split_in_two(before: [Group], after: [Group], at: Int) {
  require 0 <= at < before.size, after.size == before.size + 1
  require identical(after[..at], before[..at]), identical(after[at + 2..], before[at + 1..])
  require identical(after[at].blocks + after[at + 1].blocks, before[at].blocks)

  claim identical(flat(after), flat(before))
  claim every earlier in 0..=at {
    blocks_before(after, earlier) == blocks_before(before, earlier)
  }

  claim blocks_before(after, at + 1) == blocks_before(after, at) + after[at].blocks.size

  joined_groups([after[at]], [after[at + 1]])
  spliced_groups(before, at, at + 1, [after[at]] + [after[at + 1]])
  around_group(after, at)
}

proof fn same_ranks(before: [Group], after: [Group], at: Int) {
  require before.size == after.size, 0 <= at <= before.size
  require every each in 0..before.size { after[each].blocks.size == before[each].blocks.size }

  claim blocks_before(after, at) == blocks_before(before, at)

  if at > 0 {
    same_ranks(before, after, at - 1)
    around_group(before, at - 1)
    around_group(after, at - 1)
  }
}

// Whether just one block has changed, and all three counts have changed as its own has.
spec fn is_recounted(was: Chain, now: Chain, slot: Slot) -> Bool {
  if not (was.has(slot) and now.has(slot) and was.counts_match()) { return false }
  (before, after) = (was.groups[slot.group], now.groups[slot.group])
  added = Int(after.blocks[slot.block].block.count) - before.blocks[slot.block].block.count
  differ_only_at(was.groups, now.groups, slot.group)
    and identical(after.blocks, before.blocks.with_item_at(slot.block, after.blocks[slot.block]))
    and after.counts.plain() == counts.added_at(before.counts.plain(), slot.block, added)
    and now.counts.plain() == counts.added_at(was.counts.plain(), slot.group, added)
    and now.count == was.count + added
}

proof fn recounted(was: Chain, now: Chain, slot: Slot) {
  require was.is_counted(), is_recounted(was, now, slot)

  claim now.is_counted()
  claim identical(now.marked_row(), was.marked_row().with_item_at(was.rank(slot), now.marked(slot)))
  claim every other: Slot { now.rank(other) == was.rank(other) } by {
    same_ranks(was.groups, now.groups, min(other.group, was.groups.size))
  }

  groups_add_up(was.groups, was.groups.size)
  spliced_in_group(was.groups, now.groups, slot.group, slot.block, slot.block + 1, [
    now.marked(slot),
  ])
  prove now.groups[slot.group].counts.plain() == block_counts(now.groups[slot.group].blocks)
  prove now.counts.plain() == group_counts(now.groups)
}

spec fn all_fit(blocks: [Marked], limit: Limit) -> Bool {
  every each in blocks { each.is_sound() and each.block.fits(limit) }
}

spec fn have_new_limit(before: [Marked], after: [Marked], limit: Int) -> Bool {
  before.size == after.size
    and every at in 0..after.size { after[at].has_new_limit(before[at], limit) }
}

spec fn groups_have_new_limit(before: [Group], after: [Group], limit: Int) -> Bool {
  before.size == after.size and every at in 0..after.size {
    have_new_limit(before[at].blocks, after[at].blocks, limit)
      and identical(after[at].counts, before[at].counts)
  }
}

// A new limit for each group's blocks is one for the whole row, and changes no count.
proof fn limited_groups(before: [Group], after: [Group], limit: Int) {
  require groups_have_new_limit(before, after, limit)

  claim have_new_limit(flat(before), flat(after), limit)
  claim entries_of(flat(after)) == entries_of(flat(before))
  claim group_counts(after) == group_counts(before)
  claim every at in 0..after.size {
    block_counts(after[at].blocks) == block_counts(before[at].blocks)
  }

  if after.size > 0 {
    last = after.size - 1
    limited_groups(before[..last], after[..last], limit)
    joined_groups(before[..last], [before[last]])
    joined_groups(after[..last], [after[last]])
    row.same_items(unmarked(before[last].blocks), unmarked(after[last].blocks))
  }
}
