// Moves a list to another block limit. A block is split if it's over the new limit, or joined to a
// neighbor if the two are sparse under it, and is otherwise kept.

import ./block { Block, Limit }
import ./chain { Chain, Slot }
import ./edits
import ./marked { Marked }
import ./row
import ./run
import ./storage { Storage }
import ./value { Value }

internal fn set(edit entries: Storage, limit: Limit) {
  proved require entries.is_sound()
  claim never panics
  claim terminates
  claim entries.holds(old entries.items(), limit)
  claim if row.suits(old entries.row(), limit) { row.same_blocks(old entries.row(), entries.row()) }

  match edit entries {
    :one(only) if only.fits(limit) => only.set_limit(limit)
    :many(blocks) if suits(blocks.value, limit) => {
      blocks.set_limit(limit)
      proof row.same_items(old entries.row(), blocks.row())
    }
    else => entries = refitted(entries.take_all().into_chain(), limit)
  }
}

// Whether no block would have to be split or joined under this limit.
fn suits(blocks: Chain, limit: Limit) -> Bool {
  proved require edits.is_sound(blocks), blocks.count > 0
  claim never panics
  claim terminates
  claim result == row.suits(blocks.row(), limit)

  spec all = blocks.row()
  var slot = Slot {}
  while blocks.block(slot).fits(limit) {
    spec rank = blocks.rank(slot)

    invariant every at in 0..rank { all[at].fits(limit) }
    invariant every at in 1..=rank { 4 * (all[at - 1].size() + all[at].size()) > 3 * limit }
    decreases all.size - rank

    next = blocks.after(slot) else return true
    if blocks.block(slot).size() + blocks.block(next).size() <= 3 * Int(limit) / 4 { return false }
    slot = next
  }

  false
}

// Splitting and joining in place would shift a long chain's counts for every block. So the blocks
// move to a new chain, and each old group's list is freed as it's passed.
fn refitted(take blocks: Chain, limit: Limit) -> Storage {
  proved require edits.is_sound(blocks)
  claim never panics
  claim terminates
  claim result.holds(edits.items_of(blocks), limit)

  var fitter = Fitter.new(limit)
  groups = blocks.into_marked_groups()
  spec all = groups
  for at, group in take groups {
    invariant fitter.holds(items_in(chain.ungrouped(all[..at])), limit)

    proof around_group(all, at)
    fitter.add_all(group)
  }

  fitter.finish()
}

// Makes a list from blocks of any limit, which are given in order. Only `last` can still be joined.
type Fitter { done: Chain, last: Marked }

spec fn Fitter.items(self) -> [Value] { edits.items_of(@done) + @last.block.items() }

spec fn Fitter.is_sound(self) -> Bool { can_follow(@done, @last) }

spec fn Fitter.holds(self, items: [Value], limit: Int) -> Bool {
  @is_sound() and @items() == items and @done.block_limit == limit
}

// Whether a chain would still be sound with this block at its back. Only the first may be empty.
spec fn can_follow(blocks: Chain, next: Marked) -> Bool {
  all = blocks.row()
  edits.is_sound(blocks)
    and next.is_sound()
    and next.block.limit == blocks.block_limit
    and (all.size == 0 or next.block.count > 0 and not all[all.size - 1].should_join(next.block))
}

fn Fitter.new(limit: Limit) -> Fitter {
  claim never panics
  claim result.holds([], limit)

  Fitter { done: Chain.new(limit), last: Marked.new(Block.new(limit)) }
}

fn Fitter.add_all(edit self, take blocks: List<Marked>) {
  spec all = old blocks

  proved require @is_sound(), every each in blocks { each.is_sound() and each.block.count > 0 }
  proved require @items().size + items_in(blocks).size <= 1 << 56
  claim never panics
  claim terminates
  claim @holds(old @items() + items_in(all), old @done.block_limit)

  for at, each in take blocks {
    invariant @holds(old @items() + items_in(all[..at]), old @done.block_limit)

    proof around_block(all, at)
    @add(each)
  }
}

fn Fitter.add(edit self, take next: Marked) {
  proved require @is_sound(), next.is_sound(), 0 < next.block.count <= (1 << 56) - @items().size
  claim never panics
  claim terminates
  claim @holds(old @items() + next.block.items(), old @done.block_limit)

  if next.block.fits(@done.block_limit) {
    next.set_limit(@done.block_limit)
    @add_fitting(next)
  } else {
    @add_in_pieces(next.block.bytes())
  }
}

fn Fitter.add_in_pieces(edit self, bytes: [u8]) {
  spec items = run.values_in(bytes)

  proved require @is_sound(), run.holds(bytes, items), @items().size + items.size <= 1 << 56
  claim never panics
  claim terminates
  claim @holds(old @items() + items, old @done.block_limit)

  var start = 0
  while start < bytes.size {
    spec rest = run.values_in(bytes[start..])

    invariant @items() + rest == old @items() + items
    decreases bytes.size - start

    piece = Block.from_front(bytes[start..], @done.block_limit)
    proof run.holds_split(bytes[start..], rest, piece.count)
    proof run.values_are_held(bytes[start + piece.size()..], rest[piece.count..])
    start += piece.size()
    @add_fitting(Marked.new(piece))
  }
}

fn Fitter.add_fitting(edit self, take next: Marked) {
  proved require @is_sound(), next.is_sound(), next.block.limit == @done.block_limit
  proved require 0 < next.block.count <= (1 << 56) - @items().size
  claim never panics
  claim @holds(old @items() + next.block.items(), old @done.block_limit)

  if @last.block.count == 0 {
    @last = next
  } else if @last.block.should_join(next.block) {
    @last.append_unmarked(next.block)
  } else {
    add_done(edit @done, replace(edit @last, next))
  }
}

fn Fitter.finish(take self) -> Storage {
  proved require @is_sound(), @items().size <= 1 << 56
  claim never panics
  claim result.holds(@items(), @done.block_limit)

  if @done.count == 0 { return :one((take @last).into_block()) }
  add_done(edit @done, take @last)
  :many(Box.of(take @done))
}

fn add_done(edit blocks: Chain, take added: Marked) {
  proved require can_follow(blocks, added), 0 < added.block.count <= (1 << 56) - blocks.count
  claim never panics
  claim blocks.block_limit == old blocks.block_limit
  claim edits.holds(blocks, edits.items_of(old blocks) + added.block.items())
  claim identical(blocks.row(), old blocks.row() + [added.block])

  added.refresh()
  blocks.push_block(added)
  proof edits.added_block(old blocks, blocks, old blocks.row().size)
}

// The rest of this file is only for the proofs.

spec fn items_in(blocks: [Marked]) -> [Value] { row.items_in(chain.unmarked(blocks)) }

proof fn joined(head: [Marked], tail: [Marked]) {
  claim items_in(head + tail) == items_in(head) + items_in(tail)

  row.joined(chain.unmarked(head), chain.unmarked(tail))
}

proof fn around_block(blocks: [Marked], at: Int) {
  require 0 <= at < blocks.size

  claim items_in(blocks[..at + 1]) == items_in(blocks[..at]) + blocks[at].block.items()
  claim items_in(blocks[..at + 1]).size <= items_in(blocks).size

  joined(blocks[..at + 1], blocks[at + 1..])
}

proof fn around_group(groups: [List<Marked>], at: Int) {
  require 0 <= at < groups.size

  spec all = chain.ungrouped(groups)
  spec before = chain.ungrouped(groups[..at])
  spec through = chain.ungrouped(groups[..at + 1])

  claim before.size <= through.size <= all.size
    and identical(groups[at], all[before.size..through.size])
  claim items_in(through) == items_in(before) + items_in(groups[at])
  claim items_in(through).size <= items_in(all).size

  joined(before, groups[at])
  joined(through, chain.ungrouped(groups[at + 1..]))
}
