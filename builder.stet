// Builds a list from the front, out of another's blocks or out of a run of bytes. Loading,
// compacting and changing the limit all do that, and differ only in their `Packing`.

import ./block { Block, Limit }
import ./chain { Chain }
import ./edits
import ./marked { Marked }
import ./row
import ./run
import ./storage { Storage }
import ./value { Value }

pub type Packing =
  // Each block takes as many entries as fit, and nothing keeps room for growing.
  | tight
  // Each block stays as it's given, unless it's over the limit or sparse beside the one before it.
  | as_given

// Returns a tight list with a copy of a run of entries.
internal fn from_bytes(bytes: [u8], limit: Limit) -> Storage {
  spec items = run.values_in(bytes)

  proved require run.holds(bytes, items)
  claim never panics
  claim terminates
  claim result.holds(items, limit), row.is_tight(result.row())

  var builder = Builder.new(limit, :tight)
  builder.add_bytes(bytes)
  builder.finish()
}

// Returns a list with a chain's entries. Each old block is reused or freed as it's reached, and so
// is each group's list.
internal fn from_chain(take blocks: Chain, limit: Limit, packing: Packing) -> Storage {
  proved require edits.is_sound(blocks)
  claim never panics
  claim terminates
  claim result.holds(edits.items_of(blocks), limit)
  claim if packing is :tight { row.is_tight(result.row()) }

  var builder = Builder.new(limit, packing)
  groups = blocks.into_groups()
  spec all = groups
  for at, group in take groups {
    invariant builder.holds(items_in(chain.ungrouped(all[..at])), limit), builder.packing == packing

    proof around_group(all, at)
    builder.add_all(group)
  }

  builder.finish()
}

// Only `last` can still take more entries.
type Builder { done: Chain, last: Marked, packing: Packing }
  claim every method { @packing == old @packing }

spec fn Builder.items(self) -> [Value] { edits.items_of(@done) + @last.block.items() }

spec fn Builder.is_sound(self) -> Bool { can_follow(@done, @last, @packing) }

spec fn Builder.holds(self, items: [Value], limit: Int) -> Bool {
  @is_sound() and @items() == items and @done.block_limit == limit
}

// Whether a chain would still be sound, and packed in this way, with this block at its back. Only
// the first may be empty.
spec fn can_follow(blocks: Chain, next: Marked, packing: Packing) -> Bool {
  all = blocks.row()
  edits.is_sound(blocks)
    and next.is_sound()
    and next.block.limit == blocks.block_limit
    and match packing {
      :tight =>
        row.is_tight(all) and (all.size == 0 or all[all.size - 1].is_too_full_for(next.block))
      :as_given =>
        all.size == 0 or next.block.count > 0 and not all[all.size - 1].should_join(next.block)
    }
}

inline fn Builder.new(limit: Limit, packing: Packing) -> Builder {
  claim never panics
  claim result.holds([], limit), result.packing == packing

  Builder { done: Chain.new(limit), last: Marked.without_marks(Block.new(limit)), packing }
}

// The blocks may have any limit.
fn Builder.add_all(edit self, take blocks: List<Marked>) {
  spec all = old blocks

  proved require @is_sound(), every each in blocks { each.is_sound() and each.block.count > 0 }
  proved require @items().size + items_in(blocks).size <= 1 << 56
  claim never panics
  claim terminates
  claim @holds(old @items() + items_in(all), old @done.block_limit)

  for at, each in take blocks {
    invariant @holds(old @items() + items_in(all[..at]), old @done.block_limit)

    proof around_block(all, at)
    @add(each)
  }
}

fn Builder.add(edit self, take next: Marked) {
  proved require @is_sound(), next.is_sound(), 0 < next.block.count <= (1 << 56) - @items().size
  claim never panics
  claim terminates
  claim @holds(old @items() + next.block.items(), old @done.block_limit)

  if next.block.fits(@done.block_limit) {
    next.set_limit(@done.block_limit)
    @add_fitting(next)
  } else {
    @add_bytes(next.block.bytes())
  }
}

// Cuts a run of entries into blocks from the front, each with as many as fit.
inline fn Builder.add_bytes(edit self, bytes: [u8]) {
  spec items = run.values_in(bytes)

  proved require @is_sound(), run.holds(bytes, items), @items().size + items.size <= 1 << 56
  claim never panics
  claim terminates
  claim @holds(old @items() + items, old @done.block_limit)

  var start = 0
  while start < bytes.size {
    spec rest = run.values_in(bytes[start..])

    invariant @items() + rest == old @items() + items
    decreases bytes.size - start

    piece = Block.from_front(bytes[start..], @done.block_limit)
    proof run.holds_split(bytes[start..], rest, piece.count)
    proof run.values_are_held(bytes[start + piece.size()..], rest[piece.count..])
    start += piece.size()
    @add_fitting(Marked.without_marks(piece))
  }
}

// A block that gives up no entries keeps its buffer, so an oversized entry is never copied.
fn Builder.add_fitting(edit self, take next: Marked) {
  proved require @is_sound(), next.is_sound(), next.block.limit == @done.block_limit
  proved require 0 < next.block.count <= (1 << 56) - @items().size
  claim never panics
  claim @holds(old @items() + next.block.items(), old @done.block_limit)

  if @last.block.count == 0 {
    @last = next
    return
  }

  match @packing {
    :tight => @last.fill_from(edit next)
    :as_given => if @last.block.should_join(next.block) { @last.append_unmarked(next.take_all()) }
  }

  if next.block.count > 0 { add_done(edit @done, replace(edit @last, next), @packing) }
}

inline fn Builder.finish(take self) -> Storage {
  proved require @is_sound(), @items().size <= 1 << 56
  claim never panics
  claim result.holds(@items(), @done.block_limit)
  claim if @packing is :tight { row.is_tight(result.row()) }

  if @done.count == 0 {
    if @packing is :tight { @last.trim() }
    return :one((take @last).into_block())
  }

  add_done(edit @done, take @last, @packing)
  if @packing is :tight { @done.trim_lists() }
  :many(Box.of(take @done))
}

fn add_done(edit blocks: Chain, take added: Marked, packing: Packing) {
  spec rank = old blocks.row().size

  proved require can_follow(blocks, added, packing)
  proved require 0 < added.block.count <= (1 << 56) - blocks.count
  claim never panics
  claim blocks.block_limit == old blocks.block_limit
  claim edits.holds(blocks, edits.items_of(old blocks) + added.block.items())
  claim blocks.row().size == rank + 1 and blocks.row()[rank].size() == added.block.size()
  claim match packing {
    :tight => row.is_tight(blocks.row())
    :as_given => identical(blocks.row(), old blocks.row() + [added.block])
  }

  if packing is :tight {
    added.trim()

    // Almost any insert will split a tight block, and half-full groups can take the new ones.
    blocks.halve_last_group_if_full()
  }

  proof block.reads_entry(added.block, 0)
  added.refresh()
  blocks.push_block(added)
  proof edits.added_block(old blocks, blocks, rank)
}

// The rest of this file is only for the proofs.

spec fn items_in(blocks: [Marked]) -> [Value] { row.items_in(chain.unmarked(blocks)) }

proof fn joined(head: [Marked], tail: [Marked]) {
  claim items_in(head + tail) == items_in(head) + items_in(tail)

  row.joined(chain.unmarked(head), chain.unmarked(tail))
}

proof fn around_block(blocks: [Marked], at: Int) {
  require 0 <= at < blocks.size

  claim items_in(blocks[..at + 1]) == items_in(blocks[..at]) + blocks[at].block.items()
  claim items_in(blocks[..at + 1]).size <= items_in(blocks).size

  joined(blocks[..at + 1], blocks[at + 1..])
}

proof fn around_group(groups: [List<Marked>], at: Int) {
  require 0 <= at < groups.size

  spec all = chain.ungrouped(groups)
  spec before = chain.ungrouped(groups[..at])
  spec through = chain.ungrouped(groups[..at + 1])

  claim before.size <= through.size <= all.size
    and identical(groups[at], all[before.size..through.size])
  claim items_in(through) == items_in(before) + items_in(groups[at])
  claim items_in(through).size <= items_in(all).size

  joined(before, groups[at])
  joined(through, chain.ungrouped(groups[at + 1..]))
}
