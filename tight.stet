// Packs entries tightly: from the front, each block takes as many as fit, and no buffer keeps room
// for growing.

import ./block { Block, Limit }
import ./chain { Chain, Slot, too_long }
import ./edits
import ./row
import ./run
import ./storage { Storage }
import ./value { Value }

// Returns a list with a copy of a run of entries.
internal fn of_bytes(bytes: [u8], limit: Limit) -> Storage {
  spec items = run.values_in(bytes)

  proved require run.holds(bytes, items)
  claim never panics
  claim terminates
  claim result.holds(items, limit), row.is_tight(result.row())

  var packer = Packer.new(limit), done = 0
  while done < bytes.size {
    spec rest = run.values_in(bytes[done..])

    invariant packer.is_sound(), packer.last.limit == limit, packer.items() + rest == items
    decreases bytes.size - done

    next = Block.from_front(bytes[done..], limit)
    proof run.holds_split(bytes[done..], rest, next.count)
    proof run.values_are_held(bytes[done + next.size()..], rest[next.count..])
    done += next.size()
    packer.add(next)
  }

  packer.finish()
}

internal fn compact(edit entries: Storage) {
  proved require entries.is_sound()
  claim never panics
  claim terminates
  claim entries.holds(old entries.items(), old entries.block_limit()), row.is_tight(entries.row())
  claim if row.is_tight(old entries.row()) { identical(entries, old entries) }

  match edit entries {
    :one(only) => only.trim()
    :many(blocks) => if is_tight(blocks.value) {
      blocks.trim_lists()
    } else {
      entries = repacked(entries.take_all().into_chain())
    }
  }
}

fn is_tight(blocks: Chain) -> Bool {
  proved require edits.is_sound(blocks), blocks.count > 0
  claim never panics
  claim terminates
  claim result == row.is_tight(blocks.row())

  var slot = Slot {}
  while blocks.block(slot).is_trim() {
    spec rank = blocks.rank(slot)

    invariant every at in 0..rank { blocks.row()[at].is_trim() }
    invariant every at in 1..=rank { blocks.row()[at - 1].is_too_full_for(blocks.row()[at]) }
    decreases blocks.row().size - rank

    next = blocks.after(slot) else return true
    if blocks.block(slot).accepts(blocks.block(next).first_size()) { return false }
    slot = next
  }

  false
}

// Each old block is reused or freed as it's reached, and so is each group's list.
fn repacked(take blocks: Chain) -> Storage {
  proved require edits.is_sound(blocks)
  claim never panics
  claim terminates
  claim result.holds(edits.items_of(blocks), blocks.block_limit), row.is_tight(result.row())

  var packer = Packer.new(blocks.block_limit)
  groups = blocks.into_groups()
  spec all = groups
  for at, group in take groups {
    invariant packer.is_sound(), packer.last.limit == (old blocks).block_limit
    invariant packer.items() == row.items_in(row.ungrouped(all[..at]))

    proof row.around_group(all, at)
    packer.add_all(group)
  }

  packer.finish()
}

// Makes a tight list from blocks that are given in order. Only `last` can take more entries.
type Packer { full: Chain, last: Block }

spec fn Packer.items(self) -> [Value] { edits.items_of(@full) + @last.items() }

spec fn Packer.is_sound(self) -> Bool { can_follow(@full, @last) }

// Whether a chain is tight, and has no room for the first entry of a block that comes next.
spec fn can_follow(blocks: Chain, next: Block) -> Bool {
  all = blocks.row()
  edits.is_sound(blocks)
    and row.is_tight(all)
    and next.is_sound()
    and next.limit == blocks.block_limit
    and (all.size == 0 or all[all.size - 1].is_too_full_for(next))
}

fn Packer.new(limit: Limit) -> Packer {
  claim never panics
  claim result.is_sound(), result.items() == [], result.last.limit == limit

  Packer { full: Chain.new(limit), last: Block.new(limit) }
}

// A block that gives up no entries keeps its buffer, so an oversized entry is never copied.
fn Packer.add(edit self, take next: Block) {
  proved require @is_sound(), next.is_sound(), next.limit == @last.limit
  proved require @items().size + next.count <= 1 << 56
  claim never panics
  claim @is_sound(), @items() == old @items() + next.items(), @last.limit == old @last.limit

  if @last.count > 0 {
    @last.fill_from(edit next)
    if next.count == 0 { return }
    add_trimmed(edit @full, @last.take_all())
  }

  @last = next
}

fn Packer.add_all(edit self, take blocks: List<Block>) {
  spec all = old blocks

  proved require @is_sound(), row.is_whole(blocks, @last.limit, -1)
  proved require @items().size + row.items_in(blocks).size <= 1 << 56
  claim never panics
  claim @is_sound(), @items() == old @items() + row.items_in(all), @last.limit == old @last.limit

  for at, each in take blocks {
    invariant @is_sound(), @last.limit == old @last.limit
    invariant @items() == old @items() + row.items_in(all[..at])

    proof row.around(all, at)
    proof row.joined(all[..at], [all[at]])
    @add(each)
  }
}

fn Packer.finish(take self) -> Storage {
  proved require @is_sound(), @items().size <= 1 << 56
  claim never panics
  claim result.holds(@items(), @last.limit), row.is_tight(result.row())

  if @full.count == 0 {
    @last.trim()
    return :one(take @last)
  }

  add_trimmed(edit @full, take @last)
  @full.trim_lists()
  :many(Box.of(take @full))
}

fn add_trimmed(edit blocks: Chain, take added: Block) {
  spec rank = old blocks.row().size

  proved require can_follow(blocks, added), 0 < added.count <= (1 << 56) - blocks.count
  claim never panics
  claim blocks.block_limit == old blocks.block_limit
  claim edits.holds(blocks, edits.items_of(old blocks) + added.items()), row.is_tight(blocks.row())
  claim blocks.row().size == rank + 1 and blocks.row()[rank].size() == added.size()

  added.trim()
  proof block.reads_entry(added, 0)
  prove blocks.has_seam(rank, blocks.count)
  blocks.insert_block(blocks.count, added)
  proof edits.added_block(old blocks, blocks, rank)
}
