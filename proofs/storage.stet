// Lemmas that let a bare block and a chain be treated alike.

part of storage

// Whether both hold the same values with the same limit, and a position means the same in each.
spec fn is_same_list(entries: Storage, blocks: Chain) -> Bool {
  edits.is_sound(blocks)
    and entries.holds(edits.items_of(blocks), blocks.block_limit)
    and every position: Position {
      every index: Int {
        entries.is_at(position, index) == edits.is_at(blocks, position, index)
      }
    }
}

proof fn is_same_as_block(entries: Storage, blocks: Chain) {
  require entries is :one(_), entries.is_sound(), edits.is_sound(blocks)
  require entries.block_limit() == blocks.block_limit
  require if entries.count() == 0 {
    blocks.count == 0
  } else {
    identical(entries.row(), blocks.row())
  }

  claim is_same_list(entries, blocks)

  prove every slot: Slot {
    if blocks.has(slot) { slot == Slot {} }
  } by {
    chain.only_first_has_rank_0(blocks, slot)
  }
}

// The entry at an index in a block is the list's value that far past the block's first.
pub proof fn reads_entry(entries: Storage, slot: Slot, in_block: Int) {
  require entries.is_sound(), entries.has(slot), 0 <= in_block < entries.block(slot).count

  spec found = entries.block(slot)
  spec index = entries.first_index(slot) + in_block
  spec offset = run.offset(found.items(), in_block)

  claim index < entries.count()
    and run.is_read_at(found.buffer, found.start + offset, entries.items()[index])
    and found.is_at(in_block + 1, offset + entry.size_of(entries.items()[index]))
    and entries.items()[index].is_stored()

  row.block_items(entries.row(), entries.rank(slot))
  block.reads_entry(entries.block(slot), in_block)
}

pub proof fn items_are_stored(entries: Storage) {
  require entries.is_sound()

  claim every item in entries.items() { item.is_stored() }

  row.items_are_stored(entries.row())
}

// A list's bytes depend only on its values, and not on how they're split into blocks.
pub proof fn has_bytes(entries: Storage, bytes: [u8]) {
  require entries.is_sound()

  claim run.holds(bytes, entries.items()) == (bytes == entries.bytes())

  row.bytes_hold_items(entries.row())
  if run.holds(bytes, entries.items()) { run.same_bytes(bytes, entries.bytes(), entries.items()) }
}

spec fn is_same_around(was: Storage, now: Storage, slot: Slot) -> Bool {
  was.has(slot)
    and now.has(slot)
    and now.block_limit() == was.block_limit()
    and now.rank(slot) == was.rank(slot)
    and now.first_index(slot) == was.first_index(slot)
    and identical(now.row()[..now.rank(slot)], was.row()[..was.rank(slot)])
    and identical(now.row()[now.rank(slot) + 1..], was.row()[was.rank(slot) + 1..])
}

// A block's entries follow those of the one before it, and only a bare block can be empty.
pub proof fn block_is_in_order(entries: Storage, slot: Slot) {
  require entries.is_sound(), entries.has(slot)

  spec end = entries.first_index(slot) + entries.block(slot).count

  claim entries.block(slot).is_sound(), entries is :one(_) or entries.block(slot).count > 0
  claim end == start_of(entries.row(), entries.rank(slot) + 1) <= entries.count()

  row.start_steps(entries.row(), entries.rank(slot))
}

pub proof fn has_empty_gap(entries: Storage, slot: Slot, gap: GapShape) {
  require entries.is_sound(),
    entries.has(slot),
    gap.count == 0,
    gap.size == 0,
    gap.first_left == gap.left
  require entries.block(slot).is_at(entries.block(slot).count - gap.left, gap.offset)

  claim entries.has_gap(slot, gap), entries.items_around(slot, gap) == entries.items()

  block.has_empty_gap(entries.block(slot), gap)
  row.around(entries.row(), entries.rank(slot))
  if entries is :many(blocks) { marked.has_empty_gap(blocks.marked(slot), gap) }
}

pub proof fn counts_around_gap(entries: Storage, slot: Slot, gap: GapShape) {
  require entries.has_gap(slot, gap)

  spec blocks = entries.row()
  spec rank = entries.rank(slot)
  spec end = entries.first_index(slot) + entries.block(slot).count

  claim row.items_in(blocks[..rank]).size == entries.first_index(slot)
  claim entries.items_around(slot, gap).size == entries.count() - gap.count
  claim end <= entries.count(), not entries.is_last(slot) or end == entries.count()

  row.cut(blocks[..rank], rank)
  row.cut(blocks[rank + 1..], blocks.size - rank - 1)
  row.around(blocks, rank)
}

// The entry after a gap can be read. If the gap can take it in, that removes just its value.
pub proof fn reads_after_gap(entries: Storage, slot: Slot, gap: GapShape) {
  require entries.has_gap(slot, gap), gap.left > 0

  spec found = entries.block(slot)
  spec items = entries.items_around(slot, gap)
  spec index = entries.first_index(slot) + found.count - gap.count - gap.left
  spec item = found.items_around(gap)[found.count - gap.count - gap.left]
  spec start = found.start + gap.offset + gap.size
  spec wider = gap.widened(entry.size_of(item))

  claim 0 <= index < items.size and items[index] == item, item.is_stored()
  claim run.is_read_at(found.buffer, start, item),
    found.follows_gap(gap, start, entry.size_of(item))
  claim if wider.size <= entries.max_gap(slot) { entries.has_gap(slot, wider) }
  claim entries.items_around(slot, wider) == items[..index] + items[index + 1..]

  counts_around_gap(entries, slot, gap)
  block.reads_after_gap(found, gap)
  if entries is :many(blocks) {
    marked.gap_widens(blocks.marked(slot), gap, start, entry.size_of(item))
  }
}
