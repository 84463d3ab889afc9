// Packs entries tightly: from the front, each block takes as many as fit, and no buffer keeps room
// for growing.

import ./block { Block, Limit }
import ./chain { Chain, Slot, too_long }
import ./edits
import ./row
import ./run
import ./storage { Storage }
import ./value { Value }

// Returns a list with a copy of a run of entries.
internal fn of_bytes(bytes: [u8], limit: Limit) -> Storage {
  spec items = run.values_in(bytes)

  proved require run.holds(bytes, items)
  claim never panics
  claim result.holds(items, limit), row.is_tight(result.row())

  var packer = Packer.new(limit), done = 0
  while done < bytes.size {
    next = Block.from_front(bytes[done..], limit)
    done += next.size()
    packer.add(next)
  }

  packer.finish()
}

internal fn compact(edit entries: Storage) {
  proved require entries.is_sound()
  claim never panics
  claim entries.holds(old entries.items(), old entries.block_limit()), row.is_tight(entries.row())
  claim if row.is_tight(old entries.row()) { identical(entries, old entries) }

  match edit entries {
    :one(only) => only.trim()
    :many(blocks) => if is_tight(blocks.value) {
      blocks.trim_lists()
    } else {
      entries = repacked(entries.take_all().into_chain())
    }
  }
}

fn is_tight(blocks: Chain) -> Bool {
  proved require edits.is_sound(blocks), blocks.count > 0
  claim never panics
  claim result == row.is_tight(blocks.row())

  var slot = Slot {}
  while blocks.block(slot).is_trim() {
    next = blocks.after(slot) else return true
    if blocks.block(slot).accepts(blocks.block(next).first_size()) { return false }
    slot = next
  }

  false
}

// Each old block is reused or freed as it's reached, and so is each group's list.
fn repacked(take blocks: Chain) -> Storage {
  proved require edits.is_sound(blocks)
  claim never panics
  claim result.holds(edits.items_of(blocks), blocks.block_limit), row.is_tight(result.row())

  var packer = Packer.new(blocks.block_limit)
  for group in take blocks.into_groups() {
    for each in take group { packer.add(each) }
  }

  packer.finish()
}

// Makes a tight list from blocks that are given in order. Only `last` can take more entries.
type Packer { full: Chain, last: Block }

fn Packer.new(limit: Limit) -> Packer { Packer { full: Chain.new(limit), last: Block.new(limit) } }

// A block that gives up no entries keeps its buffer, so an oversized entry is never copied.
fn Packer.add(edit self, take next: Block) {
  if @last.count > 0 {
    @last.fill_from(edit next)
    if next.count == 0 { return }
    add_trimmed(edit @full, @last.take_all())
  }

  @last = next
}

fn Packer.finish(take self) -> Storage {
  if @full.count == 0 {
    @last.trim()
    return :one(take @last)
  }

  add_trimmed(edit @full, take @last)
  @full.trim_lists()
  :many(Box.of(take @full))
}

fn add_trimmed(edit blocks: Chain, take added: Block) {
  added.trim()
  blocks.insert_block(blocks.count, added)
}
