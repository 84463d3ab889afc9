// Makes a list tight: from the front, each block has as many entries as fit, and no buffer keeps
// room for growing.

import ./builder
import ./chain { Chain, Slot }
import ./edits
import ./row
import ./storage { Storage }

internal fn compact(edit entries: Storage) {
  proved require entries.is_sound()
  claim never panics
  claim terminates
  claim entries.holds(old entries.items(), old entries.block_limit()), row.is_tight(entries.row())
  claim if row.is_tight(old entries.row()) { identical(entries, old entries) }

  match edit entries {
    :one(only) => only.trim()
    :many(blocks) => if is_tight(blocks.value) {
      blocks.trim_lists()
    } else {
      limit = blocks.block_limit
      entries = builder.from_chain(entries.take_all().into_chain(), limit, :tight)
    }
  }
}

fn is_tight(blocks: Chain) -> Bool {
  proved require edits.is_sound(blocks), blocks.count > 0
  claim never panics
  claim terminates
  claim result == row.is_tight(blocks.row())

  var slot = Slot {}
  while blocks.block(slot).is_trim() {
    spec rank = blocks.rank(slot)

    invariant every at in 0..rank { blocks.row()[at].is_trim() }
    invariant every at in 1..=rank { blocks.row()[at - 1].is_too_full_for(blocks.row()[at]) }
    decreases blocks.row().size - rank

    next = blocks.after(slot) else return true
    if blocks.block(slot).accepts(blocks.block(next).first_size()) { return false }
    slot = next
  }

  false
}
