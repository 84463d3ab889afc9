// Moves a list to another block limit. A block is split if it's over the new limit, or joined to a
// neighbor if the two are sparse under it, and is otherwise kept.

import ./block { Limit }
import ./builder
import ./chain { Chain, Slot }
import ./edits
import ./row
import ./storage { Storage }

internal fn set(edit entries: Storage, limit: Limit) {
  proved require entries.is_sound()
  claim never panics
  claim terminates
  claim entries.holds(old entries.items(), limit)
  claim if row.suits(old entries.row(), limit) { row.same_blocks(old entries.row(), entries.row()) }

  match edit entries {
    :one(only) if only.fits(limit) => only.set_limit(limit)
    :many(blocks) if suits(blocks.value, limit) => {
      blocks.set_limit(limit)
      proof row.same_items(old entries.row(), blocks.row())
    }
    // Splitting and joining in place would shift a long chain's counts for every block.
    else => entries = builder.from_chain(entries.take_all().into_chain(), limit, :as_given)
  }
}

// Whether no block would have to be split or joined under this limit.
fn suits(blocks: Chain, limit: Limit) -> Bool {
  proved require edits.is_sound(blocks), blocks.count > 0
  claim never panics
  claim terminates
  claim result == row.suits(blocks.row(), limit)

  spec all = blocks.row()
  var slot = Slot {}
  while blocks.block(slot).fits(limit) {
    spec rank = blocks.rank(slot)

    invariant every at in 0..rank { all[at].fits(limit) }
    invariant every at in 1..=rank { 4 * (all[at - 1].size() + all[at].size()) > 3 * limit }
    decreases all.size - rank

    next = blocks.after(slot) else return true
    if blocks.block(slot).size() + blocks.block(next).size() <= 3 * Int(limit) / 4 { return false }
    slot = next
  }

  false
}
