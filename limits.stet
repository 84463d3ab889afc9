// Moves a list to another block limit. A block is split if it's over the new limit, or joined to a
// neighbor if the two are sparse under it, and is otherwise kept.

import ./block { Block, Limit }
import ./chain { Chain, Slot }
import ./marked { Marked }
import ./storage { Storage }

internal fn set(edit entries: Storage, limit: Limit) {
  match edit entries {
    :one(only) if only.fits(limit) => only.set_limit(limit)
    :many(blocks) if suits(blocks.value, limit) => blocks.set_limit(limit)
    else => entries = refitted(entries.take_all().into_chain(), limit)
  }
}

// Whether no block would have to be split or joined under this limit.
fn suits(blocks: Chain, limit: Limit) -> Bool {
  var slot = Slot {}
  while blocks.block(slot).fits(limit) {
    next = blocks.after(slot) else return true
    if blocks.block(slot).size() + blocks.block(next).size() <= 3 * Int(limit) / 4 { return false }
    slot = next
  }

  false
}

// Splitting and joining in place would shift a long chain's counts for every block. So the blocks
// move to a new chain, and each old group's list is freed as it's passed.
fn refitted(take blocks: Chain, limit: Limit) -> Storage {
  var fitter = Fitter.new(limit)
  groups = blocks.into_marked_groups()
  for group in take groups {
    for each in take group { fitter.add(each) }
  }

  fitter.finish()
}

// Makes a list from blocks of any limit, which are given in order. Only `last` can still be joined.
type Fitter { done: Chain, last: Marked }

fn Fitter.new(limit: Limit) -> Fitter {
  Fitter { done: Chain.new(limit), last: Marked.new(Block.new(limit)) }
}

fn Fitter.add(edit self, take next: Marked) {
  if next.block.fits(@done.block_limit) {
    next.set_limit(@done.block_limit)
    @add_fitting(next)
  } else {
    @add_in_pieces(next.block.bytes())
  }
}

fn Fitter.add_in_pieces(edit self, bytes: [u8]) {
  var start = 0
  while start < bytes.size {
    piece = Block.from_front(bytes[start..], @done.block_limit)
    start += piece.size()
    @add_fitting(Marked.new(piece))
  }
}

fn Fitter.add_fitting(edit self, take next: Marked) {
  if @last.block.count == 0 {
    @last = next
  } else if @last.block.should_join(next.block) {
    @last.append_unmarked(next.block)
  } else {
    add_done(edit @done, replace(edit @last, next))
  }
}

fn Fitter.finish(take self) -> Storage {
  if @done.count == 0 { return :one((take @last).into_block()) }
  add_done(edit @done, take @last)
  :many(Box.of(take @done))
}

fn add_done(edit blocks: Chain, take added: Marked) {
  added.refresh()
  blocks.push_block(added)
}
