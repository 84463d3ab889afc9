// A list's blocks as one plain row, whatever groups they're in. This file is only for the proofs.

import ./block { Block }
import ./run
import ./value { Value }

pub spec fn items_in(row: [Block]) -> [Value] {
  opaque

  claim if row.size == 0 { result == [] }
  claim if row.size == 1 { result == row[0].items() }

  row.flat_map(each => each.items())
}

pub spec fn bytes_in(row: [Block]) -> [u8] {
  opaque

  claim if row.size == 0 { result == [] }
  claim if row.size == 1 { result == row[0].bytes() }

  row.flat_map(each => each.bytes())
}

pub spec fn total(row: [Block]) -> Int {
  opaque

  claim result >= 0, if row.size == 0 { result == 0 }
  claim if row.size == 1 { result == row[0].count }

  row.sum(each => Int(each.count))
}

// The index of a block's first entry, by the counts of those before it.
pub spec fn start_of(row: [Block], rank: Int) -> Int {
  opaque

  claim result >= 0, if rank == 0 { result == 0 }
  claim if rank == row.size { result == total(row) }

  total(row[..max(0, min(rank, row.size))])
}

// The rank of the block that starts at `index`, if one does.
pub spec fn rank_at(row: [Block], index: Int) -> Int {
  opaque

  claim 0 <= result <= row.size

  range_list(0, row.size).find_where(rank => start_of(row, rank) == index) else row.size
}

// Every block is sound and has this limit, and none is empty unless its rank is `except`.
pub spec fn is_whole(row: [Block], limit: Int, except: Int) -> Bool {
  every rank, each in row {
    each.is_sound() and each.limit == limit and (each.count > 0 or rank == except)
  }
}

// Whether a block and the one before it would together fill at most three quarters of a block.
pub spec fn is_sparse(row: [Block], rank: Int) -> Bool {
  0 < rank < row.size and 4 * (row[rank - 1].size() + row[rank].size()) <= 3 * row[rank].limit
}

pub spec fn is_dense(row: [Block]) -> Bool {
  every rank in 1..row.size { not is_sparse(row, rank) }
}

// No block keeps room for growing, or could take the first entry of the next.
pub spec fn is_tight(row: [Block]) -> Bool {
  (every each in row { each.is_trim() })
    and every rank in 1..row.size { row[rank - 1].is_too_full_for(row[rank]) }
}

// Under this limit, no block would have to be split, and no two neighbors joined.
pub spec fn suits(row: [Block], limit: Int) -> Bool {
  (every each in row { each.count == 1 or each.size() <= limit })
    and every rank in 1..row.size { 4 * (row[rank - 1].size() + row[rank].size()) > 3 * limit }
}

// Whether two rows have the same entries in the same blocks.
pub spec fn same_blocks(first: [Block], second: [Block]) -> Bool {
  first.size == second.size and every rank in 0..first.size {
    first[rank].bytes() == second[rank].bytes() and first[rank].count == second[rank].count
  }
}

// Each sparse pair of blocks has one of the entries at these indexes.
pub spec fn is_dense_except(row: [Block], indexes: [Int]) -> Bool {
  every rank in 1..row.size {
    not is_sparse(row, rank) or any index in indexes { pair_has(row, rank, index) }
  }
}

// No sparse pair of blocks has the entry at this index.
pub spec fn is_dense_at(row: [Block], index: Int) -> Bool {
  every rank in 1..row.size { not (is_sparse(row, rank) and pair_has(row, rank, index)) }
}

pub spec fn pair_has(row: [Block], rank: Int, index: Int) -> Bool {
  start_of(row, rank - 1) <= index < start_of(row, rank + 1)
}

pub spec fn is_seam(row: [Block], index: Int) -> Bool {
  start_of(row, rank_at(row, index)) == index
}

pub proof fn joined(head: [Block], tail: [Block]) {
  claim total(head + tail) == total(head) + total(tail)
  claim items_in(head + tail) == items_in(head) + items_in(tail)
}

pub proof fn around(row: [Block], rank: Int) {
  require 0 <= rank < row.size

  claim items_in(row) == items_in(row[..rank]) + row[rank].items() + items_in(row[rank + 1..])
  claim total(row) == total(row[..rank]) + row[rank].count + total(row[rank + 1..])
}

pub proof fn same_items(first: [Block], second: [Block]) {
  require same_blocks(first, second)

  claim items_in(first) == items_in(second), total(first) == total(second)

  if first.size > 0 {
    around(first, 0)
    around(second, 0)
    same_items(first[1..], second[1..])
  }
}

pub proof fn start_steps(row: [Block], rank: Int) {
  require 0 <= rank < row.size

  about start_of(row, rank), row[rank]

  claim start_of(row, rank + 1) == start_of(row, rank) + row[rank].count <= total(row)
}

pub proof fn starts_rise(row: [Block], first: Int, end: Int) {
  require 0 <= first < end <= row.size

  claim start_of(row, first) + row[first].count <= start_of(row, end)

  if first < end - 1 { starts_rise(row, first, end - 1) }
}

pub proof fn same_start(first: [Block], second: [Block], rank: Int) {
  require 0 <= rank <= min(first.size, second.size), identical(first[..rank], second[..rank])

  claim start_of(first, rank) == start_of(second, rank)
}

pub proof fn rank_of_start(row: [Block], rank: Int) {
  require 0 <= rank <= row.size, every each in row { each.count > 0 }

  claim rank_at(row, start_of(row, rank)) == rank

  prove every earlier in 0..rank { start_of(row, earlier) < start_of(row, rank) }

  prove if rank < row.size { range_list(0, row.size)[rank] == rank }
}

// The counts of sound blocks say where their values are among the whole row's.
pub proof fn cut(row: [Block], rank: Int) {
  require 0 <= rank <= row.size, every each in row { each.is_sound() }

  claim start_of(row, rank) <= items_in(row).size
  claim items_in(row[..rank]) == items_in(row)[..start_of(row, rank)]
  claim items_in(row[rank..]) == items_in(row)[start_of(row, rank)..]

  joined(row[..rank], row[rank..])
  if rank > 0 {
    cut(row, rank - 1)
    joined(row[..rank - 1], [row[rank - 1]])
  }
}

pub proof fn items_are_stored(row: [Block]) {
  require every each in row { each.is_sound() }

  claim every item in items_in(row) { item.is_stored() }

  if row.size > 0 {
    around(row, 0)
    items_are_stored(row[1..])
    prove every at in 0..row[0].items().size { row[0].items()[at].is_stored() } by {
      block.reads_entry(row[0], at)
    }
  }
}

pub proof fn bytes_step(row: [Block], rank: Int) {
  require 0 <= rank < row.size

  claim bytes_in(row[..rank + 1]) == bytes_in(row[..rank]) + row[rank].bytes()
}

pub proof fn bytes_hold_items(row: [Block]) {
  require every each in row { each.is_sound() }

  claim run.holds(bytes_in(row), items_in(row))

  if row.size > 0 {
    (head, last) = (row[..row.size - 1], row[row.size - 1])
    bytes_hold_items(head)
    bytes_step(row, head.size)
    around(row, head.size)
    run.holds_join(bytes_in(head), items_in(head), last.bytes(), last.items())
  }
}

pub proof fn stretch(row: [Block], first: Int, end: Int) {
  require 0 <= first <= end <= row.size, every each in row { each.is_sound() }

  claim start_of(row, first) <= start_of(row, end) <= items_in(row).size
  claim items_in(row[first..end]) == items_in(row)[start_of(row, first)..start_of(row, end)]

  cut(row, first)
  cut(row, end)
  joined(row[..first], row[first..end])
}

pub proof fn block_items(row: [Block], rank: Int) {
  require 0 <= rank < row.size, every each in row { each.is_sound() }

  claim start_of(row, rank) + row[rank].count == start_of(row, rank + 1) <= items_in(row).size
  claim row[rank].items() == items_in(row)[start_of(row, rank)..start_of(row, rank + 1)]

  stretch(row, rank, rank + 1)
}

pub proof fn spliced(before: [Block], after: [Block], first: Int, end: Int, added: [Block]) {
  require 0 <= first <= end <= before.size, every each in before { each.is_sound() }
  require identical(after, before[..first] + added + before[end..])

  spec items = items_in(before)
  spec seam = first + added.size

  claim start_of(before, first) <= start_of(before, end) <= items.size
  claim items_in(after)
    == items[..start_of(before, first)] + items_in(added) + items[start_of(before, end)..]
  claim every rank in 0..=first { start_of(after, rank) == start_of(before, rank) }

  claim every rank in seam..=after.size {
    total(after) - start_of(after, rank) == total(before) - start_of(before, rank - seam + end)
  } by {
    same_end(after, before, rank, rank - seam + end)
  }

  cut(before, first)
  cut(before, end)
  joined(before[..first], added)
  joined(before[..first] + added, before[end..])
}

proof fn same_end(first: [Block], second: [Block], rank: Int, other: Int) {
  require 0 <= rank <= first.size,
    0 <= other <= second.size,
    identical(first[rank..], second[other..])

  claim total(first) - start_of(first, rank) == total(second) - start_of(second, other)
}

// Which blocks start at or before an entry.
pub proof fn starts_before(row: [Block], rank: Int, index: Int) {
  require 0 <= rank < row.size, 0 <= index - start_of(row, rank) < row[rank].count

  claim every other in 0..=row.size { (start_of(row, other) <= index) == (other <= rank) }

  claim every other in 1..row.size { pair_has(row, other, index) == (rank <= other <= rank + 1) }
}

// The pairs that have one of the two blocks at a seam have one of the two entries there.
pub proof fn pairs_at_seam(row: [Block], rank: Int) {
  require 0 <= rank <= row.size, every each in row { each.count > 0 }

  spec index = start_of(row, rank)

  claim every other in 1..row.size {
    (not rank - 1 <= other <= rank or pair_has(row, other, index - 1))
      and (not rank <= other <= rank + 1 or pair_has(row, other, index))
  }

  claim every other in 1..row.size {
    rank - 1 <= other <= rank + 1
      or not (pair_has(row, other, index - 1) or pair_has(row, other, index))
  }
}

// Whether the block of this rank has been cut in two, and nothing else differs.
pub spec fn is_split(whole: [Block], parts: [Block], rank: Int) -> Bool {
  0 <= rank < whole.size == parts.size - 1
    and identical(whole, parts[..rank] + [whole[rank]] + parts[rank + 2..])
    and whole[rank].items() == parts[rank].items() + parts[rank + 1].items()
    and whole[rank].size() == parts[rank].size() + parts[rank + 1].size()
    and is_whole(whole, whole[rank].limit, -1)
    and is_whole(parts, whole[rank].limit, -1)
}

pub proof fn split_keeps_items(whole: [Block], parts: [Block], rank: Int) {
  require is_split(whole, parts, rank)

  claim items_in(whole) == items_in(parts), total(whole) == total(parts)
  claim every other in 0..=whole.size {
    start_of(whole, other) == start_of(parts, if other <= rank { other } else { other + 1 })
  }

  spliced(parts, whole, rank, rank + 2, [whole[rank]])
  block_items(parts, rank)
  block_items(parts, rank + 1)
}

// A join only makes pairs larger, so it leaves none sparse that wasn't.
pub proof fn join_keeps_dense_except(whole: [Block], parts: [Block], rank: Int, indexes: [Int]) {
  require is_split(whole, parts, rank), is_dense_except(parts, indexes)

  claim is_dense_except(whole, indexes)

  split_keeps_items(whole, parts, rank)
  start_steps(parts, rank)
  prove every other in 1..whole.size {
    not is_sparse(whole, other) or any index in indexes { pair_has(whole, other, index) }
  } by {
    was = if other <= rank { other } else { other + 1 }
    prove is_sparse(parts, was)
  }
}

pub proof fn join_keeps_dense_at(whole: [Block], parts: [Block], rank: Int, index: Int) {
  require is_split(whole, parts, rank), is_sparse(parts, rank + 1), is_dense_at(parts, index)

  claim is_dense_at(whole, index)

  split_keeps_items(whole, parts, rank)
  prove not pair_has(parts, rank + 1, index)
  prove every other in 1..whole.size {
    not (is_sparse(whole, other) and pair_has(whole, other, index))
  } by {
    was = if other <= rank { other } else { other + 1 }
    prove is_sparse(parts, was), not pair_has(parts, was, index)
  }
}

// A split can only make pairs sparse that have one of the two entries at the new seam.
pub proof fn split_keeps_dense_except(whole: [Block], parts: [Block], rank: Int, indexes: [Int]) {
  require is_split(whole, parts, rank), is_dense_except(whole, indexes)
  require indexes.has(start_of(parts, rank + 1) - 1), indexes.has(start_of(parts, rank + 1))

  claim is_dense_except(parts, indexes)

  split_keeps_items(whole, parts, rank)
  prove every other in 1..parts.size {
    not is_sparse(parts, other) or any index in indexes { pair_has(parts, other, index) }
  } by {
    if other < rank or other > rank + 2 {
      was = if other < rank { other } else { other - 1 }
      prove is_sparse(whole, was)
    }
  }
}

pub proof fn split_keeps_seam(whole: [Block], parts: [Block], rank: Int, index: Int) {
  require is_split(whole, parts, rank), is_seam(whole, index)

  claim is_seam(parts, index)

  split_keeps_items(whole, parts, rank)
  was = rank_at(whole, index)
  rank_of_start(parts, if was <= rank { was } else { was + 1 })
}

pub proof fn dense_outside(row: [Block], index: Int) {
  require not 0 <= index < total(row)

  claim is_dense_at(row, index)
}
