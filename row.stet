// A list's blocks as one plain row, whatever groups they're in. This file is only for the proofs.

import ./block { Block }
import ./value { Value }

pub spec fn items_in(row: [Block]) -> [Value] {
  opaque

  claim if row.size == 0 { result == [] }
  claim if row.size == 1 { result == row[0].items() }

  row.flat_map(each => each.items())
}

pub spec fn total(row: [Block]) -> Int {
  opaque

  claim result >= 0, if row.size == 0 { result == 0 }
  claim if row.size == 1 { result == row[0].count }

  row.sum(each => Int(each.count))
}

// The index of a block's first entry, by the counts of those before it.
pub spec fn start_of(row: [Block], rank: Int) -> Int {
  opaque

  claim result >= 0, if rank == 0 { result == 0 }
  claim if rank == row.size { result == total(row) }

  total(row[..max(0, min(rank, row.size))])
}

// The rank of the block that starts at `index`, if one does.
pub spec fn rank_at(row: [Block], index: Int) -> Int {
  opaque

  claim 0 <= result <= row.size

  range_list(0, row.size).find_where(rank => start_of(row, rank) == index) else row.size
}

pub proof fn joined(head: [Block], tail: [Block]) {
  claim total(head + tail) == total(head) + total(tail)
  claim items_in(head + tail) == items_in(head) + items_in(tail)
}

pub proof fn start_steps(row: [Block], rank: Int) {
  require 0 <= rank < row.size

  about start_of(row, rank), row[rank]

  claim start_of(row, rank + 1) == start_of(row, rank) + row[rank].count <= total(row)

  joined(row[..rank], [row[rank]])
  joined(row[..rank + 1], row[rank + 1..])
  prove row[..rank + 1] == row[..rank] + [row[rank]], row == row[..rank + 1] + row[rank + 1..]
}

pub proof fn starts_rise(row: [Block], first: Int, end: Int) {
  require 0 <= first < end <= row.size

  claim start_of(row, first) + row[first].count <= start_of(row, end)

  start_steps(row, end - 1)
  if first < end - 1 { starts_rise(row, first, end - 1) }
}

pub proof fn same_start(first: [Block], second: [Block], rank: Int) {
  require 0 <= rank <= min(first.size, second.size), identical(first[..rank], second[..rank])

  claim start_of(first, rank) == start_of(second, rank)
}

pub proof fn rank_of_start(row: [Block], rank: Int) {
  require 0 <= rank <= row.size, every each in row { each.count > 0 }

  claim rank_at(row, start_of(row, rank)) == rank

  prove every earlier in 0..rank { start_of(row, earlier) < start_of(row, rank) } by {
    starts_rise(row, earlier, rank)
  }

  prove if rank < row.size { range_list(0, row.size)[rank] == rank }
}
