// The numbers of entries in a row of parts, kept as running totals so that the part which holds an
// index can be found without adding them up.

import ./room

// `ends` says where each part ends, on a scale whose zero is arbitrary. So a change to one count
// can shift either side of it, whichever is shorter, and a change at an end shifts one number. The
// scale drifts as a queue runs, and is meant to wrap: only differences are ever used.
pub type Counts {
  origin: Int = 0,
  ends: List<Int> = [],
  // What has been added to one part and isn't yet in `ends`. A run of edits there shifts nothing.
  pending: Int = 0,
  pending_part: Int = 0,
}
  claim @pending == 0 or 0 <= @pending_part < @ends.size

// The plain count of each part.
pub spec fn Counts.plain(self) -> [Int] {
  opaque

  claim result.size == @ends.size
  claim every part, count in result { count == @count_of(part) }

  range_list(0, @ends.size).map(part => @count_of(part))
}

spec fn Counts.count_of(self, part: Int) -> Int {
  if not 0 <= part < @ends.size { return 0 }
  start = if part == 0 { @origin } else { @ends[part - 1] }
  @ends[part] -% start +% (if part == @pending_part { @pending } else { 0 })
}

// Whether these could be real counts, so that no total wraps.
pub spec fn Counts.is_in_range(self) -> Bool {
  (every count in @plain() { count >= 0 }) and @plain().sum() <= 1 << 60
}

internal fn Counts.new() -> Counts {
  claim never panics
  claim result.plain() == []

  Counts {}
}

internal inline fn Counts.total(self) -> Int {
  claim never panics
  claim if @is_in_range() { result == @plain().sum() } by { starts_add_up(self, @ends.size) }

  if @ends.is_empty() { 0 } else { @ends[@ends.size - 1] -% @origin +% @pending }
}

// The number of entries in the parts before this one.
internal inline fn Counts.start_of(self, part: Int) -> Int {
  if part == 0 {
    0
  } else {
    @ends[part - 1] -% @origin +% (if part > @pending_part { @pending } else { 0 })
  }
}

// Returns the part that would hold an index if all the parts were alike. They usually nearly are,
// and a guess that's too low only takes more steps.
internal inline fn Counts.guess(self, index: Int) -> Int {
  proved require @is_in_range(), @plain().size > 0, 0 <= index <= @plain().sum()
  claim never panics
  claim 0 <= result < @plain().size

  index.saturating_mul(@ends.size) / (@total() + 1)
}

// A part that's further than this from the guess is quicker to find by bisection.
const near_parts = 8

// Returns the part that holds an index, and the index within it, looking near a guess first. The
// total itself gives the end of the last part.
internal inline fn Counts.search_from(self, guess: Int, index: Int) -> (Int, Int) {
  spec counts = @plain()

  proved require @is_in_range(), 0 <= guess < counts.size, 0 <= index <= counts.sum()
  claim never panics
  claim 0 <= result.0 < counts.size and counts[..result.0].sum() + result.1 == index
  claim 0 <= result.1 <= counts[result.0]
  claim if result.1 == counts[result.0] { result.0 == counts.size - 1 }

  prove every at in 0..=counts.size { @start_of(at) == counts[..at].sum() } by {
    starts_add_up(self, at)
  }

  var part = guess
  for _ in 0..near_parts {
    start = @start_of(part)
    if index < start {
      part -= 1
    } else if part + 1 < @ends.size and @start_of(part + 1) <= index {
      part += 1
    } else {
      return (part, index - start)
    }
  }

  part = @bisect(index)
  (part, index - @start_of(part))
}

// Returns the part that holds an index, by halving the range that it's in.
fn Counts.bisect(self, index: Int) -> Int {
  proved require @ends.size > 0, index >= 0
  claim never panics
  claim 0 <= result < @ends.size and @start_of(result) <= index
  claim result + 1 == @ends.size or index < @start_of(result + 1)

  var first = 0, end = @ends.size
  while end - first > 1 {
    // The index is in part `first` or a later one.
    invariant 0 <= first < end <= @ends.size and @start_of(first) <= index

    // It's in a part before `end`. The prover would find this, but a reader needs both bounds.
    invariant end == @ends.size or index < @start_of(end)

    middle = (first + end) / 2
    if @start_of(middle) <= index { first = middle } else { end = middle }
  }

  first
}

internal inline fn Counts.add_to_first(edit self, added: Int) {
  proved require @plain().size > 0
  claim never panics
  claim @plain() == added_at(old @plain(), 0, added)

  @origin = @origin -% added
}

internal inline fn Counts.add_to_last(edit self, added: Int) {
  proved require @plain().size > 0
  claim never panics
  claim @plain() == added_at(old @plain(), @plain().size - 1, added)

  @ends[@ends.size - 1] = @ends[@ends.size - 1] +% added
}

internal inline fn Counts.add(edit self, part: Int, added: Int) {
  proved require 0 <= part < @plain().size
  claim never panics
  claim @plain() == added_at(old @plain(), part, added)
  claim @pending == old @pending

  if part == 0 {
    @add_to_first(added)
  } else if part == @ends.size - 1 {
    @add_to_last(added)
  } else if 2 * part < @ends.size {
    @origin = @origin -% added
    shift(edit @ends[..part], 0 -% added)
  } else {
    shift(edit @ends[part..], added)
  }
}

// Does the same, but leaves the shifting until another part is changed in this way.
internal inline fn Counts.add_lazily(edit self, part: Int, added: Int) {
  proved require 0 <= part < @plain().size
  claim never panics
  claim @plain() == added_at(old @plain(), part, added)

  if part != @pending_part { @settle() }
  @pending_part = part
  @pending = @pending +% added
}

internal fn Counts.settle(edit self) {
  claim never panics
  claim @plain() == old @plain(), @pending == 0

  if @pending != 0 { @add(@pending_part, replace(edit @pending, 0)) }
}

internal fn Counts.insert(edit self, part: Int, count: Int) {
  proved require 0 <= part <= @plain().size
  claim never panics
  claim @plain() == (old @plain())[..part] + [count] + (old @plain())[part..]

  @settle()
  @ends.insert(part, @origin +% @start_of(part))
  @add(part, count)
}

internal fn Counts.remove(edit self, part: Int) {
  proved require 0 <= part < @plain().size
  claim never panics
  claim @plain() == (old @plain()).without(part)

  @settle()
  @add(part, @start_of(part) -% @start_of(part + 1))
  @ends.remove(part)
  room.give_back(edit @ends, @ends.size + 1)
}

internal fn Counts.shrink_to_fit(edit self) {
  claim never panics
  claim identical(self, old self)

  @ends.shrink_to_fit()
}

// Puts the parts of `added` in place of those from `first` up to `end`, and returns the old ones.
internal fn Counts.splice(edit self, first: Int, end: Int, take added: Counts) -> Counts {
  proved require 0 <= first <= end <= @plain().size
  claim never panics
  claim @plain() == (old @plain())[..first] + added.plain() + (old @plain())[end..]
  claim result.plain() == (old @plain())[first..end]

  @settle()
  added.settle()
  spec (kept, fresh) = (self, added)
  start = @origin +% @start_of(first)
  removed = Counts { origin: start, ends: copy @ends[first..end] }
  shift(edit @ends[end..], added.total() -% removed.total())
  shift(edit added.ends, start -% added.origin)
  old_size = @ends.size
  @ends.replace_range(first, end, take added.ends)
  room.give_back(edit @ends, old_size)
  spec seam = first + fresh.ends.size
  prove every at in 0..first { @count_of(at) == kept.count_of(at) }
  prove every at in first..seam { @count_of(at) == fresh.count_of(at - first) }
  prove every at in seam..@ends.size { @count_of(at) == kept.count_of(at - seam + end) }

  removed
}

simd fn shift(edit ends: [Int], by: Int) {
  claim every at in 0..ends.size { ends[at] == (old ends)[at] +% by }

  for edit end in ends { end = end +% by }
}

// The rest of this file is only for the proofs.

pub spec fn added_at(counts: [Int], part: Int, added: Int) -> [Int] {
  require 0 <= part < counts.size

  counts.with_item_at(part, Int.wrap(counts[part] + added))
}

proof fn starts_add_up(counts: Counts, part: Int) {
  require counts.is_in_range(), 0 <= part <= counts.ends.size

  claim counts.start_of(part) == counts.plain()[..part].sum()

  if part > 0 {
    starts_add_up(counts, part - 1)
    prove 0 <= counts.plain()[..part].sum() <= counts.plain().sum()
  }
}
