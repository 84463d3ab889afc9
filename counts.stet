// The numbers of entries in a row of parts, kept as running totals so that the part which holds an
// index can be found without adding them up.

import ./room

// `ends` says where each part ends, on a scale whose zero is arbitrary. So a change to one count
// can shift either side of it, whichever is shorter, and a change at an end shifts one number. The
// scale drifts as a queue runs, and is meant to wrap: only differences are ever used.
pub type Counts {
  origin: Int = 0,
  ends: List<Int> = [],
  // What has been added to one part and isn't yet in `ends`. A run of edits there shifts nothing.
  pending: Int = 0,
  pending_part: Int = 0,
}

pub fn Counts.new() -> Counts { Counts {} }

pub inline fn Counts.total(self) -> Int {
  if @ends.is_empty() { 0 } else { @ends[@ends.size - 1] -% @origin + @pending }
}

// The number of entries in the parts before this one.
pub inline fn Counts.start_of(self, part: Int) -> Int {
  if part == 0 {
    0
  } else {
    @ends[part - 1] -% @origin + (if part > @pending_part { @pending } else { 0 })
  }
}

// Returns the part that would hold an index if all the parts were alike. They usually nearly are,
// and a guess that's too low only takes more steps.
pub inline fn Counts.guess(self, index: Int) -> Int {
  index.saturating_mul(@ends.size) / (@total() + 1)
}

// Returns the part that holds an index, and the index within it, by stepping from a guess. The
// total itself gives the end of the last part.
pub inline fn Counts.search_from(self, guess: Int, index: Int) -> (Int, Int) {
  var part = guess
  if @pending != 0 {
    while part + 1 < @ends.size and @start_of(part + 1) <= index { part += 1 }
    while @start_of(part) > index { part -= 1 }
    return (part, index - @start_of(part))
  }

  while part + 1 < @ends.size and @ends[part] -% @origin <= index { part += 1 }
  while part > 0 {
    start = @ends[part - 1] -% @origin
    if start <= index { return (part, index - start) }
    part -= 1
  }

  (0, index)
}

pub inline fn Counts.add_to_first(edit self, added: Int) { @origin = @origin -% added }

pub inline fn Counts.add_to_last(edit self, added: Int) {
  @ends[@ends.size - 1] = @ends[@ends.size - 1] +% added
}

pub inline fn Counts.add(edit self, part: Int, added: Int) {
  if part == 0 {
    @add_to_first(added)
  } else if part == @ends.size - 1 {
    @add_to_last(added)
  } else if 2 * part < @ends.size {
    @origin = @origin -% added
    shift(edit @ends[..part], -added)
  } else {
    shift(edit @ends[part..], added)
  }
}

// Does the same, but leaves the shifting until another part is changed in this way.
pub inline fn Counts.add_lazily(edit self, part: Int, added: Int) {
  if part != @pending_part { @settle() }
  @pending_part = part
  @pending += added
}

pub fn Counts.settle(edit self) {
  if @pending != 0 { @add(@pending_part, replace(edit @pending, 0)) }
}

pub fn Counts.insert(edit self, part: Int, count: Int) {
  @settle()
  @ends.insert(part, @origin +% @start_of(part))
  @add(part, count)
}

pub fn Counts.remove(edit self, part: Int) {
  @settle()
  @add(part, @start_of(part) - @start_of(part + 1))
  @ends.remove(part)
  room.give_back(edit @ends, @ends.size + 1)
}

// Puts the parts of `added` in place of those from `first` up to `end`, and returns the old ones.
pub fn Counts.splice(edit self, first: Int, end: Int, take added: Counts) -> Counts {
  @settle()
  added.settle()
  start = @origin +% @start_of(first)
  removed = Counts { origin: start, ends: copy @ends[first..end] }
  shift(edit @ends[end..], added.total() - removed.total())
  shift(edit added.ends, start -% added.origin)
  old_size = @ends.size
  @ends.replace_range(first, end, take added.ends)
  room.give_back(edit @ends, old_size)
  removed
}

simd fn shift(edit ends: [Int], by: Int) {
  for edit end in ends { end = end +% by }
}
