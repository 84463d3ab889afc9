// The numbers of entries in a row of parts, kept as running totals so that the part which holds an
// index can be found without adding them up.

// `ends` says where each part ends, on a scale whose zero is arbitrary. So a change to one count
// can shift either side of it, whichever is shorter, and a change at an end shifts one number. The
// scale drifts as a queue runs, and is meant to wrap: only differences are ever used.
pub type Counts { origin: Int = 0, ends: List<Int> = [] }

pub fn Counts.new() -> Counts { Counts {} }

pub inline fn Counts.total(self) -> Int { @start_of(@ends.size) }

// The number of entries in the parts before this one.
pub inline fn Counts.start_of(self, part: Int) -> Int {
  if part == 0 { 0 } else { @ends[part - 1] -% @origin }
}

// Returns the part that would hold an index if all the parts were alike. They usually nearly are.
pub inline fn Counts.guess(self, index: Int) -> Int { index / (@total() / @ends.size + 1) }

// Returns the part that holds an index, and the index within it, by stepping from a guess. The
// total itself gives the end of the last part.
pub inline fn Counts.search_from(self, guess: Int, index: Int) -> (Int, Int) {
  var part = guess
  while part + 1 < @ends.size and @ends[part] -% @origin <= index { part += 1 }
  while @start_of(part) > index { part -= 1 }
  (part, index - @start_of(part))
}

pub inline fn Counts.add_to_first(edit self, added: Int) { @origin = @origin -% added }

pub inline fn Counts.add_to_last(edit self, added: Int) {
  @ends[@ends.size - 1] = @ends[@ends.size - 1] +% added
}

pub inline fn Counts.add(edit self, part: Int, added: Int) {
  if part == 0 {
    @add_to_first(added)
  } else if part == @ends.size - 1 {
    @add_to_last(added)
  } else if 2 * part < @ends.size {
    @origin = @origin -% added
    shift(edit @ends[..part], 0 -% added)
  } else {
    shift(edit @ends[part..], added)
  }
}

pub fn Counts.insert(edit self, part: Int, count: Int) {
  @ends.insert(part, @origin +% @start_of(part))
  @add(part, count)
}

pub fn Counts.remove(edit self, part: Int) {
  @add(part, @start_of(part) - @start_of(part + 1))
  @ends.remove(part)
}

// Puts the parts of `added` in place of those from `first` up to `end`, and returns the old ones.
pub fn Counts.splice(edit self, first: Int, end: Int, take added: Counts) -> Counts {
  start = @origin +% @start_of(first)
  removed = Counts { origin: start, ends: copy @ends[first..end] }
  shift(edit @ends[end..], added.total() - removed.total())
  shift(edit added.ends, start -% added.origin)
  @ends.replace_range(first, end, take added.ends)
  removed
}

simd fn shift(edit ends: [Int], by: Int) {
  for edit end in ends { end = end +% by }
}
