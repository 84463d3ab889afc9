// Lemmas that show where a mark has to be after an edit.

part of marked

// A mark after it's been changed `by` so much, if at least `count` entries follow it.
spec fn moved(mark: Int, count: Int, by: Int) -> Int {
  if mark >= count * one_entry { mark + by } else { mark }
}

proof fn mark_is_true(items: [Value], count: Int, size: Int) {
  require 0 <= count <= items.size, size == run.tail_size(items, count), size < one_entry

  claim is_true(count * one_entry + size, items)
}

// When the entries from `first` up to `end` are swapped for others, the marks after them stay, and
// those before them change as the block's count and size do.
proof fn shifted(before: Marked, after: Marked, first: Int, end: Int, added: [Value]) {
  spec items = before.block.items()
  spec by = (added.size - (end - first)) * one_entry + after.block.size() - before.block.size()

  require before.is_sound(), 0 <= first <= end <= min(first + 1, items.size)
  require after.block.holds(items[..first] + added + items[end..])
  require items.size == 0 or after.block.size() < one_entry
  require every at in 0..mark_count {
    after.marks[at] == moved(before.marks[at], items.size - end + 1, by)
  }

  claim after.is_sound()

  prove every at in 0..mark_count { is_true(after.marks[at], after.block.items()) } by {
    shifted_mark(before.marks[at], items, after.block.items(), first, items.size - end)
  }
}

proof fn shifted_mark(mark: Int, before: [Value], after: [Value], head: Int, tail: Int) {
  spec growth = run.offset(after, after.size) - run.offset(before, before.size)

  require is_true(mark, before), 0 <= head, 0 <= tail
  require head + tail <= min(before.size, after.size)
  require not tail < mark / one_entry < before.size - head
  require before[..head] == after[..head],
    before[before.size - tail..] == after[after.size - tail..]
  require before.size == 0 or run.offset(after, after.size) < one_entry

  claim is_true(moved(mark, tail + 1, (after.size - before.size) * one_entry + growth), after)

  count = mark / one_entry
  if count <= tail {
    run.same_tails(before, after, count)
  } else {
    run.same_heads(before, after, before.size - count)
  }
}

// A mark after a splice of `count` entries, which `left` entries follow.
spec fn spliced_mark(mark: Int, left: Int, count: Int, by: Int, at_end: Int) -> Int {
  if left < mark / one_entry < left + count { at_end } else { moved(mark, left + 1, by) }
}

// Each mark that a splice leaves is true.
proof fn spliced_marks(before: Marked, after: Block, index: Int, count: Int, added: [Value]) {
  spec items = before.block.items()
  spec left = items.size - index - count
  spec by = (added.size - count) * one_entry + after.size() - before.block.size()
  spec at_end =
    left * one_entry + after.size() - run.offset(items, index) - run.offset(added, added.size)

  require before.is_sound(), 0 <= index <= index + count <= items.size, after.size() < one_entry
  require after.holds(items[..index] + added + items[index + count..])

  claim every mark in before.marks {
    is_true(spliced_mark(mark, left, count, by, at_end), after.items())
  } by {
    if left < mark / one_entry < left + count {
      run.offset_after_splice(items, index, index + count, added)
    } else {
      shifted_mark(mark, items, after.items(), index, left)
    }
  }
}

pub proof fn has_empty_gap(found: Marked, gap: GapShape) {
  require found.is_sound(), found.block.is_at(found.block.count - gap.left, gap.offset)
  require gap.count == 0, gap.size == 0, gap.first_left == gap.left

  claim found.has_gap(gap), found.block.items_around(gap) == found.block.items()

  block.has_empty_gap(found.block, gap)
}

pub proof fn gap_widens(found: Marked, gap: GapShape, start: Int, size: Int) {
  require found.has_gap(gap), found.block.follows_gap(gap, start, size)

  claim found.has_gap(gap.widened(size))

  block.reads_after_gap(found.block, gap)
  after = found.block.items_around(gap.widened(size))
  prove every mark in found.marks { is_true_around(mark, after, gap.widened(size)) } by {
    widened_mark(mark, found.block.items_around(gap), after, gap, size)
  }
}

proof fn widened_mark(mark: Int, before: [Value], after: [Value], gap: GapShape, size: Int) {
  spec index = before.size - gap.left

  require is_true_around(mark, before, gap), 0 < gap.left <= before.size
  require 0 <= gap.count <= gap.first_left - gap.left, 0 <= gap.size
  require after == before[..index] + before[index + 1..]
  require 0 <= size == run.offset(before, before.size) - run.offset(after, after.size)

  claim is_true_around(mark, after, gap.widened(size))

  count = mark / one_entry

  if mark >= gap.first_left * one_entry {
    run.same_heads(before, after, before.size - count + gap.count)
  }
}
