// Lemmas that lead from a change to a block's bytes to the change in its values.

part of block

// The readers find the entry at an index, from either side, in the buffer or in just the entries.
pub proof fn reads_entry(found: Block, index: Int) {
  require found.is_sound(), 0 <= index < found.count

  spec offset = run.offset(found.items(), index)
  spec item = found.items()[index]

  claim offset + entry.size_of(item) == run.offset(found.items(), index + 1) <= found.size()
  claim run.is_read_at(found.buffer, found.start + offset, item)
  claim run.is_read_at(found.bytes(), offset, item)
  claim item.is_stored()

  run.reads_entry(found.buffer, found.start, found.end(), found.items(), index)
  run.reads_entry(found.bytes(), 0, found.size(), found.items(), index)
}

pub proof fn has_items(found: Block, items: [Value]) {
  require run.holds(found.bytes(), items), found.count == items.size, found.is_lean()

  claim found.holds(items)

  run.values_are_held(found.bytes(), items)
}

// Whether only the bytes of the entries from `first` up to `end` have changed, to `size` others.
spec fn only_entries_changed(before: Block, after: Block, first: Int, end: Int, size: Int) -> Bool {
  offset = run.offset(before.items(), first)
  old_size = run.offset(before.items(), end) - offset
  before.is_sound()
    and after.is_lean()
    and 0 <= first <= end <= before.count
    and only_range_changed(before.bytes(), after.bytes(), offset, old_size, size)
}

proof fn spliced(before: Block, after: Block, first: Int, end: Int, added: [Value]) {
  spec offset = run.offset(before.items(), first)
  spec size = run.offset(added, added.size)

  require only_entries_changed(before, after, first, end, size)
  require run.holds(after.bytes()[offset..offset + size], added)
  require after.count == before.count - (end - first) + added.size

  claim after.holds(before.items()[..first] + added + before.items()[end..])

  middle = after.bytes()[offset..offset + size]
  run.holds_splice(before.bytes(), before.items(), first, end, middle, added)
  has_items(after, before.items()[..first] + added + before.items()[end..])
}

proof fn wrote_entry(before: Block, after: Block, first: Int, end: Int, item: Value) {
  spec offset = run.offset(before.items(), first)
  spec size = entry.size_of(item)

  require only_entries_changed(before, after, first, end, size)
  require entry.is_entry(after.bytes()[offset..offset + size], item), item.is_stored()
  require after.count == before.count - (end - first) + 1

  claim after.holds(before.items()[..first] + [item] + before.items()[end..])

  spliced(before, after, first, end, [item])
}

proof fn removed_entries(before: Block, after: Block, first: Int, end: Int) {
  require only_entries_changed(before, after, first, end, 0)
  require after.count == before.count - (end - first)

  claim after.holds(before.items()[..first] + before.items()[end..])

  spliced(before, after, first, end, [])
}

proof fn pushed_entry(before: Block, after: Block, did_push: Bool, side: Side, item: Value) {
  require before.is_sound(), after.is_lean(), item.is_stored()
  require is_pushed_if(did_push, before.bytes(), after.bytes(), side, item)
  require after.count == before.count + Int(did_push)

  claim after.holds(if did_push { pushed(before.items(), side, item) } else { before.items() })

  index = if side is :front { 0 } else { Int(before.count) }
  if did_push { wrote_entry(before, after, index, index, item) }
}

pub proof fn has_empty_gap(found: Block, gap: GapShape) {
  require gap.count == 0, gap.size == 0

  claim found.has_gap(gap) == (found.is_sound() and found.is_at(found.count - gap.left, gap.offset))
  claim if found.has_gap(gap) { found.items_around(gap) == found.items() }
}

// The entry after a gap can be read, and making it part of the gap removes just that value.
pub proof fn reads_after_gap(found: Block, gap: GapShape) {
  require found.has_gap(gap), gap.left > 0

  spec items = found.items_around(gap)
  spec index = items.size - gap.left
  spec size = entry.size_of(items[index])

  claim gap.offset + size == run.offset(items, index + 1), items[index].is_stored()
  claim gap.offset + gap.size + size <= found.size()
  claim run.is_read_at(found.buffer, found.start + gap.offset + gap.size, items[index])
  claim found.items_around(gap.widened(size)) == items[..index] + items[index + 1..]
  claim found.has_gap(gap.widened(size))

  bytes = found.bytes_around(gap)
  start = found.start + gap.offset + gap.size
  run.offset_steps(items, index)
  run.holds_split(bytes, items, index)
  run.reads_entry(found.buffer, start, found.end(), items[index..], 0)

  rest = items[..index] + items[index + 1..]
  run.holds_join(
    bytes[..gap.offset],
    items[..index],
    bytes[gap.offset + size..],
    items[index + 1..],
  )
  run.values_are_held(found.bytes_around(gap.widened(size)), rest)
  run.same_heads(items, rest, index)
}
