// What it means for some bytes to be a run of whole entries. This file is only for the proofs.

import ./entry
import ./value { Value }

// Whether these bytes are exactly the entries of these values, in order. Each entry's bytes depend
// on its own value alone, so an edit that keeps a value can't have changed its bytes.
pub spec fn holds(bytes: [u8], items: [Value]) -> Bool {
  opaque

  if items.size == 0 { return bytes.size == 0 }
  size = entry.size_of(items[0])
  size <= bytes.size
    and entry.is_entry(bytes[..size], items[0])
    and items[0].is_stored()
    and holds(bytes[size..], items[1..])
}

// The values that some bytes hold, if they hold any.
pub spec fn values_in(bytes: [u8]) -> [Value] {
  opaque

  decreases bytes.size

  if not entry.can_read_after(bytes, 0) { return [] }
  (item, size) = entry.read(bytes, 0)
  if 0 < size <= bytes.size { [item] + values_in(bytes[size..]) } else { [] }
}

pub spec fn is_run(bytes: [u8]) -> Bool { holds(bytes, values_in(bytes)) }

// The number of bytes before the entry at `index`.
pub spec fn offset(items: [Value], index: Int) -> Int {
  opaque

  claim result >= 0, if index == 0 { result == 0 }
  claim if index <= items.size { result >= 2 * index }

  if index <= 0 or items.size == 0 { return 0 }
  entry.size_of(items[0]) + offset(items[1..], index - 1)
}

// The number of bytes in the last `count` entries.
pub spec fn tail_size(items: [Value], count: Int) -> Int {
  offset(items, items.size) - offset(items, items.size - count)
}

// The index of the entry that has this many bytes before it.
pub spec fn index_at(items: [Value], bytes: Int) -> Int {
  opaque

  claim 0 <= result <= items.size

  if bytes <= 0 or items.size == 0 { return 0 }
  1 + index_at(items[1..], bytes - entry.size_of(items[0]))
}

// Whether the readers find this value at `start`, and its size from either side, without a panic.
pub spec fn is_read_at(bytes: [u8], start: Int, item: Value) -> Bool {
  size = entry.size_of(item)
  entry.can_read_after(bytes, start)
    and entry.can_read_before(bytes, start + size)
    and entry.read(bytes, start) == (item, size)
    and entry.size_after(bytes, start) == size
    and entry.size_before(bytes, start + size) == size
}

pub proof fn index_of_offset(items: [Value], index: Int) {
  require 0 <= index <= items.size

  claim index_at(items, offset(items, index)) == index

  if index > 0 { index_of_offset(items[1..], index - 1) }
}

pub proof fn offset_steps(items: [Value], index: Int) {
  require 0 <= index < items.size

  claim offset(items, index + 1) == offset(items, index) + entry.size_of(items[index])

  if index > 0 { offset_steps(items[1..], index - 1) }
}

pub proof fn offsets_rise(items: [Value], first: Int, end: Int) {
  require 0 <= first <= end <= items.size

  about offset(items, first), offset(items, end)

  claim offset(items, first) + 2 * (end - first) <= offset(items, end)

  if first > 0 { offsets_rise(items[1..], first - 1, end - 1) }
}

pub proof fn offset_in_join(head: [Value], tail: [Value], index: Int) {
  require 0 <= index <= head.size + tail.size

  claim if index <= head.size { offset(head + tail, index) == offset(head, index) }
  claim if index >= head.size {
    offset(head + tail, index) == offset(head, head.size) + offset(tail, index - head.size)
  }

  if head.size > 0 and index > 0 { offset_in_join(head[1..], tail, index - 1) }
}

// Two runs that end with the same values end with the same number of bytes.
pub proof fn same_tails(first: [Value], second: [Value], count: Int) {
  require 0 <= count <= min(first.size, second.size)
  require first[first.size - count..] == second[second.size - count..]

  claim tail_size(first, count) == tail_size(second, count)
}

pub proof fn same_heads(first: [Value], second: [Value], count: Int) {
  require 0 <= count <= min(first.size, second.size), first[..count] == second[..count]

  claim offset(first, count) == offset(second, count)
}

pub proof fn offset_after_splice(items: [Value], first: Int, end: Int, added: [Value]) {
  require 0 <= first <= end <= items.size

  claim offset(items[..first] + added + items[end..], first + added.size)
    == offset(items, first) + offset(added, added.size)
}

pub proof fn size_is_offset(bytes: [u8], items: [Value]) {
  require holds(bytes, items)

  about holds(bytes, items)

  claim bytes.size == offset(items, items.size)

  if items.size > 0 { size_is_offset(bytes[entry.size_of(items[0])..], items[1..]) }
}

pub proof fn holds_one(bytes: [u8], item: Value) {
  require entry.is_entry(bytes, item), item.is_stored()

  claim holds(bytes, [item])
}

pub proof fn holds_join(first: [u8], head: [Value], second: [u8], tail: [Value]) {
  require holds(first, head), holds(second, tail)

  claim holds(first + second, head + tail)

  if head.size > 0 {
    size = entry.size_of(head[0])
    holds_join(first[size..], head[1..], second, tail)
  }
}

pub proof fn holds_split(bytes: [u8], items: [Value], index: Int) {
  require holds(bytes, items), 0 <= index <= items.size

  claim offset(items, index) <= bytes.size
  claim holds(bytes[..offset(items, index)], items[..index])
  claim holds(bytes[offset(items, index)..], items[index..])

  if index > 0 {
    size = entry.size_of(items[0])
    holds_split(bytes[size..], items[1..], index - 1)
  }
}

// Bytes can be read as entries in only one way.
pub proof fn values_are_held(bytes: [u8], items: [Value]) {
  require holds(bytes, items), bytes.size <= Size.max_items()

  claim values_in(bytes) == items

  if items.size > 0 {
    size = entry.size_of(items[0])
    entry.entry_is_readable(bytes, 0, size, items[0])
    values_are_held(bytes[size..], items[1..])
  }
}

// And values can be written in only one way.
pub proof fn same_bytes(first: [u8], second: [u8], items: [Value]) {
  require holds(first, items), holds(second, items)

  claim first == second

  if items.size > 0 {
    size = entry.size_of(items[0])
    entry.same_bytes(first[..size], second[..size], items[0])
    same_bytes(first[size..], second[size..], items[1..])
  }
}

// The readers find an entry and its size from either side, wherever its run lies in a buffer.
pub proof fn reads_entry(buffer: [u8], start: Int, end: Int, items: [Value], index: Int) {
  require 0 <= start <= end <= buffer.size <= Size.max_items()
  require holds(buffer[start..end], items), 0 <= index < items.size

  spec from = start + offset(items, index)
  spec to = start + offset(items, index + 1)
  spec size = entry.size_of(items[index])

  claim from + size == to <= end, items[index].is_stored()
  claim is_read_at(buffer, from, items[index])

  holds_split(buffer[start..end], items, index)
  entry.entry_is_readable(buffer, from, to, items[index])
}

// Swapping some whole entries for others leaves a run of whole entries.
pub proof fn holds_splice(
  bytes: [u8],
  items: [Value],
  first: Int,
  end: Int,
  middle: [u8],
  added: [Value],
) {
  require holds(bytes, items), 0 <= first <= end <= items.size, holds(middle, added)

  claim holds(
    bytes[..offset(items, first)] + middle + bytes[offset(items, end)..],
    items[..first] + added + items[end..],
  )

  head = bytes[..offset(items, first)]
  holds_split(bytes, items, first)
  holds_split(bytes, items, end)
  holds_join(head, items[..first], middle, added)
}

pub proof fn holds_range(bytes: [u8], items: [Value], first: Int, end: Int) {
  require holds(bytes, items), 0 <= first <= end <= items.size

  claim holds(bytes[offset(items, first)..offset(items, end)], items[first..end])

  holds_split(bytes, items, end)
  holds_split(bytes[..offset(items, end)], items[..end], first)
}

// A run is still one with the entry that follows it.
pub proof fn grows(bytes: [u8], size: Int, item: Value) {
  require 0 <= size <= bytes.size <= Size.max_items(), is_run(bytes[..size])
  require entry.starts_with_entry(bytes[size..], item)

  spec end = size + entry.size_of(item)

  claim is_run(bytes[..end])

  holds_join(bytes[..size], values_in(bytes[..size]), bytes[size..end], [item])
  values_are_held(bytes[..end], values_in(bytes[..size]) + [item])
}

// If a run starts with a shorter one, then an entry follows that.
pub proof fn goes_on(bytes: [u8], size: Int) {
  require 0 <= size < bytes.size <= Size.max_items(), is_run(bytes), is_run(bytes[..size])

  decreases size

  claim entry.can_read_after(bytes[size..], 0)
    and entry.starts_with_entry(bytes[size..], entry.read(bytes[size..], 0).0)

  (items, head) = (values_in(bytes), values_in(bytes[..size]))
  first = entry.size_of(items[0])
  entry.entry_is_readable(bytes, 0, first, items[0])
  if size > 0 {
    entry.entry_is_readable(bytes, 0, entry.size_of(head[0]), head[0])
    values_are_held(bytes[first..size], head[1..])
    goes_on(bytes[first..], size - first)
  }
}
