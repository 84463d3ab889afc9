// Turning a list into bytes, and back.

part of packlist

pub type LoadError = frame.LoadError

// The bytes that the list saves as.
pub spec fn PackList.saved(self) -> [u8] { frame.around(@limit(), @entries.bytes()) }

// Adds the list's saved form to the end of `out`. Lists with the same limit and entries save the
// same bytes, however they were built.
pub fn PackList.save(self, edit out: List<u8>) {
  claim never panics except [too_large]
  claim terminates
  claim out == old out + @saved()

  start = out.size
  frame.begin(edit out, @entries.block_limit(), @entries.byte_count())
  @entries.copy_bytes(edit out)
  frame.finish(edit out, start)
}

// Reads the saved list that `bytes` start with, and returns it with the number of bytes that it
// took. The list is tight. The bytes may be hostile, and nothing is allocated if they're refused.
pub fn PackList.load(bytes: [u8]) -> (PackList, Size) fails LoadError {
  claim never panics
  claim terminates
  claim if succeeds {
    result.1 <= bytes.size and result.0.saved() == bytes[..result.1] and result.0.is_tight()
  }

  found = frame.read(bytes)
  entries = bytes[found.start..found.end]
  good = good_size(entries)
  if good < entries.size { fail :bad_entry(found.start + good) }
  list = PackList { entries: builder.from_bytes(entries, found.limit) }
  proof storage.has_bytes(list.entries, entries)
  (list, found.size)
}

// Returns the number of bytes before the first bad entry, or all of them if there's none.
fn good_size(bytes: [u8]) -> Size {
  claim never panics
  claim terminates
  claim result <= bytes.size and run.is_run(bytes[..result])
  claim result == bytes.size or not run.is_run(bytes)

  var size = 0
  while entry.checked_size(bytes[size..]) is some(more) {
    // All that's been passed is whole entries.
    invariant 0 <= size <= bytes.size and run.is_run(bytes[..size])
    decreases bytes.size - size

    proof run.grows(bytes, size, entry.read(bytes[size..], 0).0)
    size += more
  }

  proof if size < bytes.size and run.is_run(bytes) { run.goes_on(bytes, size) }
  size
}

// Lists with the same limit and entries save the same bytes, however they were built.
pub proof fn equal_lists_save_alike(first: PackList, second: PackList) {
  require first.items() == second.items(), first.limit() == second.limit()

  claim first.saved() == second.saved()

  storage.has_bytes(second.entries, first.entries.bytes())
}

// Whatever a list saves loads back, whatever follows it, and is cut short until it's all there.
pub proof fn saved_list_loads(list: PackList, bytes: [u8]) {
  require bytes.size <= Size.max_items(), list.saved().size <= 1 << 56

  claim if list.saved().is_prefix_of(bytes) {
    (loaded, size) = PackList.load(bytes)
    loaded.items() == list.items() and loaded.limit() == list.limit() and size == list.saved().size
  }

  claim if frame.is_part_of(bytes, list.saved()) { PackList.load(bytes) fails :cut_short }

  entries = list.entries.bytes()
  storage.has_bytes(list.entries, entries)
  frame.reads_back(bytes, list.entries.block_limit(), entries)
  if list.saved().is_prefix_of(bytes) { run.values_are_held(entries, list.items()) }
}
