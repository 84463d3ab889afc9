// Laws that take several calls. This file has no "pub module" line, so users can't import it.

import ./entry
import ./value { Value }

// An entry reads back as the value that was written, whatever lies around it. Its header and its
// trailer both give its size, so a step back from its end undoes a step forward from its start.
pub fn reads_back(edit bytes: [u8], start: Size, item: Value) -> Bool {
  require start + entry.size_of(item) <= bytes.size

  claim never panics
  claim result

  size = entry.size_of(item)
  entry.write(edit bytes[start..start + size], item)
  proof entry.entry_is_readable(bytes, start, start + size, item)
  entry.read(bytes, start) == (item, size)
    and entry.size_after(bytes, start) == size
    and entry.size_before(bytes, start + size) == size
}
