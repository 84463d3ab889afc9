// Laws that take several calls. This file has no "pub module" line, so users can't import it.

import ./chain { too_long }
import ./entry
import ./packlist { BlockLimit, Cursor, PackList }
import ./storage { too_large }
import ./value { Value }

// An entry reads back as the value that was written, whatever lies around it. Its header and its
// trailer both give its size, so a step back from its end undoes a step forward from its start.
pub fn reads_back(edit bytes: [u8], start: Size, item: Value) -> Bool {
  require start + entry.size_of(item) <= bytes.size

  claim never panics
  claim result

  size = entry.size_of(item)
  entry.write(edit bytes[start..start + size], item)
  proof entry.entry_is_readable(bytes, start, start + size, item)
  entry.read(bytes, start) == (item, size)
    and entry.size_after(bytes, start) == size
    and entry.size_before(bytes, start + size) == size
}

// Walking a whole list backward gives the reverse of walking it forward, and an index finds the
// entry that a walk does.
pub fn walks_agree(list: PackList, index: Int) -> Bool {
  claim never panics
  claim result

  var forward = List<Value>(), backward = List<Value>()
  for item in list.forward() {
    invariant forward + _rest.remaining() == list.items()

    forward.push(item)
  }

  for item in list.backward() {
    invariant backward + _rest.remaining() == list.items().reversed()

    backward.push(item)
  }

  backward == forward.reversed() and list.get(index) == forward.get(index)
}

// Text comes back byte for byte, and an integer's own text comes back as that integer.
pub fn text_comes_back(edit list: PackList, index: Size, text: [u8], number: Int) -> Bool {
  require index <= list.size()

  claim result

  list.insert(index, :string(text))
  found = list.get(index) else return false
  found.bytes() == text and (found == :int(number)) == (text == "{number}".bytes)
}

data GaveUp {}

// A cursor starts on the entry that was asked for, and the list keeps the edits of any closure,
// even one that fails with a gap open. All that a closure can do is to leave the cursor in some
// other state, and return or fail. This one swaps it for any cursor at all, which also shows what
// it was lent.
pub fn any_cursor_work_stays(
  edit list: PackList,
  index: Size,
  edit other: Cursor,
  answer: Int,
  gives_up: Bool,
) -> Int {
  require index <= list.size()

  claim never panics
  claim terminates
  claim other.items() == old list.items(), other.index() == index, other.limit() == old list.limit()
  claim list.items() == old other.items(), list.limit() == old other.limit()
  claim if gives_up { fails GaveUp } else { succeeds and result == answer }

  list.with_cursor(index, (edit cursor) => {
    swap(edit cursor, edit other)
    if gives_up { fail GaveUp {} }
    answer
  })
}

pub type Call = seek | insert | replace | remove | splice

// A call's own claims only cover the arguments that its `require` lets in. These two say that it
// lets in every index and count that a plain list would take.
pub fn list_accepts(
  edit list: PackList,
  call: Call,
  index: Size,
  count: Size,
  item: Value,
  added: PackList,
) {
  require index + count <= list.size()

  claim never panics except [too_long]

  match call {
    :seek => _ = (list.forward_from(index), list.backward_before(index))
    :insert => list.insert(index, item)
    :replace => if index < list.size() { list.replace(index, item) }
    :remove => if index < list.size() { list.remove(index) }
    :splice => list.splice(index, count, added)
  }
}

pub fn cursor_accepts(
  edit cursor: Cursor,
  call: Call,
  index: Size,
  count: Size,
  item: Value,
  added: PackList,
) {
  require index <= cursor.size(), cursor.index() + count <= cursor.size()

  claim never panics except [too_long]

  match call {
    :seek => cursor.move_to(index)
    :insert => cursor.insert(item)
    :replace => if cursor.index() < cursor.size() { cursor.replace(item) }
    :remove => if cursor.index() < cursor.size() { cursor.remove() }
    :splice => cursor.splice(count, added)
  }
}

// Whatever is saved loads back, whatever lies before it and after it.
pub fn loads_back(list: PackList, edit snapshot: List<u8>, later: [u8]) -> PackList {
  claim never panics except [too_large]
  claim succeeds and result.items() == list.items() and result.limit() == list.limit()

  start = snapshot.size
  list.save(edit snapshot)
  snapshot.extend(later)
  proof packlist.saved_list_loads(list, snapshot[start..])
  PackList.load(snapshot[start..]).0
}

// Any bytes are refused, or give a list that saves as exactly those that it took.
pub fn saves_as_loaded(bytes: [u8]) -> Bool {
  claim never panics except [too_large]
  claim result

  (list, size) = PackList.load(bytes) catch _ { return true }
  var again = List<u8>()
  list.save(edit again)
  again == bytes[..size]
}

// Any limit from 1 to 65,535 can be set and read, and going back to the first leaves no trace in
// what the list saves as.
pub fn limit_goes_back(list: PackList, limit: Int) -> PackList {
  require 1 <= limit <= 65_535

  claim never panics
  claim result.saved() == list.saved()

  var changed = copy list
  changed.set_block_limit(BlockLimit(limit))
  if changed.block_limit() != limit { panic("the limit isn't the one that was set") }
  changed.set_block_limit(list.block_limit())
  proof packlist.equal_lists_save_alike(changed, list)
  changed
}
