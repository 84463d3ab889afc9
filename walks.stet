// Iterators over a list's entries. Each keeps the unread part of a block, and so only looks at the
// list again when it reaches the next.

part of packlist

pub type Forward { entries: read Storage, slot: Slot, bytes: [u8], offset: Size }
pub type Backward { entries: read Storage, slot: Slot, bytes: [u8], offset: Size }

// Walks from the first entry to the last.
pub fn PackList.forward(self) -> Forward { @forward_from(0) }

// Walks from the last entry to the first.
pub fn PackList.backward(self) -> Backward { @backward_before(@size()) }

// Walks from the entry at `index` to the last. It's empty if `index` is the list's size.
pub fn PackList.forward_from(self, index: Int) -> Forward {
  require 0 <= index <= @size()

  Position { slot, offset, .. } = @entries.position_of(index)
  Forward { entries: @entries, slot, bytes: @entries.block(slot).bytes(), offset }
}

// Walks from the entry before `index` to the first. It's empty if `index` is 0.
pub fn PackList.backward_before(self, index: Int) -> Backward {
  require 0 <= index <= @size()

  Position { slot, offset, .. } = @entries.position_of(index)
  Backward { entries: @entries, slot, bytes: @entries.block(slot).bytes(), offset }
}

pub Forward is Iterator {
  inline fn next(edit self) -> Value? {
    if @offset == @bytes.size {
      @slot = try @entries.after(@slot)
      @bytes = @entries.block(@slot).bytes()
      @offset = 0
    }

    (item, size) = entry.read(@bytes, @offset)
    @offset += size
    item
  }
}

pub Backward is Iterator {
  inline fn next(edit self) -> Value? {
    if @offset == 0 {
      @slot = try @entries.before(@slot)
      @bytes = @entries.block(@slot).bytes()
      @offset = @bytes.size
    }

    @offset -= entry.size_before(@bytes, @offset)
    entry.read(@bytes, @offset).0
  }
}
