// How large a buffer to give a block's entries. That's never more than the block's limit, except
// for an oversized entry, which gets just its own size since nothing will be added beside it.

// The sizes in which Stet's allocator hands out memory, as measured. A buffer of any size in
// between would take as much as the next.
const snug_sizes: List<Int> = [
  0, 16, 32, 48, 64, 80, 96, 112, 128, 160, 192, 224, 256, 288, 336, 400, 512, 576, 672, 816, 1024,
  1360, 2048,
]

// A block that's being edited skips most of those. Moving a buffer that's out of the cache costs as
// much as several pushes, and lists that grow together leave behind small buffers that nobody
// reuses.
const ample_sizes: List<Int> = [0, 64, 128, 256, 400, 672, 1024, 1360, 2048]

const first_size = ample_sizes[1]
const largest_listed = 2048
const granule = 16

const snug_by_granules = by_granules(snug_sizes)
const ample_by_granules = by_granules(ample_sizes)

fn by_granules(sizes: [Int]) -> List<u16> {
  List.filled_by(largest_listed / granule + 1, granules => {
    u16(sizes.first_where(size => size >= granules * granule) else panic("the last is the largest"))
  })
}

// The room for entries that may well stay as they are.
internal fn snug(size: Size, limit: u16) -> Size {
  claim never panics
  claim size <= result <= max(size, Int(limit))
  claim is_lean(result, size)

  rounded(size, limit, snug_by_granules)
}

// The room for entries that have outgrown their buffer, or become too few for it.
internal fn ample(size: Size, limit: u16) -> Size {
  claim never panics
  claim size <= result <= max(size, Int(limit))
  claim is_lean(result, size)

  rounded(size, limit, ample_by_granules)
}

// Whether a buffer has no more room than the allocator would give its entries anyway. Past the
// listed sizes, that's less than `snug` gives.
internal fn is_trim(room: Size, size: Size) -> Bool {
  claim never panics
  claim if room == size { result }
  claim if result {
    room < size + 16 or room <= 2048 and 2 * room < 3 * size + 16
  }

  granules = size.ceil_div(granule)
  room <= if size <= largest_listed { Int(snug_by_granules[granules]) } else { granules * granule }
}

// Whether entries that have shrunk to `size` should move to a smaller buffer. Waiting until two
// thirds are free keeps a size that goes up and down from reallocating.
internal inline fn is_wasteful(room: Size, size: Size, limit: u16) -> Bool {
  room > limit or 3 * size < room and (room > first_size or size == 0)
}

// A List never shrinks by itself. This frees its spare room each time that it falls to a power of
// two, so that it's never more than three quarters free, and a drain copies each item about once.
internal inline fn give_back<T>(edit items: List<T>, old_size: Size) {
  claim identical(items, old items)

  if old_size > 1 and items.size <= 1 << ((old_size - 1).bit_width() - 1) { items.shrink_to_fit() }
}

inline fn rounded(size: Size, limit: u16, listed: [u16]) -> Size {
  if size >= limit { return size }
  room = if size <= largest_listed { Int(listed[size.ceil_div(granule)]) } else { size + size / 4 }
  min(room, Int(limit))
}

// Whether a buffer is in proportion to its entries, as README.md promises.
pub spec fn is_lean(room: Int, size: Int) -> Bool { room <= 3 * size or size > 0 and room <= 64 }
