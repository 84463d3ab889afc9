// Turning a list into bytes, and back.

part of packlist

// The bytes that the list saves as.
pub spec fn PackList.saved(self) -> [u8] { frame.around(@limit(), @entries.bytes()) }

// Adds the list's saved form to the end of `out`. Lists with the same limit and entries save the
// same bytes, however they were built.
pub fn PackList.save(self, edit out: List<u8>) {
  claim never panics except [too_large]
  claim terminates
  claim out == old out + @saved()

  start = out.size
  frame.begin(edit out, @entries.block_limit(), @entries.byte_count())
  @entries.copy_bytes(edit out)
  frame.finish(edit out, start)
}
