// Helpers that the tests share with the scripts and the benchmarks, which can't import a .tests
// file.

import packlist { BlockLimit, PackList }

// Returns a list of 0 to 99, over and over.
pub fn counting_list(size: Size, limit: BlockLimit = packlist.default_block_limit) -> PackList {
  var list = PackList.new(limit)
  for at in 0..size { list.push_back(:int(at % 100)) }
  list
}

pub fn saved(list: PackList) -> List<u8> {
  var bytes = List<u8>()
  list.save(edit bytes)
  bytes
}
