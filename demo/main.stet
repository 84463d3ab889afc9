// A tour of the package: a short list of mixed entries, and then a long one that's thinned out,
// compacted, saved and loaded.

import packlist { PackList }

fn describe(list: PackList) -> Text {
  entries = list.forward().map(item => if item is :string(_) { "\"{item}\"" } else { "{item}" })
  "[{entries.join(", ")}] in {list.blocks().sum(block => block.bytes)} bytes"
}

fn describe_blocks(list: PackList) -> Text {
  "{list.size()} entries, in blocks of {list.blocks().map(block => block.entries)}"
}

fn edit_an_order() {
  // "12" is stored as an integer. "007" isn't, since 7 would print without the zeros.
  var order = PackList.of([:string("tea"), :string("12"), :string("room"), :string("007")])
  Console.print("Order:    {describe(order)}")

  order.with_cursor(0, (edit cursor) => {
    while cursor.value() is some(item) {
      if item is :int(cups) { cursor.replace(:int(cups * 100)) }
      cursor.move_next()
    }
  })

  Console.print("Scaled:   {describe(order)}")

  address = order.splice(2, 2, PackList.of([:string("milk"), :int(3)]))
  Console.print("Spliced:  {describe(order)}, leaving {describe(address)}")
  Console.print("Backward: {order.backward().map(item => "{item}").join(" ")}")
}

fn thin_out_readings() {
  // The limit is tiny here, so that a hundred entries need several blocks.
  var readings = PackList.new(block_limit: 32)
  for reading in 0..100 { readings.push_back(:int(reading)) }
  Console.print("Grown:    {describe_blocks(readings)}")

  readings.with_cursor(0, (edit cursor) => {
    while cursor.value() is some(:int(reading)) {
      if reading % 5 == 0 { cursor.move_next() } else { cursor.remove() }
    }
  })

  Console.print("Thinned:  {describe_blocks(readings)}")
  if readings.get(7) is some(reading) { Console.print("Entry 7:  {reading}") }

  readings.compact()
  Console.print("Tight:    {describe_blocks(readings)}")

  var saved = List<u8>()
  readings.save(edit saved)
  (loaded, size) = PackList.load(saved)
  Console.print("Loaded:   {describe_blocks(loaded)}, from {size} bytes")
}

fn main() {
  edit_an_order()
  thin_out_readings()
}
