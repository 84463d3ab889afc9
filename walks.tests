import sim
import ./samples { Sample }

test "a walk can start at any index, and stays finished" (samples: List<Sample>) {
  texts = List.filled_by(samples.size, at => samples[at].text(at))
  items = texts.map(text => Value.string(text).stored())
  list = PackList.of(items, each(1, 24, 2048))
  for index in 0..=items.size {
    expect list.forward_from(index).list() == items[index..]
    expect list.backward_before(index).list() == items[..index].reversed()
  }

  var forward = list.forward_from(items.size), backward = list.backward_before(0)
  for _ in 0..2 { expect forward.next() is none and backward.next() is none }
}

test "a walk allocates nothing" {
  list = PackList.of([:string("tea"), :int(300), :string("milk"), :int(1)], 8)
  var seen = 0
  expect sim.bytes_allocated(() => {
    for _ in list.forward() { seen += 1 }
    for _ in list.backward() { seen += 1 }
  }) == 0

  expect seen == 8
}
