import ./samples { Sample }

// The model is the block's own walk from an end, which uses no marks.
fn expect_true_marks(marked: Marked) {
  expect marked.marks[0] == 0 and marked.marks.is_sorted()
  for index in 0..=Int(marked.block.count) {
    expect marked.offset_of(index) == marked.block.offset_of(index)
  }
}

fn marked_numbers(count: Int, limit: block.Limit) -> Marked {
  var plain = Block.new(limit)
  for number in 0..count { plain.insert(plain.size(), :int(number * number % 300)) }
  Marked.new(plain)
}

test "marks are spread evenly, and count from the end" {
  var plain = Block.new(2048)
  for _ in 0..80 { plain.insert(0, :string("a")) }
  expect Marked.new(plain).marks.list() == List.filled_by(8, at => Mark(at * (10 * one_entry + 30)))
}

type Step =
  | insert(u8, Sample)
  | push(Side, Sample)
  | pop(Side)
  | replace(u8, Sample)
  | remove(u8)
  | splice(u8, u8, List<Sample>)
  | split_and_join(u8)
  | refresh

test "marks stay true through every edit" (steps: List<Step>) {
  expect_true_marks_through(steps, marked_numbers(each(8, 40), 65_535))
}

test "marks stay true in a block that fills up" {
  fill = List.filled(270, Step.insert(0, :long(235)))
  expect_true_marks_through(
    fill + [:replace(255, :long(255)), :remove(0)],
    marked_numbers(40, 65_535),
  )
}

fn expect_true_marks_through(steps: [Step], take marked: Marked) {
  for label, step in steps {
    count = Int(marked.block.count)
    match step {
      :insert(pick, sample) => {
        index = Int(pick) % (count + 1)
        text = sample.text(label)
        if marked.block.accepts(entry.size_of(sample.value(text))) {
          marked.insert(index, marked.offset_of(index), sample.value(text))
        }
      }
      :push(side, sample) => _ = marked.try_push(side, sample.value(sample.text(label)))
      :pop(side) => if count > 0 { _ = marked.try_pop(side, 0) }
      :replace(pick, sample) => if count > 0 {
        index = Int(pick) % count
        text = sample.text(label)
        offset = marked.offset_of(index)
        growth = entry.size_of(sample.value(text)) - (marked.offset_of(index + 1) - offset)
        fits = marked.block.size() + growth <= 65_535
        expect marked.replace(index, offset, sample.value(text)) == fits
      }
      :remove(pick) => if count > 0 {
        marked.remove(Int(pick) % count, marked.offset_of(Int(pick) % count))
      }
      :splice(pick, length, samples) => {
        index = Int(pick) % (count + 1)
        var added = Block.new(65_535)
        for sample in samples {
          _ = added.push(:back, sample.value(sample.text(label)).stored())
        }

        _ = marked.splice(index, marked.offset_of(index), Int(length) % (count - index + 1), added)
      }
      :split_and_join(pick) => if count > 1 {
        rest = marked.split_off(1 + Int(pick) % (count - 1))
        expect_true_marks(marked)
        marked.append(rest)
      }
      :refresh => marked.refresh()
    }

    expect_true_marks(marked)
  }
}

test "an entry that's left alone among marks can grow past what a mark holds" {
  var marked = marked_numbers(16, 2048)
  for _ in 0..15 { marked.remove(0, 0) }
  expect marked.replace(0, 0, :string(List.filled(200_000, u8('x'))))
  expect_true_marks(marked)
  marked.remove(0, 0)
  expect marked.marks == no_marks
}

test "marks reach the most entries that a block can hold" {
  var plain = Block.new(65_535)
  while plain.push(:back, :int(1)) {}
  var marked = Marked.new(plain)
  marked.remove(0, 0)
  marked.insert(32_766, 65_532, :int(-1))
  for index in [0, 1, 4000, 4102, 32_766] { expect marked.offset_of(index) == 2 * index }
  expect marked.offset_of(32_767) == 65_535
}
