import tasks
import ./checks { expect_little_spare_room }

type Count = Int where 1 <= it <= 9
type Step = add(u8, Count, Bool) | insert(u8, Count) | remove(u8) | splice(u8, u8, List<Count>)

fn counts_of(model: [Int], origin: Int) -> Counts {
  var counts = Counts { origin }
  for part, count in model { counts.insert(part, count) }
  counts
}

fn expect_matches(counts: Counts, model: [Int]) {
  var start = 0
  for part, count in model {
    expect counts.start_of(part) == start
    last = if part == model.size - 1 { start + count } else { start + count - 1 }
    for index in [start, last] {
      for guess in [0, counts.guess(index), model.size - 1] {
        expect counts.search_from(guess, index) == (part, index - start)
      }
    }

    start += count
  }

  expect counts.total() == start and counts.ends.size == model.size
}

test "running totals agree with plain counts, even where their scale wraps" (steps: List<Step>) {
  origin = each(0, Int.max_value() - 10, Int.min_value() + 3)
  var model: List<Int> = [2, 1, 3]
  var counts = counts_of(model, origin)
  for step in steps {
    match step {
      :add(pick, count, is_lazy) => if model.size > 0 {
        part = Int(pick) % model.size
        added = count - model[part]
        if is_lazy { counts.add_lazily(part, added) } else { counts.add(part, added) }
        model[part] = count
      }
      :insert(pick, count) => {
        part = Int(pick) % (model.size + 1)
        counts.insert(part, count)
        model.insert(part, count)
      }
      :remove(pick) => if model.size > 0 {
        part = Int(pick) % model.size
        counts.remove(part)
        model.remove(part)
      }
      :splice(pick, length, drawn) => {
        first = Int(pick) % (model.size + 1)
        end = first + Int(length) % (model.size - first + 1)
        added = drawn.map(count => Int(count))
        expect_matches(counts.splice(first, end, counts_of(added, -7)), model[first..end])
        model.replace_range(first, end, added)
      }
    }

    expect_matches(counts, model)
  }
}

test "every index is found from every guess, however far off" {
  size = each(1, 9, 31, 32, 33, 70)
  model = List.filled_by(size, part => if 2 * part < size { 1 } else { 3 })
  var counts = counts_of(model.map(_ => 1), 0)
  for part, count in model { counts.add_lazily(part, count - 1) }
  if each(true, false) { counts.settle() }

  for guess in 0..size {
    var index = 0
    for part, count in model {
      for within in 0..count {
        expect counts.search_from(guess, index + within) == (part, within)
      }

      index += count
    }

    expect counts.search_from(guess, index) == (size - 1, model[size - 1])
  }
}

test "counts give back the room of the parts that they've lost" (first_pick: u8, end_pick: u8) {
  var counts = counts_of(List.filled(255, 1), 0)
  (first, end) = (Int(min(first_pick, end_pick)), Int(max(first_pick, end_pick)))
  if each(true, false) {
    var removed = counts.splice(first, end, Counts.new())
    expect_little_spare_room(edit removed.ends)
  } else {
    for _ in first..end { counts.remove(first) }
  }

  expect_little_spare_room(edit counts.ends)
}

// A test measures CPU time in steps, whatever the machine. These searches take under 20 µs.
test "a search takes little work, whatever the counts and the guess" (
  stretches: [u16; 4],
  guess_pick: u16,
  changed_pick: u16,
) {
  model = List.filled_by(4000, part => 1 + Int(stretches[part / 1000]))
  var counts = counts_of(model, 0)
  if each(true, false) { counts.add_lazily(Int(changed_pick) % 4000, 1) }

  parts = List.filled_by(100, at => 40 * at)
  found = tasks.isolated(limits: tasks.Limits { cpu: :total(50us) }, () => {
    parts.map(part => counts.search_from(Int(guess_pick) % 4000, counts.start_of(part)))
  })

  expect found == parts.map(part => (part, 0))
}
