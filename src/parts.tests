import ./filter { Counter }

fn part(number: Size, count: Size, counters: List<Counter>, hash_count: HashCount = 1) -> Part {
  Part { number, count, filter: Filter { hash_count, counters } }
}

test "parts make the same summary in any order, and only once all have come" {
  parts = [part(0, 3, [1, 0]), part(1, 3, [0, 0]), part(2, 3, [2, 3])]
  order = each([0, 1, 2], [0, 2, 1], [1, 0, 2], [1, 2, 0], [2, 0, 1], [2, 1, 0])
  first = WaitingSet.of(1, parts[order[0]])
  expect first.missing() == 2 and first.summary() is none

  second = first.adding(parts[order[1]])
  expect second.missing() == 1 and second.summary() is none
  expect second.adding(parts[order[0]]) == second

  whole = second.adding(parts[order[2]])
  expect whole.summary() is some(summary) and summary.parts() == parts.map(one => one.filter)
  expect whole.highest_rate() == 1
}

test "a part has to have its set's shape, and the counters that came under its number" {
  set = WaitingSet.of(1, part(0, 2, [1, 0]))
  expect set.agrees_with(part(0, 2, [1, 0])) and set.agrees_with(part(1, 2, [5, 5]))
  expect not set.agrees_with(part(0, 2, [2, 0]))
  expect not set.agrees_with(part(2, 3, [1, 0]))
  expect not set.agrees_with(part(1, 2, [1, 0, 0]))
  expect not set.agrees_with(part(1, 2, [1, 0], hash_count: 2))
}
