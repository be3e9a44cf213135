fn with_used(used: Size, size: FilterSize, hash_count: HashCount) -> Filter {
  Filter { hash_count, counters: List.filled_by(size, at => if at < used { 15 } else { 0 }) }
}

expect with_used(0, 1, 1).false_positive_rate() == 0
expect with_used(1, 1, 16).false_positive_rate() == 1
expect with_used(1, 10, 2).false_positive_rate() == 0.01
expect with_used(1, 3, 1).false_positive_rate() == 0.333333333334
expect with_used(1, 16_384, 16).false_positive_rate() == 0.000000000001
expect with_used(16_384, 16_384, 16).false_positive_rate() == 1

test "the rate is the share in use, to the power of the hash count" (filter: Filter) {
  unused = filter.counters.count(counter => counter == 0)
  exact = (1.0 - F64(unused) / F64(filter.counters.size)).powi(filter.hash_count) * 1e12
  expect exact - 0.01 <= F64(filter.false_positive_rate().units) <= exact + 16.0
}

fn changed(counters: List<Counter>, increments: List<u16>, decrements: List<u16>) -> List<Counter> {
  summary = Summary.of(Filter { hash_count: 1, counters })
  summary.after(Delta { increments, decrements }).parts()[0].counters
}

expect changed([0, 14, 2], [1, 0], [2, 2]) == [1, 15, 0]
expect changed([0, 15], [0, 1], [0, 1]) == [0, 15]
expect changed([0, 14], [0, 1, 1], []) fails :overflow(1)
expect changed([1, 1], [], [0, 1, 1]) fails :underflow(1)
expect changed([1, 1], [2], []) fails :bad_position(2)
expect changed([1, 1], [], [65_535]) fails :bad_position(65_535)

// A count that was kept in a byte would come back to where it began.
expect changed([1], List.filled(256, u16(0)), []) fails :overflow(0)

fn split(parts: List<List<Counter>>) -> Summary {
  :split(Split { filters: parts.map(counters => Filter { hash_count: 1, counters }) })
}

expect split([[1, 0, 0, 0], [1, 1, 9, 0], [0, 1, 1, 0]]).highest_rate() == 0.75

test "a delta's positions run on from each part to the next, and so do its faults'" {
  before = split([[0, 1], [2, 15], [0, 3]])
  expect before.after(Delta { increments: [0, 2, 4, 4], decrements: [3, 5] })
    == split([[1, 1], [3, 14], [2, 2]])
  expect before.after(Delta { increments: [0, 3], decrements: [] }) fails :overflow(3)
  expect before.after(Delta { increments: [0], decrements: [4] }) fails :underflow(4)
  expect before.after(Delta { increments: [3], decrements: [6] }) fails :bad_position(6)
}

test "a delta reaches the last counter of the largest summary" {
  count = each(4, 64)
  empty = split(List.filled(count, List.filled(65_536 / count, Counter(0))))
  after = empty.after(Delta { increments: [65_535], decrements: [] })
  expect after.parts()[count - 1].counters.last() == 1
  expect empty.after(Delta { increments: [], decrements: [65_535] }) fails :underflow(65_535)
}
