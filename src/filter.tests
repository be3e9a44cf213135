fn with_used(used: Size, size: FilterSize, hash_count: HashCount) -> Filter {
  Filter { hash_count, counters: List.filled_by(size, at => if at < used { 15 } else { 0 }) }
}

expect with_used(0, 1, 1).false_positive_rate() == 0
expect with_used(1, 1, 16).false_positive_rate() == 1
expect with_used(1, 10, 2).false_positive_rate() == 0.01
expect with_used(1, 3, 1).false_positive_rate() == 0.333333333334
expect with_used(1, 16_384, 16).false_positive_rate() == 0.000000000001
expect with_used(16_384, 16_384, 16).false_positive_rate() == 1

test "the rate is the share in use, to the power of the hash count" (filter: Filter) {
  unused = filter.counters.count(counter => counter == 0)
  exact = (1.0 - F64(unused) / F64(filter.counters.size)).powi(filter.hash_count) * 1e12
  expect exact - 0.01 <= F64(filter.false_positive_rate().units) <= exact + 16.0
}
