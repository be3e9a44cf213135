import ./wire

expect Key.from_hex("000102030405060708090a0b0c0d0e") is none
expect Key.from_hex("000102030405060708090a0b0c0d0e0f10") is none
expect Key.from_hex("000102030405060708090a0b0c0d0e0g") is none

test "a service's positions are those that a node computes" (name: Text, size: filter.FilterSize) {
  key = Key.from_hex(wire.key_in_hex) else panic("that's a key")
  expected = wire.positions(name, size, hash_count: 16)
  for index in 0..16 {
    expect key.service(name).position(index, size) == expected[index]
  }
}

test "a query consults only the part that a node puts the service in" (name: Text) {
  count = each(2, 3, 64)
  key = Key.from_hex(wire.key_in_hex) else panic("that's a key")
  for used in 0..count {
    filters = List.filled_by(count, part => {
      filter.Filter { hash_count: 1, counters: [if part == used { 1 } else { 0 }] }
    })

    expect filter.Summary.split(filter.Split { filters }).may_hold(key.service(name))
      == (used == wire.part_number(name, count))
  }
}

test "the estimated rate is close to the rate that absent services really get" {
  key = Key.from_hex(wire.key_in_hex) else panic("that's a key")
  var counters = List.filled(256, filter.Counter(0))
  for i in 0..50 {
    for position in wire.positions("held-{i}", 256, 4) { counters[position] += 1 }
  }

  summary = filter.Filter { hash_count: 4, counters }
  hits = List.filled_by(20_000, i => key.service("absent-{i}")).count(s => summary.may_hold(s))
  expected = F64(summary.false_positive_rate().units) / 1e12 * 20_000.0
  expect expected > 1000.0 and (F64(hits) - expected).abs() < 4.0 * expected.sqrt()
}
