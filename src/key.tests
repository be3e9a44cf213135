import ./wire

expect Key.from_hex("000102030405060708090a0b0c0d0e") is none
expect Key.from_hex("000102030405060708090a0b0c0d0e0f10") is none
expect Key.from_hex("000102030405060708090a0b0c0d0e0g") is none

test "a service's positions are those that a node computes" (name: Text, size: filter.FilterSize) {
  key = Key.from_hex(wire.key_in_hex) else panic("that's a key")
  expected = wire.positions(name, size, hash_count: 16)
  for index in 0..16 {
    expect key.service(name).position(index, size) == expected[index]
  }
}
