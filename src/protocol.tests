import ./wire

fn test_key() -> Key { Key.from_hex(wire.key_in_hex) else panic("that's a key") }

fn parse_update(datagram: [u8]) -> Update {
  read_update(read_request(datagram) else panic("that isn't a request"), test_key())
}

test "a summary reads back as it was written" (filter: Filter, version: u64) {
  counters = filter.counters.map(counter => u8(counter))
  update = parse_update(wire.summary("ann", version, counters, u8(filter.hash_count)))
  expect update.node == "ann" and update.version == version and update.change == :whole(filter)
}

test "a part reads back as it was written, if its number, count and size are in range" {
  count = each(0, 1, 2, 3, 4, 5, 63, 64, 65, 255)
  number = each(0, 1, 63, 64, 255)
  size = each(1, 1024, 1025, 13_107, 13_108, 16_384, 16_385)
  datagram = wire.part("ann", 1, number, count, List.filled(size, u8(9)), 2)
  if 2 <= count <= 64 and number < count and size <= 16_384 and count * size <= 65_536 {
    filter = Filter { hash_count: 2, counters: List.filled(size, Counter(9)) }
    expect parse_update(datagram).change == :part(Part { number, count, filter })
  } else {
    expect parse_update(datagram) fails :malformed
  }
}

test "a delta reads back as it was written" (delta: Delta, version: u64, base: u64) {
  up = delta.increments.map(position => Int(position))
  down = delta.decrements.map(position => Int(position))
  datagram = wire.delta("ann", version, base, up, down)
  expect parse_update(datagram).change == :delta(base, delta)
}

test "a leave has a node and a version, and nothing else" (version: u64, extra: u8) {
  update = parse_update(wire.leave("ann", version))
  expect update.node == "ann" and update.version == version and update.change == :leave
  expect parse_update(wire.update('L', "ann", version, [extra])) fails :malformed
}

test "an update that's cut short is refused" {
  kind: u8 = each('S', 'D', 'P')
  whole: List<u8> = match kind {
    'S' => [3, 0, 3, 0, 0]
    'P' => [0, 2, 3, 0, 3, 0, 0]
    else => [0, 0, 0, 0, 0, 0, 0, 1, 0, 1, 0, 5, 0, 1, 0, 6]
  }

  _ = parse_update(wire.update(kind, "ann", 2, whole))
  for size in 0..whole.size {
    expect parse_update(wire.update(kind, "ann", 2, whole[..size])) fails :malformed
  }
}

test "the largest summary is read, and a larger one is refused" {
  name = "n".repeat(64)
  _ = parse_update(wire.summary(name, 1, List.filled(16_384, u8(15)), 16))
  expect parse_update(wire.summary(name, 1, List.filled(16_385, u8(15)), 16)) fails :malformed
}

test "a node's name is 1 to 64 visible ASCII characters" {
  name = each("", "a b", "a\n", "é", "n".repeat(65)[..])
  expect parse_update(wire.summary(name, 1, [0])) fails :malformed
}

test "a name that isn't UTF-8 is refused" {
  request = Request {
    kind: :query,
    id: 7,
    body: concat([wire.text_field("mail"), [1, 0xff], [0; 80]]),
  }

  expect read_query(request, test_key()) fails :malformed
}

test "a summary's fields have to be in range, and fill the datagram" {
  change: List<u8> = each(
    [0, 0, 2, 0],     // no hashes
    [17, 0, 2, 0],    // too many hashes
    [3, 0, 0],        // no counters
    [3, 0, 3, 0],     // too few bytes
    [3, 0, 2, 0, 0],  // too many bytes
    [3, 0, 1, 1],     // a counter past the end
  )
  expect parse_update(wire.update('S', "ann", 1, change)) fails :malformed
  expect parse_update(wire.update('P', "ann", 1, concat([[0, 2], change]))) fails :malformed
}

test "a query has a service, a node's name or none, and then only zeros" {
  datagram = each(wire.query(""), wire.query("mail", after: "a b"), wire.query("mail") + [1])
  request = read_request(datagram) else panic("that's a request")
  expect read_query(request, test_key()) fails :malformed
}

test "an update is refused if any bit of its signature or its body is changed" {
  signed = wire.delta("ann", 2, 1, up: [5])
  for at in 4..signed.size {
    for bit in 0..8 {
      var forged = copy signed
      forged[at] ^= u8(1 << bit)
      expect parse_update(forged) fails :bad_signature
    }
  }
}

test "no request causes a panic, even a signed one" (kind: RequestKind, rest: List<u8>) {
  datagram = wire.update(kind.letter, "ann", 1, rest)
  request = read_request(datagram) else panic("that's a request")
  _ = read_update(request, test_key()) catch _ {}
  _ = read_query(Request { ..request, body: rest }, test_key()) catch _ {}
}
