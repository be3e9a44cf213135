// A node's side of the protocol, written from PROTOCOL.md. It calls none of the server's code.
import siphash { siphash }

pub const key_in_hex = "000102030405060708090a0b0c0d0e0f"
const key: [u8; 16] = [0, 1, 2, 3, 4, 5, 6, 7, 8, 9, 10, 11, 12, 13, 14, 15]

pub const other_key_in_hex = "abababababababababababababababab"
const other_key = [u8(0xab); 16]

pub fn positions(service: Str, size: Int = 64, hash_count: Int = 3) -> List<Int> {
  List.filled_by(hash_count, i => Int(siphash(key, concat([[u8(i)], service])) % u64(size)))
}

pub fn part_number(service: Str, parts: Int) -> Int {
  Int(siphash(key, concat([[u8(255)], service])) % u64(parts))
}

pub fn counters_of(services: [Str], size: Int = 64, hash_count: Int = 3) -> List<u8> {
  var counters = List.filled(size, u8(0))
  for service in services {
    for position in positions(service, size, hash_count) { counters[position] += 1 }
  }

  counters
}

pub fn datagram(kind: u8, id: u64, body: [u8]) -> List<u8> {
  concat(["CB1", [kind], id.be_bytes(), body])
}

pub fn text_field(text: Str) -> List<u8> { concat([[u8(text.size)], text]) }

pub fn update(kind: u8, node: Str, version: u64, change: [u8]) -> List<u8> {
  body = concat([text_field(node), version.be_bytes(), change])
  datagram(kind, siphash(key, concat([[kind], body])), body)
}

pub fn signed_with_other_key(request: [u8]) -> List<u8> {
  kind = request[3]
  body = request[12..]
  datagram(kind, siphash(other_key, concat([[kind], body])), body)
}

// The counters of one part of these services.
pub fn part_counters(
  services: [Str],
  number: Int,
  parts: Int,
  size: Int = 64,
  hash_count: Int = 3,
) -> List<u8> {
  counters_of(services.filter(service => part_number(service, parts) == number), size, hash_count)
}

fn filter_fields(counters: [u8], hash_count: u8) -> List<u8> {
  packed = counters.chunks(2).map(pair => pair[0] * 16 + (pair.get(1) else 0))
  concat([[hash_count], u16(counters.size).be_bytes(), packed])
}

pub fn summary(node: Str, version: u64, counters: [u8], hash_count: u8 = 3) -> List<u8> {
  update('S', node, version, filter_fields(counters, hash_count))
}

pub fn part(
  node: Str,
  version: u64,
  number: Int,
  parts: Int,
  counters: [u8],
  hash_count: u8 = 3,
) -> List<u8> {
  update('P', node, version, concat([[u8(number), u8(parts)], filter_fields(counters, hash_count)]))
}

pub fn delta(node: Str, version: u64, base: u64, up: [Int] = [], down: [Int] = []) -> List<u8> {
  var change = List<u8>()
  change.put_be64(base)
  for list in [up, down] {
    change.put_be16(u16(list.size))
    for position in list { change.put_be16(u16(position)) }
  }

  update('D', node, version, change)
}

pub fn leave(node: Str, version: u64) -> List<u8> { update('L', node, version, []) }

pub fn query(service: Str, after: Str = "", size: Size = 1200) -> List<u8> {
  var request = datagram('Q', 7, text_field(service) + text_field(after))
  request.grow_to(size, 0)
  request
}

const reasons: List<Text> = [
  "malformed", "unavailable", "out_of_order", "registry_full", "over_budget", "unknown_node",
  "bad_position", "underflow", "overflow", "bad_signature",
]

// Puts a reply in words, such as "accepted", "left", "W 2", "out_of_order 7" or "[ann, bo] and
// more".
pub fn describe(request: [u8], reply: [u8]) -> Text {
  if reply.is_empty() { return "no reply" }
  expect reply.starts_with("CB1") and reply.be64(4) == request.be64(4)
  match reply[3] {
    'N' => {
      expect reply.size <= request.size
      "[{names(reply[13..]).join(", ")}]{if reply[12] == 1 { " and more" } else { "" }}"
    }
    'A' => if reply[12..] == [0, 0, 0, 0] { "left" } else { "accepted" }
    'W' => {
      expect reply.size == 13
      "W {reply[12]}"
    }
    'R' => ([copy reasons[reply[12] - 1]] + numbers(reply[13..])).join(" ")
    else => panic("that isn't a reply")
  }
}

fn numbers(bytes: [u8]) -> List<Text> {
  bytes.chunks(8).map(chunk => "{chunk.be64(0) else panic("a number is cut short")}")
}

fn names(bytes: [u8]) -> List<Text> {
  size = Int(bytes.first() else return [])
  [bytes[1..1 + size].utf8_lossy()] + names(bytes[1 + size..])
}
