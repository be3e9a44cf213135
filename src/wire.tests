// A node's side of the protocol, written from PROTOCOL.md. It calls none of the server's code.

pub fn datagram(kind: u8, id: u64, body: [u8]) -> List<u8> {
  concat(["CB1", [kind], id.be_bytes(), body])
}

pub fn text_field(text: Str) -> List<u8> { concat([[u8(text.size)], text]) }

pub fn update(kind: u8, node: Str, version: u64, change: [u8]) -> List<u8> {
  body = concat([text_field(node), version.be_bytes(), change])
  datagram(kind, body.sum(byte => u64(byte)), body)
}

pub fn summary(node: Str, version: u64, counters: [u8], hash_count: u8 = 3) -> List<u8> {
  packed = counters.chunks(2).map(pair => pair[0] * 16 + (pair.get(1) else 0))
  update('S', node, version, concat([[hash_count], u16(counters.size).be_bytes(), packed]))
}

const reasons: List<Text> = ["malformed", "unavailable", "out_of_order", "registry_full"]

// Puts a reply in words, such as "accepted" or "out_of_order 7".
pub fn describe(request: [u8], reply: [u8]) -> Text {
  if reply.is_empty() { return "no reply" }
  expect reply.starts_with("CB1") and reply.be64(4) == request.be64(4)
  match reply[3] {
    'A' => "accepted"
    'R' => ([copy reasons[reply[12] - 1]] + numbers(reply[13..])).join(" ")
    else => panic("that isn't a reply")
  }
}

fn numbers(bytes: [u8]) -> List<Text> {
  bytes.chunks(8).map(chunk => "{chunk.be64(0) else panic("a number is cut short")}")
}
