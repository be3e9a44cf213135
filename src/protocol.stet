// Reads requests from datagrams, and writes replies. PROTOCOL.md has the layouts.
must not panic

import cursor { Cursor }
import ./filter { Counter, Filter, FilterSize, HashCount }
import ./registry { NodeName, Update }

const magic = "CB1"
const header_size = 12
pub const max_datagram_size = 65_535

pub type RequestKind = summary

// A datagram whose header has been read. Its reply carries the same id.
pub data Request { kind: RequestKind, id: u64, body: [u8] }

// Why a request wasn't carried out.
pub type Problem = malformed | unavailable | refused(registry.Refusal)

// Returns none for a datagram that gets no reply. That includes any reply, since two servers that
// answered each other's refusals would never stop.
pub fn read_request(datagram: [u8]) -> Request? {
  if datagram.size <= header_size or not datagram.starts_with(magic) { return none }
  kind: RequestKind = match datagram[3] {
    'S' => :summary
    else => return none
  }

  Request { kind, id: try datagram.be64(4), body: datagram[header_size..] }
}

pub fn read_update(request: Request) -> Update fails Problem {
  var input = cursor.new(request.body)
  update = {
    node = read_node_name(edit input)
    version = input.be64()
    Update { node, version, id: request.id, filter: read_filter(edit input) }
  } catch _ {
    fail :malformed
  }

  if not input.is_at_end() { fail :malformed }
  update
}

fn read_text(edit input: Cursor) -> Text {
  size = input.u8()
  input.bytes(size).utf8() else fail Problem.malformed
}

fn read_node_name(edit input: Cursor) -> NodeName {
  NodeName.of(read_text(edit input)) else fail Problem.malformed
}

// Each byte holds two counters, with the earlier one in its high half.
fn read_filter(edit input: Cursor) -> Filter {
  hash_count = HashCount.of(input.u8()) else fail Problem.malformed
  size = FilterSize.of(input.be16()) else fail Problem.malformed
  packed = input.bytes((size + 1) / 2)
  if size % 2 == 1 and packed[size / 2] % 16 != 0 { fail Problem.malformed }
  Filter { hash_count, counters: List.filled_by(size, at => unpack(packed, at)) }
}

fn unpack(packed: [u8], at: Int) -> Counter {
  require 0 <= at / 2 < packed.size

  if at % 2 == 0 { packed[at / 2] / 16 } else { packed[at / 2] % 16 }
}

fn header(kind: u8, id: u64) -> List<u8> { concat([magic, [kind], id.be_bytes()]) }

pub fn accepted_reply(id: u64) -> List<u8> { header('A', id) }

pub fn problem_reply(id: u64, problem: Problem) -> List<u8> {
  var reply = header('R', id)
  reply.push(problem.code())
  if problem is :refused(:out_of_order(current)) { reply.put_be64(current) }
  reply
}

fn Problem.code(self) -> u8 {
  match self {
    :malformed => 1
    :unavailable => 2
    :refused(:out_of_order(_)) => 3
    :refused(:registry_full) => 4
  }
}
