// Reads requests from datagrams, and writes replies. PROTOCOL.md has the layouts.
must only panic explicitly

import cursor { Cursor }
import ./filter { Counter, Delta, Filter, FilterSize, HashCount, max_parts, max_summary_size }
import ./key { Key }
import ./parts { Part }
import ./registry { Change, Lease, NodeName, Page, Query, Registry, Room, Update }

const magic = "CB1"
const header_size = 12
pub const max_datagram_size = 65_535

// Short names take over ten times as much memory as they do on the wire, and a request has to fit
// in what a full registry leaves.
const max_room = 4096

pub table RequestKind | letter: u8 {
  summary             | 'S'
  delta               | 'D'
  part                | 'P'
  leave               | 'L'
  query               | 'Q'
}

// A datagram whose header has been read. Its reply carries the same id.
pub data Request { kind: RequestKind, id: u64, body: [u8] }

// Why a request wasn't carried out.
pub type Problem = malformed | unavailable | bad_signature | refused(registry.Refusal)

// Returns none for a datagram that gets no reply. That includes any reply, since two servers that
// answered each other's refusals would never stop.
pub fn read_request(datagram: [u8]) -> Request? {
  if datagram.size <= header_size or not datagram.starts_with(magic) { return none }
  kind = try RequestKind.all.first_where(each => each.letter == datagram[3])
  Request { kind, id: try datagram.be64(4), body: datagram[header_size..] }
}

// An update's id is its signature. That keeps out strangers, and also a node with the wrong key,
// whose services would be at the wrong positions and never be found.
pub fn read_update(request: Request, key: Key) -> Update fails Problem {
  claim if succeeds {
    result.id == request.id == key.signature(request.kind.letter, request.body)
  }

  if request.id != key.signature(request.kind.letter, request.body) { fail :bad_signature }
  var input = cursor.new(request.body)
  update = {
    node = node_name(read_text(edit input))
    version = input.be64()
    change = match request.kind {
      :summary | :query => Change.whole(read_filter(edit input))
      :delta => read_delta(edit input)
      :part => :part(read_part(edit input))
      :leave => :leave
    }

    Update { node, version, id: request.id, change }
  } catch _ {
    fail :malformed
  }

  if not input.is_at_end() { fail :malformed }
  update
}

// The node that an update names, for the log. It may be forged.
pub fn named_node(request: Request) -> NodeName? {
  var input = cursor.new(request.body)
  node_name(read_text(edit input)) catch _ { return none }
}

// Anyone can send a query, and can forge its sender's address. So its reply may only be as long as
// it is, or the registry could be used to flood someone else. A client pads it to get more names.
pub fn read_query(request: Request, key: Key) -> Query fails Problem {
  claim if succeeds { result.room == min(request.body.size - 1, 4096) }

  var input = cursor.new(request.body)
  service = read_text(edit input) catch _ { fail :malformed }
  after = read_text(edit input) catch _ { fail :malformed }
  if service.is_empty() or input.rest.any(byte => byte != 0) { fail :malformed }
  Query {
    service: key.service(service),
    after: if after.is_empty() { none } else { node_name(after) },
    room: Room.of(min(request.body.size - 1, max_room)) else fail :malformed,
  }
}

fn read_text(edit input: Cursor) -> [u8] {
  size = input.u8()
  input.bytes(size)
}

fn node_name(text: [u8]) -> NodeName fails Problem {
  NodeName.of(text.utf8() else fail :malformed) else fail :malformed
}

fn read_delta(edit input: Cursor) -> Change {
  base = input.be64()
  increments = read_positions(edit input)
  :delta(base, Delta { increments, decrements: read_positions(edit input) })
}

fn read_positions(edit input: Cursor) -> List<u16> {
  var positions = List<u16>()
  for _ in 0..input.be16() { positions.push(input.be16()) }

  positions
}

fn read_part(edit input: Cursor) -> Part {
  number = Size(input.u8())
  count = Size(input.u8())
  filter = read_filter(edit input)
  if not 2 <= count <= max_parts or number >= count { fail Problem.malformed }
  if count * filter.counters.size > max_summary_size { fail Problem.malformed }
  Part { number, count, filter }
}

// Each byte holds two counters, with the earlier one in its high half.
fn read_filter(edit input: Cursor) -> Filter {
  hash_count = HashCount.of(input.u8()) else fail Problem.malformed
  size = FilterSize.of(input.be16()) else fail Problem.malformed
  packed = input.bytes((size + 1) / 2)
  if size % 2 == 1 and packed[size / 2] % 16 != 0 { fail Problem.malformed }
  Filter { hash_count, counters: List.filled_by(size, at => unpack(packed, at)) }
}

fn unpack(packed: [u8], at: Int) -> Counter {
  require 0 <= at / 2 < packed.size

  if at % 2 == 0 { packed[at / 2] / 16 } else { packed[at / 2] % 16 }
}

// ## Replies
// Their claims give PROTOCOL.md's layouts, and share no helper with the code that writes them.

spec fn is_reply(reply: [u8], kind: u8, id: u64, body: [u8]) -> Bool {
  reply == ['C', 'B', '1', kind] + big_endian_bytes(id, 8) + body
}

spec fn refusal_body(problem: Problem) -> [u8] {
  match problem {
    :malformed => [1]
    :unavailable | :refused(:out_of_memory) => [2]
    :refused(:out_of_order(current)) => [3] + big_endian_bytes(current, 8)
    :refused(:registry_full) => [4]
    :refused(:over_budget(rate, budget)) =>
      [5] + big_endian_bytes(rate.units, 8) + big_endian_bytes(budget.units, 8)
    :refused(:unknown_node) => [6]
    :refused(:bad_delta(:bad_position(at))) => [7] + big_endian_bytes(at, 8)
    :refused(:bad_delta(:underflow(at))) => [8] + big_endian_bytes(at, 8)
    :refused(:bad_delta(:overflow(at))) => [9] + big_endian_bytes(at, 8)
    :bad_signature => [10]
  }
}

spec fn text_fields(nodes: [NodeName]) -> [u8] {
  nodes.flat_map(node => [u8(node.size)] + node.bytes)
}

fn header(kind: u8, id: u64) -> List<u8> { concat([magic, [kind], id.be_bytes()]) }

pub fn accepted_reply(id: u64, lease: Lease) -> List<u8> {
  claim is_reply(result, 'A', id, big_endian_bytes(lease.ms(), 4))

  var reply = header('A', id)
  reply.put_be32(u32(lease.ms()))
  reply
}

// A leave is accepted with a lease of 0.
pub fn left_reply(id: u64) -> List<u8> {
  claim is_reply(result, 'A', id, big_endian_bytes(0, 4))

  var reply = header('A', id)
  reply.put_be32(0)
  reply
}

pub fn waiting_reply(id: u64, missing: u8) -> List<u8> {
  claim is_reply(result, 'W', id, [missing])

  var reply = header('W', id)
  reply.push(missing)
  reply
}

pub fn page_reply(id: u64, page: Page) -> List<u8> {
  claim is_reply(result, 'N', id, [if page.has_more { 1 } else { 0 }] + text_fields(page.nodes))
  claim result.size == 13 + page.size_in_bytes()

  var reply = header('N', id)
  reply.push(if page.has_more { 1 } else { 0 })
  for node in page.nodes {
    reply.push(u8(node.size))
    reply.extend(node)
  }

  reply
}

pub fn problem_reply(id: u64, problem: Problem) -> List<u8> {
  claim is_reply(result, 'R', id, refusal_body(problem))

  var reply = header('R', id)
  reply.push(problem.reason().code)
  for detail in problem.details() { reply.put_be64(detail) }

  reply
}

pub table Reason | code: u8 {
  malformed      | 1
  unavailable    | 2
  out_of_order   | 3
  registry_full  | 4
  over_budget    | 5
  unknown_node   | 6
  bad_position   | 7
  underflow      | 8
  overflow       | 9
  bad_signature  | 10
}

pub fn Problem.reason(self) -> Reason {
  match self {
    :malformed => :malformed
    :unavailable | :refused(:out_of_memory) => :unavailable
    :bad_signature => :bad_signature
    :refused(:out_of_order(_)) => :out_of_order
    :refused(:registry_full) => :registry_full
    :refused(:over_budget(_, _)) => :over_budget
    :refused(:unknown_node) => :unknown_node
    :refused(:bad_delta(:bad_position(_))) => :bad_position
    :refused(:bad_delta(:underflow(_))) => :underflow
    :refused(:bad_delta(:overflow(_))) => :overflow
  }
}

fn Problem.details(self) -> List<u64> {
  claim [@reason().code] + result.flat_map(detail => big_endian_bytes(detail, 8))
    == refusal_body(self)

  match self {
    :refused(:out_of_order(current)) => [current]
    :refused(:over_budget(rate, budget)) => [u64(rate.units), u64(budget.units)]
    :refused(:bad_delta(fault)) => [u64(fault.position())]
    :malformed
      | :unavailable
      | :bad_signature
      | :refused(:registry_full | :unknown_node | :out_of_memory) => []
  }
}

// No page is longer than the datagram that asked for it, and nor is a refusal of a query.
pub proof fn a_query_is_never_amplified(datagram: [u8], key: Key, state: Registry, now: Moment) {
  claim if read_request(datagram) is some(request) {
    problem_reply(request.id, :malformed).size <= datagram.size
      and problem_reply(request.id, :unavailable).size <= datagram.size
      and if read_query(request, key) returns query {
        page_reply(request.id, state.candidates(query, now)).size <= datagram.size
      }
  }
}
