// What the scenes share. Each runs the real main, by `with_server` in src/main.tests.
import server/scenarios { kill, power_loss, send_sigterm, udp_connect_to, wait, write_bytes }
import ../wire { counters_of, part, query, summary }

with scenarios

// ## Datagrams

pub const empty = [u8(0); 64]

// Counters of which the first few are 1. Their rate is `used / size` to the power of the hash
// count.
pub fn first_used(used: Int, size: Size) -> List<u8> {
  List.filled_by(size, at => if at < used { 1 } else { 0 })
}

// A summary of one service, in a filter of the Python client's usual shape.
pub fn usual_summary(service: Str, node: Str, version: u64) -> List<u8> {
  summary(node, version, counters_of([service], 1024, 7), 7)
}

// One part of these services, in filters of the Python client's usual shape.
pub fn usual_part(services: [Str], node: Str, version: u64, number: Int, parts: Int) -> List<u8> {
  part(node, version, number, parts, wire.part_counters(services, number, parts, 1024, 7), 7)
}

// ## Replies and the log

// Returns as soon as the reply comes, which takes a few milliseconds.
pub fn send(request: [u8], client: Str = "client", timeout: Duration = 1s) -> Text {
  udp_connect_to(client, 8090)
  wire.describe(request, write_bytes(client, request, timeout).bytes())
}

// The lease, in milliseconds, that an update is accepted with.
pub fn lease_given(update: [u8]) -> u32? {
  udp_connect_to("client", 8090)
  reply = write_bytes("client", update, 1s)
  expect reply.bytes().size == 16 and reply.bytes().starts_with(concat(["CB1A", update[4..12]]))
  reply.bytes().be32(12)
}

// Which of the services list the node, and no other.
pub fn services_listing(node: Str, services: [Str]) -> Text {
  services
    .filter(service => {
      reply = send(query(service))
      expect reply == "[]" or reply == "[{node}]"
      reply != "[]"
    })
    .join(" ")
}

pub fn refusals_logged(since: scenarios.Checkpoint) -> List<Text> {
  since.log_lines().filter_map(line => copy (try line.cut_text("refused an update ").1))
}

// ## Time and trouble

pub fn wait_until(time: Moment) { wait(max(time - Clock.now(), 0s)) }

// A write that hangs stops all of the server's tasks, just as this does. test/stalls.py has one.
pub fn pause(time: Duration) { scenarios.main_host().pause(time) }

pub type Stop = sigterm | kill | power_loss

pub fn stop(how: Stop) {
  match how {
    :sigterm => send_sigterm()
    :kill => kill()
    :power_loss => power_loss()
  }
}
