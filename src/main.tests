// These tests run the real main on a simulated network, disk and clock.
import server/scenarios {
  checkpoint, kill, power_loss, send_sigterm, start, udp_connect_to, write_bytes,
}
import ./wire { summary }

with scenarios

fn with_server(options: [Str] = [], scenario: fn()) {
  scenarios.run(main, settings: ["--listen", "127.0.0.1:8090"] + options, scenario)
}

fn send(request: [u8], client: Str = "client") -> Text {
  udp_connect_to(client, 8090)
  wire.describe(request, write_bytes(client, request, 1s).bytes())
}

const empty = [u8(0); 64]

test "a summary is accepted again if it's repeated, but never replaces a newer one" {
  with_server(() => {
    expect send(summary("ann", 5, empty)) == "accepted"
    expect send(summary("ann", 5, empty)) == "accepted"
    expect send(summary("ann", 5, empty, hash_count: 4)) == "out_of_order 5"
    expect send(summary("ann", 9, empty)) == "accepted"
    expect send(summary("ann", 5, empty)) == "out_of_order 9"
    expect send(summary("bo", 5, empty)) == "accepted"
  })
}

test "a summary outlasts a kill, a power failure and a shutdown" {
  with_server(() => {
    expect send(summary("ann", 5, empty)) == "accepted"
    since = checkpoint()
    match each(0..3) {
      0 => kill()
      1 => power_loss()
      else => {
        send_sigterm()
        expect since.exit_codes() == [0]
      }
    }

    start([])
    expect send(summary("ann", 4, empty)) == "out_of_order 5"
  })
}

test "a full registry refuses new nodes, and still serves the others" {
  with_server(["--max-nodes", "1"], () => {
    expect send(summary("ann", 1, empty)) == "accepted"
    expect send(summary("bo", 1, empty)) == "registry_full"
    expect send(summary("ann", 2, empty)) == "accepted"
  })
}

test "a malformed request is refused, and anything else gets no reply" {
  with_server(() => {
    expect send(summary("ann", 1, [])) == "malformed"
    expect send(wire.datagram('R', 1, [1])) == "no reply"
    expect send(wire.datagram('S', 1, [])) == "no reply"
    expect send("GET / HTTP/1.1\r\n\r\n") == "no reply"
  })
}
