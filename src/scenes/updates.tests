// Which summaries and deltas are accepted, and which are refused.
import server/scenarios { wait }
import ../main { with_server }
import ../wire { counters_of, delta, positions, query, summary }
import ./helpers { empty, first_used, send, usual_summary }

with scenarios

test "a summary is accepted again if it's repeated, but never replaces a newer one" {
  with_server(() => {
    expect send(summary("ann", 5, empty)) == "accepted"
    expect send(summary("ann", 5, empty)) == "accepted"
    expect send(summary("ann", 5, empty, hash_count: 4)) == "out_of_order 5"
    expect send(summary("ann", 9, empty)) == "accepted"
    expect send(summary("ann", 5, empty)) == "out_of_order 9"
    expect send(summary("bo", 5, empty)) == "accepted"
  })
}

test "deltas add and remove services, and a repeated one is applied once" {
  with_server(() => {
    mail = positions("mail")
    expect send(delta("ann", 2, base: 1, up: mail)) == "unknown_node"
    expect send(summary("ann", 1, counters_of(["dns"]))) == "accepted"
    for _ in 0..2 {
      expect send(delta("ann", 2, base: 1, up: mail)) == "accepted"
    }

    expect send(query("mail")) == "[ann]"
    expect send(delta("ann", 3, base: 2, down: mail)) == "accepted"
    expect send(delta("ann", 2, base: 1, up: mail)) == "out_of_order 3"
    expect send(query("mail")) == "[]"
    expect send(query("dns")) == "[ann]"
  })
}

test "a delta is refused if the one before it was lost" {
  with_server(() => {
    expect send(summary("ann", 1, counters_of(["mail"]))) == "accepted"

    // Version 2 added mail a second time.
    expect send(delta("ann", 3, base: 2, down: positions("mail"))) == "out_of_order 1"
    expect send(query("mail")) == "[ann]"
  })
}

test "no part of a refused delta is applied" {
  with_server(() => {
    mail = positions("mail")
    dns = positions("dns")
    expect send(summary("ann", 1, counters_of(["mail"]))) == "accepted"

    expect send(delta("ann", 2, 1, up: dns, down: mail + [63])) == "underflow 63"
    expect send(delta("ann", 3, 1, up: dns + [63; 16], down: mail)) == "overflow 63"
    expect send(delta("ann", 4, 1, up: dns + [64], down: mail)) == "bad_position 64"
    everywhere = List.filled_by(64, at => at)
    expect send(delta("ann", 5, 1, up: everywhere)) == "over_budget 1000000000000 10000000000"

    expect send(query("mail")) == "[ann]"
    expect send(query("dns")) == "[]"
    expect send(delta("ann", 6, 1, up: [63; 15])) == "accepted"
  })
}

test "a summary may meet the budget, and one that's over it is refused with both rates" {
  with_server(() => {
    expect send(summary("ann", 1, first_used(10, size: 100), 2)) == "accepted"
    expect send(summary("ann", 2, first_used(11, size: 100), 2))
      == "over_budget 12100000000 10000000000"
    expect send(summary("ann", 0, empty)) == "out_of_order 1"

    expect send(summary("bo", 1, [1], 1)) == "over_budget 1000000000000 10000000000"
    expect send(query("mail")) == "[]"
  })
}

test "a full registry refuses new nodes until one drops out, and still serves the others" {
  with_server(["--max-nodes", "1"], () => {
    expect send(summary("ann", 1, empty)) == "accepted"
    expect send(summary("bo", 1, empty)) == "registry_full"
    expect send(summary("ann", 2, empty)) == "accepted"
    wait(32s)
    expect send(summary("bo", 2, empty)) == "accepted"
  })
}

test "a malformed request is refused, and anything else gets no reply" {
  with_server(() => {
    expect send(summary("ann", 1, [])) == "malformed"
    expect send(wire.datagram('R', 1, [1])) == "no reply"
    expect send(wire.datagram('S', 1, [])) == "no reply"
    expect send("GET / HTTP/1.1\r\n\r\n") == "no reply"
  })
}

// ## When several reasons are true

test "a summary is refused for want of a place, or for its version, before its rate" {
  with_server(["--max-nodes", "1"], () => {
    full = [u8(1); 1024]
    expect send(usual_summary("mail", "a", 5)) == "accepted"
    expect send(summary("b", 1, full, 7)) == "registry_full"
    expect send(summary("a", 5, full, 7)) == "out_of_order 5"
    expect send(summary("a", 6, full, 7)) == "over_budget 1000000000000 10000000000"
    expect send(query("mail")) == "[a]"
  })
}

test "a delta is refused for its base, then its first bad position, then its lowest bad counter" {
  with_server(() => {
    expect send(summary("a", 1, [0; 1024], 7)) == "accepted"
    expect send(delta("a", 2, base: 1, up: [9; 16], down: [3])) == "underflow 3"
    expect send(delta("a", 2, base: 1, up: [3; 16], down: [9])) == "overflow 3"
    expect send(delta("a", 2, base: 1, up: [2000], down: [3, 1500])) == "bad_position 2000"
    expect send(delta("a", 2, base: 0, up: [2000])) == "out_of_order 1"
  })
}
