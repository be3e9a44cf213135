// What renews a lease, and when one ends.
import server/scenarios { move_clock, start, udp_connect_to, wait, write_bytes }
import ../main { with_server }
import ../wire { counters_of, delta, part, query, summary }
import ./helpers {
  Stop, empty, send, services_listing, stop, usual_part, usual_summary, wait_until,
}

with scenarios

test "a node drops out once it has been silent past its lease" {
  with_server(["--lease", "10s"], () => {
    udp_connect_to("ann", 8090)
    reply = write_bytes("ann", summary("ann", 7, counters_of(["mail"])), 1s)
    expect reply.bytes().size == 16 and reply.bytes().be32(12) == 10_000

    wait(9s)
    expect send(query("mail")) == "[ann]"
    wait(1s)
    expect send(query("mail")) == "[]"
    expect send(delta("ann", 8, base: 7)) == "unknown_node"
    expect send(summary("ann", 1, counters_of(["mail"]))) == "accepted"
  })
}

test "a newer or repeated update renews the lease, even one that's refused" {
  with_server(() => {
    first = summary("ann", 1, counters_of(["mail"]))
    expect send(first) == "accepted"
    wait(20s)
    _ = send(each(first, delta("ann", 2, base: 1), delta("ann", 2, base: 1, down: [63])))
    wait(29s)
    expect send(query("mail")) == "[ann]"
    wait(1s)
    expect send(query("mail")) == "[]"
  })
}

test "a node that restarts with a lower version recovers within a lease, though it keeps trying" {
  with_server(["--lease", "2s"], () => {
    expect send(usual_summary("mail", "a", 100)) == "accepted"
    began = Clock.now()
    for version in u64(1)..=3 {
      wait_until(began + 600ms * Int(version))
      expect send(usual_summary("dns", "a", version)) == "out_of_order 100"
    }

    wait_until(began + 2s)
    expect send(query("mail")) == "[]"
    expect send(usual_summary("dns", "a", 4)) == "accepted"
    expect send(query("dns")) == "[a]"
  })
}

test "a repeat renews the lease, and so does a newer delta on the wrong base" {
  with_server(["--lease", "2s"], () => {
    for node in ["a", "b"] { expect send(usual_summary("mail", node, 5)) == "accepted" }

    wait(1.5s)
    expect send(usual_summary("mail", "a", 5)) == "accepted"
    expect send(delta("b", 7, base: 6)) == "out_of_order 5"
    renewed = Clock.now()
    wait_until(renewed + 1.5s)
    expect send(query("mail")) == "[a, b]"
    wait_until(renewed + 2s)
    expect send(query("mail")) == "[]"
  })
}

test "a forged or malformed update doesn't renew the lease" {
  with_server(() => {
    expect send(summary("ann", 1, counters_of(["mail"]))) == "accepted"
    wait(20s)
    if each(true, false) {
      expect send(delta("ann", 2, base: 1) + [0]) == "bad_signature"
    } else {
      expect send(summary("ann", 2, [])) == "malformed"
    }

    expect send(query("mail")) == "[ann]"
    wait(10s)
    expect send(query("mail")) == "[]"
  })
}

test "leases follow the wall clock back, and a little way forward" {
  with_server(() => {
    expect send(summary("ann", 1, counters_of(["mail"]))) == "accepted"
    move_clock(-1m)
    wait(89.5s)
    expect send(query("mail")) == "[ann]"
    move_clock(900ms)
    expect send(query("mail")) == "[]"
  })
}

// ## With waiting parts

test "a node with only waiting parts has a place and a lease, but isn't listed" {
  with_server(["--lease", "2s", "--max-nodes", "1"], () => {
    expect wire.part_number("mail", 2) == 0
    expect send(usual_part(["mail"], "a", 1, 0, 2)) == "W 1"
    expect send(query("mail")) == "[]"
    expect send(delta("a", 2, base: 1)) == "unknown_node"
    expect send(usual_summary("mail", "b", 1)) == "registry_full"
    expect send(usual_part(["mail"], "b", 1, 0, 2)) == "registry_full"

    wait(3.5s)
    expect send(usual_part(["mail"], "a", 1, 1, 2)) == "W 1"
    stop(each(Stop.all))
    wait(3s)
    start([])
    expect send(usual_part(["mail"], "a", 1, 0, 2)) == "accepted"
    expect send(query("mail")) == "[a]"
  })
}

test "parts that are behind the waiting set don't keep it" {
  with_server(["--lease", "2s"], () => {
    expect send(usual_part([], "a", 100, 0, 2)) == "W 1"
    began = Clock.now()
    for version in u64(1)..=3 {
      wait_until(began + 600ms * Int(version))
      expect send(usual_part([], "a", version, 0, 2)) == "out_of_order 100"
    }

    wait_until(began + 2s)
    expect send(usual_part([], "a", 4, 0, 2)) == "W 1"
  })
}

test "nor does a refused summary or delta that's behind it, if the node has nothing else" {
  with_server(["--lease", "2s"], () => {
    is_delta = each(true, false)
    began = Clock.now()
    expect send(usual_part([], "a", 100, 0, 2)) == "W 1"
    for version in u64(1)..=3 {
      wait_until(began + 600ms * Int(version))
      if is_delta {
        expect send(delta("a", version, base: 0)) == "unknown_node"
      } else {
        expect send(summary("a", version, [1], 1)) == "over_budget 1000000000000 10000000000"
      }
    }

    wait_until(began + 2.4s)
    expect send(usual_part([], "a", 4, 0, 2)) == "W 1"
  })
}

test "a refused delta renews the lease if it isn't behind the set, or the node has a summary" {
  with_server(["--lease", "2s"], () => {
    has_summary = each(false, true)
    if has_summary { expect send(usual_summary("mail", "a", 1)) == "accepted" }
    expect send(usual_part([], "a", 100, 0, 2)) == "W 1"
    wait(1.5s)
    if has_summary {
      expect send(delta("a", 2, base: 0)) == "out_of_order 1"
    } else {
      expect send(delta("a", each(100, 101), base: 0)) == "unknown_node"
    }

    wait(1.5s)
    expect send(usual_part([], "a", 100, 1, 2)) == "accepted"
  })
}

test "a part with the set's version has to agree with it, and if it doesn't, renews no lease" {
  with_server(["--lease", "2s"], () => {
    expect send(usual_summary("mail", "a", 1)) == "accepted"
    expect send(part("a", 5, 0, 2, empty)) == "W 1"
    wait(1s)
    rival = each(
      part("a", 5, 1, 3, empty),
      part("a", 5, 1, 2, empty[..62]),
      part("a", 5, 1, 2, empty, hash_count: 4),
      part("a", 5, 0, 2, [15; 64]),
      part("a", 1, 0, 2, empty),
    )
    expect send(rival) == "out_of_order 5"
    wait(1s)
    expect send(query("mail")) == "[]"
    expect send(part("a", 5, 1, 2, empty)) == "W 1"
  })
}

test "a part that's repeated or over the budget renews the lease, and leaves the set as it was" {
  with_server(["--lease", "2s"], () => {
    for number in 0..2 { _ = send(usual_part(["mail"], "a", 1, number, 2)) }

    expect send(usual_part(["dns"], "a", 5, 0, 2)) == "W 1"
    wait(1.5s)
    match each(0..4) {
      0 => expect send(usual_part(["dns"], "a", 5, 0, 2)) == "W 1"
      1 => expect send(usual_part(["mail"], "a", 1, 0, 2)) == "accepted"
      2 => expect send(part("a", 5, 1, 2, [1; 1024], 7)).starts_with("over_budget")
      else => expect send(part("a", 6, 0, 3, [1])).starts_with("over_budget")
    }

    wait(1.5s)
    expect send(query("mail")) == "[a]"
    expect send(usual_part(["dns"], "a", 5, 1, 2)) == "accepted"
    expect services_listing("a", ["mail", "dns"]) == "dns"
  })
}
