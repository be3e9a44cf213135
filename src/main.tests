// These tests run the real main on a simulated network, disk and clock.
import runtime
import server/scenarios {
  becomes_true, checkpoint, kill, move_clock, power_loss, send_sigterm, set_disk_fault, start,
  start_build, udp_connect_to, wait, write_bytes,
}
import ./wire { counters_of, delta, leave, part, positions, query, summary }

with scenarios

fn with_server(options: [Str] = [], scenario: fn()) {
  key_setting = "REGISTRY_KEY={wire.key_in_hex}"
  scenarios.run(main, settings: [key_setting[..], "--listen", "127.0.0.1:8090"] + options, scenario)
}

// Returns as soon as the reply comes, which takes a few milliseconds.
fn send(request: [u8], client: Str = "client", timeout: Duration = 1s) -> Text {
  udp_connect_to(client, 8090)
  wire.describe(request, write_bytes(client, request, timeout).bytes())
}

fn wait_until(time: Moment) { wait(max(time - Clock.now(), 0s)) }

const empty = [u8(0); 64]

// Counters of which the first few are 1. Their rate is `used / size` to the power of the hash
// count.
fn first_used(used: Int, size: Size) -> List<u8> {
  List.filled_by(size, at => if at < used { 1 } else { 0 })
}

test "a query lists the nodes that hold a service, whatever their filters' shapes" {
  with_server(() => {
    expect send(query("mail")) == "[]"
    expect send(summary("bo", 1, counters_of(["mail", "dns"]))) == "accepted"
    expect send(summary("ann", 1, counters_of(["mail", "web"], 1001, 16), 16)) == "accepted"
    expect send(query("mail")) == "[ann, bo]"
    expect send(query("dns")) == "[bo]"
    expect send(query("time")) == "[]"

    expect send(summary("bo", 2, counters_of(["time"]))) == "accepted"
    expect send(query("mail")) == "[ann]"
    expect send(query("time")) == "[bo]"
  })
}

test "candidates come in pages, each no longer than its query" {
  with_server(() => {
    long = "a".repeat(64)
    for node in [long[..], "bo", "cy"] { _ = send(summary(node, 1, counters_of(["mail"]))) }

    expect send(query("mail", size: 77)) == "malformed"
    expect send(query("mail", size: 78)) == "[{long}] and more"
    expect send(query("mail", size: 83)) == "[{long}, bo] and more"
    expect send(query("mail", size: 84)) == "[{long}, bo, cy]"
    expect send(query("mail", after: long)) == "[bo, cy]"
    expect send(query("mail", after: "c")) == "[cy]"
    expect send(query("mail", after: "cy")) == "[]"
  })
}

test "a page has at most 4,096 bytes of names, however long its query is" {
  with_server(() => {
    // Each name takes 64 bytes, with its length.
    nodes = List.filled_by(65, i => i.zero_pad(63))
    for node in nodes { _ = send(summary(node, 1, counters_of(["mail"]))) }

    expect send(query("mail", size: 9000)) == "[{nodes[..64].join(", ")}] and more"
    expect send(query("mail", after: nodes[63], size: 9000)) == "[{nodes[64]}]"
  })
}

test "a summary is accepted again if it's repeated, but never replaces a newer one" {
  with_server(() => {
    expect send(summary("ann", 5, empty)) == "accepted"
    expect send(summary("ann", 5, empty)) == "accepted"
    expect send(summary("ann", 5, empty, hash_count: 4)) == "out_of_order 5"
    expect send(summary("ann", 9, empty)) == "accepted"
    expect send(summary("ann", 5, empty)) == "out_of_order 9"
    expect send(summary("bo", 5, empty)) == "accepted"
  })
}

test "a summary outlasts a kill, a power failure and a shutdown" {
  with_server(() => {
    expect send(summary("ann", 5, counters_of(["mail"]))) == "accepted"
    since = checkpoint()
    how = each(Stop.all)
    stop(how)
    if how is :sigterm { expect since.exit_codes() == [0] }
    start([])
    expect send(query("mail")) == "[ann]"
    expect send(summary("ann", 4, empty)) == "out_of_order 5"
  })
}

test "a new build goes on from a snapshot, with each node's counters, version and last update" {
  with_server(() => {
    last = delta("ann", 6, base: 5, up: [9, 9, 9])
    expect send(summary("ann", 5, empty)) == "accepted"
    expect send(last) == "accepted"

    // It won't replay another build's log, so all that it knows comes from the snapshot.
    start_build(1, [])
    expect send(last) == "accepted"
    expect send(delta("ann", 6, base: 5, up: [9])) == "out_of_order 6"
    expect send(delta("ann", 7, base: 6, down: [9; 4])) == "underflow 9"
    expect send(delta("ann", 8, base: 6, down: [9; 3])) == "accepted"
  })
}

test "deltas add and remove services, and a repeated one is applied once" {
  with_server(() => {
    mail = positions("mail")
    expect send(delta("ann", 2, base: 1, up: mail)) == "unknown_node"
    expect send(summary("ann", 1, counters_of(["dns"]))) == "accepted"
    for _ in 0..2 {
      expect send(delta("ann", 2, base: 1, up: mail)) == "accepted"
    }

    expect send(query("mail")) == "[ann]"
    expect send(delta("ann", 3, base: 2, down: mail)) == "accepted"
    expect send(delta("ann", 2, base: 1, up: mail)) == "out_of_order 3"
    expect send(query("mail")) == "[]"
    expect send(query("dns")) == "[ann]"
  })
}

test "a delta is refused if the one before it was lost" {
  with_server(() => {
    expect send(summary("ann", 1, counters_of(["mail"]))) == "accepted"

    // Version 2 added mail a second time.
    expect send(delta("ann", 3, base: 2, down: positions("mail"))) == "out_of_order 1"
    expect send(query("mail")) == "[ann]"
  })
}

test "no part of a refused delta is applied" {
  with_server(() => {
    mail = positions("mail")
    dns = positions("dns")
    expect send(summary("ann", 1, counters_of(["mail"]))) == "accepted"

    expect send(delta("ann", 2, 1, up: dns, down: mail + [63])) == "underflow 63"
    expect send(delta("ann", 3, 1, up: dns + [63; 16], down: mail)) == "overflow 63"
    expect send(delta("ann", 4, 1, up: dns + [64], down: mail)) == "bad_position 64"
    everywhere = List.filled_by(64, at => at)
    expect send(delta("ann", 5, 1, up: everywhere)) == "over_budget 1000000000000 10000000000"

    expect send(query("mail")) == "[ann]"
    expect send(query("dns")) == "[]"
    expect send(delta("ann", 6, 1, up: [63; 15])) == "accepted"
  })
}

test "a summary may meet the budget, and one that's over it is refused with both rates" {
  with_server(() => {
    expect send(summary("ann", 1, first_used(10, size: 100), 2)) == "accepted"
    expect send(summary("ann", 2, first_used(11, size: 100), 2))
      == "over_budget 12100000000 10000000000"
    expect send(summary("ann", 0, empty)) == "out_of_order 1"

    expect send(summary("bo", 1, [1], 1)) == "over_budget 1000000000000 10000000000"
    expect send(query("mail")) == "[]"
  })
}

test "a restart with a lower budget drops the summaries that are over it" {
  with_server(["--budget", "1"], () => {
    expect send(summary("ann", 1, [1], 1)) == "accepted"
    expect send(summary("bo", 1, counters_of(["mail"]))) == "accepted"
    expect send(query("mail")) == "[ann, bo]"
    kill()
    start(["--listen", "127.0.0.1:8090", "--budget", "0.5"])
    expect send(query("mail")) == "[bo]"
  })
}

test "a node drops out once it has been silent past its lease" {
  with_server(["--lease", "10s"], () => {
    udp_connect_to("ann", 8090)
    reply = write_bytes("ann", summary("ann", 7, counters_of(["mail"])), 1s)
    expect reply.bytes().size == 16 and reply.bytes().be32(12) == 10_000

    wait(9s)
    expect send(query("mail")) == "[ann]"
    wait(1s)
    expect send(query("mail")) == "[]"
    expect send(delta("ann", 8, base: 7)) == "unknown_node"
    expect send(summary("ann", 1, counters_of(["mail"]))) == "accepted"
  })
}

test "a newer or repeated update renews the lease, even one that's refused" {
  with_server(() => {
    first = summary("ann", 1, counters_of(["mail"]))
    expect send(first) == "accepted"
    wait(20s)
    _ = send(each(first, delta("ann", 2, base: 1), delta("ann", 2, base: 1, down: [63])))
    wait(29s)
    expect send(query("mail")) == "[ann]"
    wait(1s)
    expect send(query("mail")) == "[]"
  })
}

test "a node that restarts with a lower version recovers within a lease, though it keeps trying" {
  with_server(["--lease", "2s"], () => {
    expect send(usual_summary("mail", "a", 100)) == "accepted"
    began = Clock.now()
    for version in u64(1)..=3 {
      wait_until(began + 600ms * Int(version))
      expect send(usual_summary("dns", "a", version)) == "out_of_order 100"
    }

    wait_until(began + 2s)
    expect send(query("mail")) == "[]"
    expect send(usual_summary("dns", "a", 4)) == "accepted"
    expect send(query("dns")) == "[a]"
  })
}

test "a repeat renews the lease, and so does a newer delta on the wrong base" {
  with_server(["--lease", "2s"], () => {
    for node in ["a", "b"] { expect send(usual_summary("mail", node, 5)) == "accepted" }

    wait(1.5s)
    expect send(usual_summary("mail", "a", 5)) == "accepted"
    expect send(delta("b", 7, base: 6)) == "out_of_order 5"
    renewed = Clock.now()
    wait_until(renewed + 1.5s)
    expect send(query("mail")) == "[a, b]"
    wait_until(renewed + 2s)
    expect send(query("mail")) == "[]"
  })
}

test "a forged or malformed update doesn't renew the lease" {
  with_server(() => {
    expect send(summary("ann", 1, counters_of(["mail"]))) == "accepted"
    wait(20s)
    if each(true, false) {
      expect send(delta("ann", 2, base: 1) + [0]) == "bad_signature"
    } else {
      expect send(summary("ann", 2, [])) == "malformed"
    }

    expect send(query("mail")) == "[ann]"
    wait(10s)
    expect send(query("mail")) == "[]"
  })
}

test "leases follow the wall clock back, and a little way forward" {
  with_server(() => {
    expect send(summary("ann", 1, counters_of(["mail"]))) == "accepted"
    move_clock(-1m)
    wait(89.5s)
    expect send(query("mail")) == "[ann]"
    move_clock(900ms)
    expect send(query("mail")) == "[]"
  })
}

test "a clock that jumps forward by over a second counts as a pause" {
  with_server(() => {
    expect send(summary("ann", 1, counters_of(["mail"]))) == "accepted"
    move_clock(each(1.1s, 1h))
    wait(29.5s)
    expect send(query("mail")) == "[ann]"
    wait(1s)
    expect send(query("mail")) == "[]"
  })
}

test "a new lease applies to each node from its next update" {
  with_server(() => {
    for node in ["ann", "bo"] {
      expect send(summary(node, 1, counters_of(["mail"]))) == "accepted"
    }

    start(["--listen", "127.0.0.1:8090", "--lease", "5s"])
    expect send(delta("bo", 2, base: 1)) == "accepted"
    wait(4s)
    expect send(query("mail")) == "[ann, bo]"
    wait(1s)
    expect send(query("mail")) == "[ann]"
  })
}

test "a restart gives a node the whole lease that it was last told, whatever the setting is now" {
  with_server(() => {
    expect send(summary("ann", 1, counters_of(["mail"]))) == "accepted"
    wait(10s)
    how = each(Stop.all)
    lease = each("5s", "1h")
    for _ in 0..2 {
      stop(how)
      wait(40s)
      start(["--listen", "127.0.0.1:8090", "--lease", lease])
    }

    wait(29s)
    expect send(query("mail")) == "[ann]"
    wait(1s)
    expect send(query("mail")) == "[]"
  })
}

test "a full registry refuses new nodes until one drops out, and still serves the others" {
  with_server(["--max-nodes", "1"], () => {
    expect send(summary("ann", 1, empty)) == "accepted"
    expect send(summary("bo", 1, empty)) == "registry_full"
    expect send(summary("ann", 2, empty)) == "accepted"
    wait(32s)
    expect send(summary("bo", 2, empty)) == "accepted"
  })
}

test "a lower limit on nodes drops nobody, even from a snapshot, and keeps new nodes out" {
  with_server(() => {
    for node in ["ann", "bo"] {
      expect send(summary(node, 1, counters_of(["mail"]))) == "accepted"
    }

    for _ in 0..2 {
      start(["--listen", "127.0.0.1:8090", "--max-nodes", "1"])
      expect send(query("mail")) == "[ann, bo]"
      expect send(summary("cy", 1, empty)) == "registry_full"
    }

    expect send(summary("bo", 2, empty)) == "accepted"
  })
}

test "a malformed request is refused, and anything else gets no reply" {
  with_server(() => {
    expect send(summary("ann", 1, [])) == "malformed"
    expect send(wire.datagram('R', 1, [1])) == "no reply"
    expect send(wire.datagram('S', 1, [])) == "no reply"
    expect send("GET / HTTP/1.1\r\n\r\n") == "no reply"
  })
}

fn refusals_logged(since: scenarios.Checkpoint) -> List<Text> {
  since.log_lines().filter_map(line => copy (try line.cut_text("refused an update ").1))
}

test "each refused update is logged with its node and reason" {
  with_server(() => {
    since = checkpoint()
    _ = send(summary("ann", 1, empty))
    _ = send(summary("bo", 1, first_used(11, size: 100), 2))
    _ = send(delta("ann", 2, 1, down: [9]))
    _ = send(delta("ann", 3, 2))
    _ = send(summary("cy", 1, []))
    _ = send(summary("no name", 1, empty))
    _ = send(summary("di", 1, empty) + [0])
    _ = send(query(""))
    expect refusals_logged(since) == [
      `node="bo" kind=summary reason=over_budget rate=0.012100000000 budget=0.010000000000`,
      `node="ann" kind=delta reason=underflow position=9`,
      `node="ann" kind=delta reason=out_of_order stored_version=1`,
      `node="cy" kind=summary reason=malformed`,
      `node="" kind=summary reason=malformed`,
      `node="di" kind=summary reason=bad_signature`,
    ]
  })
}

test "a stranger can't flood the log, or crowd a node's refusals out of it" {
  with_server(() => {
    since = checkpoint()
    _ = tasks.map_index(40, i => send(summary("ann", 1, empty) + [0], client: "stranger-{i}"))
    expect refusals_logged(since).size == 10
    _ = tasks.map_index(40, i => send(delta("node-{i}", 2, 1), client: "node-{i}"))
    expect refusals_logged(since).size == 50
  })
}

test "a new key drops every summary, and refuses a node that still has the old one" {
  with_server(() => {
    expect send(summary("ann", 1, counters_of(["mail"]))) == "accepted"
    kill()
    start(["REGISTRY_KEY={"ab".repeat(16)}"])
    expect send(summary("ann", 2, counters_of(["mail"]))) == "bad_signature"
    kill()
    start(["REGISTRY_KEY={wire.key_in_hex}"])
    expect send(query("mail")) == "[]"
  })
}

test "the server doesn't start without a key" {
  key_setting = each("REGISTRY_KEY=", "REGISTRY_KEY=secret")
  scenarios.run(main, autostart: false, settings: [key_setting], () => {
    result = scenarios.run_command("--listen 127.0.0.1:8090")
    expect result.exit_code == 2 and result.stderr.contains("REGISTRY_KEY")
  })
}

test "of several deltas that race from one version, exactly one is applied" {
  with_server(() => {
    services = ["mail", "dns", "web"]
    expect send(summary("ann", 1, empty)) == "accepted"
    replies = simulate(only: [], () => tasks.map_index(3, i => {
      send(delta("ann", u64(2 + i), 1, up: positions(services[i])), client: services[i])
    }))

    winner = replies.find("accepted") else panic("no delta was accepted")
    for i, service in services {
      expect replies[i] == if i == winner { "accepted" } else { "out_of_order {2 + winner}" }
      expect send(query(service)) == if i == winner { "[ann]" } else { "[]" }
    }
  })
}

// Three senders change one node's two counters, and each appends its own digit to the version that
// it builds on. So version 131 is the first sender's delta, the third's, and the first's again, and
// any version that the server reports says what its counters have to be.
const first_count = 7
const racing_changes: List<[Int; 2]> = [[5, 1], [1, -4], [-4, 5]]

// These are Ints, so they'd go out of bounds if a delta were wrongly accepted.
fn total_after(version: u64, at: Int) -> Int {
  if version == 0 { return first_count }
  total_after(version / 10, at) + racing_changes[Int(version % 10) - 1][at]
}

fn builds_on(version: u64, earlier: u64) -> Bool {
  version == earlier or (version > earlier and builds_on(version / 10, earlier))
}

type Reports { versions: Set<u64> = Set() }

fn Reports.add(edit self, version: u64) { _ = @versions.add(version) }

shared port Reported = Reports { add, are_one_bounded_history }

// A fork would mean that two deltas were applied to one base, or that an accepted one was lost.
fn Reports.are_one_bounded_history(self) -> Bool {
  latest = @versions.keys().max() else 0
  @versions.all(version => {
    builds_on(latest, version) and [0, 1].all(at => 0 <= total_after(version, at) <= 15)
  })
}

fn stored_version(reply: Str) -> u64? { (try reply.strip_prefix("out_of_order ")).to_u64() }

// Keeps sending one sender's delta, each time on top of the latest version that it has heard of.
fn keep_racing(sender: Int, tries: Int, name: Str) {
  changes = racing_changes[sender]
  up = [0, 1].flat_map(at => List.filled(max(changes[at], 0), at))
  down = [0, 1].flat_map(at => List.filled(max(-changes[at], 0), at))
  var base = u64(0)
  for attempt in 0..tries {
    version = base * 10 + u64(sender + 1)

    // Each try has a socket of its own, where no earlier try's late reply can arrive.
    reply = send(delta("ann", version, base, up, down), client: "{name}-{attempt}")
    match reply.words().list() {
      ["accepted"] => base = version
      ["out_of_order", stored] => base = stored.to_u64() else panic("that's a version")
      ["underflow", at] =>
        expect total_after(version, at.to_int() else panic("that's a position")) < 0
      ["overflow", at] =>
        expect total_after(version, at.to_int() else panic("that's a position")) > 15
      else => expect reply is "unavailable" | "no reply"
    }

    Reported.add(base)
  }
}

test "the server's counters stay in bounds throughout concurrent deltas, whatever fails"
    with Reported = Reports {} {
  with_server(["--budget", "1", "--lease", "720h"], () => {
    expect send(summary("ann", 0, [first_count, first_count], 1)) == "accepted"
    always(
      () => Reported.are_one_bounded_history(),
      () => {
        simulate(() => {
          _ = tasks.map_index(3, sender => keep_racing(sender, 4, "sender-{sender}"))
        })

        // Whatever the faults left, this takes a counter as far as it can go.
        keep_racing(0, 5, "afterward")
      },
    )

    stored = stored_version(send(delta("ann", 0, base: 0))) else panic("ann isn't listed")
    Reported.add(stored)
    expect stored > 0 and Reported.are_one_bounded_history()

    // The counters are exactly the totals, since one step past either bound is refused.
    for at in 0..2 {
      total = total_after(stored, at)
      expect send(delta("ann", stored + 1, stored, down: List.filled(total + 1, at)))
        == "underflow {at}"
      expect send(delta("ann", stored + 1, stored, up: List.filled(16 - total, at)))
        == "overflow {at}"
    }
  })
}

test "whatever fails, an accepted delta is kept, and one that's sent again is applied once" {
  with_server(["--lease", "720h"], () => {
    nodes = ["ann", "bo"]
    mail = positions("mail")
    for node in nodes { expect send(summary(node, 1, empty)) == "accepted" }

    replies = simulate(() => tasks.map_index(2, i => {
      send(delta(nodes[i], 2, 1, up: mail), client: nodes[i])
    }))

    for i, node in nodes {
      if replies[i] == "accepted" { expect send(query("mail")).contains(node) }
      expect send(delta(node, 2, 1, up: mail)) == "accepted"
    }

    power_loss()
    start([])
    expect send(query("mail")) == "[ann, bo]"
    for node in nodes { expect send(delta(node, 3, 2, down: mail)) == "accepted" }

    expect send(query("mail")) == "[]"
  })
}

test "on a full disk, updates are refused and queries go on, even after a restart" {
  with_server(() => {
    expect send(summary("ann", 1, counters_of(["mail"]))) == "accepted"
    removal = delta("ann", 2, 1, down: positions("mail"))
    set_disk_fault(:full)
    if each(false, true) {
      kill()
      start([])
    }

    expect send(removal) == "unavailable"
    expect send(query("mail")) == "[ann]"
    set_disk_fault(:ok)
    expect becomes_true(10s, () => send(removal) == "accepted")
    expect send(query("mail")) == "[]"
  })
}

// ## Outages

// A summary of one service, in a filter of the Python client's usual shape.
fn usual_summary(service: Str, node: Str, version: u64) -> List<u8> {
  summary(node, version, counters_of([service], 1024, 7), 7)
}

// Sends one every half second. `version` is that of the node's last accepted update.
fn send_heartbeats(node: Str, version: u64, lasting: Duration) {
  began = Clock.now()
  for count in 1..=lasting.ms() / 500 {
    wait_until(began + 500ms * count)
    next = version + u64(count)
    expect send(delta(node, next, base: next - 1)) == "accepted"
  }
}

test "the time that the server is down doesn't count against a lease" {
  with_server(["--lease", "2s"], () => {
    expect send(usual_summary("mail", "gone", 1)) == "accepted"
    wait(4.5s)
    for node in ["a", "b"] { expect send(usual_summary("mail", node, 1)) == "accepted" }

    stop(each(Stop.all))
    wait(5s)
    start([])
    expect send(query("mail")) == "[a, b]"
    expect send(delta("a", 2, base: 1)) == "accepted"
    send_heartbeats("a", 2, lasting: 2s)
    expect send(query("mail")) == "[a]"
  })
}

test "the time that the disk is full doesn't count against a lease" {
  with_server(["--lease", "2s"], () => {
    for node in ["a", "b"] { expect send(usual_summary("mail", node, 1)) == "accepted" }

    addition = delta("a", 2, base: 1, up: positions("web", 1024, 7))
    set_disk_fault(:full)
    began = Clock.now()
    for count in 1..=10 {
      wait_until(began + 500ms * count)
      expect send(addition) == "unavailable"
      expect send(query("mail")) == "[a, b]"
    }

    set_disk_fault(:ok)
    expect send(addition) == "accepted"
    expect send(query("web")) == "[a]"
    send_heartbeats("a", 2, lasting: 2s)
    expect send(query("mail")) == "[a]"
  })
}

test "a node stays listed after a start on a full disk" {
  with_server(["--lease", "2s"], () => {
    expect send(usual_summary("mail", "a", 1)) == "accepted"
    stop(each(Stop.all))
    wait(5s)
    set_disk_fault(:full, optional: true)
    start([])
    expect send(query("mail")) == "[a]"
    wait(3s)
    expect send(query("mail")) == "[a]"
  })
}

test "leases run again once the disk has room, even if no update comes" {
  with_server(["--lease", "2s"], () => {
    expect send(usual_summary("mail", "a", 1)) == "accepted"
    set_disk_fault(:full)
    expect send(delta("a", 2, base: 1)) == "unavailable"
    wait(5s)
    set_disk_fault(:ok)
    wait(1.9s)
    expect send(query("mail")) == "[a]"
    wait(200ms)
    expect send(query("mail")) == "[]"
  })
}

test "a query that waits behind a failing write lists the nodes that were listed at that write" {
  with_server(["--lease", "2s"], () => {
    lease_ends = Clock.now() + 2s
    expect send(usual_summary("mail", "a", 1)) == "accepted"
    set_disk_fault(:full)
    wait_until(lease_ends - 10ms)
    replies = tasks.all(
      () => send(usual_summary("mail", "b", 1), client: "b"),
      () => {
        _ = tasks.sleep(20ms)
        send(query("mail"))
      },
    )
    expect replies == ("unavailable", "[a]")
  })
}

test "a node that dropped out just before one outage isn't brought back by the next" {
  with_server(["--lease", "2s"], () => {
    expect send(usual_summary("mail", "gone", 1)) == "accepted"
    wait(2s)
    set_disk_fault(:full)
    expect send(usual_summary("mail", "a", 1)) == "unavailable"
    wait(5s)
    expect send(query("mail")) == "[]"
    set_disk_fault(:ok)
    expect send(usual_summary("mail", "a", 1)) == "accepted"
    kill()
    start([])
    expect send(query("mail")) == "[a]"
  })
}

test "a sync that hangs is an outage, however many requests wait for it" {
  with_server(["--lease", "3s"], () => {
    for node in ["a", "b"] { expect send(usual_summary("mail", node, 1)) == "accepted" }

    is_busy = each(false, true)
    set_disk_fault(:slow(6s))
    _ = tasks.map_index(if is_busy { 110 } else { 1 }, i => {
      for _ in 0..10 {
        _ = send(delta("other", 2, base: 1), "other-{i}", timeout: 10ms)
      }
    })

    set_disk_fault(:ok)
    for attempt in 0..7 {
      next_attempt = Clock.now() + 1s
      reply = send(delta("a", 2, base: 1), "a-{attempt}", timeout: 500ms)
      expect reply is "accepted" | "no reply"
      wait_until(next_attempt)
    }

    expect send(query("mail")) == "[a, b]"
  })
}

// A write that hangs stops all of the server's tasks, just as this does. test/stalls.py has one.
fn pause(time: Duration) { scenarios.main_host().pause(time) }

test "the time that the server is paused doesn't count against a lease" {
  with_server(["--lease", "2s"], () => {
    for node in ["a", "b"] { expect send(usual_summary("mail", node, 1)) == "accepted" }

    pause(4s)
    for attempt in 0..4 {
      expect send(delta("a", 2, base: 1), "a-{attempt}", timeout: 990ms) == "no reply"
    }

    expect send(delta("a", 2, base: 1)) == "accepted"
    expect send(query("mail")) == "[a, b]"
    send_heartbeats("a", 2, lasting: 2.5s)
    expect send(query("mail")) == "[a]"
  })
}

test "a pause of under a second is only an outage if it's over half of the lease" {
  lease: Duration = each(1s, 2s)
  with_server(["--lease", "{lease}"], () => {
    expect send(usual_summary("mail", "a", 1)) == "accepted"
    wait(lease - 700ms)
    pause(800ms)
    expect send(query("mail")) == if lease == 1s { "[a]" } else { "[]" }
  })
}

test "a query that waits out a pause lists just the nodes that were listed when it began" {
  with_server(["--lease", "2s"], () => {
    expect send(usual_summary("mail", "gone", 1)) == "accepted"
    wait(each(2s, 4.5s))
    expect send(usual_summary("mail", "a", 1)) == "accepted"
    pause(4s)
    expect send(query("mail"), timeout: 5s) == "[a]"
  })
}

test "nodes that keep sending at the same time are never forgotten, whatever the server suffers" {
  set_time_limit(120s)
  with_server(["--lease", "3s"], () => {
    nodes = ["ann", "bo", "cy"]
    for node in nodes { expect send(usual_summary("mail", node, 1)) == "accepted" }

    // A node whose datagrams are lost or held up is silent, so the network is left alone.
    simulate(only: [:error, :crash, :power_loss], () => {
      _ = tasks.map(nodes, node => {
        for attempt in 0..4 {
          reply = send(delta(node, 2, base: 1), client: "{node}-{attempt}")
          expect reply is "accepted" | "unavailable" | "no reply"
          listed = send(query("mail"), client: "{node}-client-{attempt}", timeout: 200ms)
          expect listed is "[ann, bo, cy]" | "unavailable" | "no reply"
          _ = tasks.sleep(1s)
        }
      })
    })
  })
}

type Stop = sigterm | kill | power_loss

fn stop(how: Stop) {
  match how {
    :sigterm => send_sigterm()
    :kill => kill()
    :power_loss => power_loss()
  }
}

type Trouble =
  | down(Stop)
  | restart_on_full_disk(Stop)
  | full_disk
  | failing_disk
  | paused
  | hung_sync

type Seconds = Int where 0 <= it <= 9
data Spell { works_for: Seconds, trouble: Trouble, lasts: Seconds }
type Spells = List<Spell> where it.size <= 3

const fleet_lease = 6s

// A node that sent one summary. It has to be listed until one time, and mustn't be after the other.
data SilentNode { name: Text, listed_until: Moment, gone_after: Moment }

// These nodes, and one called `steady`. That sends every few seconds, whatever the server is doing.
data Fleet { silent: List<SilentNode> = [], next_heartbeat: Moment, version: u64 = 1 }

// `outage` is when the one that's going on began.
fn Fleet.check_listing(self, outage: Moment?) {
  before = Clock.now()
  listed = send(query("mail"))
  expect listed.contains("steady")
  for node in @silent {
    if (outage else Clock.now()) <= node.listed_until { expect listed.contains(node.name) }
    if (outage.map(began => began - 2s) else before) > node.gone_after {
      expect not listed.contains(node.name)
    }
  }
}

// The heartbeats are whole summaries, so that none depends on the one before.
fn Fleet.run_for(edit self, time: Seconds, is_server_up: Bool, each_second: fn(Fleet)) {
  for _ in 0..time {
    began = Clock.now()
    if began >= @next_heartbeat {
      @next_heartbeat = began + 3.5s
      @version += 1
      if is_server_up {
        _ = send(usual_summary("mail", "steady", @version), "steady-{@version}")
      }
    }

    each_second(self)
    wait_until(began + 1s)
  }
}

fn Fleet.add_silent_node(edit self) {
  name = "silent-{@silent.size}"
  listed_until = Clock.now() + fleet_lease
  expect becomes_true(5s, () => send(usual_summary("mail", name, 1), timeout: 5s) == "accepted")
  @silent.push(SilentNode { name, listed_until, gone_after: Clock.now() + fleet_lease })
}

fn Fleet.go_through_outage(edit self, trouble: Trouble, lasts: Seconds) {
  began = Clock.now()
  match trouble {
    :down(how) => {
      stop(how)
      @run_for(lasts, is_server_up: false, _ => {})
      start([])
      @check_listing(began)
    }
    :restart_on_full_disk(how) => {
      stop(how)
      set_disk_fault(:full, optional: true)
      start([])
      @run_for(lasts, is_server_up: true, fleet => fleet.check_listing(began))
    }
    :full_disk | :failing_disk => {
      set_disk_fault(if trouble is :full_disk { :full } else { :error })

      // The log keeps trying a failed sync for a second before it gives up.
      expect send(delta("nobody", 2, base: 1), timeout: 2s) == "unavailable"
      @run_for(lasts, is_server_up: true, fleet => {
        if trouble is :full_disk { fleet.check_listing(began) }
      })
    }
    :paused => {
      // What's sent meanwhile is lost, as it is once the socket's buffer is full.
      pause(1s * lasts + 1.05s)
      @run_for(lasts, is_server_up: false, _ => {})
      wait(1.05s)
      @check_listing(began)
    }
    :hung_sync => {
      set_disk_fault(:slow(1s * lasts + 1.2s))
      expect send(delta("nobody", 2, base: 1), "nobody-{@silent.size}") == "no reply"
      set_disk_fault(:ok)
      wait(1s * lasts + 200ms)
      @check_listing(began)
    }
  }

  set_disk_fault(:ok)
  @count_outage(began, Clock.now() - began)
}

// Allows each node anything from the time that it had left to its whole lease.
fn Fleet.count_outage(edit self, began: Moment, length: Duration) {
  @add_silent_node()
  for edit node in @silent[..@silent.size - 1] {
    if began <= node.listed_until { node.listed_until += length }
    if began - 2s <= node.gone_after { node.gone_after = Clock.now() + fleet_lease }
  }
}

fn check_fleet_through(spells: [Spell]) {
  with_server(["--lease", "{fleet_lease}"], () => {
    expect send(usual_summary("mail", "steady", 1)) == "accepted"
    var fleet = Fleet { next_heartbeat: Clock.now() }
    fleet.add_silent_node()
    for spell in spells {
      fleet.run_for(spell.works_for, is_server_up: true, now => now.check_listing(none))
      fleet.go_through_outage(spell.trouble, spell.lasts)
    }

    fleet.run_for(8, is_server_up: true, now => now.check_listing(none))
  })
}

test "through any outages, a node that sends stays listed, and a silent one drops out on time" (
  spells: Spells,
) {
  check_fleet_through(spells)
}

test "that holds for a pause or a hung sync of any length, wherever it falls in a lease" {
  trouble: Trouble = each(:paused, :hung_sync)
  check_fleet_through([Spell { works_for: each(0, 3, 5, 9), trouble, lasts: each(0, 2, 9) }])
}

// Each node of a crowd repeats one heartbeat every second, so one that drops out stays out.
fn send_for(seconds: Int, datagrams: [List<u8>]) {
  :ok(socket) = Udp.connect("127.0.0.1", 8090) else panic("that needs no answer")
  began = Clock.now()
  for tick in 0..seconds * 20 {
    for at in tick % 20..datagrams.size by 20 { _ = Udp.write(socket, datagrams[at]) }

    wait_until(began + 50ms * (tick + 1))
  }
}

fn all_listed(service: Str, after: Str = "") -> List<Text> {
  page = send(query(service, after, size: 4200), "lister")
  expect page.starts_with("[")
  names =
    page[1..].cut(']').0.split_text(", ").filter(name => not name.is_empty()).map(name => copy name)
  if page.ends_with("more") { names + all_listed(service, names[names.size - 1]) } else { names }
}

// Returns whether a node that's silent throughout is still listed at the end.
fn check_crowd(size: Int, sync_time: Duration) -> Bool {
  var is_silent_one_listed = false
  with_server(["--lease", "3s", "--budget", "1"], () => {
    nodes = List.filled_by(size, number => number.zero_pad(4))
    send_for(1, nodes.map(node => summary(node, 1, [1], 1)))
    expect send(summary("silent", 1, [1], 1)) == "accepted"
    heartbeats = nodes.map(node => delta(node, 2, base: 1))
    set_disk_fault(:slow(sync_time))
    send_for(5, heartbeats)
    set_disk_fault(:ok)
    send_for(2, heartbeats)
    listed = all_listed("mail")
    expect listed.count(node => node != "silent") == size
    is_silent_one_listed = listed.has("silent")
  })

  is_silent_one_listed
}

type CrowdSize = Int where 1 <= it <= 4
type SyncTenths = Int where 1 <= it <= 15

test "however slow the disk and however many nodes keep sending, none of them drops out" (
  thousands: CrowdSize,
  tenths: SyncTenths,
) {
  set_time_limit(120s)
  _ = check_crowd(thousands * 1000, 100ms * tenths)
}

test "a slow disk is an outage just if the server can't take what's sent" {
  set_time_limit(120s)
  (size, sync_time, is_outage) =
    each((3000, 500ms, true), (3000, 900ms, true), (3000, 100ms, false), (20, 900ms, false))
  expect check_crowd(size, sync_time) == is_outage
}

// ## Starts that fail

// Each of these drops every summary, if the start succeeds.
const drastic_starts: List<Text> = [
  "REGISTRY_KEY=abababababababababababababababab --listen 127.0.0.1:8090",
  "--listen 127.0.0.1:8090 --budget 0",
]

test "a start that finds its port in use leaves the summaries as they were" {
  with_server(() => {
    expect send(usual_summary("mail", "a", 1)) == "accepted"
    send_sigterm()
    scenarios.udp_listen_at("something-else", 8090)
    for command in drastic_starts { expect scenarios.run_command(command).exit_code == 1 }

    scenarios.close("something-else")
    start([])
    expect send(query("mail")) == "[a]"
    expect send(delta("a", 2, base: 1)) == "accepted"
  })
}

type Obstacle = full_disk | failing_disk | slow_disk | low_memory

test "whatever ends a start before it listens, the summaries stay as they were" {
  obstacle = each(Obstacle.all)
  good_syncs = if obstacle is :failing_disk | :slow_disk { each(0..9) } else { 0 }
  with_server(() => {
    expect send(usual_summary("mail", "a", 1)) == "accepted"
    stop(each(Stop.all))
    match obstacle {
      :full_disk => set_disk_fault(:full, optional: true)
      :failing_disk => set_disk_fault(:error_after(good_syncs), optional: true)
      :slow_disk => set_disk_fault(:slow(1s), optional: true)
      :low_memory => runtime.simulate_memory_shortage(true)
    }

    // On the slow disk, it's killed in the middle of one of its syncs.
    attempt = scenarios.start_command(drastic_starts[each(0..2)])
    patience = if obstacle is :slow_disk { 1s * good_syncs + 500ms } else { 5s }
    if attempt.wait_for_exit(patience) is none { attempt.signal(:kill) }
    set_disk_fault(:ok)
    runtime.simulate_memory_shortage(false)
    start([])
    if obstacle is :full_disk | :low_memory { expect attempt.exit_code() == 1 }
    if not attempt.stdout().contains("listening on") {
      expect send(query("mail")) == "[a]"
      expect send(delta("a", 2, base: 1)) == "accepted"
    }
  })
}

// ## Summaries in parts

// One part of these services, in filters of the Python client's usual shape.
fn usual_part(services: [Str], node: Str, version: u64, number: Int, parts: Int) -> List<u8> {
  part(node, version, number, parts, wire.part_counters(services, number, parts, 1024, 7), 7)
}

// Which of the services list the node, and no other.
fn services_listing(node: Str, services: [Str]) -> Text {
  services
    .filter(service => {
      reply = send(query(service))
      expect reply == "[]" or reply == "[{node}]"
      reply != "[]"
    })
    .join(" ")
}

test "parts wait beside the old summary, through a restart, and the last one replaces it" {
  with_server(() => {
    all = ["mail", "ntp", "dns", "web"]
    parts = List.filled_by(3, number => usual_part(["dns", "web", "ntp"], "a", 2, number, 3))
    expect ["dns", "web", "ntp"].map(service => wire.part_number(service, 3)) == [0, 0, 2]

    expect send(summary("a", 1, counters_of(["mail", "ntp"], 1024, 7), 7)) == "accepted"
    expect send(parts[2]) == "W 2"
    expect send(parts[0]) == "W 1"
    expect send(parts[0]) == "W 1"
    stop(each(Stop.all))
    start([])
    expect services_listing("a", all) == "mail ntp"

    expect send(parts[1]) == "accepted"
    expect services_listing("a", all) == "ntp dns web"
    if each(false, true) { start_build(1, []) }
    expect send(parts[0]) == "accepted"
    expect send(delta("a", 3, base: 2)) == "accepted"
    expect send(parts[0]) == "out_of_order 3"
  })
}

test "each part is judged alone, and a delta's positions run through all of them" {
  with_server(["--budget", "0.25"], () => {
    over_budget = "over_budget 312500000000 250000000000"
    expect send(part("a", 1, 0, 2, first_used(0, size: 16), 1)) == "W 1"
    expect send(part("a", 1, 1, 2, first_used(5, size: 16), 1)) == over_budget
    expect send(part("a", 1, 1, 2, first_used(4, size: 16), 1)) == "accepted"

    expect send(delta("a", 2, 1, up: [0, 20])) == over_budget
    expect send(delta("a", 3, 1, up: [32])) == "bad_position 32"
    expect send(delta("a", 4, 1, up: [0], down: [31])) == "underflow 31"
    expect send(query("mail")) == "[]"
    expect send(delta("a", 5, 1, up: [0], down: [16])) == "accepted"
    expect send(query("mail")) == "[a]"

    // Both parts would be over the budget, and the second by more.
    expect send(delta("a", 6, 5, up: [1, 2, 3, 4, 20, 21, 22]))
      == "over_budget 375000000000 250000000000"
  })
}

test "a node has one waiting set, which only a higher version displaces" {
  with_server(() => {
    all = ["mail", "dns", "web"]
    expect send(usual_summary("mail", "a", 1)) == "accepted"
    expect send(usual_part(["dns"], "a", 5, 0, 2)) == "W 1"
    expect send(usual_part(["dns"], "a", 4, 1, 2)) == "out_of_order 5"
    expect send(usual_part(["dns"], "a", 5, 1, 3)) == "out_of_order 5"
    expect send(usual_part(["web"], "a", 7, 0, 2)) == "W 1"
    expect send(usual_part(["dns"], "a", 5, 1, 2)) == "out_of_order 7"
    expect send(delta("a", 2, base: 1)) == "accepted"
    expect send(usual_part(["web"], "a", 7, 1, 2)) == "accepted"
    expect services_listing("a", all) == "web"

    expect send(usual_part(["dns"], "a", 8, 0, 2)) == "W 1"
    expect send(usual_summary("mail", "a", 9)) == "accepted"
    expect send(usual_part(["dns"], "a", 8, 1, 2)) == "out_of_order 9"
    expect services_listing("a", all) == "mail"
  })
}

test "a node with only waiting parts has a place and a lease, but isn't listed" {
  with_server(["--lease", "2s", "--max-nodes", "1"], () => {
    expect wire.part_number("mail", 2) == 0
    expect send(usual_part(["mail"], "a", 1, 0, 2)) == "W 1"
    expect send(query("mail")) == "[]"
    expect send(delta("a", 2, base: 1)) == "unknown_node"
    expect send(usual_summary("mail", "b", 1)) == "registry_full"
    expect send(usual_part(["mail"], "b", 1, 0, 2)) == "registry_full"

    wait(3.5s)
    expect send(usual_part(["mail"], "a", 1, 1, 2)) == "W 1"
    stop(each(Stop.all))
    wait(3s)
    start([])
    expect send(usual_part(["mail"], "a", 1, 0, 2)) == "accepted"
    expect send(query("mail")) == "[a]"
  })
}

test "parts that are behind the waiting set don't keep it" {
  with_server(["--lease", "2s"], () => {
    expect send(usual_part([], "a", 100, 0, 2)) == "W 1"
    began = Clock.now()
    for version in u64(1)..=3 {
      wait_until(began + 600ms * Int(version))
      expect send(usual_part([], "a", version, 0, 2)) == "out_of_order 100"
    }

    wait_until(began + 2s)
    expect send(usual_part([], "a", 4, 0, 2)) == "W 1"
  })
}

test "nor does a refused summary or delta that's behind it, if the node has nothing else" {
  with_server(["--lease", "2s"], () => {
    is_delta = each(true, false)
    began = Clock.now()
    expect send(usual_part([], "a", 100, 0, 2)) == "W 1"
    for version in u64(1)..=3 {
      wait_until(began + 600ms * Int(version))
      if is_delta {
        expect send(delta("a", version, base: 0)) == "unknown_node"
      } else {
        expect send(summary("a", version, [1], 1)) == "over_budget 1000000000000 10000000000"
      }
    }

    wait_until(began + 2.4s)
    expect send(usual_part([], "a", 4, 0, 2)) == "W 1"
  })
}

test "a refused delta renews the lease if it isn't behind the set, or the node has a summary" {
  with_server(["--lease", "2s"], () => {
    has_summary = each(false, true)
    if has_summary { expect send(usual_summary("mail", "a", 1)) == "accepted" }
    expect send(usual_part([], "a", 100, 0, 2)) == "W 1"
    wait(1.5s)
    if has_summary {
      expect send(delta("a", 2, base: 0)) == "out_of_order 1"
    } else {
      expect send(delta("a", each(100, 101), base: 0)) == "unknown_node"
    }

    wait(1.5s)
    expect send(usual_part([], "a", 100, 1, 2)) == "accepted"
  })
}

test "a summary has 2 to 64 parts, and at most 65,536 counters" {
  with_server(() => {
    widest = List.filled(16_384, u8(0))
    expect send(part("a", 1, 0, 4, widest, 7)) == "W 3"
    expect send(usual_part([], "b", 1, 63, 64)) == "W 63"
    expect send(part("c", 1, 0, 5, widest, 7)) == "malformed"
    expect send(usual_part([], "c", 1, 0, 1)) == "malformed"
    expect send(part("c", 1, 0, 65, first_used(0, size: 16), 7)) == "malformed"
    expect send(usual_part([], "c", 1, 2, 2)) == "malformed"
  })
}

test "a restart with a lower budget drops a whole summary if any of its parts is over it" {
  with_server(["--budget", "0.25"], () => {
    mail = counters_of(["mail"], 16, 1)
    expect send(part("a", 1, 0, 2, mail, 1)) == "W 1"
    expect send(part("a", 1, 1, 2, first_used(4, size: 16), 1)) == "accepted"
    expect send(summary("b", 1, mail, 1)) == "accepted"
    expect send(query("mail")) == "[a, b]"
    stop(each(Stop.all))
    start(["--listen", "127.0.0.1:8090", "--budget", "0.2"])
    expect send(query("mail")) == "[b]"
  })
}

test "a part with the set's version has to agree with it, and if it doesn't, renews no lease" {
  with_server(["--lease", "2s"], () => {
    expect send(usual_summary("mail", "a", 1)) == "accepted"
    expect send(part("a", 5, 0, 2, empty)) == "W 1"
    wait(1s)
    rival = each(
      part("a", 5, 1, 3, empty),
      part("a", 5, 1, 2, empty[..62]),
      part("a", 5, 1, 2, empty, hash_count: 4),
      part("a", 5, 0, 2, [15; 64]),
      part("a", 1, 0, 2, empty),
    )
    expect send(rival) == "out_of_order 5"
    wait(1s)
    expect send(query("mail")) == "[]"
    expect send(part("a", 5, 1, 2, empty)) == "W 1"
  })
}

test "a part that's repeated or over the budget renews the lease, and leaves the set as it was" {
  with_server(["--lease", "2s"], () => {
    for number in 0..2 { _ = send(usual_part(["mail"], "a", 1, number, 2)) }

    expect send(usual_part(["dns"], "a", 5, 0, 2)) == "W 1"
    wait(1.5s)
    match each(0..4) {
      0 => expect send(usual_part(["dns"], "a", 5, 0, 2)) == "W 1"
      1 => expect send(usual_part(["mail"], "a", 1, 0, 2)) == "accepted"
      2 => expect send(part("a", 5, 1, 2, [1; 1024], 7)).starts_with("over_budget")
      else => expect send(part("a", 6, 0, 3, [1])).starts_with("over_budget")
    }

    wait(1.5s)
    expect send(query("mail")) == "[a]"
    expect send(usual_part(["dns"], "a", 5, 1, 2)) == "accepted"
    expect services_listing("a", ["mail", "dns"]) == "dns"
  })
}

test "refused parts are logged" {
  with_server(() => {
    since = checkpoint()
    _ = send(part("ann", 5, 0, 2, first_used(10, size: 100), 2))
    _ = send(part("ann", 5, 1, 2, first_used(11, size: 100), 2))
    _ = send(part("ann", 4, 0, 2, empty))
    _ = send(part("ann", 6, 2, 2, empty))
    expect refusals_logged(since) == [
      `node="ann" kind=part reason=over_budget rate=0.012100000000 budget=0.010000000000`,
      `node="ann" kind=part reason=out_of_order stored_version=5`,
      `node="ann" kind=part reason=malformed`,
    ]
  })
}

test "a new key drops split summaries and waiting parts" {
  with_server(() => {
    for number in 0..2 { _ = send(usual_part(["mail"], "a", 1, number, 2)) }

    expect send(usual_part(["mail"], "a", 2, 0, 2)) == "W 1"
    start(["REGISTRY_KEY={"ab".repeat(16)}"])
    start(["REGISTRY_KEY={wire.key_in_hex}"])
    expect send(query("mail")) == "[]"
    expect send(usual_part(["mail"], "a", 2, 1, 2)) == "W 1"
  })
}

test "waiting parts outlast a full disk, and a part that it refuses isn't counted" {
  with_server(["--lease", "2s"], () => {
    expect send(usual_part(["mail"], "a", 1, 0, 3)) == "W 2"
    set_disk_fault(:full)
    expect send(usual_part(["mail"], "a", 1, 1, 3)) == "unavailable"
    wait(5s)
    set_disk_fault(:ok)
    expect send(usual_part(["mail"], "a", 1, 2, 3)) == "W 1"
    expect send(usual_part(["mail"], "a", 1, 1, 3)) == "accepted"
    expect send(query("mail")) == "[a]"
  })
}

test "whatever fails while two versions' parts race, a node is listed, and never as a mix" {
  set_time_limit(120s)

  // Each version has `ntp`, and services of its own in both of its parts.
  versions: List<List<Text>> = [["ntp", "mail", "smtp"], ["ntp", "dns", "ftp"]]
  for services in versions {
    expect Set.of(services[1..].map(service => wire.part_number(service, 2))).size == 2
  }

  with_server(["--lease", "720h"], () => {
    expect send(usual_summary("ntp", "a", 1)) == "accepted"
    parts = List.filled_by(4, i => {
      usual_part(versions[i / 2].map(name => name[..]), "a", u64(2 + i / 2), i % 2, 2)
    })

    replies = simulate(() => tasks.map_index(4, i => {
      reply = send(parts[i], client: "part-{i}")
      expect send(query("ntp"), client: "client-{i}") is "[a]" | "unavailable" | "no reply"
      reply
    }))

    power_loss()
    start([])
    listed = services_listing("a", ["ntp", "mail", "smtp", "dns", "ftp"])
    expect listed is "ntp" | "ntp mail smtp" | "ntp dns ftp"
    if replies[..2].has("accepted") { expect listed != "ntp" }

    // A part that was answered needn't be sent again.
    for i in 2..4 {
      if replies[i] is not "W 1" | "accepted" { expect send(parts[i]) is "W 1" | "accepted" }
    }

    expect services_listing("a", ["ntp", "mail", "smtp", "dns", "ftp"]) == "ntp dns ftp"
  })
}

// ## Leaving

// The lease, in milliseconds, that an update is accepted with.
fn lease_given(update: [u8]) -> u32? {
  udp_connect_to("client", 8090)
  reply = write_bytes("client", update, 1s)
  expect reply.bytes().size == 16 and reply.bytes().starts_with(concat(["CB1A", update[4..12]]))
  reply.bytes().be32(12)
}

test "a node that leaves is no longer listed, and may join again" {
  with_server(() => {
    expect send(summary("a", 1, counters_of(["mail", "dns"], 1024, 7), 7)) == "accepted"
    expect send(usual_summary("mail", "b", 1)) == "accepted"
    expect lease_given(leave("a", 2)) == 0
    expect send(query("mail")) == "[b]"
    expect send(query("dns")) == "[]"
    expect send(delta("a", 3, base: 1)) == "unknown_node"

    expect lease_given(usual_summary("web", "a", 4)) == 30_000
    expect send(query("web")) == "[a]"
    expect send(query("mail")) == "[b]"
  })
}

test "a leave frees a place in a full registry at once, and an unknown node's frees none" {
  with_server(["--max-nodes", "1"], () => {
    expect send(usual_summary("mail", "a", 1)) == "accepted"
    expect send(usual_summary("mail", "b", 1)) == "registry_full"
    expect send(leave("ghost", 1)) == "left"
    expect send(query("mail")) == "[a]"

    expect send(leave("a", 2)) == "left"
    expect send(usual_summary("mail", "b", 2)) == "accepted"
    expect send(query("mail")) == "[b]"
  })
}

test "a leave takes the waiting parts too, and outlasts any stop, and an upgrade" {
  with_server(["--max-nodes", "1"], () => {
    expect send(usual_summary("mail", "a", 1)) == "accepted"
    expect send(usual_part(["dns"], "a", 2, 0, 2)) == "W 1"
    expect send(leave("a", 3)) == "left"
    stop(each(Stop.all))
    start([])
    if each(false, true) { start_build(1, []) }
    expect services_listing("a", ["mail", "dns"]) == ""

    expect send(usual_part([], "b", 1, 0, 2)) == "W 1"
    expect send(leave("b", 2)) == "left"
    expect send(usual_summary("mail", "c", 1)) == "accepted"
  })
}

test "a forged, malformed or stale leave is refused and logged" {
  with_server(() => {
    expect send(usual_summary("mail", "a", 1)) == "accepted"
    since = checkpoint()
    body = leave("a", 2)[12..]
    other_key = Key.from_hex("ab".repeat(16)) else panic("that's a key")
    expect send(wire.datagram('L', other_key.signature('L', body), body)) == "bad_signature"
    expect send(wire.update('L', "a", 3, [0])) == "malformed"
    expect send(leave("a", 1)) == "out_of_order 1"
    expect refusals_logged(since) == [
      `node="a" kind=leave reason=bad_signature`,
      `node="a" kind=leave reason=malformed`,
      `node="a" kind=leave reason=out_of_order stored_version=1`,
    ]
    expect send(query("mail")) == "[a]"
  })
}

test "a leave can be repeated, but doesn't drop a node that has joined again or begun to" {
  with_server(() => {
    expect send(usual_summary("mail", "a", 1)) == "accepted"
    for _ in 0..2 { expect send(leave("a", 2)) == "left" }

    expect send(usual_part(["web"], "a", 3, 0, 2)) == "W 1"
    expect send(leave("a", 2)) == "out_of_order 3"
    expect send(usual_part(["web"], "a", 3, 1, 2)) == "accepted"
    expect send(leave("a", 2)) == "out_of_order 3"
    expect send(query("web")) == "[a]"
  })
}

test "a leave has to be above the summary and the waiting set, and if it isn't, renews no lease" {
  with_server(["--lease", "2s"], () => {
    expect send(usual_summary("mail", "a", 3)) == "accepted"
    expect send(usual_part([], "a", 5, 0, 2)) == "W 1"
    wait(1s)
    stale = leave("a", each(2, 3, 4, 5))
    expect send(stale) == "out_of_order 5"
    expect send(query("mail")) == "[a]"
    wait(1s)
    expect send(query("mail")) == "[]"

    // Once the lease has ended, no version is in its way.
    expect send(stale) == "left"
  })
}

test "a node may join again above its leave, or at any version after a lease, without its old parts" {
  with_server(() => {
    expect send(usual_part(["mail"], "a", 100, 0, 2)) == "W 1"
    expect send(leave("a", 101)) == "left"
    version: u64 = each(1, 100, 102)
    if version < 102 { wait(30.1s) }
    expect send(usual_part(["dns"], "a", version, 1, 2)) == "W 1"
    expect send(usual_part(["dns"], "a", version, 0, 2)) == "accepted"
    expect services_listing("a", ["mail", "dns"]) == "dns"
  })
}

test "copies of what a node sent before it left change nothing, even after a stop" {
  with_server(["--max-nodes", "1"], () => {
    first = usual_summary("mail", "a", 1)
    addition = delta("a", 2, base: 1, up: positions("web", 1024, 7))
    expect [first, addition, leave("a", 3)].map(update => send(update))
      == ["accepted", "accepted", "left"]
    stop(each(Stop.all))
    start([])
    if each(false, true) { start_build(1, []) }

    expect send(first) == "out_of_order 3"
    expect send(usual_part(["mail"], "a", 3, 0, 2)) == "out_of_order 3"
    expect send(addition) == "unknown_node"
    expect lease_given(leave("a", 3)) == 0
    expect services_listing("a", ["mail", "web"]) == ""
    expect send(usual_summary("mail", "b", 1)) == "accepted"
    expect send(first) == "out_of_order 3"
  })
}

test "a summary from before a leave is refused even while newer parts are waiting" {
  with_server(() => {
    expect send(usual_summary("mail", "a", 1)) == "accepted"
    expect send(leave("a", 2)) == "left"
    expect send(usual_part(["dns"], "a", 3, 0, 2)) == "W 1"
    expect send(usual_summary("mail", "a", 1)) == "out_of_order 2"
    expect send(query("mail")) == "[]"
    expect send(usual_part(["dns"], "a", 3, 1, 2)) == "accepted"
    expect send(query("dns")) == "[a]"
  })
}

test "an unknown node's highest leave is remembered for one lease" {
  with_server(["--lease", "2s"], () => {
    for version in [u64(11), 5] { expect send(leave("a", version)) == "left" }

    for _ in 0..2 {
      expect send(usual_summary("web", "a", 7)) == "out_of_order 11"
      wait(1.5s)
    }

    expect send(usual_summary("web", "a", 7)) == "accepted"
    expect send(query("web")) == "[a]"
  })
}

test "an outage doesn't count against the time that a leave is remembered" {
  with_server(["--lease", "2s"], () => {
    expect send(leave("a", 2)) == "left"
    wait(1s)
    match each(0..3) {
      0 => {
        stop(each(Stop.all))
        wait(5s)
        start([])
      }
      1 => {
        set_disk_fault(:full)
        expect send(usual_summary("mail", "a", 1)) == "unavailable"
        wait(5s)
        set_disk_fault(:ok)
      }
      else => {
        pause(5s)
        wait(5s)
      }
    }

    for _ in 0..2 {
      expect send(usual_summary("mail", "a", 1)) == "out_of_order 2"
      wait(1.5s)
    }

    expect send(usual_summary("mail", "a", 1)) == "accepted"
  })
}

test "a leave waits out a full disk, and the outage's end doesn't bring its node back" {
  with_server(["--lease", "2s"], () => {
    for node in ["a", "b"] { expect send(usual_summary("mail", node, 1)) == "accepted" }

    set_disk_fault(:full)
    expect send(leave("a", 2)) == "unavailable"
    wait(5s)
    expect send(query("mail")) == "[a, b]"
    set_disk_fault(:ok)
    expect send(leave("a", 2)) == "left"
    expect send(query("mail")) == "[b]"

    stop(each(Stop.all))
    start([])
    expect send(query("mail")) == "[b]"
  })
}

test "whatever fails while nodes leave and join at once, each accepted update is kept" {
  set_time_limit(120s)
  with_server(["--lease", "720h"], () => {
    for node in ["gone", "back", "stays"] {
      expect send(usual_summary("mail", node, 1)) == "accepted"
    }

    // The leave of `back` races with the summary that it sends once it has restarted.
    updates = [leave("gone", 2), leave("back", 2), usual_summary("web", "back", 3)]
    replies = simulate(() => tasks.map_index(3, i => send(updates[i], client: "node-{i}")))
    expect replies[0] is "left" | "unavailable" | "no reply"
    expect replies[1] is "left" | "out_of_order 3" | "unavailable" | "no reply"
    expect replies[2] is "accepted" | "unavailable" | "no reply"

    power_loss()
    start([])
    listed = send(query("mail"))
    expect listed.contains("stays")
    if replies[0] == "left" {
      expect not listed.contains("gone")
      expect send(usual_summary("mail", "gone", 1)) == "out_of_order 2"
    }

    if replies[1] == "left" { expect not listed.contains("back") }
    if replies[2] == "accepted" { expect send(query("web")) == "[back]" }

    // Whichever of them got through, sending them all again comes to the same.
    expect [0, 2, 1].map(i => send(updates[i])) == ["left", "accepted", "out_of_order 3"]
    expect send(query("mail")) == "[stays]"
    expect send(query("web")) == "[back]"
    expect send(delta("stays", 2, base: 1)) == "accepted"
  })
}
