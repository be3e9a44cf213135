// Nodes that send at the same time, while the network, the disk and the server fail.
import tasks
import server/scenarios { power_loss, start }
import ../main { with_server }
import ../wire { delta, leave, positions, query, summary }
import ./helpers { empty, send, services_listing, usual_part, usual_summary }

with scenarios

test "of several deltas that race from one version, exactly one is applied" {
  with_server(() => {
    services = ["mail", "dns", "web"]
    expect send(summary("ann", 1, empty)) == "accepted"
    replies = simulate(only: [], () => tasks.map_index(3, i => {
      send(delta("ann", u64(2 + i), 1, up: positions(services[i])), client: services[i])
    }))

    winner = replies.find("accepted") else panic("no delta was accepted")
    for i, service in services {
      expect replies[i] == if i == winner { "accepted" } else { "out_of_order {2 + winner}" }
      expect send(query(service)) == if i == winner { "[ann]" } else { "[]" }
    }
  })
}

// Three senders change one node's two counters, and each appends its own digit to the version that
// it builds on. So version 131 is the first sender's delta, the third's, and the first's again, and
// any version that the server reports says what its counters have to be.
const first_count = 7
const racing_changes: List<[Int; 2]> = [[5, 1], [1, -4], [-4, 5]]

// These are Ints, so they'd go out of bounds if a delta were wrongly accepted.
fn total_after(version: u64, at: Int) -> Int {
  if version == 0 { return first_count }
  total_after(version / 10, at) + racing_changes[Int(version % 10) - 1][at]
}

fn builds_on(version: u64, earlier: u64) -> Bool {
  version == earlier or (version > earlier and builds_on(version / 10, earlier))
}

type Reports { versions: Set<u64> = Set() }

fn Reports.add(edit self, version: u64) { _ = @versions.add(version) }

shared port Reported = Reports { add, are_one_bounded_history }

// A fork would mean that two deltas were applied to one base, or that an accepted one was lost.
fn Reports.are_one_bounded_history(self) -> Bool {
  latest = @versions.keys().max() else 0
  @versions.all(version => {
    builds_on(latest, version) and [0, 1].all(at => 0 <= total_after(version, at) <= 15)
  })
}

fn stored_version(reply: Str) -> u64? { (try reply.strip_prefix("out_of_order ")).to_u64() }

// Keeps sending one sender's delta, each time on top of the latest version that it has heard of.
fn keep_racing(sender: Int, tries: Int, name: Str) {
  changes = racing_changes[sender]
  up = [0, 1].flat_map(at => List.filled(max(changes[at], 0), at))
  down = [0, 1].flat_map(at => List.filled(max(-changes[at], 0), at))
  var base = u64(0)
  for attempt in 0..tries {
    version = base * 10 + u64(sender + 1)

    // Each try has a socket of its own, where no earlier try's late reply can arrive.
    reply = send(delta("ann", version, base, up, down), client: "{name}-{attempt}")
    match reply.words().list() {
      ["accepted"] => base = version
      ["out_of_order", stored] => base = stored.to_u64() else panic("that's a version")
      ["underflow", at] =>
        expect total_after(version, at.to_int() else panic("that's a position")) < 0
      ["overflow", at] =>
        expect total_after(version, at.to_int() else panic("that's a position")) > 15
      else => expect reply is "unavailable" | "no reply"
    }

    Reported.add(base)
  }
}

test "the server's counters stay in bounds throughout concurrent deltas, whatever fails"
    with Reported = Reports {} {
  with_server(["--budget", "1", "--lease", "720h"], () => {
    expect send(summary("ann", 0, [first_count, first_count], 1)) == "accepted"
    always(
      () => Reported.are_one_bounded_history(),
      () => {
        simulate(() => {
          _ = tasks.map_index(3, sender => keep_racing(sender, 4, "sender-{sender}"))
        })

        // Whatever the faults left, this takes a counter as far as it can go.
        keep_racing(0, 5, "afterward")
      },
    )

    stored = stored_version(send(delta("ann", 0, base: 0))) else panic("ann isn't listed")
    Reported.add(stored)
    expect stored > 0 and Reported.are_one_bounded_history()

    // The counters are exactly the totals, since one step past either bound is refused.
    for at in 0..2 {
      total = total_after(stored, at)
      expect send(delta("ann", stored + 1, stored, down: List.filled(total + 1, at)))
        == "underflow {at}"
      expect send(delta("ann", stored + 1, stored, up: List.filled(16 - total, at)))
        == "overflow {at}"
    }
  })
}

test "whatever fails, an accepted delta is kept, and one that's sent again is applied once" {
  with_server(["--lease", "720h"], () => {
    nodes = ["ann", "bo"]
    mail = positions("mail")
    for node in nodes { expect send(summary(node, 1, empty)) == "accepted" }

    replies = simulate(() => tasks.map_index(2, i => {
      send(delta(nodes[i], 2, 1, up: mail), client: nodes[i])
    }))

    for i, node in nodes {
      if replies[i] == "accepted" { expect send(query("mail")).contains(node) }
      expect send(delta(node, 2, 1, up: mail)) == "accepted"
    }

    power_loss()
    start([])
    expect send(query("mail")) == "[ann, bo]"
    for node in nodes { expect send(delta(node, 3, 2, down: mail)) == "accepted" }

    expect send(query("mail")) == "[]"
  })
}

test "whatever fails while two versions' parts race, a node is listed, and never as a mix" {
  set_time_limit(120s)

  // Each version has `ntp`, and services of its own in both of its parts.
  versions: List<List<Text>> = [["ntp", "mail", "smtp"], ["ntp", "dns", "ftp"]]
  for services in versions {
    expect Set.of(services[1..].map(service => wire.part_number(service, 2))).size == 2
  }

  with_server(["--lease", "720h"], () => {
    expect send(usual_summary("ntp", "a", 1)) == "accepted"
    parts = List.filled_by(4, i => {
      usual_part(versions[i / 2].map(name => name[..]), "a", u64(2 + i / 2), i % 2, 2)
    })

    replies = simulate(() => tasks.map_index(4, i => {
      reply = send(parts[i], client: "part-{i}")
      expect send(query("ntp"), client: "client-{i}") is "[a]" | "unavailable" | "no reply"
      reply
    }))

    power_loss()
    start([])
    listed = services_listing("a", ["ntp", "mail", "smtp", "dns", "ftp"])
    expect listed is "ntp" | "ntp mail smtp" | "ntp dns ftp"
    if replies[..2].has("accepted") { expect listed != "ntp" }

    // A part that was answered needn't be sent again.
    for i in 2..4 {
      if replies[i] is not "W 1" | "accepted" { expect send(parts[i]) is "W 1" | "accepted" }
    }

    expect services_listing("a", ["ntp", "mail", "smtp", "dns", "ftp"]) == "ntp dns ftp"
  })
}

test "whatever fails while nodes leave and join at once, each accepted update is kept" {
  set_time_limit(120s)
  with_server(["--lease", "720h"], () => {
    for node in ["gone", "back", "stays"] {
      expect send(usual_summary("mail", node, 1)) == "accepted"
    }

    // The leave of `back` races with the summary that it sends once it has restarted.
    updates = [leave("gone", 2), leave("back", 2), usual_summary("web", "back", 3)]
    replies = simulate(() => tasks.map_index(3, i => send(updates[i], client: "node-{i}")))
    expect replies[0] is "left" | "unavailable" | "no reply"
    expect replies[1] is "left" | "out_of_order 3" | "unavailable" | "no reply"
    expect replies[2] is "accepted" | "unavailable" | "no reply"

    power_loss()
    start([])
    listed = send(query("mail"))
    expect listed.contains("stays")
    if replies[0] == "left" {
      expect not listed.contains("gone")
      expect send(usual_summary("mail", "gone", 1)) == "out_of_order 2"
    }

    if replies[1] == "left" { expect not listed.contains("back") }
    if replies[2] == "accepted" { expect send(query("web")) == "[back]" }

    // Whichever of them got through, sending them all again comes to the same.
    expect [0, 2, 1].map(i => send(updates[i])) == ["left", "accepted", "out_of_order 3"]
    expect send(query("mail")) == "[stays]"
    expect send(query("web")) == "[back]"
    expect send(delta("stays", 2, base: 1)) == "accepted"
  })
}

test "nodes that keep sending at the same time are never forgotten, whatever the server suffers" {
  set_time_limit(120s)
  with_server(["--lease", "3s"], () => {
    nodes = ["ann", "bo", "cy"]
    for node in nodes { expect send(usual_summary("mail", node, 1)) == "accepted" }

    // A node whose datagrams are lost or held up is silent, so the network is left alone.
    simulate(only: [:error, :crash, :power_loss], () => {
      _ = tasks.map(nodes, node => {
        for attempt in 0..4 {
          reply = send(delta(node, 2, base: 1), client: "{node}-{attempt}")
          expect reply is "accepted" | "unavailable" | "no reply"
          listed = send(query("mail"), client: "{node}-client-{attempt}", timeout: 200ms)
          expect listed is "[ann, bo, cy]" | "unavailable" | "no reply"
          _ = tasks.sleep(1s)
        }
      })
    })
  })
}
