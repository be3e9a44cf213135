import ./filter { Delta, Filter, Shape }

// The claim is about the clients that get to the last page. This shows that one does, in a history
// that has every kind of event.
test "a client collects a node's name while the registry changes between its pages" {
  now = Moment.epoch()
  settings = Settings { budget: 1, lease: 30s, max_nodes: 2 }
  long = "a".repeat(64)
  full = Filter { hash_count: 1, counters: [1] }
  heartbeat = Delta { increments: [], decrements: [] }
  earlier: List<Event> = [
    :command(:configure(settings)),
    :command(:accept(Update { node: long, version: 1, id: 1, change: :whole(full) }, now)),
  ]
  later: List<Event> = [
    :next_page(65, now),
    :command(
      :accept_without_growth(
        Update { node: "bo", version: 2, id: 2, change: :delta(1, heartbeat) },
        now,
      )
    ),
    :command(
      :accept_in_outage(
        Update { node: "bo", version: 3, id: 3, change: :delta(2, heartbeat) },
        now + 1s,
        now,
        true,
      )
    ),
    :command(:resume(now, now + 1s)),
    :command(:forget_expired(now + 30s)),
    :restart_from_snapshot,
    :command(:try_disk),
    :next_page(65, now + 30s),
  ]

  service = Service { part_hash: 0, hashes: [0; 16] }
  shape = Shape { part_count: 1, hash_count: 1, size: 1 }
  first = Holding { shape, kept: [service], added: [], removed: [] }
  node = Node {
    name: "bo",
    holdings: Map.of_pairs([(u64(1), first), (u64(2), first), (u64(3), first)]),
  }

  update = Update { node: "bo", version: 1, id: 1, change: :whole(full) }
  expect names_after(node, earlier, update, now, now, true, later[..later.size - 1], service)
    is none
  expect names_after(node, earlier, update, now, now, true, later, service) is some(names)
    and names == [long[..], "bo"]
}

// The claim is about the leaves that are accepted. This shows that one is.
test "a node that has left stays out until it sends a newer summary" {
  now = Moment.epoch()
  node = Node { name: "bo", holdings: Map() }
  full = Filter { hash_count: 1, counters: [1] }
  join = Command.accept(Update { node: "bo", version: 1, id: 1, change: :whole(full) }, now)
  leave = Command.accept(Update { node: "bo", version: 2, id: 2, change: :leave }, now)
  registry =
    replay(node, [:command(:configure(Settings { budget: 1, max_nodes: 1 })), :command(join)])
  rejoin = Command.accept(Update { node: "bo", version: 3, id: 3, change: :whole(full) }, now)
  later: List<Event> = [
    :restart_from_snapshot,
    :command(:resume(now, now + 1s)),
    :command(join),
    :command(rejoin),
  ]

  expect registry.entries.has("bo")
  expect leave_lasts_until_a_join(registry, node, leave, later[..3])?.entries.size == 0
  expect leave_lasts_until_a_join(registry, node, leave, later)?.entries.size == 1
}
