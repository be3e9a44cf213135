// Several senders change one node's summary at once, over a network that loses and delays calls.
import tasks
import ./filter { Delta, Filter }
import ./registry { Registry, Settings, Update }

port Network {
  send(update: Update) within 1s -> accepted | out_of_order(u64) | bad_delta
}

shared type FakeNetwork { registry: Registry, accepted: Map<u64, Delta> = Map() }

FakeNetwork is Network {
  fn send(edit self, update: Update) -> Network.send {
    _ = @registry.accept(update, Moment.epoch(), has_spare_memory: true) catch refusal {
      if refusal is :out_of_order(current) { return :out_of_order(current) }
      expect refusal is :bad_delta(_)
      return :bad_delta
    }

    if update.change is :delta(_, delta) { @accepted[update.id] = delta }
    :accepted
  }
}

const first_count = 7

fn network_with_one_node() -> FakeNetwork {
  var registry = Registry.new()
  registry.configure(Settings { budget: 1, max_nodes: 1 })
  filter = Filter { hash_count: 1, counters: [first_count, first_count] }
  update = Update { node: "ann", version: 0, id: 0, change: :whole(filter) }
  _ = registry.accept(update, Moment.epoch(), has_spare_memory: true) catch _ {
    panic("the first summary fits")
  }

  FakeNetwork { registry }
}

with Network = network_with_one_node()

// The totals are Ints, so they'd go out of bounds if a delta were wrongly accepted.
fn counters_are_bounded_totals() -> Bool {
  stored = Network.registry.entries.get("ann")?.stored else return false
  deltas = Network.accepted.values()
  [0, 1].all(at => {
    ups = deltas.sum(delta => delta.increments.count(position => position == at))
    downs = deltas.sum(delta => delta.decrements.count(position => position == at))
    total = first_count + ups - downs
    0 <= total <= 15 and stored.summary.parts()[0].counters[at] == total
  })
}

// Keeps sending a delta, each time on top of the latest version that it has heard of.
fn keep_sending(sender: u64, delta: Delta) {
  var base = u64(0)
  for _ in 0..5 {
    update = Update {
      node: "ann",
      version: base + 1,
      id: base * 10 + sender,
      change: :delta(base, delta),
    }

    match Network.send(update) {
      :accepted => base += 1
      :out_of_order(current) => base = current
      else => {}
    }
  }
}

test "counters stay in bounds throughout concurrent deltas" {
  deltas = [
    Delta { increments: [0, 0, 0, 0, 0, 1], decrements: [] },
    Delta { increments: [0], decrements: [1, 1, 1, 1] },
    Delta { increments: [1], decrements: [0, 0, 0, 0] },
  ]
  always(counters_are_bounded_totals, () => {
    simulate(() => { _ = tasks.map_index(3, i => keep_sending(u64(i), deltas[i])) })
  })

  for i, delta in deltas { keep_sending(u64(i), delta) }

  expect counters_are_bounded_totals() and not Network.accepted.is_empty()
}
