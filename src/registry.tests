// Compares the registry with a plain model, which keeps each node's services by name.
import ./filter { Counter }
import ./key { Key }
import ./wire

// The filters are tiny, so that services share counters, and a few of them are over the budget.
const size = 8
const hash_count = 2
const lease_seconds = 30

type Node = ann | bo
type Name = mail | dns | web | time
type Copies = Int where 0 <= it <= 16
type Pause = Int where 0 <= it <= 31
type Lag = u64 where it <= 1
type Listing = List<Name> where it.size <= 4

type Step =
  | send_whole(Node, Listing)
  | add(Node, Name, Copies)
  | remove(Node, Name)
  | send_stale(Node, Lag, is_whole: Bool)
  | wait(Pause)
  | set_spare_memory(Bool)
  | sweep
  | restart

data Member { services: List<Name>, version: u64, last_heard: Int }

fn positions(services: [Name]) -> List<u16> {
  services.flat_map(service => wire.positions(service.name, size, hash_count)).map(at => u16(at))
}

fn counts(services: [Name]) -> List<Int> {
  List.filled_by(size, at => positions(services).count(position => position == at))
}

// With two hashes, a budget of 25% allows half of the counters to be in use.
fn fits(services: [Name]) -> Bool {
  counts(services).all(count => count <= 15) and counts(services).count(count => count > 0) <= 4
}

// Unlike `through_snapshot`, this turns each row into bytes and back.
fn reloaded(registry: Registry) -> Registry {
  var restored = Registry.new()
  registry.each_row(row => {
    restored.restore(bytes.try_decode<SavedRow>(bytes.encode(row)) else panic("a row reads back"))
  })

  restored
}

data Trial {
  registry: Registry,
  members: Map<Node, Member> = Map(),
  seconds: Int = 0,
  last_version: u64 = 0,
  has_spare_memory: Bool = true,
}

fn Trial.now(self) -> Moment { Moment.from_seconds(@seconds) }

// Sends a change, after which the node would hold `services`.
fn Trial.send(edit self, node: Node, take change: Change, services: [Name]) {
  is_expected =
    fits(services) and (@members.has(node) or (change is :whole(_) and @has_spare_memory))
  @last_version += 1
  update = Update { node: node.name, version: @last_version, id: @last_version, change }
  var is_accepted = true
  @registry.accept(update, @now(), @has_spare_memory) catch _ { is_accepted = false }

  expect is_accepted == is_expected
  if is_expected {
    @members[node] = Member { services, version: @last_version, last_heard: @seconds }
  } else if edit @members.get(node) is some(member) {
    member.last_heard = @seconds
  }
}

fn Trial.send_delta(edit self, node: Node, added: [Name], removed: Name?) {
  var services = (@members.get(node)?.services else []) + added
  var decrements = List<u16>()
  if removed is some(name) and services.find(name) is some(at) {
    decrements = positions([services.remove(at)])
  }

  base = @members.get(node)?.version else 0
  @send(node, :delta(base, Delta { increments: positions(added), decrements }), services)
}

// Sends a new update whose version isn't above the stored one. The model doesn't change.
fn Trial.send_stale(edit self, node: Node, lag: Lag, is_whole: Bool) {
  member = @members.get(node) else return
  change: Change = if is_whole {
    :whole(Filter { hash_count, counters: List.filled(size, Counter(0)) })
  } else {
    :delta(member.version, Delta { increments: [], decrements: [] })
  }

  update = Update { node: node.name, version: member.version - lag, id: 0, change }
  expect @registry.accept(update, @now(), @has_spare_memory) fails :out_of_order(_)
}

fn Trial.take_step(edit self, step: Step) {
  match step {
    :send_whole(node, services) => {
      counters = counts(services).map(count => Counter(count))
      @send(node, :whole(Filter { hash_count, counters }), services)
    }
    :add(node, name, copies) => @send_delta(node, List.filled(copies, name), none)
    :remove(node, name) => @send_delta(node, [], name)
    :send_stale(node, lag, is_whole) => @send_stale(node, lag, is_whole)
    :wait(pause) => {
      @seconds += pause
      @members.retain((_, member) => @seconds - member.last_heard <= lease_seconds)
    }
    :set_spare_memory(has_some) => { @has_spare_memory = has_some }
    :sweep => {
      @registry.forget_expired(@now())
      expect @registry.entries.size == @members.size
    }
    :restart => { @registry = reloaded(@registry) }
  }
}

fn Trial.check_queries(self) {
  key = Key.from_hex(wire.key_in_hex) else panic("that's a key")
  for name in Name.all {
    query = Query { service: key.service(name.name), after: none, room: 100 }
    listed = @registry.candidates(query, @now()).nodes
    for node in Node.all {
      services = @members.get(node)?.services else []
      if services.has(name) { expect listed.has(node.name) }
      is_covered = positions([name]).all(position => positions(services).has(position))
      expect listed.has(node.name) == is_covered
    }
  }
}

fn new_trial() -> Trial {
  var registry = Registry.new()
  registry.configure(Settings { budget: 0.25, lease: 1s * lease_seconds, max_nodes: 2 })
  Trial { registry }
}

test "the registry agrees with a plain list of each node's services" (steps: List<Step>) {
  var trial = new_trial()
  for step in steps {
    trial.take_step(step)
    trial.check_queries()
  }
}

test "the model's services are enough to go over the budget" { expect not fits(Name.all) }

test "a lease includes its last instant" {
  var trial = new_trial()
  steps: List<Step> = [
    :send_whole(:ann, [:mail]),
    :wait(30),
    :sweep,
    :add(:ann, :mail, 1),
    :wait(31),
  ]
  for step in steps {
    trial.take_step(step)
    trial.check_queries()
  }
}

test "with no memory to spare, a filter can't be widened, but its node stays listed" {
  var registry = new_trial().registry
  summaries = List.filled_by(4, at => Update {
    node: "ann",
    version: u64(at),
    id: 0,
    change: :whole(Filter { hash_count, counters: List.filled([8, 9, 8, 7][at], Counter(0)) }),
  })

  registry.accept(summaries[0], Moment.from_seconds(0), has_spare_memory: true)
  expect registry.accept(
    summaries[1],
    Moment.from_seconds(30),
    has_spare_memory: false,
  ) fails :out_of_memory
  registry.accept(summaries[2], Moment.from_seconds(60), has_spare_memory: false)
  registry.accept(summaries[3], Moment.from_seconds(90), has_spare_memory: false)
}

test "a snapshot's bytes give back every setting and entry" (
  settings: Settings,
  rows: List<(NodeName, Entry)>,
) {
  var registry = Registry.new()
  registry.configure(Settings { ..settings, budget: 1 })
  for (node, entry) in rows { _ = registry.entries.put(node, entry) }

  restored = reloaded(registry)
  expect restored.settings == registry.settings
  expect restored.entries.keys() == registry.entries.keys()
  expect restored.entries.values() == registry.entries.values()
}

test "a saved row that's over the budget isn't restored" {
  var registry = Registry.new()
  registry.restore(:settings(Settings { budget: 0.5 }))
  for node in ["full", "half"] {
    filter = Filter { hash_count: 1, counters: [1, if node == "full" { 1 } else { 0 }] }
    registry.restore(:node(node, UsualEntry {
      filter,
      version: 1,
      update_id: 1,
      lease_ends: Moment.epoch(),
    }))
  }

  expect registry.entries.keys() == ["half"]
}
