// Compares the registry with a plain model, which keeps each node's services by name.
import ./filter { Counter }
import ./key { Key }
import ./wire

// The filters are tiny, so that services share counters, and a few of them are over the budget.
const size = 8
const hash_count = 2
const lease_seconds = 30

type Node = ann | bo
type Name = mail | dns | web | time
type Copies = Int where 0 <= it <= 16
type Pause = Int where 0 <= it <= 31
type Lag = u64 where it <= 1
type Listing = List<Name> where it.size <= 4
type PartCount = Int where 2 <= it <= 3

// An update's version: a new one, the waiting set's, one below that, the stored one, or that of the
// node's leave or one below that.
type Turn = next | with_set | before_set | with_summary | with_leave | before_leave

type Step =
  | send_whole(Node, Listing)
  | add(Node, Name, Copies)
  | remove(Node, Name)
  | send_part(Node, Turn, PartCount, number: u8, Listing)
  | send_missing_part(Node, Listing)
  | send_beside_set(Node, Lag, is_whole: Bool)
  | send_stale(Node, Lag, is_whole: Bool)
  | send_late(Node, Lag)
  | leave(Node, Turn)
  | wait(Pause)
  | set_spare_memory(Bool)
  | sweep
  | restart

// `parts` is 1 for a summary that isn't split. A delta ends `is_last_split`.
data Listed { services: List<Name>, parts: Int, version: u64, is_last_split: Bool = false }
data Waiting { version: u64, count: Int, came: Map<Int, List<Name>> = Map() }
data Member { listed: Listed? = none, waiting: Waiting? = none, last_heard: Int }
data Left { version: u64, at: Int }

fn Member.bytes(self) -> Int {
  parts = @listed?.parts else 0
  (parts + (@waiting?.came.size else 0)) * size + (parts + (@waiting?.count else 0)) * part_overhead
}

fn positions(services: [Name], parts: Int = 1) -> List<u16> {
  services.flat_map(service => {
    first = wire.part_number(service.name, parts) * size
    wire.positions(service.name, size, hash_count).map(at => u16(first + at))
  })
}

fn counts(services: [Name]) -> List<Int> {
  List.filled_by(size, at => positions(services).count(position => position == at))
}

fn filter_of(services: [Name]) -> Filter {
  Filter { hash_count, counters: counts(services).map(count => Counter(count)) }
}

fn in_part(services: [Name], number: Int, parts: Int) -> List<Name> {
  services.filter(service => wire.part_number(service.name, parts) == number)
}

// With two hashes, a budget of 25% allows half of a part's counters to be in use.
fn fits(services: [Name], parts: Int = 1) -> Bool {
  List.filled_by(parts, number => counts(in_part(services, number, parts))).all(part => {
    part.all(count => count <= 15) and part.count(count => count > 0) <= 4
  })
}

// Unlike `through_snapshot`, this turns each row into bytes and back.
fn reloaded(registry: Registry) -> Registry {
  var restored = Registry.new()
  registry.each_row(row => {
    restored.restore(bytes.try_decode<SavedRow>(bytes.encode(row)) else panic("a row reads back"))
  })

  restored
}

data Trial {
  registry: Registry,
  members: Map<Node, Member> = Map(),
  leaves: Map<Node, Left> = Map(),
  seconds: Int = 0,
  last_version: u64 = 0,
  has_spare_memory: Bool = true,
}

fn Trial.now(self) -> Moment { Moment.from_seconds(@seconds) }

fn Trial.listed(self, node: Node) -> Listed? { @members.get(node)?.listed }
fn Trial.waiting(self, node: Node) -> Waiting? { @members.get(node)?.waiting }

// It leaves a gap, for an update that comes late.
fn Trial.next_version(edit self) -> u64 {
  @last_version += 2
  @last_version
}

// Sends an update that isn't stale. `wanted` is what it would make of the node, if it's valid.
fn Trial.send(edit self, node: Node, version: u64, take change: Change, wanted: Member?) {
  bytes = @members.get(node)?.bytes() else 0
  var expected: Receipt? = none
  if wanted is some(member) and (@has_spare_memory or member.bytes() <= bytes) {
    @members[node] = member
    expected = if change is :part(_) and member.waiting is some(set) and set.version == version {
      :waiting(u8(set.count - set.came.size))
    } else {
      :accepted
    }
  }

  if edit @members.get(node) is some(member) {
    is_behind_parts = member.waiting is some(set) and version < set.version
    if member.listed is not none or not is_behind_parts { member.last_heard = @seconds }
  }

  update = Update { node: node.name, version, id: version, change }
  receipt: Receipt? = @registry.accept(update, @now(), @has_spare_memory) catch _ { none }
  expect receipt == expected
}

// Sends an update that's behind this version. The model doesn't change.
fn Trial.send_refused(edit self, node: Node, version: u64, take change: Change, current: u64) {
  update = Update { node: node.name, version, id: version, change }
  expect @registry.accept(update, @now(), @has_spare_memory) fails :out_of_order(told)
    and told == current
}

// Sends a whole summary or a delta, after which the node would have `listed`.
fn Trial.send_unsplit(edit self, node: Node, take change: Change, listed: Listed) {
  is_valid =
    fits(listed.services, listed.parts) and (change is :whole(_) or @listed(node) is not none)
  var wanted = Member { listed, last_heard: @seconds }
  if @waiting(node) is some(set) and listed.version < set.version { wanted.waiting = set }
  @send(node, listed.version, change, if is_valid { wanted } else { none })
}

fn Trial.send_whole(edit self, node: Node, version: u64, services: [Name]) {
  if @leaves.get(node) is some(left) and version <= left.version {
    @send_refused(
      node,
      version,
      :whole(filter_of(services)),
      @listed(node)?.version else left.version,
    )
    return
  }

  @send_unsplit(node, :whole(filter_of(services)), Listed { services, parts: 1, version })
}

fn Trial.send_delta(edit self, node: Node, version: u64, added: [Name], removed: Name?) {
  parts = @listed(node)?.parts else 1
  var services = (@listed(node)?.services else []) + added
  var decrements = List<u16>()
  if removed is some(name) and services.find(name) is some(at) {
    decrements = positions([services.remove(at)], parts)
  }

  delta = Delta { increments: positions(added, parts), decrements }
  base = @listed(node)?.version else 0
  @send_unsplit(node, :delta(base, delta), Listed { services, parts, version })
}

fn Trial.send_part(edit self, node: Node, version: u64, count: Int, number: Int, all: [Name]) {
  services = in_part(all, number, count)
  change = Change.part(Part { number, count, filter: filter_of(services) })
  var member = @members.get(node) else Member { last_heard: @seconds }
  if member.listed is some(listed)
      and listed.is_last_split
      and (listed.version, listed.parts) == (version, count)
      and counts(in_part(listed.services, number, count)) == counts(services) {
    @send(node, version, change, member)
    return
  }

  if member.version_in_the_way(version, count, number, services) is some(current) {
    @send_refused(node, version, change, current)
    return
  }

  if @leaves.get(node) is some(left) and version <= left.version {
    @send_refused(node, version, change, left.version)
    return
  }

  var set = Waiting { version, count }
  if member.waiting is some(earlier) and earlier.version == version { set = earlier }
  set.came[number] = services
  member.waiting = set
  if set.came.size == count {
    whole = set.came.values().flat_map(part => part)
    member.listed = Listed { services: whole, parts: count, version, is_last_split: true }
    member.waiting = none
  }

  @send(node, version, change, if fits(services) { member } else { none })
}

fn Member.version_in_the_way(self, version: u64, count: Int, number: Int, part: [Name]) -> u64? {
  if @waiting is some(set) {
    differs = set.came.get(number) is some(came) and counts(came) != counts(part)
    if version < set.version or (version == set.version and (count != set.count or differs)) {
      return set.version
    }
  }

  if @listed is some(listed) and version <= listed.version { listed.version } else { none }
}

// Sends a new update whose version isn't above the stored one. The model doesn't change.
fn Trial.send_stale(edit self, node: Node, lag: Lag, is_whole: Bool) {
  listed = @listed(node) else return
  change: Change = if is_whole {
    :whole(Filter { hash_count, counters: List.filled(size, Counter(0)) })
  } else {
    :delta(listed.version, Delta { increments: [], decrements: [] })
  }

  update = Update { node: node.name, version: listed.version - lag, id: 0, change }
  expect @registry.accept(update, @now(), @has_spare_memory) fails :out_of_order(_)
}

// A leave has to be newer than all that the node has.
fn Trial.leave(edit self, node: Node, version: u64) {
  update = Update { node: node.name, version, id: version, change: :leave }
  held = [@listed(node)?.version, @waiting(node)?.version].filter_map(each => each)
  if held.max() is some(newest) and version <= newest {
    expect @registry.accept(update, @now(), @has_spare_memory) fails :out_of_order(told)
      and told == newest
  } else {
    expect @registry.accept(update, @now(), @has_spare_memory) == :left
    expect not @registry.entries.has(node.name)
    if @members.swap_remove(node) is not none or @leaves.has(node) or @has_spare_memory {
      highest = max(version, @leaves.get(node)?.version else 0)
      @leaves[node] = Left { version: highest, at: @seconds }
    }
  }
}

fn Trial.version_for(edit self, node: Node, turn: Turn) -> u64 {
  version = match turn {
    :next => none
    :with_set => @waiting(node)?.version
    :before_set => @waiting(node).map(set => set.version - 1)
    :with_summary => @listed(node)?.version
    :with_leave => @leaves.get(node)?.version
    :before_leave => @leaves.get(node).map(left => left.version - 1)
  }

  version else @next_version()
}

fn Trial.take_step(edit self, step: Step) {
  match step {
    :send_whole(node, services) => @send_whole(node, @next_version(), services)
    :add(node, name, copies) => @send_delta(node, @next_version(), List.filled(copies, name), none)
    :remove(node, name) => @send_delta(node, @next_version(), [], name)
    :send_part(node, turn, count, number, services) =>
      @send_part(node, @version_for(node, turn), count, Int(number) % count, services)
    :send_missing_part(node, services) => {
      set = @waiting(node) else Waiting { version: @next_version(), count: 2 }
      var number = 0
      while set.came.has(number) { number += 1 }

      @send_part(node, set.version, set.count, number, services)
    }
    :send_beside_set(node, lag, is_whole) => {
      version = (@waiting(node)?.version else return) - lag
      if @listed(node)?.version == version { return }
      if is_whole {
        @send_whole(node, version, [:dns])
      } else {
        @send_delta(node, version, [:dns], none)
      }
    }
    :send_stale(node, lag, is_whole) => @send_stale(node, lag, is_whole)
    :send_late(node, lag) =>
      @send_whole(node, (@leaves.get(node)?.version else return) - lag, [:dns])
    :leave(node, turn) => @leave(node, @version_for(node, turn))
    :wait(pause) => {
      @seconds += pause
      @members.retain((_, member) => @seconds - member.last_heard <= lease_seconds)
      @leaves.retain((_, left) => @seconds - left.at <= lease_seconds)
    }
    :set_spare_memory(has_some) => { @has_spare_memory = has_some }
    :sweep => {
      @registry.forget_expired(@now())
      expect @registry.entries.size == @members.size
      expect @registry.departures.by_node.size == @leaves.size
    }
    :restart => { @registry = reloaded(@registry) }
  }
}

fn Trial.check_queries(self) {
  key = Key.from_hex(wire.key_in_hex) else panic("that's a key")
  for name in Name.all {
    query = Query { service: key.service(name.name), after: none, room: 100 }
    listed = @registry.candidates(query, @now()).nodes
    for node in Node.all {
      services = @listed(node)?.services else []
      parts = @listed(node)?.parts else 1
      if services.has(name) { expect listed.has(node.name) }
      is_covered = positions([name], parts).all(at => positions(services, parts).has(at))
      expect listed.has(node.name) == is_covered
    }
  }
}

fn new_trial() -> Trial {
  var registry = Registry.new()
  registry.configure(Settings { budget: 0.25, lease: 1s * lease_seconds, max_nodes: 2 })
  Trial { registry }
}

test "the registry agrees with a plain list of each node's services" (steps: List<Step>) {
  var trial = new_trial()
  for step in steps {
    trial.take_step(step)
    trial.check_queries()
  }
}

test "the model's services are enough to go over the budget" { expect not fits(Name.all) }

test "a lease includes its last instant" {
  var trial = new_trial()
  steps: List<Step> = [
    :send_whole(:ann, [:mail]),
    :wait(30),
    :sweep,
    :add(:ann, :mail, 1),
    :wait(31),
  ]
  for step in steps {
    trial.take_step(step)
    trial.check_queries()
  }
}

test "an update that's behind a node's only parts renews its lease just if it's accepted" {
  var trial = new_trial()
  steps: List<Step> = [
    :send_missing_part(:ann, []),
    :set_spare_memory(each(false, true)),
    :wait(20),
    :send_beside_set(:ann, each(0, 1), is_whole: each(false, true)),
    :wait(20),
    :sweep,
  ]
  for step in steps {
    trial.take_step(step)
    trial.check_queries()
  }
}

test "with no memory to spare, a leave is remembered just if its node was known" {
  var trial = new_trial()
  steps: List<Step> = [
    :send_whole(:ann, [:mail]),
    :set_spare_memory(false),
    :leave(:ann, :next),
    :leave(:bo, :next),
    :wait(20),
    :leave(:ann, each(:next, :before_leave)),
    :wait(30),
    :sweep,
    :send_late(:ann, 0),
  ]
  for step in steps { trial.take_step(step) }

  expect trial.registry.departures.by_node.keys() == ["ann"]
}

test "with no memory to spare, a filter can't be widened, but its node stays listed" {
  var registry = new_trial().registry
  summaries = List.filled_by(4, at => Update {
    node: "ann",
    version: u64(at),
    id: 0,
    change: :whole(Filter { hash_count, counters: List.filled([8, 9, 8, 7][at], Counter(0)) }),
  })

  _ = registry.accept(summaries[0], Moment.from_seconds(0), has_spare_memory: true)
  expect registry.accept(
    summaries[1],
    Moment.from_seconds(30),
    has_spare_memory: false,
  ) fails :out_of_memory
  _ = registry.accept(summaries[2], Moment.from_seconds(60), has_spare_memory: false)
  _ = registry.accept(summaries[3], Moment.from_seconds(90), has_spare_memory: false)
}

test "a snapshot's bytes give back every setting, entry and leave" (
  settings: Settings,
  rows: List<(NodeName, Entry)>,
  leaves: List<(NodeName, Departure)>,
) {
  var registry = Registry.new()
  registry.configure(Settings { ..settings, budget: 1 })
  for (node, entry) in rows {
    // No registry has such an entry.
    if entry.stored is none and entry.waiting is none { continue }
    _ = registry.entries.put(node, entry)
  }

  for (node, departure) in leaves { registry.departures.remember(node, departure) }

  restored = reloaded(registry)
  expect restored.departures.by_node.keys() == registry.departures.by_node.keys()
  expect restored.departures.by_node.values() == registry.departures.by_node.values()
  expect restored.settings == registry.settings
  expect restored.entries.keys() == registry.entries.keys()
  expect restored.entries.values() == registry.entries.values()
}

test "a saved row that's over the budget isn't restored" {
  var registry = Registry.new()
  registry.restore(:settings(Settings { budget: 0.5 }))
  for node in ["full", "half"] {
    filter = Filter { hash_count: 1, counters: [1, if node == "full" { 1 } else { 0 }] }
    registry.restore(:node(node, UsualEntry {
      filter,
      version: 1,
      update_id: 1,
      lease_ends: Moment.epoch(),
    }))
  }

  expect registry.entries.keys() == ["half"]
}

// With one hash, its rate is `used` quarters.
fn quarters(used: Int) -> Filter {
  Filter { hash_count: 1, counters: List.filled_by(4, at => if at < used { 1 } else { 0 }) }
}

fn Registry.take_part(
  edit self,
  version: u64,
  number: Size,
  count: Size,
  filter: Filter,
  has_spare_memory: Bool = true,
) -> Receipt {
  update = Update { node: "ann", version, id: 0, change: :part(Part { number, count, filter }) }
  @accept(update, Moment.epoch(), has_spare_memory)
}

test "a lower budget drops a whole summary or a whole set for one part, and leaves the other" {
  in_summary = each(1, 2)
  in_set = each(1, 2)
  var registry = Registry.new()
  registry.configure(Settings { budget: 0.5, max_nodes: 1 })
  for (version, count, used) in [(u64(1), 2, in_summary), (u64(2), 3, in_set)] {
    _ = registry.take_part(version, 0, count, quarters(0))
    _ = registry.take_part(version, 1, count, quarters(used))
  }

  registry.configure(Settings { budget: 0.25, max_nodes: 1 })
  entry = registry.entries.get("ann")
  expect (entry?.stored is not none) == (in_summary == 1)
  expect (entry?.waiting is not none) == (in_set == 1)
  expect (entry is none) == (in_summary == 2 and in_set == 2)
}

test "with no memory to spare, a part is taken only if it repeats or replaces as much" {
  var registry = new_trial().registry
  empty = quarters(0)
  expect registry.take_part(1, 0, 2, empty, has_spare_memory: false) fails :out_of_memory
  expect registry.take_part(1, 0, 2, empty) == :waiting(1)
  expect registry.take_part(1, 0, 2, empty, has_spare_memory: false) == :waiting(1)
  expect registry.take_part(1, 1, 2, empty, has_spare_memory: false) fails :out_of_memory
  expect registry.take_part(2, 0, 64, empty, has_spare_memory: false) fails :out_of_memory
  expect registry.take_part(2, 0, 2, empty, has_spare_memory: false) == :waiting(1)
  expect registry.take_part(2, 1, 2, empty) == :accepted

  // The first part would wait beside the summary, and the last frees that.
  expect registry.take_part(3, 0, 2, empty, has_spare_memory: false) fails :out_of_memory
  expect registry.take_part(3, 0, 2, empty) == :waiting(1)
  expect registry.take_part(3, 1, 2, empty, has_spare_memory: false) == :accepted
}
