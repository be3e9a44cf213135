// Each node's current summary, and the rules for changing it. Nothing here waits or reads a clock,
// so that running the logged commands again gives the same registry.
must only panic explicitly

import bytes { Bytes }
import sorted { SortedMap }
import server/state_machine
import ./filter { Delta, DeltaFault, Filter, Rate, Service }

pub const max_name_size = 64
const name_characters = ascii_set_where(c => c is '!'..='~')

pub type NodeName = Text
  where 1 <= it.size <= max_name_size and it.bytes.all(c => name_characters.has(c))

// A delta only applies to the summary whose version is its `base`.
pub type Change = whole(Filter) | delta(base: u64, Delta)

// A node gives each update a higher version than its last. A repeated datagram has the same id.
pub data Update { node: NodeName, version: u64, id: u64, change: Change }

pub type Refusal =
  | out_of_order(current: u64)
  | registry_full
  | over_budget(rate: Rate, budget: Rate)
  | unknown_node
  | bad_delta(DeltaFault)

pub type Lease = Duration where 1s <= it <= 720h

pub data Settings {
  key_fingerprint: u64 = 0,
  budget: Rate = 0,
  lease: Lease = 1s,
  max_nodes: Size = 0,
}

// `version` and `update_id` are those of the last update that was accepted.
pub data Entry { filter: Filter, version: u64, update_id: u64, lease_ends: Moment }

pub fn Entry.is_live(self, now: Moment) -> Bool { now <= @lease_ends }

pub type Registry {
  pub readonly settings: Settings = Settings {},
  pub readonly entries: SortedMap<NodeName, Entry> = SortedMap.new(),
}
  claim @entries.is_valid()

  // **Rule 2.** No stored summary is over the budget.
  claim every row in @entries.entries() {
    row.value.filter.false_positive_rate() <= @settings.budget
  }

pub fn Registry.new() -> Registry { Registry {} }

// Drops the summaries that are over a new budget, or were made under another key.
pub fn Registry.configure(edit self, settings: Settings) {
  if settings.key_fingerprint != @settings.key_fingerprint { @entries.clear() }
  @entries.retain((_, entry) => entry.filter.false_positive_rate() <= settings.budget)
  @settings = settings
}

// Even a refused update renews the node's lease, since the node isn't silent.
pub fn Registry.accept(edit self, update: Update, now: Moment) fails Refusal {
  @hear_from(update.node, now)
  if @entries.get(update.node) is some(entry) and entry.was_made_by(update) { return }
  filter = @proposed_filter(update)
  rate = filter.false_positive_rate()
  if rate > @settings.budget { fail :over_budget(rate, @settings.budget) }
  _ = @entries.put(update.node, Entry {
    filter,
    version: update.version,
    update_id: update.id,
    lease_ends: now + @settings.lease,
  })
}

// Renews a node's lease, or forgets the node if it's too late for that.
fn Registry.hear_from(edit self, node: NodeName, now: Moment) {
  edit entry = @entries.get(node) else return
  if entry.is_live(now) {
    entry.lease_ends = now + @settings.lease
  } else {
    _ = @entries.remove(node)
  }
}

fn Entry.was_made_by(self, update: Update) -> Bool {
  @version == update.version and @update_id == update.id
}

// Returns the summary that an update asks for.
fn Registry.proposed_filter(self, update: Update) -> Filter fails Refusal {
  entry = @entries.get(update.node) else {
    :whole(filter) = update.change else fail :unknown_node
    if @entries.size >= @settings.max_nodes { fail :registry_full }
    return filter
  }

  if update.version <= entry.version { fail :out_of_order(entry.version) }
  match update.change {
    :whole(filter) => filter
    :delta(base, delta) => {
      if base != entry.version { fail :out_of_order(entry.version) }
      entry.filter.after(delta) catch fault { fail :bad_delta(fault) }
    }
  }
}

pub fn Registry.has_expired(self, now: Moment) -> Bool {
  @entries.iter().any((_, entry) => not entry.is_live(now))
}

// Frees the places of the nodes that have dropped out. Queries don't rely on it.
pub fn Registry.forget_expired(edit self, now: Moment) {
  @entries.retain((_, entry) => entry.is_live(now))
}

// How many bytes a page may take. Each name takes one more than its size, so any one name fits.
pub type Room = Size where it > max_name_size

// Asks for the candidates whose names sort after `after`, which is none for the first page.
pub data Query { service: Service, after: NodeName?, room: Room }

pub data Page { nodes: List<NodeName>, has_more: Bool }

pub fn Registry.candidates(self, query: Query, now: Moment) -> Page {
  var nodes = List<NodeName>(), room = Int(query.room)
  rows = if query.after is some(name) {
    @entries.iter().greater_than(name)
  } else {
    @entries.iter()
  }

  for row in rows {
    if not (row.value.is_live(now) and row.value.filter.may_hold(query.service)) { continue }
    if row.key.size >= room { return Page { nodes, has_more: true } }
    room -= 1 + row.key.size
    nodes.push(row.key)
  }

  Page { nodes, has_more: false }
}

// A snapshot has the settings, and then a row for each node.
pub type SavedRow = settings(Settings) | node(NodeName, Entry)
pub SavedRow is Bytes

pub Registry is state_machine.InRows {
  Row = SavedRow

  fn each_row(self, save: fn(take SavedRow)) {
    save(:settings(@settings))
    for row in @entries.iter() { save(:node(row.key, row.value)) }
  }

  fn restore(edit self, row: SavedRow) {
    match row {
      :settings(settings) => @configure(settings)

      // A row can only be over the budget if the build that saved it had another estimate.
      :node(name, entry) => {
        if entry.filter.false_positive_rate() <= @settings.budget { _ = @entries.put(name, entry) }
      }
    }
  }
}
