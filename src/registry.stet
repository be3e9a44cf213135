// Each node's current summary, and the rules for changing it. Nothing here waits or reads a clock,
// so that running the logged commands again gives the same registry.
must only panic explicitly

import bytes { Bytes }
import sorted { SortedMap }
import server/state_machine
import ./filter { Delta, DeltaFault, Filter, Rate, Service, Summary }

pub const max_name_size = 64
const name_characters = ascii_set_where(c => c is '!'..='~')

pub type NodeName = Text
  where 1 <= it.size <= max_name_size and it.bytes.all(c => name_characters.has(c))

// A delta only applies to the summary whose version is its `base`.
pub type Change = whole(Filter) | delta(base: u64, Delta)

// A node gives each update a higher version than its last. A repeated datagram has the same id.
pub data Update { node: NodeName, version: u64, id: u64, change: Change }

pub type Refusal =
  | out_of_order(current: u64)
  | registry_full
  | over_budget(rate: Rate, budget: Rate)
  | unknown_node
  | bad_delta(DeltaFault)
  | out_of_memory

pub type Lease = Duration where 1s <= it <= 720h

pub data Settings {
  key_fingerprint: u64 = 0,
  budget: Rate = 0,
  lease: Lease = 1s,
  max_nodes: Size = 0,
}

// `version` and `update_id` are those of the last update that was accepted.
pub data Stored { summary: Summary, version: u64, update_id: u64 }

// `lease` is the length that the node was last given, and paces its updates by, even if the setting
// has changed since.
pub data Entry { stored: Stored, lease: Lease, lease_ends: Moment }

pub fn Entry.is_live(self, now: Moment) -> Bool { now <= @lease_ends }

pub type Registry {
  pub readonly settings: Settings = Settings {},
  pub readonly entries: SortedMap<NodeName, Entry> = SortedMap.new(),
}
  claim @entries.is_valid()

  // **Rule 2.** No stored summary is over the budget.
  claim every row in @entries.entries() {
    row.value.stored.summary.highest_rate() <= @settings.budget
  }

pub fn Registry.new() -> Registry { Registry {} }

// Drops the summaries that are over a new budget, or were made under another key.
pub fn Registry.configure(edit self, settings: Settings) {
  claim @settings == settings
  claim every node: NodeName {
    before = (old @entries).value_of(node)
    is_kept = settings.key_fingerprint == old @settings.key_fingerprint
      and before is some(entry)
      and entry.stored.summary.highest_rate() <= settings.budget
    @entries.value_of(node) == if is_kept { before } else { none }
  }

  if settings.key_fingerprint != @settings.key_fingerprint { @entries.clear() }
  @entries.retain((_, entry) => entry.stored.summary.highest_rate() <= settings.budget)
  @settings = settings
}

pub spec fn Registry.live_entry(self, node: NodeName, now: Moment) -> Entry? {
  entry = try @entries.value_of(node)
  if now <= entry.lease_ends { entry } else { none }
}

// Whether an update comes in its turn, and asks for exactly this summary.
spec fn Update.asks_for(self, before: Entry?, summary: Summary) -> Bool {
  match @change {
    :whole(whole) =>
      summary.parts() == [whole] and (if before is some(entry) { entry.stored.version < @version })
    :delta(base, delta) => before is some(entry)
      and base == entry.stored.version < @version
      and delta.fits(entry.stored.summary)
      and delta.turns(entry.stored.summary, summary)
  }
}

spec fn is_larger(summary: Summary, before: Entry?) -> Bool {
  if before is some(entry) { summary.size() > entry.stored.summary.size() }
}

// Whether a refusal and its details are true. `others` is how many other nodes have a place.
spec fn Refusal.is_true_of(
  self,
  update: Update,
  before: Entry?,
  others: Int,
  settings: Settings,
  has_spare_memory: Bool,
) -> Bool {
  match self {
    :out_of_order(current) => before is some(entry)
      and current == entry.stored.version
      and (update.version <= current or (update.change is :delta(base, _) and base != current))
    :registry_full => before is none and update.change is :whole(_) and others >= settings.max_nodes
    :over_budget(rate, budget) => budget == settings.budget
      and rate > budget
      and any wanted: Summary {
        update.asks_for(before, wanted) and wanted.highest_rate() == rate
      }
    :unknown_node => before is none and update.change is :delta(_, _)
    :bad_delta(fault) => before is some(entry)
      and update.change is :delta(base, delta)
      and base == entry.stored.version < update.version
      and delta.has_fault(entry.stored.summary, fault)
    :out_of_memory => not has_spare_memory
      and update.change is :whole(filter)
      and is_larger(Summary.of(filter), before)
  }
}

// Even a refused update renews the node's lease, since the node isn't silent. A stale one doesn't,
// so that a node which has restarted with a lower version drops out, and can join again.
pub fn Registry.accept(edit self, update: Update, now: Moment, has_spare_memory: Bool)
    fails Refusal {
  spec before = (old self).live_entry(update.node, now)
  spec is_repeat = before is some(last)
    and last.stored.version == update.version
    and last.stored.update_id == update.id
  spec is_stale = before is some(last) and update.version <= last.stored.version and not is_repeat
  spec others = old @entries.size - if (old @entries).has(update.node) { 1 } else { 0 }

  // **Rule 6.** A stale update changes nothing, so it can't keep the summary that's in its way.
  claim if is_stale { fails and @entries.value_of(update.node) == before }

  // **Rules 1 and 6.** Any other that's refused or repeated changes nothing but the lease.
  claim if (fails or is_repeat) and not is_stale {
    after = @entries.value_of(update.node)
    if before is some(entry) {
      after == Entry { ..entry, lease: @settings.lease, lease_ends: now + @settings.lease }
    } else {
      after is none
    }
  }

  // **Rules 3 and 6.** Any other is stored as it was asked for, with a new lease.
  claim if succeeds and not is_repeat {
    @entries.value_of(update.node) is some(entry)
      and update.asks_for(before, entry.stored.summary)
      and entry.stored.version == update.version
      and entry.stored.update_id == update.id
      and entry.lease == @settings.lease
      and entry.lease_ends == now + @settings.lease
  }

  // An update is never refused without cause.
  claim if is_repeat { succeeds }
  claim every wanted: Summary {
    has_place = before is not none or others < @settings.max_nodes
    if has_place
        and (has_spare_memory or not is_larger(wanted, before))
        and update.asks_for(before, wanted)
        and wanted.highest_rate() <= @settings.budget {
      succeeds
    }
  }

  // Nodes act on the reason and its details.
  claim if fails refusal {
    refusal.is_true_of(update, before, others, @settings, has_spare_memory)
  }

  // A full registry takes no new node.
  claim if succeeds and before is none { others < @settings.max_nodes }

  // With no memory to spare, no node is added and no filter is widened.
  claim if not has_spare_memory and @entries.value_of(update.node) is some(entry) {
    not is_larger(entry.stored.summary, before)
  }

  // One node's update never touches another node.
  claim every other: NodeName {
    other == update.node or @entries.value_of(other) == (old @entries).value_of(other)
  }

  claim @settings == old @settings

  @hear_from(update, now)
  if @entries.get(update.node) is some(entry) and entry.stored.was_made_by(update) { return }
  summary = @proposed_summary(update)
  rate = summary.highest_rate()
  if rate > @settings.budget { fail :over_budget(rate, @settings.budget) }
  stored_size = @entries.get(update.node)?.stored.summary.size() else 0
  if summary.size() > stored_size and not has_spare_memory { fail :out_of_memory }
  _ = @entries.put(update.node, Entry {
    stored: Stored { summary, version: update.version, update_id: update.id },
    lease: @settings.lease,
    lease_ends: now + @settings.lease,
  })
}

// Renews a node's lease unless the update is stale, or forgets the node if it's too late for that.
fn Registry.hear_from(edit self, update: Update, now: Moment) {
  edit entry = @entries.get(update.node) else return
  if not entry.is_live(now) {
    _ = @entries.remove(update.node)
  } else if update.version > entry.stored.version or entry.stored.was_made_by(update) {
    entry.lease = @settings.lease
    entry.lease_ends = now + @settings.lease
  }
}

fn Stored.was_made_by(self, update: Update) -> Bool {
  @version == update.version and @update_id == update.id
}

// Returns the summary that an update asks for.
fn Registry.proposed_summary(self, update: Update) -> Summary fails Refusal {
  entry = @entries.get(update.node) else {
    :whole(filter) = update.change else fail :unknown_node
    if @entries.size >= @settings.max_nodes { fail :registry_full }
    return Summary.of(filter)
  }

  if update.version <= entry.stored.version { fail :out_of_order(entry.stored.version) }
  match update.change {
    :whole(filter) => Summary.of(filter)
    :delta(base, delta) => {
      if base != entry.stored.version { fail :out_of_order(entry.stored.version) }
      entry.stored.summary.after(delta) catch fault { fail :bad_delta(fault) }
    }
  }
}

pub fn Registry.has_expired(self, now: Moment) -> Bool {
  claim result == any row in @entries.entries() { row.value.lease_ends < now }

  @entries.iter().any((_, entry) => not entry.is_live(now))
}

// Frees the places of the nodes that have dropped out. Queries don't rely on it.
pub fn Registry.forget_expired(edit self, now: Moment) {
  // **Rules 3 and 5.** It removes the nodes whose leases have ended, and no others.
  claim every node: NodeName { @entries.value_of(node) == (old self).live_entry(node, now) }

  @entries.retain((_, entry) => entry.is_live(now))
}

// What's left of an entry after an outage from `began` to `now`. The time that its node had left
// might not last until its next update, so it gets its whole lease.
spec fn Registry.entry_after_outage(self, node: NodeName, began: Moment, now: Moment) -> Entry? {
  entry = try @live_entry(node, began)
  Entry { ..entry, lease_ends: max(entry.lease_ends, now + entry.lease) }
}

// Ends an outage for every node.
pub fn Registry.resume(edit self, began: Moment, now: Moment) {
  // **Rules 5 and 8.** It keeps the nodes that were listed when the outage began, and no others.
  claim every node: NodeName {
    @entries.value_of(node) == (old self).entry_after_outage(node, began, now)
  }

  claim @settings == old @settings

  // A list of all the names might not fit in a full memory.
  var next: NodeName? = @entries.first()?.key
  while next is some(node) {
    invariant every other: NodeName {
      @entries.value_of(other)
        == if next is some(first) and first <= other {
          (old @entries).value_of(other)
        } else {
          (old self).entry_after_outage(other, began, now)
        }
    }

    @resume_node(node, began, now)
    var later = @entries.iter().greater_than(node)
    next = later.next()?.key
  }
}

// Ends an outage for one node.
pub fn Registry.resume_node(edit self, node: NodeName, began: Moment, now: Moment) {
  claim @entries.value_of(node) == (old self).entry_after_outage(node, began, now)
  claim every other: NodeName {
    other == node or @entries.value_of(other) == (old @entries).value_of(other)
  }

  claim @settings == old @settings

  edit entry = @entries.get(node) else return
  if entry.is_live(began) {
    entry.lease_ends = max(entry.lease_ends, now + entry.lease)
  } else {
    _ = @entries.remove(node)
  }
}

// How many bytes a page may take. Each name takes one more than its size, so any one name fits.
pub type Room = Size where it > max_name_size

// Asks for the candidates whose names sort after `after`, which is none for the first page.
pub data Query { service: Service, after: NodeName?, room: Room }

pub data Page { nodes: List<NodeName>, has_more: Bool }

pub spec fn Page.size_in_bytes(self) -> Int { @nodes.sum(node => 1 + node.size) }

// Whether this name comes after all of the page's, and is too long for the room that they leave.
spec fn Page.has_no_room_for(self, node: NodeName, room: Room) -> Bool {
  (every listed in @nodes { listed < node }) and @size_in_bytes() + 1 + node.size > room
}

pub spec fn is_ascending(nodes: [NodeName]) -> Bool {
  every j in 0..nodes.size {
    every i in 0..j { nodes[i] < nodes[j] }
  }
}

spec fn Query.matches(self, node: NodeName, entry: Entry, now: Moment) -> Bool {
  now <= entry.lease_ends
    and entry.stored.summary.may_hold(@service)
    and (if @after is some(after) { after < node })
}

pub spec fn Registry.is_candidate(self, node: NodeName, service: Service, now: Moment) -> Bool {
  @live_entry(node, now) is some(entry) and entry.stored.summary.may_hold(service)
}

pub fn Registry.candidates(self, query: Query, now: Moment) -> Page {
  // **Rule 3.** A node that matches is on this page, or is left for a later one.
  claim every row in @entries.entries() {
    if query.matches(row.key, row.value, now) {
      result.nodes.has(row.key)
        or (result.has_more and every listed in result.nodes { listed < row.key })
    }
  }

  claim if result.has_more { not result.nodes.is_empty() }

  // **Rule 5.** Only a node that matches is listed, so none whose lease has ended.
  claim every node in result.nodes {
    @entries.value_of(node) is some(entry) and query.matches(node, entry, now)
  }

  // A client asks for its next page by the last name, so they're in byte order, each once.
  claim is_ascending(result.nodes)

  // A page only stops short if another candidate is left, and its name wouldn't fit.
  claim if result.has_more {
    any row in @entries.entries() {
      query.matches(row.key, row.value, now) and result.has_no_room_for(row.key, query.room)
    }
  }

  claim result.size_in_bytes() <= query.room

  rows = if query.after is some(name) {
    @entries.iter().greater_than(name)
  } else {
    @entries.iter()
  }

  proof rows.is_ascending_when_valid()
  fill_page(rows, query, now)
}

fn fill_page(rows: sorted.Iter<NodeName, Entry>, query: Query, now: Moment) -> Page {
  spec all = rows.entries()
  proved require rows.is_valid() and not rows.is_reversed()
  proved require every j in 0..all.size {
    every i in 0..j { all[i].key < all[j].key }
  }

  claim every row in all {
    if row.value.offers(query.service, now) {
      result.nodes.has(row.key)
        or (result.has_more and every listed in result.nodes { listed < row.key })
    }
  }

  claim if result.has_more { not result.nodes.is_empty() }
  claim every node in result.nodes {
    any row in all { row.key == node and row.value.offers(query.service, now) }
  }

  claim is_ascending(result.nodes)
  claim if result.has_more {
    any row in all {
      row.value.offers(query.service, now) and result.has_no_room_for(row.key, query.room)
    }
  }

  claim result.size_in_bytes() <= query.room

  var nodes = List<NodeName>(), room = Int(query.room)
  spec var done = 0
  for row in rows {
    invariant 0 <= done <= all.size and identical(_rest.entries(), all[done..])

    // No candidate has been passed over.
    invariant every i in 0..done {
      if all[i].value.offers(query.service, now) { nodes.has(all[i].key) }
    }

    // The next name always goes at the end. Saying so saves the prover a long search.
    invariant is_ascending(nodes) and every listed in nodes {
      every i in done..all.size { listed < all[i].key }
    }

    spec done += 1
    if not row.value.offers(query.service, now) { continue }
    if row.key.size >= room { return Page { nodes, has_more: true } }
    room -= 1 + row.key.size
    nodes.push(row.key)
  }

  Page { nodes, has_more: false }
}

fn Entry.offers(self, service: Service, now: Moment) -> Bool {
  @is_live(now) and @stored.summary.may_hold(service)
}

// A snapshot has the settings, and then a row for each node.
pub type SavedRow =
  | settings(Settings)
  | node(NodeName, UsualEntry)
  | node_with_own_lease(NodeName, UnsplitEntry)
  | node_with_parts(NodeName, Entry)

pub SavedRow is Bytes

// An entry that has no parts, as the builds from before them read and write it.
pub data UnsplitEntry {
  filter: Filter,
  version: u64,
  update_id: u64,
  lease: Lease,
  lease_ends: Moment,
}

// One whose lease is also as long as the settings say. The oldest builds know no other kind.
pub data UsualEntry { filter: Filter, version: u64, update_id: u64, lease_ends: Moment }

// Chooses the oldest kind of row that can hold the entry, so that a rollback can read it.
fn Registry.row_for(self, node: NodeName, entry: Entry) -> SavedRow {
  Entry { stored: Stored { summary, version, update_id }, lease, lease_ends } = entry
  [filter] = summary.parts() else return :node_with_parts(node, entry)
  if lease == @settings.lease {
    :node(node, UsualEntry { filter, version, update_id, lease_ends })
  } else {
    :node_with_own_lease(node, UnsplitEntry { filter, version, update_id, lease, lease_ends })
  }
}

fn UnsplitEntry.entry(self) -> Entry {
  stored = Stored { summary: Summary.of(@filter), version: @version, update_id: @update_id }
  Entry { stored, lease: @lease, lease_ends: @lease_ends }
}

// A row can only be over the budget if the build that saved it had another estimate.
fn Registry.restore_entry(edit self, node: NodeName, take entry: Entry) {
  if entry.stored.summary.highest_rate() <= @settings.budget { _ = @entries.put(node, entry) }
}

pub Registry is state_machine.InRows {
  Row = SavedRow

  fn each_row(self, save: fn(take SavedRow)) {
    save(:settings(@settings))
    for row in @entries.iter() { save(@row_for(row.key, row.value)) }
  }

  fn restore(edit self, row: SavedRow) {
    match row {
      :settings(settings) => @configure(settings)
      :node(name, UsualEntry { filter, version, update_id, lease_ends }) => @restore_entry(
        name,
        UnsplitEntry { filter, version, update_id, lease: @settings.lease, lease_ends }.entry(),
      )
      :node_with_own_lease(name, unsplit) => @restore_entry(name, unsplit.entry())
      :node_with_parts(name, entry) => @restore_entry(name, entry)
    }
  }
}

// What a restart makes of a snapshot. Only proofs and tests call this, since the engine has a loop
// of its own, which puts the rows on disk in between.
pub fn Registry.through_snapshot(self) -> Registry {
  spec all = @entries.entries()

  // **Rule 7.** Every node comes back with its counters, version, update id and lease.
  claim result.settings == @settings
  claim every node: NodeName { result.entries.value_of(node) == @entries.value_of(node) }

  var restored = Registry.new()
  spec var done = 0  // This counts the row of settings too, which comes first.
  @each_row(row => {
    invariant if done > 0 { restored.settings == @settings }
    invariant every i in 0..done - 1 { restored.entries.value_of(all[i].key) == all[i].value }
    invariant every kept in restored.entries.entries() { @entries.value_of(kept.key) == kept.value }

    spec done += 1
    restored.restore(row)
  })

  prove done == all.size + 1
  prove every row in all { restored.entries.value_of(row.key) == row.value }
  restored
}
