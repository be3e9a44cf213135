// Each node's current summary, and the rules for changing it. Nothing here waits or reads a clock,
// so that running the logged commands again gives the same registry.
must only panic explicitly

import bytes { Bytes }
import sorted { SortedMap }
import server/state_machine
import ./departures { Departure, Departures }
import ./filter { Delta, DeltaFault, Filter, Rate, Service, Summary }
import ./parts { Part, WaitingSet }

pub const max_name_size = 64
const name_characters = ascii_set_where(c => c is '!'..='~')

pub type NodeName = Text
  where 1 <= it.size <= max_name_size and it.bytes.all(c => name_characters.has(c))

// A delta only applies to the summary whose version is its `base`.
pub type Change = whole(Filter) | delta(base: u64, Delta) | part(Part) | leave

// A node gives each update a higher version than its last, except that a summary's parts share one.
// A repeated datagram has the same id.
pub data Update { node: NodeName, version: u64, id: u64, change: Change }

pub type Receipt = accepted | waiting(missing: u8) | left

pub type Refusal =
  | out_of_order(current: u64)
  | registry_full
  | over_budget(rate: Rate, budget: Rate)
  | unknown_node
  | bad_delta(DeltaFault)
  | out_of_memory

pub type Lease = Duration where 1s <= it <= 720h

pub data Settings {
  key_fingerprint: u64 = 0,
  budget: Rate = 0,
  lease: Lease = 1s,
  max_nodes: Size = 0,
}

// `version` and `update_id` are those of the last update that was accepted. If that came in parts,
// it has no one id, and a repeat is known by its counters.
pub data Stored { summary: Summary, version: u64, update_id: u64? }

// `stored` is none while the node has only waiting parts. `lease` is the length that the node was
// last given, and paces its updates by, even if the setting has changed since.
//
// `waiting` is boxed to keep other nodes' entries small. A Frozen would keep the spare room of the
// row that it's restored from, and then a full registry couldn't start again.
pub data Entry {
  stored: Stored?,
  waiting: Box<WaitingSet>? = none,
  lease: Lease,
  lease_ends: Moment,
}

pub fn Entry.is_live(self, now: Moment) -> Bool { now <= @lease_ends }

// Whether its summary or its waiting parts have this version, or a higher one.
spec fn Entry.has_reached(self, version: u64) -> Bool {
  (@stored is some(stored) and stored.version >= version)
    or (@waiting is some(set) and set.version >= version)
}

// Whether every part is within the budget, be it stored or waiting.
spec fn Entry.is_within(self, budget: Rate) -> Bool {
  (if @stored is some(stored) {
    every part in stored.summary.parts() { part.false_positive_rate() <= budget }
  })
    and if @waiting is some(set) {
      every slot in set.slots {
        slot is not some(part) or part.false_positive_rate() <= budget
      }
    }
}

fn Entry.highest_rate(self) -> Rate {
  claim every budget: Rate { @is_within(budget) == (result <= budget) }

  max(@stored?.summary.highest_rate() else 0, @waiting?.highest_rate() else 0)
}

// About how many bytes a part takes besides its counters, even while it's missing.
const part_overhead = 40

// About how many bytes its summary and its waiting parts take.
fn Entry.memory_size(self) -> Int {
  var size = 0
  if @stored is some(Stored { summary, .. }) {
    size += summary.size() + summary.parts().size * part_overhead
  }

  if @waiting is some(set) {
    size += (set.slots.size - set.missing()) * set.size + set.slots.size * part_overhead
  }

  size
}

// So an unsplit summary grows exactly if its filter is widened.
pub proof fn unsplit_memory_size(entry: Entry) {
  claim if entry.waiting is none and entry.stored?.summary is some(:unsplit([filter])) {
    entry.memory_size() == filter.counters.size + part_overhead
  }
}

// What a budget leaves of an entry. One part that's over it takes its whole summary or set along.
spec fn Entry.under(self, budget: Rate) -> Entry? {
  stored = if @stored is some(kept) and kept.summary.highest_rate() <= budget {
    @stored
  } else {
    none
  }

  waiting = if @waiting is some(set) and set.highest_rate() <= budget { @waiting } else { none }
  if stored is none and waiting is none { none } else { Entry { ..self, stored, waiting } }
}

// Returns whether anything is left.
fn Entry.drop_over(edit self, budget: Rate) -> Bool {
  claim (old self).under(budget) == if result { self } else { none }
  claim @is_within(budget)

  if @stored is some(stored) and stored.summary.highest_rate() > budget { @stored = none }
  if @waiting is some(set) and set.highest_rate() > budget { @waiting = none }
  @stored is not none or @waiting is not none
}

pub type Registry {
  pub readonly settings: Settings = Settings {},
  pub readonly entries: SortedMap<NodeName, Entry> = SortedMap.new(),
  pub readonly departures: Departures = Departures.new(),
}
  claim @entries.is_valid()

  // **Rule 2.** No part is over the budget, whether it's in a summary or waiting.
  claim every row in @entries.entries() { row.value.is_within(@settings.budget) }

  // No node has a place with nothing in it.
  claim every row in @entries.entries() {
    row.value.stored is not none or row.value.waiting is not none
  }

pub fn Registry.new() -> Registry { Registry {} }

// Drops the summaries and the waiting sets that are over a new budget, or were made under another
// key.
pub fn Registry.configure(edit self, settings: Settings) {
  claim @settings == settings
  claim every node: NodeName {
    has_same_key = settings.key_fingerprint == old @settings.key_fingerprint
    before = (old @entries).value_of(node)
    @entries.value_of(node) == if has_same_key { before?.under(settings.budget) } else { none }
  }

  if settings.key_fingerprint != @settings.key_fingerprint { @entries.clear() }

  // A list of all the names might not fit in a full memory.
  var next: NodeName? = @entries.first()?.key
  spec kept = @entries
  while next is some(node) {
    invariant every other: NodeName {
      @entries.value_of(other)
        == if next is some(first) and first <= other {
          kept.value_of(other)
        } else {
          kept.value_of(other)?.under(settings.budget)
        }
    }

    if edit @entries.get(node) is some(entry) and not entry.drop_over(settings.budget) {
      _ = @entries.remove(node)
    }

    var later = @entries.iter().greater_than(node)
    next = later.next()?.key
  }

  @settings = settings
}

pub spec fn Registry.live_entry(self, node: NodeName, now: Moment) -> Entry? {
  entry = try @entries.value_of(node)
  if now <= entry.lease_ends { entry } else { none }
}

// Whether an update is the last that was accepted, or one of its parts.
spec fn Update.repeats(self, before: Entry?) -> Bool {
  if @change is :leave { return false }
  last = before?.stored else return false
  :part(part) = @change else return last.version == @version and last.update_id == @id
  last.version == @version
    and last.update_id is none
    and last.summary.parts().size == part.count
    and last.summary.parts()[part.number] == part.filter
}

// The version that a stale update is behind, or none if it isn't stale.
spec fn Update.version_in_the_way(self, before: Entry?) -> u64? {
  if @repeats(before) { return none }
  if @change is :part(part) and before?.waiting is some(set) {
    if @version < set.version or (@version == set.version and part.contradicts(set.value)) {
      return set.version
    }
  }

  if @change is :leave and before?.waiting is some(set) and @version <= set.version {
    return set.version
  }

  last = try before?.stored
  if @version <= last.version { last.version } else { none }
}

// Whether the node has only waiting parts, and their version is above this update's.
spec fn Update.is_behind_lone_set(self, before: Entry?) -> Bool {
  before?.stored is none and before?.waiting is some(set) and @version < set.version
}

// The part of this update's version that has come under a number, once `part` has.
spec fn Update.part_numbered(self, at: Int, part: Part, before: Entry?) -> Filter? {
  if at == part.number { return part.filter }
  set = try before?.waiting
  if set.version == @version and 0 <= at < set.slots.size { set.slots[at] } else { none }
}

// Whether an update comes in its turn, and asks for exactly this summary and this waiting set.
spec fn Update.asks_for(self, before: Entry?, after: Entry) -> Bool {
  if @change is :leave { return false }
  if @repeats(before) or @version_in_the_way(before) is not none { return false }
  if @change is :part(part) { return @part_asks_for(part, before, after) }
  next = after.stored else return false
  keeps_set = before?.waiting is some(set) and @version < set.version
  next.version == @version
    and next.update_id == @id
    and after.waiting == (if keeps_set { before?.waiting } else { none })
    and (if @change is :whole(filter) { next.summary.parts() == [filter] })
    and if @change is :delta(base, delta) {
      before?.stored is some(last)
        and base == last.version
        and delta.fits(last.summary)
        and delta.turns(last.summary, next.summary)
    }
}

// **Rule 11.** The summary stays as it was until every part has come, and is then just those parts.
spec fn Update.part_asks_for(self, part: Part, before: Entry?, after: Entry) -> Bool {
  if any at in 0..part.count { @part_numbered(at, part, before) is none } {
    after.stored == before?.stored
      and after.waiting is some(set)
      and set.version == @version
      and set.slots.size == part.count
      and every at in 0..part.count { set.slots[at] == @part_numbered(at, part, before) }
  } else {
    after.waiting is none
      and after.stored is some(next)
      and next.version == @version
      and next.update_id is none
      and next.summary.parts().size == part.count
      and every at in 0..part.count { @part_numbered(at, part, before) == next.summary.parts()[at] }
  }
}

// Apart from its lease, an update asks for just one entry.
proof fn asks_for_one_entry(update: Update, before: Entry?, one: Entry, other: Entry) {
  require update.asks_for(before, one) and update.asks_for(before, other)
  claim one.stored == other.stored
  claim one.waiting == other.waiting
  claim one.memory_size() == other.memory_size()

  // A set has the shape of the part that has just come.
  if update.change is :part(part) and one.waiting is some(a) and other.waiting is some(b) {
    prove a.slots[part.number] == part.filter and b.slots[part.number] == part.filter
    prove a.slots == b.slots
  }
}

spec fn is_larger(after: Entry, before: Entry?) -> Bool {
  if before is some(entry) { after.memory_size() > entry.memory_size() }
}

// Whether a refusal and its details are true. `others` is how many other nodes have a place.
spec fn Refusal.is_true_of(
  self,
  update: Update,
  before: Entry?,
  others: Int,
  settings: Settings,
  has_spare_memory: Bool,
) -> Bool {
  match self {
    :out_of_order(current) => if update.version_in_the_way(before) is some(version) {
      current == version
    } else {
      before?.stored?.version == current and update.change is :delta(base, _) and base != current
    }
    :registry_full =>
      before is none and update.change is not :delta(_, _) and others >= settings.max_nodes
    :over_budget(rate, budget) => budget == settings.budget
      and rate > budget
      and any wanted: Entry {
        update.asks_for(before, wanted) and wanted.highest_rate() == rate
      }
    :unknown_node => before?.stored is none and update.change is :delta(_, _)
    :bad_delta(fault) => before?.stored is some(last)
      and update.change is :delta(base, delta)
      and base == last.version < update.version
      and delta.has_fault(last.summary, fault)
    :out_of_memory => not has_spare_memory
      and update.change is not :delta(_, _)
      and any wanted: Entry {
        update.asks_for(before, wanted) and is_larger(wanted, before)
      }
  }
}

// Whether an update is a summary or a part, and its version isn't above a remembered leave's.
spec fn Update.is_from_before(self, departure: Departure?) -> Bool {
  @change is :whole(_) | :part(_) and departure is some(left) and @version <= left.version
}

// Refuses a summary or a part from before its node left, and passes any other update to `apply`.
pub fn Registry.accept(edit self, update: Update, now: Moment, has_spare_memory: Bool) -> Receipt
    fails Refusal {
  spec before = (old self).live_entry(update.node, now)
  spec left = (old @departures).live(update.node, now)

  // **Rule 14.** It changes nothing, and is told the leave's version, or a newer one in its way.
  claim if update.is_from_before(left) {
    (fails :out_of_order(told))
      and (told == left?.version or (before is some(entry) and entry.has_reached(told)))
      and @entries.value_of(update.node) == (old @entries).value_of(update.node)
  }

  // Any other update is left to `apply`, whose claims say what becomes of it.
  claim if not update.is_from_before(left) { Registry.apply called }
  claim before Registry.apply(_, given, time, has_spare) {
    given == update and time == now and has_spare == has_spare_memory
  }

  claim if succeeds { last Registry.apply returned receipt and receipt == result }
  claim if fails refusal and not update.is_from_before(left) {
    others = old @entries.size - if (old @entries).has(update.node) { 1 } else { 0 }
    refusal.is_true_of(update, before, others, @settings, has_spare_memory)
  }

  // A leave is remembered for a lease, unless that would add a node while memory is short. Nothing
  // else changes what's remembered.
  claim if succeeds
      and result == :left
      and (has_spare_memory or before is not none or left is not none) {
    @departures.by_node.value_of(update.node) is some(after)
      and after.version == max(update.version, left?.version else 0)
      and after.ends == max(now + @settings.lease, left?.ends else now)
  } else {
    @departures.by_node.value_of(update.node) == left
  }

  // **Rule 12.**
  claim every other: NodeName {
    other == update.node
      or @departures.by_node.value_of(other) == (old @departures).by_node.value_of(other)
  }

  left_at = @departures.recall(update.node, now)
  if update.change is :whole(_) | :part(_)
      and left_at is some(version)
      and update.version <= version {
    fail :out_of_order(@find_live(update.node, now)?.version_ahead_of(update) else version)
  }

  // A node's entry takes more memory than its departure, so a known node's leave needs no room.
  has_room = has_spare_memory or left_at is not none or @find_live(update.node, now) is not none
  receipt = @apply(update, now, has_spare_memory)
  if receipt is :left and has_room {
    lease = @settings.lease
    @departures.remember(update.node, Departure {
      version: update.version,
      lease,
      ends: now + lease,
    })
  }

  receipt
}

fn Registry.find_live(self, node: NodeName, now: Moment) -> read Entry? {
  entry = try @entries.get(node)
  if entry.is_live(now) { entry } else { none }
}

// Even a refused update renews the node's lease, since the node isn't silent. A stale one doesn't,
// so that a node which has restarted with a lower version drops out, and can join again. Nor does a
// refused one that's behind the waiting parts, if those are all that the node has.
fn Registry.apply(edit self, update: Update, now: Moment, has_spare_memory: Bool) -> Receipt
    fails Refusal {
  spec before = (old self).live_entry(update.node, now)
  spec is_repeat = update.repeats(before)
  spec is_stale = update.version_in_the_way(before) is not none
  spec others = old @entries.size - if (old @entries).has(update.node) { 1 } else { 0 }

  // **Rule 6.** A stale update changes nothing, so it can't keep what's in its way.
  claim if is_stale {
    (fails :out_of_order(_)) and @entries.value_of(update.node) == before
  }

  // **Rules 1 and 6.** Any other that's refused or repeated changes nothing but the lease.
  claim if (fails or is_repeat) and not is_stale {
    after = @entries.value_of(update.node)
    if before is some(entry) and not update.is_behind_lone_set(before) {
      after == Entry { ..entry, lease: @settings.lease, lease_ends: now + @settings.lease }
    } else {
      after == before
    }
  }

  // **Rules 3, 6 and 11.** Any other but a leave is stored as it was asked for, with a new lease.
  claim if succeeds and not is_repeat and update.change is not :leave {
    @entries.value_of(update.node) is some(entry)
      and update.asks_for(before, entry)
      and entry.lease == @settings.lease
      and entry.lease_ends == now + @settings.lease
  }

  // A node is told `accepted` exactly if its summary now has the update's version. Otherwise it's
  // told how many parts of that version are missing, or that it has left.
  claim if succeeds {
    after = @entries.value_of(update.node)
    match result {
      :accepted => after?.stored?.version == update.version
      :waiting(missing) => after?.stored?.version != update.version
        and after?.waiting is some(set)
        and set.version == update.version
        and 0 < missing == set.slots.count(slot => slot is none)
      :left => update.change is :leave and after is none
    }
  }

  // **Rules 3 and 11.** If it's refused or left waiting, a node is listed for just what it was.
  claim if fails or result is :waiting(_) {
    @entries.value_of(update.node)?.stored == before?.stored
  }

  // A leave that isn't stale is taken, however full the registry or its memory, and frees a place.
  claim if update.change is :leave and not is_stale {
    succeeds and result == :left and @entries.size == others
  }

  // **Rules 3 and 6.** No leave takes anything from a node whose summary or parts are as new.
  claim if update.change is :leave and before is some(entry) and entry.has_reached(update.version) {
    @entries.value_of(update.node) == before
  }

  // An update is never refused without cause.
  claim if is_repeat { succeeds }
  claim every wanted: Entry {
    has_place = before is not none or others < @settings.max_nodes
    if has_place
        and (has_spare_memory or not is_larger(wanted, before))
        and update.asks_for(before, wanted)
        and wanted.is_within(@settings.budget) {
      succeeds
    }
  }

  // Nodes act on the reason and its details.
  claim if fails refusal {
    refusal.is_true_of(update, before, others, @settings, has_spare_memory)
  }

  // A full registry takes no new node.
  claim if succeeds and before is none and result is not :left { others < @settings.max_nodes }

  // With no memory to spare, no node is added and none grows.
  claim if not has_spare_memory and @entries.value_of(update.node) is some(entry) {
    not is_larger(entry, before)
  }

  // **Rule 12.** One node's update never touches another node.
  claim every other: NodeName {
    other == update.node or @entries.value_of(other) == (old @entries).value_of(other)
  }

  claim @settings == old @settings

  @hear_from(update, now)
  current: read Entry? = @entries.get(update.node)
  if current is some(entry) {
    if entry.was_made_by(update) { return :accepted }
    if entry.version_ahead_of(update) is some(version) { fail :out_of_order(version) }
  } else if update.change is :whole(_) | :part(_) and @entries.size >= @settings.max_nodes {
    fail :registry_full
  }

  next = proposed_entry(current, update, @settings.lease, now) else {
    _ = @entries.remove(update.node)
    return :left
  }

  prove update.asks_for(before, next)
  prove every wanted: Entry {
    if update.asks_for(before, wanted) {
      wanted.memory_size() == next.memory_size()
        and wanted.is_within(@settings.budget) == next.is_within(@settings.budget)
    }
  } by {
    if update.asks_for(before, wanted) { asks_for_one_entry(update, before, wanted, next) }
  }

  rate = next.highest_rate()
  if rate > @settings.budget { fail :over_budget(rate, @settings.budget) }
  if not has_spare_memory and next.memory_size() > (current?.memory_size() else 0) {
    fail :out_of_memory
  }

  receipt = next.receipt_for(update)
  _ = @entries.put(update.node, next)
  receipt
}

// Renews a node's lease if the update does, or forgets the node if it's too late for that.
fn Registry.hear_from(edit self, update: Update, now: Moment) {
  edit entry = @entries.get(update.node) else return
  if not entry.is_live(now) {
    _ = @entries.remove(update.node)
  } else if entry.is_renewed_by(update) {
    entry.lease = @settings.lease
    entry.lease_ends = now + @settings.lease
  }
}

// Whether an update renews the lease even if it's then refused.
fn Entry.is_renewed_by(self, update: Update) -> Bool {
  if @stored is none and @waiting is some(set) and update.version < set.version { return false }
  @was_made_by(update) or @version_ahead_of(update) is none
}

fn Entry.was_made_by(self, update: Update) -> Bool {
  Stored { summary, version, update_id } = @stored else return false
  if version != update.version or update.change is :leave { return false }
  :part(part) = update.change else return update_id == update.id
  update_id is none
    and summary.parts().size == part.count
    and summary.parts()[part.number] == part.filter
}

// Returns the version that an update would have to be above, unless it's a repeat.
fn Entry.version_ahead_of(self, update: Update) -> u64? {
  if update.change is :part(part) and @waiting is some(set) and update.version <= set.version {
    if update.version < set.version or not set.agrees_with(part) { return set.version }
  }

  // A late leave mustn't take the parts by which its node is joining again.
  if update.change is :leave and @waiting is some(set) and update.version <= set.version {
    return set.version
  }

  stored = try @stored
  if update.version <= stored.version { stored.version } else { none }
}

// Returns the entry that an update asks for, if it isn't stale. A leave asks for none.
fn proposed_entry(current: read Entry?, update: Update, lease: Lease, now: Moment) -> Entry?
    fails Refusal {
  proved require not update.repeats(current) and update.version_in_the_way(current) is none
  claim if succeeds {
    if result is some(next) { update.asks_for(current, next) } else { update.change is :leave }
  }

  Update { version, id, .. } = update
  lease_ends = now + lease
  summary = match update.change {
    :whole(filter) => Summary.of(filter)
    :delta(base, delta) => {
      stored = current?.stored else fail :unknown_node
      if base != stored.version { fail :out_of_order(stored.version) }
      stored.summary.after(delta) catch fault { fail :bad_delta(fault) }
    }
    :part(part) => {
      set = if current?.waiting is some(earlier) and earlier.version == version {
        earlier.adding(part)
      } else {
        WaitingSet.of(version, part)
      }

      whole = set.summary()
        else return Entry { stored: current?.stored, waiting: Box.of(set), lease, lease_ends }
      return Entry {
        stored: Stored { summary: whole, version, update_id: none },
        lease,
        lease_ends,
      }
    }
    :leave => return none
  }

  waiting = if current?.waiting is some(set) and version < set.version { set } else { none }
  Entry { stored: Stored { summary, version, update_id: id }, waiting, lease, lease_ends }
}

fn Entry.receipt_for(self, update: Update) -> Receipt {
  if @waiting is some(set) and set.version == update.version {
    :waiting(u8(set.missing()))
  } else {
    :accepted
  }
}

pub fn Registry.has_expired(self, now: Moment) -> Bool {
  claim result
    == ((any row in @entries.entries() { row.value.lease_ends < now })
      or @departures.has_expired(now))

  @entries.iter().any((_, entry) => not entry.is_live(now)) or @departures.has_expired(now)
}

// Frees the places of the nodes that have dropped out. Queries don't rely on it.
pub fn Registry.forget_expired(edit self, now: Moment) {
  // **Rules 3 and 5.** It removes the nodes whose leases have ended, and no others.
  claim every node: NodeName { @entries.value_of(node) == (old self).live_entry(node, now) }
  claim every node: NodeName {
    @departures.by_node.value_of(node) == (old @departures).live(node, now)
  }

  @entries.retain((_, entry) => entry.is_live(now))
  @departures.forget_expired(now)
}

// What's left of an entry after an outage from `began` to `now`. The time that its node had left
// might not last until its next update, so it gets its whole lease.
spec fn Registry.entry_after_outage(self, node: NodeName, began: Moment, now: Moment) -> Entry? {
  entry = try @live_entry(node, began)
  Entry { ..entry, lease_ends: max(entry.lease_ends, now + entry.lease) }
}

// Ends an outage for every node.
pub fn Registry.resume(edit self, began: Moment, now: Moment) {
  // **Rules 5 and 8.** It keeps the nodes that were listed when the outage began, and no others.
  claim every node: NodeName {
    @entries.value_of(node) == (old self).entry_after_outage(node, began, now)
  }

  // **Rule 14.** It does the same for the leaves that were remembered.
  claim every node: NodeName {
    @departures.by_node.value_of(node) == (old @departures).after_outage(node, began, now)
  }

  claim @settings == old @settings

  // A list of all the names might not fit in a full memory.
  var next: NodeName? = @entries.first()?.key
  while next is some(node) {
    invariant every other: NodeName {
      @entries.value_of(other)
        == if next is some(first) and first <= other {
          (old @entries).value_of(other)
        } else {
          (old self).entry_after_outage(other, began, now)
        }
    }

    @resume_entry(node, began, now)
    var later = @entries.iter().greater_than(node)
    next = later.next()?.key
  }

  @departures.resume(began, now)
}

// Ends an outage for one node.
pub fn Registry.resume_node(edit self, node: NodeName, began: Moment, now: Moment) {
  claim @entries.value_of(node) == (old self).entry_after_outage(node, began, now)
  claim @departures.by_node.value_of(node) == (old @departures).after_outage(node, began, now)
  claim every other: NodeName {
    other == node or @entries.value_of(other) == (old @entries).value_of(other)
  }

  claim every other: NodeName {
    other == node
      or @departures.by_node.value_of(other) == (old @departures).by_node.value_of(other)
  }

  claim @settings == old @settings

  @resume_entry(node, began, now)
  @departures.resume_node(node, began, now)
}

fn Registry.resume_entry(edit self, node: NodeName, began: Moment, now: Moment) {
  claim @entries.value_of(node) == (old self).entry_after_outage(node, began, now)
  claim every other: NodeName {
    other == node or @entries.value_of(other) == (old @entries).value_of(other)
  }

  claim @settings == old @settings

  edit entry = @entries.get(node) else return
  if entry.is_live(began) {
    entry.lease_ends = max(entry.lease_ends, now + entry.lease)
  } else {
    _ = @entries.remove(node)
  }
}

// How many bytes a page may take. Each name takes one more than its size, so any one name fits.
pub type Room = Size where it > max_name_size

// Asks for the candidates whose names sort after `after`, which is none for the first page.
pub data Query { service: Service, after: NodeName?, room: Room }

pub data Page { nodes: List<NodeName>, has_more: Bool }

pub spec fn Page.size_in_bytes(self) -> Int { @nodes.sum(node => 1 + node.size) }

// Whether this name comes after all of the page's, and is too long for the room that they leave.
spec fn Page.has_no_room_for(self, node: NodeName, room: Room) -> Bool {
  (every listed in @nodes { listed < node }) and @size_in_bytes() + 1 + node.size > room
}

pub spec fn is_ascending(nodes: [NodeName]) -> Bool {
  every j in 0..nodes.size {
    every i in 0..j { nodes[i] < nodes[j] }
  }
}

spec fn Query.matches(self, node: NodeName, entry: Entry, now: Moment) -> Bool {
  now <= entry.lease_ends
    and entry.stored is some(stored)
    and stored.summary.may_hold(@service)
    and (if @after is some(after) { after < node })
}

pub spec fn Registry.is_candidate(self, node: NodeName, service: Service, now: Moment) -> Bool {
  @live_entry(node, now)?.stored is some(stored) and stored.summary.may_hold(service)
}

pub fn Registry.candidates(self, query: Query, now: Moment) -> Page {
  // **Rule 3.** A node that matches is on this page, or is left for a later one.
  claim every row in @entries.entries() {
    if query.matches(row.key, row.value, now) {
      result.nodes.has(row.key)
        or (result.has_more and every listed in result.nodes { listed < row.key })
    }
  }

  claim if result.has_more { not result.nodes.is_empty() }

  // **Rule 5.** Only a node that matches is listed, so none whose lease has ended.
  claim every node in result.nodes {
    @entries.value_of(node) is some(entry) and query.matches(node, entry, now)
  }

  // A client asks for its next page by the last name, so they're in byte order, each once.
  claim is_ascending(result.nodes)

  // A page only stops short if another candidate is left, and its name wouldn't fit.
  claim if result.has_more {
    any row in @entries.entries() {
      query.matches(row.key, row.value, now) and result.has_no_room_for(row.key, query.room)
    }
  }

  claim result.size_in_bytes() <= query.room

  rows = if query.after is some(name) {
    @entries.iter().greater_than(name)
  } else {
    @entries.iter()
  }

  proof rows.is_ascending_when_valid()
  fill_page(rows, query, now)
}

fn fill_page(rows: sorted.Iter<NodeName, Entry>, query: Query, now: Moment) -> Page {
  spec all = rows.entries()
  proved require rows.is_valid() and not rows.is_reversed()
  proved require every j in 0..all.size {
    every i in 0..j { all[i].key < all[j].key }
  }

  claim every row in all {
    if row.value.offers(query.service, now) {
      result.nodes.has(row.key)
        or (result.has_more and every listed in result.nodes { listed < row.key })
    }
  }

  claim if result.has_more { not result.nodes.is_empty() }
  claim every node in result.nodes {
    any row in all { row.key == node and row.value.offers(query.service, now) }
  }

  claim is_ascending(result.nodes)
  claim if result.has_more {
    any row in all {
      row.value.offers(query.service, now) and result.has_no_room_for(row.key, query.room)
    }
  }

  claim result.size_in_bytes() <= query.room

  var nodes = List<NodeName>(), room = Int(query.room)
  spec var done = 0
  for row in rows {
    invariant 0 <= done <= all.size and identical(_rest.entries(), all[done..])

    // No candidate has been passed over.
    invariant every i in 0..done {
      if all[i].value.offers(query.service, now) { nodes.has(all[i].key) }
    }

    // The next name always goes at the end. Saying so saves the prover a long search.
    invariant is_ascending(nodes) and every listed in nodes {
      every i in done..all.size { listed < all[i].key }
    }

    spec done += 1
    if not row.value.offers(query.service, now) { continue }
    if row.key.size >= room { return Page { nodes, has_more: true } }
    room -= 1 + row.key.size
    nodes.push(row.key)
  }

  Page { nodes, has_more: false }
}

fn Entry.offers(self, service: Service, now: Moment) -> Bool {
  @is_live(now) and @stored is some(stored) and stored.summary.may_hold(service)
}

// A snapshot has the settings, a row for each node, and one for each leave that's remembered.
pub type SavedRow =
  | settings(Settings)
  | node(NodeName, UsualEntry)
  | node_with_own_lease(NodeName, UnsplitEntry)
  | node_with_parts(NodeName, Entry)
  | departure(NodeName, Departure)

pub SavedRow is Bytes

// An entry that has no parts, as the builds from before them read and write it.
pub data UnsplitEntry {
  filter: Filter,
  version: u64,
  update_id: u64,
  lease: Lease,
  lease_ends: Moment,
}

// One whose lease is also as long as the settings say. The oldest builds know no other kind.
pub data UsualEntry { filter: Filter, version: u64, update_id: u64, lease_ends: Moment }

// Chooses the oldest kind of row that can hold the entry, so that a rollback can read it.
fn Registry.row_for(self, node: NodeName, entry: Entry) -> SavedRow {
  Entry {
    stored: some(Stored { summary: :unsplit([filter]), version, update_id: some(update_id) }),
    waiting: none,
    lease,
    lease_ends,
  } = entry else return :node_with_parts(node, entry)

  if lease == @settings.lease {
    :node(node, UsualEntry { filter, version, update_id, lease_ends })
  } else {
    :node_with_own_lease(node, UnsplitEntry { filter, version, update_id, lease, lease_ends })
  }
}

fn UnsplitEntry.entry(self) -> Entry {
  stored = Stored { summary: Summary.of(@filter), version: @version, update_id: @update_id }
  Entry { stored, lease: @lease, lease_ends: @lease_ends }
}

// A row can only be over the budget if the build that saved it had another estimate.
fn Registry.restore_entry(edit self, node: NodeName, take entry: Entry) {
  claim if (old entry).is_within(@settings.budget)
      and ((old entry).stored is not none or (old entry).waiting is not none) {
    @entries.value_of(node) == old entry
  }

  claim every other: NodeName {
    other == node or @entries.value_of(other) == (old @entries).value_of(other)
  }

  if entry.drop_over(@settings.budget) { _ = @entries.put(node, entry) }
}

pub Registry is state_machine.InRows {
  Row = SavedRow

  fn each_row(self, save: fn(take SavedRow)) {
    save(:settings(@settings))
    for row in @entries.iter() { save(@row_for(row.key, row.value)) }
    for row in @departures.by_node.iter() { save(:departure(row.key, row.value)) }
  }

  fn restore(edit self, row: SavedRow) {
    match row {
      :settings(settings) => @configure(settings)
      :node(name, UsualEntry { filter, version, update_id, lease_ends }) => @restore_entry(
        name,
        UnsplitEntry { filter, version, update_id, lease: @settings.lease, lease_ends }.entry(),
      )
      :node_with_own_lease(name, unsplit) => @restore_entry(name, unsplit.entry())
      :node_with_parts(name, entry) => @restore_entry(name, entry)
      :departure(name, departure) => @departures.remember(name, departure)
    }
  }
}

// What a restart makes of a snapshot. Only proofs and tests call this, since the engine has a loop
// of its own, which puts the rows on disk in between.
pub fn Registry.through_snapshot(self) -> Registry {
  spec all = @entries.entries()
  spec gone = @departures.by_node.entries()

  // **Rule 7.** Every node comes back with its summary, version, update id, waiting parts and
  // lease.
  claim result.settings == @settings
  claim every node: NodeName { result.entries.value_of(node) == @entries.value_of(node) }

  // **Rule 14.** So does every leave that's remembered.
  claim every node: NodeName {
    result.departures.by_node.value_of(node) == @departures.by_node.value_of(node)
  }

  var restored = Registry.new()
  spec var done = 0  // This counts the row of settings too, which comes first.
  spec var leaves_done = 0
  @each_row(row => {
    invariant 0 <= done <= all.size + 1 and 0 <= leaves_done <= gone.size
    invariant if done > 0 { restored.settings == @settings }
    invariant every i in 0..done - 1 { restored.entries.value_of(all[i].key) == all[i].value }
    invariant every kept in restored.entries.entries() { @entries.value_of(kept.key) == kept.value }
    invariant every i in 0..leaves_done {
      restored.departures.by_node.value_of(gone[i].key) == gone[i].value
    }

    invariant every node: NodeName {
      restored.departures.by_node.value_of(node) is not some(kept)
        or @departures.by_node.value_of(node) == kept
    }

    spec done += if row is :departure(_, _) { 0 } else { 1 }
    spec leaves_done += if row is :departure(_, _) { 1 } else { 0 }
    restored.restore(row)
  })

  prove done == all.size + 1 and leaves_done == gone.size
  prove every row in all { restored.entries.value_of(row.key) == row.value }
  prove every row in gone { restored.departures.by_node.value_of(row.key) == row.value }
  restored
}
