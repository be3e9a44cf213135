// Accepts or refuses a summary, a delta, a part or a leave.
part of registry

// A delta only applies to the summary whose version is its `base`.
pub type Change = whole(Filter) | delta(base: u64, Delta) | part(Part) | leave

// A node gives each update a higher version than its last, except that a summary's parts share one.
// A repeated datagram has the same id.
pub data Update { node: NodeName, version: u64, id: u64, change: Change }

pub type Receipt = accepted | waiting(missing: u8) | left

pub type Refusal =
  | out_of_order(current: u64)
  | registry_full
  | over_budget(rate: Rate, budget: Rate)
  | unknown_node
  | bad_delta(DeltaFault)
  | out_of_memory

// Carries out an update, or refuses it. The claims say all that either does.
//
// Even a refused update renews the node's lease, since the node isn't silent. A stale one doesn't,
// so that a node which has restarted with a lower version drops out, and can join again. Nor does a
// refused one that's behind the waiting parts, if those are all that the node has.
pub fn Registry.accept(edit self, update: Update, now: Moment, has_spare_memory: Bool) -> Receipt
    fails Refusal {
  spec before = (old self).live_entry(update.node, now)
  spec left = (old @departures).live(update.node, now)
  spec others = old @entries.size - if (old @entries).has(update.node) { 1 } else { 0 }
  spec predates_leave = update.is_from_before(left)
  spec is_repeat = not predates_leave and update.repeats(before)
  spec is_stale = not predates_leave and update.version_in_the_way(before) is not none

  // **Rule 14.** A summary or a part from before a leave changes nothing. It's told the leave's
  // version, unless one of the node's own is in its way too.
  claim if predates_leave {
    (fails :out_of_order(told))
      and (told == left?.version or (before is some(entry) and entry.has_reached(told)))
      and (update.repeats(before) or told == (update.version_in_the_way(before) else left?.version))
      and @entries.value_of(update.node) == (old @entries).value_of(update.node)
  }

  // **Rule 6.** A stale update changes nothing, so it can't keep what's in its way.
  claim if is_stale {
    (fails :out_of_order(_)) and @entries.value_of(update.node) == before
  }

  // **Rules 1 and 6.** Any other that's refused or repeated changes nothing but the lease.
  claim if (fails or is_repeat) and not is_stale and not predates_leave {
    after = @entries.value_of(update.node)
    if before is some(entry) and not update.is_behind_lone_set(before) {
      after == Entry { ..entry, lease: @settings.lease, lease_ends: now + @settings.lease }
    } else {
      after == before
    }
  }

  // **Rules 3, 6 and 11.** Any other but a leave is stored as it was asked for, with a new lease.
  claim if succeeds and not is_repeat and update.change is not :leave {
    @entries.value_of(update.node) is some(entry)
      and update.asks_for(before, entry)
      and entry.lease == @settings.lease
      and entry.lease_ends == now + @settings.lease
  }

  // A node is told `accepted` exactly if its summary now has the update's version. Otherwise it's
  // told how many parts of that version are missing, or that it has left.
  claim if succeeds {
    after = @entries.value_of(update.node)
    match result {
      :accepted => after?.stored?.version == update.version
      :waiting(missing) => after?.stored?.version != update.version
        and after?.waiting is some(set)
        and set.version == update.version
        and 0 < missing == set.slots.count(slot => slot is none)
      :left => update.change is :leave and after is none
    }
  }

  // **Rules 3 and 11.** If it's refused or left waiting, a node is listed for just what it was.
  claim if fails or result is :waiting(_) {
    @live_entry(update.node, now)?.stored == before?.stored
  }

  // A leave that isn't stale is taken, however full the registry or its memory, and frees a place.
  claim if update.change is :leave and not is_stale {
    succeeds and result == :left and @entries.size == others
  }

  // **Rules 3 and 6.** No leave takes anything from a node whose summary or parts are as new.
  claim if update.change is :leave and before is some(entry) and entry.has_reached(update.version) {
    @entries.value_of(update.node) == before
  }

  // A leave is remembered for a lease, unless that would add a node while memory is short. Nothing
  // else changes what's remembered.
  claim if succeeds
      and result == :left
      and (has_spare_memory or before is not none or left is not none) {
    @departures.by_node.value_of(update.node) is some(after)
      and after.version == max(update.version, left?.version else 0)
      and after.lease == max(@settings.lease, left?.lease else @settings.lease)
      and after.ends == max(now + @settings.lease, left?.ends else now)
  } else {
    @departures.by_node.value_of(update.node) == left
  }

  // An update is never refused without cause.
  claim if is_repeat { succeeds }
  claim every wanted: Entry {
    has_place = before is not none or others < @settings.max_nodes
    if not predates_leave
        and has_place
        and (has_spare_memory or not is_larger(wanted, before))
        and update.asks_for(before, wanted)
        and wanted.is_within(@settings.budget) {
      succeeds
    }
  }

  // Nodes act on the reason and its details.
  claim if fails refusal and not predates_leave {
    refusal.is_true_of(update, before, others, @settings, has_spare_memory)
  }

  // A full registry takes no new node.
  claim if succeeds and before is none and result is not :left { others < @settings.max_nodes }

  // With no memory to spare, no node is added and none grows.
  claim if not has_spare_memory
      and not predates_leave
      and @entries.value_of(update.node) is some(entry) {
    not is_larger(entry, before)
  }

  // **Rule 12.** One node's update never touches another node.
  claim every other: NodeName {
    other == update.node or @entries.value_of(other) == (old @entries).value_of(other)
  }

  claim every other: NodeName {
    other == update.node
      or @departures.by_node.value_of(other) == (old @departures).by_node.value_of(other)
  }

  claim @settings == old @settings

  left_at = @departures.recall(update.node, now)
  if update.may_join() and left_at is some(version) and update.version <= version {
    fail :out_of_order(@find_live(update.node, now)?.version_ahead_of(update) else version)
  }

  effect = @judge(update, now, has_spare_memory) catch refusal {
    @hear_from(update, now)
    fail refusal
  }

  match take effect {
    :renew => {
      @hear_from(update, now)
      :accepted
    }
    :store(entry) => {
      receipt = entry.receipt_for(update)
      _ = @entries.put(update.node, entry)
      receipt
    }
    :remove => {
      // A node's entry takes more memory than its departure, so a known node's leave needs no room.
      is_known = left_at is not none or @find_live(update.node, now) is not none
      _ = @entries.remove(update.node)
      if is_known or has_spare_memory { @remember_leave(update, now) }
      :left
    }
  }
}

fn Update.may_join(self) -> Bool { @change is :whole(_) | :part(_) }

// What's to be done with a node's entry. A repeat only renews it, and a leave removes it.
type Effect = renew | store(Entry) | remove

// Decides on an update by its node's entry, the settings and the room that's left.
fn Registry.judge(self, update: Update, now: Moment, has_spare_memory: Bool) -> Effect
    fails Refusal {
  spec before = @live_entry(update.node, now)
  spec is_stale = update.version_in_the_way(before) is not none
  spec others = @entries.size - if @entries.has(update.node) { 1 } else { 0 }
  spec has_place = before is not none or others < @settings.max_nodes

  // These are steps toward the claims of `accept`.
  claim if is_stale { fails :out_of_order(_) }
  claim if update.repeats(before) or (update.change is :leave and not is_stale) { succeeds }
  claim if succeeds {
    match result {
      :renew => update.repeats(before)
      :store(entry) => update.asks_for(before, entry)
        and entry.lease == @settings.lease
        and entry.lease_ends == now + @settings.lease
        and entry.is_within(@settings.budget)
        and has_place
        and (has_spare_memory or not is_larger(entry, before))
      :remove => update.change is :leave
    }
  }

  claim every wanted: Entry {
    if has_place
        and (has_spare_memory or not is_larger(wanted, before))
        and update.asks_for(before, wanted)
        and wanted.is_within(@settings.budget) {
      succeeds
    }
  }

  claim if fails refusal {
    refusal.is_true_of(update, before, others, @settings, has_spare_memory)
  }

  current = @find_live(update.node, now)
  if current is some(entry) {
    if entry.was_made_by(update) { return :renew }
    if entry.version_ahead_of(update) is some(version) { fail :out_of_order(version) }
  } else if update.may_join() and not @has_place_for(update.node) {
    fail :registry_full
  }

  lease = @settings.lease
  next = match update.change {
    :whole(filter) => entry_with_summary(current, update, Summary.of(filter), lease, now)
    :delta(base, delta) =>
      entry_with_summary(current, update, summary_after(current, base, delta), lease, now)
    :part(part) => entry_with_part(current, update, part, lease, now)
    :leave => return :remove
  }

  prove update.asks_for(before, next)
  prove every wanted: Entry {
    if update.asks_for(before, wanted) {
      wanted.memory_size() == next.memory_size()
        and wanted.is_within(@settings.budget) == next.is_within(@settings.budget)
    }
  } by {
    if update.asks_for(before, wanted) { asks_for_one_entry(update, before, wanted, next) }
  }

  rate = next.highest_rate()
  if rate > @settings.budget { fail :over_budget(rate, @settings.budget) }
  if not has_spare_memory and next.memory_size() > (current?.memory_size() else 0) {
    fail :out_of_memory
  }

  :store(next)
}

// The node's own entry doesn't count, if it has expired and hasn't been cleared out yet.
fn Registry.has_place_for(self, node: NodeName) -> Bool {
  others = @entries.size - if @entries.has(node) { 1 } else { 0 }
  others < @settings.max_nodes
}

fn Registry.find_live(self, node: NodeName, now: Moment) -> read Entry? {
  entry = try @entries.get(node)
  if entry.is_live(now) { entry } else { none }
}

fn Registry.remember_leave(edit self, update: Update, now: Moment) {
  lease = @settings.lease
  @departures.remember(update.node, Departure { version: update.version, lease, ends: now + lease })
}

// Does all that a refused or repeated update does: renews its node's lease if it should, or forgets
// the node if it's too late for that.
fn Registry.hear_from(edit self, update: Update, now: Moment) {
  edit entry = @entries.get(update.node) else return
  if not entry.is_live(now) {
    _ = @entries.remove(update.node)
  } else if entry.is_renewed_by(update) {
    entry.lease = @settings.lease
    entry.lease_ends = now + @settings.lease
  }
}

// Whether an update renews the lease even if it's then refused.
fn Entry.is_renewed_by(self, update: Update) -> Bool {
  if @stored is none and @waiting is some(set) and update.version < set.version { return false }
  @was_made_by(update) or @version_ahead_of(update) is none
}

fn Entry.was_made_by(self, update: Update) -> Bool {
  Stored { summary, version, update_id } = @stored else return false
  if version != update.version or update.change is :leave { return false }
  :part(part) = update.change else return update_id == update.id
  update_id is none
    and summary.parts().size == part.count
    and summary.parts()[part.number] == part.filter
}

// Returns the version that an update would have to be above, unless it's a repeat.
fn Entry.version_ahead_of(self, update: Update) -> u64? {
  if update.change is :part(part) and @waiting is some(set) and update.version <= set.version {
    if update.version < set.version or not set.agrees_with(part) { return set.version }
  }

  // A late leave mustn't take the parts by which its node is joining again.
  if update.change is :leave and @waiting is some(set) and update.version <= set.version {
    return set.version
  }

  stored = try @stored
  if update.version <= stored.version { stored.version } else { none }
}

fn summary_after(current: read Entry?, base: u64, delta: Delta) -> Summary fails Refusal {
  stored = current?.stored else fail :unknown_node
  if base != stored.version { fail :out_of_order(stored.version) }
  stored.summary.after(delta) catch fault { fail :bad_delta(fault) }
}

// Waiting parts are only kept if they're newer than the summary.
fn entry_with_summary(
  current: read Entry?,
  update: Update,
  take summary: Summary,
  lease: Lease,
  now: Moment,
) -> Entry {
  stored = Stored { summary, version: update.version, update_id: update.id }
  waiting = if current?.waiting is some(set) and update.version < set.version { set } else { none }
  Entry { stored, waiting, lease, lease_ends: now + lease }
}

// A part waits beside the summary, and the last one replaces it.
fn entry_with_part(
  current: read Entry?,
  update: Update,
  part: Part,
  lease: Lease,
  now: Moment,
) -> Entry {
  proved require update.change == :part(part)
  proved require not update.repeats(current) and update.version_in_the_way(current) is none
  claim update.part_asks_for(part, current, result)

  version = update.version
  lease_ends = now + lease
  set = if current?.waiting is some(earlier) and earlier.version == version {
    earlier.adding(part)
  } else {
    WaitingSet.of(version, part)
  }

  if set.summary() is some(summary) {
    Entry { stored: Stored { summary, version, update_id: none }, lease, lease_ends }
  } else {
    Entry { stored: current?.stored, waiting: Box.of(set), lease, lease_ends }
  }
}

fn Entry.receipt_for(self, update: Update) -> Receipt {
  if @waiting is some(set) and set.version == update.version {
    :waiting(u8(set.missing()))
  } else {
    :accepted
  }
}
