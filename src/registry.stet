// Each node's current summary, and the rules for changing it. Nothing here waits or reads a clock,
// so that running the logged commands again gives the same registry.
must only panic explicitly

part registry/updates
part registry/update_terms
part registry/resuming
part registry/queries
part registry/snapshots

import bytes { Bytes }
import sorted { SortedMap }
import server/state_machine
import ./departures { Departure, Departures }
import ./filter { Delta, DeltaFault, Filter, Rate, Service, Summary }
import ./parts { Part, WaitingSet }

pub const max_name_size = 64
const name_characters = ascii_set_where(c => c is '!'..='~')

pub type NodeName = Text
  where 1 <= it.size <= max_name_size and it.bytes.all(c => name_characters.has(c))

pub type Lease = Duration where 1s <= it <= 720h

pub data Settings {
  key_fingerprint: u64 = 0,
  budget: Rate = 0,
  lease: Lease = 1s,
  max_nodes: Size = 0,
}

// `version` and `update_id` are those of the last update that was accepted. If that came in parts,
// it has no one id, and a repeat is known by its counters.
pub data Stored { summary: Summary, version: u64, update_id: u64? }

// `stored` is none while the node has only waiting parts. `lease` is the length that the node was
// last given, and paces its updates by, even if the setting has changed since.
//
// `waiting` is boxed to keep other nodes' entries small. A Frozen would keep the spare room of the
// row that it's restored from, and then a full registry couldn't start again.
pub data Entry {
  stored: Stored?,
  waiting: Box<WaitingSet>? = none,
  lease: Lease,
  lease_ends: Moment,
}

pub fn Entry.is_live(self, now: Moment) -> Bool { now <= @lease_ends }

// Whether every part is within the budget, be it stored or waiting.
spec fn Entry.is_within(self, budget: Rate) -> Bool {
  (if @stored is some(stored) {
    every part in stored.summary.parts() { part.false_positive_rate() <= budget }
  })
    and if @waiting is some(set) {
      every slot in set.slots {
        slot is not some(part) or part.false_positive_rate() <= budget
      }
    }
}

fn Entry.highest_rate(self) -> Rate {
  claim every budget: Rate { @is_within(budget) == (result <= budget) }

  max(@stored?.summary.highest_rate() else 0, @waiting?.highest_rate() else 0)
}

// About how many bytes a part takes besides its counters, even while it's missing.
const part_overhead = 40

// About how many bytes its summary and its waiting parts take.
fn Entry.memory_size(self) -> Int {
  var size = 0
  if @stored is some(Stored { summary, .. }) {
    size += summary.size() + summary.parts().size * part_overhead
  }

  if @waiting is some(set) {
    size += (set.slots.size - set.missing()) * set.size + set.slots.size * part_overhead
  }

  size
}

// So an unsplit summary grows exactly if its filter is widened.
pub proof fn unsplit_memory_size(entry: Entry) {
  claim if entry.waiting is none and entry.stored?.summary is some(:unsplit([filter])) {
    entry.memory_size() == filter.counters.size + part_overhead
  }
}

// What a budget leaves of an entry. One part that's over it takes its whole summary or set along.
spec fn Entry.under(self, budget: Rate) -> Entry? {
  stored = if @stored is some(kept) and kept.summary.highest_rate() <= budget {
    @stored
  } else {
    none
  }

  waiting = if @waiting is some(set) and set.highest_rate() <= budget { @waiting } else { none }
  if stored is none and waiting is none { none } else { Entry { ..self, stored, waiting } }
}

// Returns whether anything is left.
fn Entry.drop_over(edit self, budget: Rate) -> Bool {
  claim (old self).under(budget) == if result { self } else { none }
  claim @is_within(budget)

  if @stored is some(stored) and stored.summary.highest_rate() > budget { @stored = none }
  if @waiting is some(set) and set.highest_rate() > budget { @waiting = none }
  @stored is not none or @waiting is not none
}

pub type Registry {
  pub readonly settings: Settings = Settings {},
  pub readonly entries: SortedMap<NodeName, Entry> = SortedMap.new(),
  pub readonly departures: Departures = Departures.new(),
}
  claim @entries.is_valid()

  // **Rule 2.** No part is over the budget, whether it's in a summary or waiting.
  claim every row in @entries.entries() { row.value.is_within(@settings.budget) }

  // No node has a place with nothing in it.
  claim every row in @entries.entries() {
    row.value.stored is not none or row.value.waiting is not none
  }

pub fn Registry.new() -> Registry { Registry {} }

// Drops the summaries and the waiting sets that are over a new budget, or were made under another
// key.
pub fn Registry.configure(edit self, settings: Settings) {
  claim @settings == settings
  claim every node: NodeName {
    has_same_key = settings.key_fingerprint == old @settings.key_fingerprint
    before = (old @entries).value_of(node)
    @entries.value_of(node) == if has_same_key { before?.under(settings.budget) } else { none }
  }

  if settings.key_fingerprint != @settings.key_fingerprint { @entries.clear() }

  // A list of all the names might not fit in a full memory.
  var next: NodeName? = @entries.first()?.key
  spec kept = @entries
  while next is some(node) {
    invariant every other: NodeName {
      @entries.value_of(other)
        == if next is some(first) and first <= other {
          kept.value_of(other)
        } else {
          kept.value_of(other)?.under(settings.budget)
        }
    }

    if edit @entries.get(node) is some(entry) and not entry.drop_over(settings.budget) {
      _ = @entries.remove(node)
    }

    var later = @entries.iter().greater_than(node)
    next = later.next()?.key
  }

  @settings = settings
}

pub spec fn Registry.live_entry(self, node: NodeName, now: Moment) -> Entry? {
  entry = try @entries.value_of(node)
  if now <= entry.lease_ends { entry } else { none }
}

pub fn Registry.has_expired(self, now: Moment) -> Bool {
  claim result
    == ((any row in @entries.entries() { row.value.lease_ends < now })
      or @departures.has_expired(now))

  @entries.iter().any((_, entry) => not entry.is_live(now)) or @departures.has_expired(now)
}

// Frees the places of the nodes that have dropped out. Queries don't rely on it.
pub fn Registry.forget_expired(edit self, now: Moment) {
  // **Rules 3 and 5.** It removes the nodes whose leases have ended, and no others.
  claim every node: NodeName { @entries.value_of(node) == (old self).live_entry(node, now) }
  claim every node: NodeName {
    @departures.by_node.value_of(node) == (old @departures).live(node, now)
  }

  @entries.retain((_, entry) => entry.is_live(now))
  @departures.forget_expired(now)
}
